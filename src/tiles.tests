import colors { ColorSupport }
import ./fixtures { all_looks, all_ratings }
import ./slip { Footing }

test "no two looks have the same photo, even without color" {
  palette = Palette.for_terminal(:no_color)
  texts = Set.of(all_looks().map(look => photo(look, palette).map(run => run.text).join("")))
  expect texts.size == 60 and texts.all(text => tui.display_width(text) == width)
}

test "each rating has a tint of its own, even with 256 colors" {
  palette = Palette.for_terminal(:ansi256)
  codes = all_ratings().map(
    rating => tui.format_runs([Run { text: "x", style: palette.caption_style(rating) }], :ansi256)
  )
  expect Set.of(codes).size == 7
}

test "the map keeps the colors of the ground apart, and visible on any tint, even with 16 colors" {
  support: ColorSupport = each(:ansi16, :ansi256)
  palette = Palette.for_terminal(support)
  rating = each(all_ratings())
  var shades: List<tui.Color> = [palette.mark_style(rating).background]
  for color in Color.all {
    look = Look { color, ripple: :smooth, slope: :flat }
    shades.push(rated(look, rating, palette)[0].style.color)
  }

  codes = shades.map(color => tui.format_runs([Run { text: "x", style: Style { color } }], support))
  expect Set.of(codes).size == 6
}

test "a mark takes one column, and is visible on its tint, even with 16 colors" {
  support: ColorSupport = each(:ansi16, :ansi256)
  palette = Palette.for_terminal(support)
  rating = each(all_ratings())
  shades = [palette.mark_style(rating).color, palette.mark_style(rating).background]
  codes = shades.map(color => tui.format_runs([Run { text: "x", style: Style { color } }], support))
  expect codes[0] != codes[1] and tui.display_width(mark(rating)) == 1
}

test "a route is visible on any ground, even with 16 colors" {
  support: ColorSupport = each(:ansi16, :ansi256)
  palette = Palette.for_terminal(support)
  look = Look { color: each(Color.all), ripple: :smooth, slope: :flat }
  rating = each(all_ratings())
  route = Paths { has_route: true }
  for tile in [photo(look, palette, route), rated(look, rating, palette, route)] {
    shades = [tile[0].style.color, tile[0].style.background]
    codes =
      shades.map(color => tui.format_runs([Run { text: "x", style: Style { color } }], support))
    expect codes[0] != codes[1]
  }
}

test "firm is green, soft is amber and a trap is red, and an estimate is fainter" {
  palette = Palette.for_terminal(:true_color)
  ground = each(Footing.all)
  :rgb(red, green, blue) = palette.tint(:measured(ground)) else panic("not a mix")
  :rgb(faint_red, faint_green, _) = palette.tint(:estimated(ground)) else panic("not a mix")
  expect faint_red <= red and faint_green < green
  for (r, g) in [(Int(red), Int(green)), (Int(faint_red), Int(faint_green))] {
    expect ground == if g > r { Footing.firm } else if 2 * g > r { :soft } else { :trap }
  }

  expect blue < max(red, green)
}
