import colors { ColorSupport }
import ./fixtures { all_looks, all_ratings, smooth_looks }
import ./slip { Footing }

test "no two looks have the same photo, even without color" {
  palette = Palette.for_terminal(:no_color)
  texts = Set.of(all_looks().map(look => photo(look, palette).map(run => run.text).join("")))
  expect texts.size == 60 and texts.all(text => tui.display_width(text) == 3)
}

// Whether the terminal shows no two of the colors alike.
fn all_differ(shades: [tui.Color], support: ColorSupport) -> Bool {
  codes = shades.map(color => tui.format_runs([Run { text: "x", style: Style { color } }], support))
  Set.of(codes).size == shades.size
}

test "each rating has a tint of its own, even with 256 colors" {
  palette = Palette.for_terminal(:ansi256)
  tints = all_ratings().map(rating => palette.caption_style(rating).background)
  expect tints.size == 7 and all_differ(tints, :ansi256)
}

test "a mark takes one column" { expect tui.display_width(mark(each(all_ratings()))) == 1 }

test "a tint differs from its mark and from the five colors of ground, even with 16 colors" {
  support: ColorSupport = each(:ansi16, :ansi256)
  palette = Palette.for_terminal(support)
  rating = each(all_ratings())
  marked = palette.mark_style(rating)
  grounds = smooth_looks().map(look => rated(look, rating, palette)[0].style.color)
  expect all_differ([marked.color, marked.background], support)
  expect all_differ(grounds + [marked.background], support)
}

// contrast.tests asks more of 16 colors.
test "a route is visible on any ground with 256 colors" {
  palette = Palette.for_terminal(:ansi256)
  (look, rating, paths) = (each(smooth_looks()), each(all_ratings()), Paths { has_route: true })
  for tile in [photo(look, palette, paths), rated(look, rating, palette, paths)] {
    expect all_differ([tile[0].style.color, tile[0].style.background], :ansi256)
  }
}

test "firm is green, soft is amber and a trap is red, and an estimate is fainter" {
  palette = Palette.for_terminal(:true_color)
  ground = each(Footing.all)
  :rgb(red, green, blue) = palette.tint(:measured(ground)) else panic("not a mix")
  :rgb(faint_red, faint_green, _) = palette.tint(:estimated(ground)) else panic("not a mix")
  expect faint_red <= red and faint_green < green
  for (r, g) in [(Int(red), Int(green)), (Int(faint_red), Int(faint_green))] {
    expect ground == if g > r { Footing.firm } else if 2 * g > r { :soft } else { :trap }
  }

  expect blue < max(red, green)
}
