import colors { ColorSupport }
import ./player { Player }
import ./reader { Screen, read_back }

// Returns the style of each dot on the map of site 4217, as this terminal shows it after the keys.
fn dots_after(keys: Str, support: ColorSupport) -> List<Style> {
  var player = Player.at_site(4217)
  player.support = support
  dots = Screen.new(read_back(player.frame(keys).runs(), support)).dots()
  expect not dots.is_empty()
  dots.map(dot => dot.style)
}

test "with true color, a route's dots are cyan, or dark in the camera, and par's are bold cyan" {
  (keys, color, is_bold): (Str, tui.Color, Bool) = each(
    ("p1", :rgb(90, 235, 255), false),
    ("p1v", :rgb(24, 20, 20), false),
    ("p1vvpay", :rgb(90, 235, 255), true),
  )
  expect dots_after(keys, :true_color).all(dot => dot.color == color and dot.bold == is_bold)
}

test "with 16 colors, a route's dots are bright cyan, or black in the camera, and par's are black" {
  expect dots_after("p1", :ansi16).all(dot => dot.color == :numbered(14) and not dot.bold)
  expect dots_after("p1v", :ansi16).all(dot => dot.color is :black and not dot.bold)
  for dot in dots_after("p1vvpay", :ansi16) {
    expect dot.color is :black and dot.background is :green | :yellow and not dot.bold
  }
}
