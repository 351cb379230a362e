// The game in windows of every size.
import ./app { App }
import ./player { Player }

const notice = "Enlarge the window to 80 by 23, or press q to quit."

test "at 80 by 23, the first screen loses only its blank line" {
  var usual = Player.new(App.at_site(4217)), short = Player.new(App.at_site(4217), (80, 23))
  (whole, screen) = (usual.press(), short.press())
  expect screen.lines() == whole.lines()[..1] + whole.lines()[2..]
  expect screen.lines()[1..18].join("\n").contains(each("[1]", "[2]", "[3]"))
}

test "a window that's a column or a row too small says so, and q quits" {
  var player = Player.new(App.at_site(4217), each((79, 24), (80, 22)))
  expect player.press().trim() == notice and not player.session.has_quit()
  _ = player.press("q")
  expect player.session.has_quit()
}

test "backing out isn't charged while the window is too small for its price" {
  var player = Player.new(App.at_site(4217))
  var screen = player.press("llllj")
  expect screen.starts_with("Charge 115") and screen.contains("Wheels sunk 5")

  _ = player.press("t")
  player.session.resize((80, 13))
  for key in ["b", "l", "\x1b", "a", "y"] { _ = player.press(key) }
  player.session.resize((80, 24))
  screen = player.press()
  expect screen.starts_with("Charge 115") and screen.contains("Wheels sunk 5")
  expect screen.contains("TEST     COST")

  screen = player.press("b")
  expect screen.contains("Backed out, for 12 charge.") and screen.starts_with("Charge 103")
  expect screen.contains("DRIVE    COST")
}
