// Opening and closing PLAN, moving its goal, and which keys work where.
import extra/tui { Frame }
import ./fixtures { at, plan_key_line, way_out_for }
import ./grid { Cell }
import ./player { Player, enter, escape }
import ./reader { Screen, figures, key_line, message, on_terminal, panel }

test "p opens PLAN from the DRIVE panel only" {
  var player = Player.on(["."])
  screen = player.press(each("t", "i", "a", "?", "ay", "ayi"))
  expect player.press("p") == screen
}

test "the wheels and KNOWN stay where they are, and closing PLAN leaves the screen as it was" {
  var player = Player.on([".s"])
  before = player.frame("l")
  expect panel(player.press("pje"))[8..] == panel(before.text())[8..]
  expect player.frame(each("p", escape)).runs() == before.runs()
}

fn cursor(frame: Frame) -> Cell? {
  screen = Screen.new(frame)
  grid.all_cells().first_where(cell => screen.tile(cell).any(glyph => glyph.style.reverse))
}

test "the cursor starts on the rover and stops at the edge, and a later PLAN is as it was left" {
  var player = Player.on(["...1.2.3"])
  expect cursor(player.frame("lp")) == at(1, 0)
  expect cursor(player.frame("pl")) is none
  expect cursor(player.frame("p")) == at(1, 0)
  expect message(player.press()).starts_with("1 step: 1 measured, 0 estimated, 0 unknown.")
  for (keys, column) in [("hhhk", 0), ("1", 3), ("2", 5), ("3", 7), ("\x1b[C", 8)] {
    expect cursor(player.frame(keys)) == at(column, 0)
  }

  expect player.press("epjp").contains(">e estimated") and player.app.goal() == at(8, 0)
}

test "with nothing estimated, daring matches the gamble, and stays chosen until a retry" {
  var player = Player.at_site(4217)
  expect figures(player.press("p1"))[2..4] == ["13 ~30", "13 ~30"]
  expect message(player.press(enter)) == "There's no measured step to drive."
  expect message(player.press("d")) == "13 steps: 0 measured, 0 estimated, 13 unknown."
  expect player.press("pp").contains(">d daring")

  _ = player.press(escape)
  screen = player.press("ayrp")
  expect screen.contains(">g gamble") and figures(screen)[..4] == ["0 0", "0 0", "0 0", "0 0"]
}

test "buried wheels have no route, and the keys that would free them do nothing in PLAN" {
  var player = Player.at_site(4217)
  screen = player.press("llllp1")
  expect screen.starts_with("Charge 125") and screen.contains("Wheels sunk 4")
  expect figures(screen) == ["- -", "- -", "- -", "- -", "- -"]
  expect message(screen) == way_out_for(10)
  for keys in ["b", "t", "i", "a", "??"] { expect player.press(keys) == screen }

  refused = player.press(enter)
  expect refused == screen.replace(message(screen), "There's no measured step to drive.\n")
  for keys in ["b", "t", "i", "a", "??"] { expect player.press(keys) == refused }
}

test "outside PLAN, d and Enter do nothing" {
  var player = Player.at_site(4217)
  expect figures(player.press("thtlpll"))[4] == "2 6"
  before = player.frame("p" + each("", "t", "i", "?", "a"))
  for key in ["d", enter] { expect player.frame(key).runs() == before.runs() }

  _ = player.press(escape)
  screen = player.press("p")
  expect screen.starts_with("Charge 141") and screen.contains(">g gamble")
}

test "the key lines show whole" {
  var player = Player.on(["."])
  expect key_line(player.press())
    == "←↑↓→ drive  t test  b back  p plan  i inspect  v view  a give up  ? help  q quit"
  expect key_line(player.press("p")) == plan_key_line
}

test "PLAN shows whole at 80 by 23 with no colors, and Enter is dropped in a smaller window" {
  var player = Player.at_site(4217, (80, 23))
  frame = player.frame("thtlp3")
  screen = on_terminal(frame, :no_color)
  expect figures(screen) == ["- -", "- -", "12 ~27", "12 ~27", "2 4"]
  expect panel(screen)[8] == "Wheels free" and panel(screen)[15].starts_with("mauve")
  expect message(screen)
    == "12 steps: 3 measured, 7 estimated, 2 unknown.\nEnter stops with the wheels free."
  expect key_line(screen) == plan_key_line

  player.session.resize((80, 13))
  _ = player.frame(enter)
  player.session.resize((80, 23))
  expect player.frame().runs() == frame.runs() and player.press().starts_with("Charge 141")
}
