// PLAN, through its keys and its screen.
import extra/tui { Frame }
import ./app { App }
import ./fixtures { at, spelled }
import ./player { Player }

const escape = "\x1b"

fn at_4217() -> Player { Player.new(App.at_site(4217)) }

// Returns the lines beside the map.
fn panel(screen: Str) -> List<Text> {
  screen.lines()[2..19].map(line => {
    chars = line.pad_end(80).char_list()
    copy chars[56..].map(char => "{char}").join("").trim_end()
  })
}

// Returns the steps and the cost on each row of PLAN.
fn figures(screen: Str) -> List<Text> {
  lines = panel(screen)
  expect lines[0] == "PLAN        STEPS  COST"
  lines[1..4].map(line => line.words().list().last_items(2).join(" "))
}

fn message(screen: Str) -> Text { screen.lines()[21..23].join("\n").trim() }

test "the first PLAN has the goal on the rover, and only a gamble leads over unknown ground" {
  var player = at_4217()
  var screen = player.press("p")
  expect figures(screen) == ["0 0", "0 0", "0 0"]
  expect message(screen) == "0 steps: 0 measured, 0 estimated, 0 unknown."

  screen = player.press("1")
  expect figures(screen) == ["- -", "- -", "13 ~30"]
  expect message(screen) == "13 steps: 0 measured, 0 estimated, 13 unknown."
  expect spelled(player.app.plan(:gamble)) == "nnnnnnnnnnnee" and screen.count("••?") == 12

  screen = player.press("s")
  expect message(screen) == "No such route from here." and not screen.contains("•")
}

test "a sure route frees its wheels on the way, where the others take a shortcut" {
  var player = at_4217()
  var screen = player.press("thtlpklll")
  expect panel(screen)[..4] == [
    "PLAN        STEPS  COST",
    " s sure         6    24",
    " e estimated    4   ~14",
    ">g gamble       4   ~14",
  ]
  expect message(screen) == "4 steps: 3 measured, 1 estimated, 0 unknown."

  screen = player.press("s")
  expect screen.contains(">s sure") and screen.contains(" g gamble")
  expect spelled(player.app.plan(:sure)) == "ennsee" and screen.count("••") == 5
  expect message(screen) == "6 steps: 6 measured, 0 estimated, 0 unknown."
}

test "a gamble leads on toward an outcrop, and a retry forgets the goal" {
  var player = at_4217(), fresh = at_4217()
  screen = player.press("thtlp3")
  expect figures(screen) == ["- -", "- -", "12 ~27"]
  expect message(screen) == "12 steps: 3 measured, 7 estimated, 2 unknown."
  expect spelled(player.app.plan(:gamble)) == "wnwnwnnnwnww"

  _ = player.press(each("", "s") + escape)
  expect player.frame("ayrp").runs() == fresh.frame("p").runs()
}

test "buried wheels have no route, and the keys that would free them do nothing in PLAN" {
  var player = at_4217()
  screen = player.press("llllp1")
  expect screen.starts_with("Charge 125") and screen.contains("Wheels sunk 4")
  expect figures(screen) == ["- -", "- -", "- -"]
  expect message(screen) == "No such route from here."
  for keys in ["b", "t", "i", "a", "??"] { expect player.press(keys) == screen }
}

test "p opens PLAN from the DRIVE panel only" {
  var player = Player.on(["."])
  screen = player.press(each("t", "i", "a", "?", "ay", "ayi"))
  expect player.press("p") == screen
}

test "the wheels and KNOWN stay where they are, and closing PLAN leaves the screen as it was" {
  var player = Player.on([".s"])
  before = player.frame("l")
  expect panel(player.press("pje"))[8..] == panel(before.text())[8..]
  expect player.frame(each("p", escape)).runs() == before.runs()
}

// Returns the column of the map's top row that has the cursor.
fn cursor_column(frame: Frame) -> Int? {
  runs = frame.runs()[2]
  before = runs[..try runs.find_where(run => run.style.reverse)]
  before.sum(run => run.text.char_count()) / 3
}

test "the cursor starts on the rover and stops at the edge, and a later PLAN is as it was left" {
  var player = Player.on(["...1.2.3"])
  expect cursor_column(player.frame("lp")) == 1
  expect cursor_column(player.frame("pl")) is none
  expect cursor_column(player.frame("p")) == 1
  expect message(player.press()).starts_with("1 step: 1 measured, 0 estimated, 0 unknown.")
  for (keys, column) in [("hhhk", 0), ("1", 3), ("2", 5), ("3", 7), ("\x1b[C", 8)] {
    expect cursor_column(player.frame(keys)) == column
  }

  expect player.press("epjp").contains(">e estimated") and player.app.goal() == at(8, 0)
}

test "the key lines show whole" {
  var player = Player.on(["."])
  expect player.press().lines()[23]
    == "←↑↓→ drive  t test  b back  p plan  i inspect  v view  a give up  ? help  q quit"
  expect player.press("p").lines()[23]
    == "←↑↓→ 1 2 3 goal  s e g route  p done  v view  ? help  q quit"
}
