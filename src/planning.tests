// PLAN, through its keys and its screen.
import random
import extra/tui { Frame }
import ./expedition { Expedition, after_move }
import ./fixtures { at, patchwork, spelled, wander }
import ./grid { Cell }
import ./player { Player, enter, escape, key_for }
import ./reader {
  Screen, figures, is_dim, key_line, message, message_lines, on_terminal, panel, without_blank_line,
}
import ./survey { Risk }

const plan_keys = "←↑↓→ 1 2 3 goal  s e g d route  Enter drive  p done  v view  ? help  q quit"

const no_route = "No such route from here."

fn way_out_for(price: Int) -> Text {
  "{no_route}\nBacking out, for {price} charge, would open one."
}

test "the first PLAN has the goal on the rover, and only gamble and daring cross unknown ground" {
  var player = Player.at_site(4217)
  var screen = player.press("p")
  expect figures(screen) == ["0 0", "0 0", "0 0", "0 0", "- -"]
  expect message(screen) == "0 steps: 0 measured, 0 estimated, 0 unknown."

  screen = player.press("1")
  expect figures(screen) == ["- -", "- -", "13 ~30", "13 ~30", "- -"]
  expect message(screen) == "13 steps: 0 measured, 0 estimated, 13 unknown."
  expect spelled(player.app.plan(:gamble)) == "nnnnnnnnnnnee" and screen.count("••?") == 12

  screen = player.press(enter)
  expect message(screen) == "There's no measured step to drive."
  expect figures(screen)[2] == "13 ~30" and screen.starts_with("Charge 145")

  screen = player.press("s")
  expect message(screen) == no_route and not screen.contains("•")
}

test "a sure route frees its wheels on the way, where the others take a shortcut" {
  var player = Player.at_site(4217)
  var screen = player.press("thtlpklll")
  expect panel(screen)[..6] == [
    "PLAN        STEPS  COST",
    " s sure         6    24",
    " e estimated    4   ~14",
    ">g gamble       4   ~14",
    " d daring       4   ~14",
    " Enter          -     -",
  ]
  expect message(screen) == "4 steps: 3 measured, 1 estimated, 0 unknown."

  screen = player.press("s")
  expect screen.contains(">s sure") and screen.contains(" g gamble")
  expect spelled(player.app.plan(:sure)) == "ennsee" and screen.count("••") == 5
  expect message(screen)
    == "6 steps: 6 measured, 0 estimated, 0 unknown.\nEnter stops with the wheels sunk 3."

  screen = player.press(enter)
  expect message(screen) == "Drove 6 steps, for 24 charge. Slip was 37%: soft."
  expect screen.starts_with("Charge 117") and screen.contains("DRIVE    COST")

  cell = player.app.trip.rover.cell
  expect player.press("b").contains("Backed out, for 8 charge.")
  expect player.app.trip.rover.cell == cell.toward(:west)
}

test "a gamble leads on toward an outcrop, and a retry forgets the goal" {
  var player = Player.at_site(4217), fresh = Player.at_site(4217)
  var screen = player.press("thtlp3")
  expect figures(screen) == ["- -", "- -", "12 ~27", "12 ~27", "2 4"]
  expect message(screen)
    == "12 steps: 3 measured, 7 estimated, 2 unknown.\nEnter stops with the wheels free."
  expect spelled(player.app.plan(:gamble)) == "wnwnwnnnwnww"

  screen = player.press(enter)
  expect screen.starts_with("Charge 137")
  expect message(screen)
    == "Drove 2 steps, for 4 charge. Slip was 10%: firm.\n"
      + "The route goes on west, onto estimated ground."

  expect figures(player.press("kp"))[1..] == ["9 ~20", "9 ~20", "9 ~20", "3 8"]
  expect player.app.goal() == player.app.trip.outcrops()[2]

  _ = player.press(each("", "s") + escape)
  expect player.frame("ayrp").runs() == fresh.frame("p").runs()
}

test "buried wheels have no route, and the keys that would free them do nothing in PLAN" {
  var player = Player.at_site(4217)
  screen = player.press("llllp1")
  expect screen.starts_with("Charge 125") and screen.contains("Wheels sunk 4")
  expect figures(screen) == ["- -", "- -", "- -", "- -", "- -"]
  expect message(screen) == way_out_for(10)
  for keys in ["b", "t", "i", "a", "??"] { expect player.press(keys) == screen }

  refused = player.press(enter)
  expect refused == screen.replace(message(screen), "There's no measured step to drive.\n")
  for keys in ["b", "t", "i", "a", "??"] { expect player.press(keys) == refused }
}

test "Enter stops on an outcrop, and before unknown ground" {
  var player = Player.at_site(4217)
  expect player.press("hkhkhkhhkhkkklllllklllk").starts_with("Charge  94")
  expect figures(player.press("pkkkk"))[2..] == ["4 ~8", "4 ~8", "2 4"]
  expect message(player.press(enter))
    == "Drove 2 steps, for 4 charge. Slip was 15%: firm.\nOutcrop reached!"
  expect player.app.trip.rover.cell == player.app.trip.outcrops()[0]

  expect figures(player.press("p2"))[2..] == ["14 ~28", "14 ~28", "11 22"]
  screen = player.press(enter)
  expect screen.starts_with("Charge  68")
  expect message(screen)
    == "Drove 11 steps, for 22 charge. Slip was 7%: firm.\n"
      + "The route goes on west, onto unknown ground."
}

test "Enter wins on the last outcrop, short of the goal" {
  var player = Player.at_site(4217)
  expect player.press("hkhkhkhhkhkkklllllklllkkkhhkkkhhhhhkhh").starts_with("Charge  64")
  expect figures(player.press("phh")) == ["2 4", "2 4", "2 4", "2 4", "1 2"]

  screen = player.press(enter)
  expect screen.starts_with("Charge  62") and screen.contains("MISSION COMPLETE")
  expect message_lines(screen)[0]
    == "Drove 1 step, for 2 charge. Slip was 14%: firm. That's all three outcrops!"
  expect player.press("p") == screen
}

const row_titles: List<Text> = ["s sure", "e estimated", "g gamble", "d daring", " Enter   "]

test "Enter is refused whole if the charge can't pay for it all, and a shorter leg can strand" {
  var player = Player.at_site(4217)
  expect player.press("th".repeat(70) + "tl").starts_with("Charge   3")
  trip = player.app.trip
  var frame = player.frame("pll")
  expect figures(frame.text()) == ["2 6", "2 6", "2 6", "2 6", "2 6"]
  expect row_titles.all(title => is_dim(frame, title))

  var screen = player.press(enter)
  expect message(screen) == "There isn't enough charge for that."
  expect panel(screen) == panel(frame.text()) and player.app.trip == trip

  frame = player.frame("h")
  expect figures(frame.text()) == ["1 2", "1 2", "1 2", "1 2", "1 2"]
  expect not row_titles.any(title => is_dim(frame, title))

  screen = player.press(enter)
  expect screen.starts_with("Charge   1") and screen.contains("STRANDED")
  expect message_lines(screen)[0]
    == "Drove 1 step, for 2 charge. Slip was 37%: soft. Charge too low."
}

test "a route that takes the last of the charge isn't dim, and Enter drives it" {
  var player = Player.on(["."], 6)
  frame = player.frame("lpll")
  expect not row_titles.any(title => is_dim(frame, title))
  expect message_lines(player.press(enter))[0]
    == "Drove 2 steps, for 4 charge. Slip was 4%: firm. Out of charge."
}

test "Enter drives over an outcrop that's been reached" {
  var player = Player.on(["..1"])
  expect figures(player.press("lllphhh"))[4] == "3 6"
  expect message(player.press(enter)) == "Drove 3 steps, for 6 charge. Slip was 4%: firm."
}

test "Enter drives a route that winds over the whole map, and its report and the win show whole" {
  (lane, wall) = (".".repeat(18), "T".repeat(17))
  bend: List<Str> = ["{wall}.", lane, ".{wall}", lane]
  var player = Player.on([".12"] + bend + bend + bend + bend[..3] + ["{lane[1..]}3"], 400)
  expect figures(player.press("llp3s")) == ["167 334", "167 334", "31 ~62", "31 ~62", "167 334"]
  expect message(player.press(enter))
    == "Drove 167 steps, for 334 charge. Slip was 4%: firm. That's all three outcrops!\n"
      + "This is the ground as it really was. Your tracks are underlined."
}

test "a refusal's reason stays until the goal or the choice changes, or PLAN closes" {
  var player = Player.on([".1"]), patient = Player.on([".1"])
  refused = player.press("p1" + enter)
  for keys in ["1", "k", "g", "vv", "??", enter] { expect player.press(keys) == refused }

  change = each("l", "2", "e", "d", "p", "pp", escape)
  expect player.frame(change).runs() == patient.frame("p1" + change).runs()
}

test "PLAN shows whole at 80 by 23 with no colors, and Enter is dropped in a smaller window" {
  var player = Player.at_site(4217, (80, 23))
  frame = player.frame("thtlp3")
  screen = on_terminal(frame, :no_color)
  expect figures(screen) == ["- -", "- -", "12 ~27", "12 ~27", "2 4"]
  expect panel(screen)[8] == "Wheels free" and panel(screen)[15].starts_with("mauve")
  expect message(screen)
    == "12 steps: 3 measured, 7 estimated, 2 unknown.\nEnter stops with the wheels free."
  expect key_line(screen) == plan_keys

  player.session.resize((80, 13))
  _ = player.frame(enter)
  player.session.resize((80, 23))
  expect player.frame().runs() == frame.runs() and player.press().starts_with("Charge 141")
}

test "p opens PLAN from the DRIVE panel only" {
  var player = Player.on(["."])
  screen = player.press(each("t", "i", "a", "?", "ay", "ayi"))
  expect player.press("p") == screen
}

test "the wheels and KNOWN stay where they are, and closing PLAN leaves the screen as it was" {
  var player = Player.on([".s"])
  before = player.frame("l")
  expect panel(player.press("pje"))[8..] == panel(before.text())[8..]
  expect player.frame(each("p", escape)).runs() == before.runs()
}

fn cursor(frame: Frame) -> Cell? {
  screen = Screen.new(frame)
  grid.all_cells().first_where(cell => screen.tile(cell).any(glyph => glyph.style.reverse))
}

test "the cursor starts on the rover and stops at the edge, and a later PLAN is as it was left" {
  var player = Player.on(["...1.2.3"])
  expect cursor(player.frame("lp")) == at(1, 0)
  expect cursor(player.frame("pl")) is none
  expect cursor(player.frame("p")) == at(1, 0)
  expect message(player.press()).starts_with("1 step: 1 measured, 0 estimated, 0 unknown.")
  for (keys, column) in [("hhhk", 0), ("1", 3), ("2", 5), ("3", 7), ("\x1b[C", 8)] {
    expect cursor(player.frame(keys)) == at(column, 0)
  }

  expect player.press("epjp").contains(">e estimated") and player.app.goal() == at(8, 0)
}

test "the key lines show whole" {
  var player = Player.on(["."])
  expect key_line(player.press())
    == "←↑↓→ drive  t test  b back  p plan  i inspect  v view  a give up  ? help  q quit"
  expect key_line(player.press("p")) == plan_keys
}

test "daring has a route where the estimates rule out every other" {
  var player = Player.at_site(30)
  var screen = player.press("jhbkbp2")
  expect figures(screen) == ["- -", "- -", "- -", "18 ~51", "- -"]
  expect screen.contains(">g gamble") and message(screen) == no_route

  screen = player.press("d")
  expect panel(screen)[..6] == [
    "PLAN        STEPS  COST",
    " s sure         -     -",
    " e estimated    -     -",
    " g gamble       -     -",
    ">d daring      18   ~51",
    " Enter          1     2",
  ]
  expect panel(screen)[8] == "Wheels free" and panel(screen)[10].starts_with("KNOWN")
  expect spelled(player.app.plan(:daring)) == "wwwnnnn" + "w".repeat(11)
  expect screen.count("••") == 17
  expect message_lines(screen)[1] == "Enter stops with the wheels sunk 3."
  expect key_line(screen) == plan_keys

  var short = Player.new(player.app, (80, 23))
  plain = on_terminal(short.frame(), :no_color)
  expect plain.lines()[..23] == without_blank_line(screen.lines())

  expect figures(player.press("1"))[3] == "12 ~32"
  expect figures(player.press("3"))[3] == "21 ~59" and player.press().starts_with("Charge 165")
}

test "with nothing estimated, daring matches the gamble, and stays chosen until a retry" {
  var player = Player.at_site(4217)
  expect figures(player.press("p1"))[2..4] == ["13 ~30", "13 ~30"]
  expect message(player.press(enter)) == "There's no measured step to drive."
  expect message(player.press("d")) == "13 steps: 0 measured, 0 estimated, 13 unknown."
  expect player.press("pp").contains(">d daring")

  _ = player.press(escape)
  screen = player.press("ayrp")
  expect screen.contains(">g gamble") and figures(screen)[..4] == ["0 0", "0 0", "0 0", "0 0"]
}

test "measured ground and buried wheels stop a daring route as they do the others" {
  var player = Player.at_site(4217), buried = Player.at_site(4217)
  expect figures(player.press("thtlpdll")) == ["2 6", "2 6", "2 6", "2 6", "2 6"]
  for screen in [player.press("ll"), buried.press("llllpd1")] {
    expect figures(screen) == ["- -", "- -", "- -", "- -", "- -"]
  }

  expect message(player.press()) == no_route and message(buried.press()) == way_out_for(10)
  expect buried.press().contains("Wheels sunk 4")
}

test "daring's row is dimmed by its own cost, and not the gamble's" {
  var player = Player.at_site(4217)
  expect player.press("th".repeat(66) + "tl").starts_with("Charge  11")
  frame = player.frame("phhhh")
  expect figures(frame.text())[..4] == ["- -", "4 ~13", "4 ~13", "4 ~11"]
  expect row_titles[..4].map(title => is_dim(frame, title)) == [true, true, true, false]
}

test "Enter drives a daring route's measured start" {
  var player = Player.at_site(44)
  expect player.press("jjjjjhjhhhhhjljljjllljllllj").starts_with("Charge  83")
  expect figures(player.press("p2d")) == ["- -", "- -", "- -", "14 ~28", "6 12"]

  screen = player.press(enter)
  expect screen.starts_with("Charge  71")
  expect message(screen)
    == "Drove 6 steps, for 12 charge. Slip was 13%: firm.\n"
      + "The route goes on west, onto unknown ground."
}

test "a daring route goes around a trap once that's been measured" {
  var player = Player.at_site(38)
  expect player.press("ljlljhkkkb").starts_with("Charge 136")
  expect figures(player.press("p3d"))[..4] == ["- -", "- -", "- -", "12 ~28"]
  expect spelled(player.app.plan(:daring)) == "eeeeeessssse"
  expect message(player.press(enter))
    == "Drove 1 step, for 2 charge. Slip was 34%: soft.\n"
      + "The route goes on east, onto estimated ground."

  screen = player.press("tl")
  expect screen.starts_with("Charge 132") and screen.contains("Wheels sunk 2")
  expect screen.contains("Slip was 62%: a trap.")
  expect figures(player.press("p"))[3..] == ["15 ~36", "- -"]
  expect spelled(player.app.plan(:daring))?.starts_with("n") == true
}

test "outside PLAN, d and Enter do nothing" {
  var player = Player.at_site(4217)
  expect figures(player.press("thtlpll"))[4] == "2 6"
  before = player.frame("p" + each("", "t", "i", "?", "a"))
  for key in ["d", enter] { expect player.frame(key).runs() == before.runs() }

  _ = player.press(escape)
  screen = player.press("p")
  expect screen.starts_with("Charge 141") and screen.contains(">g gamble")
}

test "PLAN says when backing out would open a route of the chosen kind" {
  var player = Player.at_site(4217)
  var screen = player.press("lllp1")
  expect figures(screen) == ["- -", "- -", "- -", "- -", "- -"] and not screen.contains("•")
  expect message(screen) == way_out_for(8) and player.press("b") == screen

  var short = Player.new(player.app, (80, 23))
  expect short.press().lines() == without_blank_line(screen.lines())

  for key in ["s", "e"] { expect message(player.press(key)) == no_route }
  expect message(player.press("d")) == way_out_for(8)

  screen = player.press(enter)
  expect message(screen) == "There's no measured step to drive."
  expect screen.starts_with("Charge 133")

  screen = player.press("pbp")
  expect screen.starts_with("Charge 125") and figures(screen)[2..4] == ["15 ~36", "15 ~36"]
}

test "backing out on the spot can open a route" {
  var player = Player.at_site(30)
  screen = player.press("tk".repeat(4) + "p1")
  expect screen.starts_with("Charge 187") and screen.contains("Wheels sunk 4")
  expect player.app.trip.rover.tracks.is_empty() and message(screen) == way_out_for(10)
}

test "backing out is offered even if it would leave nothing for the route" {
  var player = Player.on([".TT"], 20)
  screen = player.press("llp1")
  expect screen.starts_with("Charge  10") and message(screen) == way_out_for(10)
}

test "backing out isn't offered to free wheels that have no tracks" {
  var player = Player.at_site(4217)
  screen = player.press("thtlpdllll")
  expect screen.contains("Wheels free") and message(screen) == no_route
}

test "backing out onto the goal counts, but what it would measure doesn't" {
  var player = Player.at_site(2)
  expect message(player.press("hpls")) == way_out_for(8)
  expect message(player.press("2g")) == no_route
  expect message(player.press("d")) == "15 steps: 0 measured, 2 estimated, 13 unknown."
  expect figures(player.press("pbp"))[2] == "14 ~41"
}

// Presses Enter in PLAN, and compares that with its row and with keying its steps. Returns whether
// it drove.
fn expect_enter_as_shown(edit player: Player) -> Bool {
  before = player.app
  var typist = Player.new(before)
  (steps, cost) = figures(player.press("p"))[4].cut(' ')
  _ = player.press(enter)
  count = steps.to_int() else {
    expect player.app.trip == before.trip
    return false
  }

  route = before.plan(before.choice) else panic("Enter has no route")
  for step in route.steps[..count] {
    expect typist.press(key_for(step.direction)).contains("Drove on")
  }

  expect player.app.trip == typist.app.trip and player.app.debrief == typist.app.debrief
  expect cost?.to_int() == before.trip.rover.charge - player.app.trip.rover.charge
  true
}

// Generated keys seldom get as far as Enter.
test "Enter does as its row says, and as its steps' keys would, all over a map" {
  set_time_limit(120s)
  var rng = random.new(each(0..4))
  var trip = Expedition.new(patchwork(edit rng), 10_000), leg_count = 0
  for _ in 0..60 {
    for _ in 0..10 {
      move = wander(trip, edit rng)
      trip = after_move(trip, move)
    }

    var player = Player.during(trip)
    player.app.aim_at(at(rng.below(grid.columns), rng.below(grid.rows)))
    player.app.choose(Risk.all[rng.below(Risk.all.size)])
    if expect_enter_as_shown(edit player) { leg_count += 1 }
    trip = player.app.trip
  }

  expect leg_count >= 10
}
