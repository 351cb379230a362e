// What Enter drives in PLAN, and when it's refused.
import random
import ./expedition { Expedition, after_move }
import ./fixtures { at, patchwork, wander }
import ./grid
import ./player { Player, enter, escape, key_for }
import ./reader { figures, is_dim, message, message_lines, panel, row_titles }
import ./survey { Risk }

test "Enter stops on an outcrop, and before unknown ground" {
  var player = Player.at_site(4217)
  expect player.press("hkhkhkhhkhkkklllllklllk").starts_with("Charge  94")
  expect figures(player.press("pkkkk"))[2..] == ["4 ~8", "4 ~8", "2 4"]
  expect message(player.press(enter))
    == "Drove 2 steps, for 4 charge. Slip was 15%: firm.\nOutcrop reached!"
  expect player.app.trip.rover.cell == player.app.trip.outcrops()[0]

  expect figures(player.press("p2"))[2..] == ["14 ~28", "14 ~28", "11 22"]
  screen = player.press(enter)
  expect screen.starts_with("Charge  68")
  expect message(screen)
    == "Drove 11 steps, for 22 charge. Slip was 7%: firm.\n"
      + "The route goes on west, onto unknown ground."
}

test "Enter drives over an outcrop that's been reached" {
  var player = Player.on(["..1"])
  expect figures(player.press("lllphhh"))[4] == "3 6"
  expect message(player.press(enter)) == "Drove 3 steps, for 6 charge. Slip was 4%: firm."
}

test "Enter wins on the last outcrop, short of the goal" {
  var player = Player.at_site(4217)
  expect player.press("hkhkhkhhkhkkklllllklllkkkhhkkkhhhhhkhh").starts_with("Charge  64")
  expect figures(player.press("phh")) == ["2 4", "2 4", "2 4", "2 4", "1 2"]

  screen = player.press(enter)
  expect screen.starts_with("Charge  62") and screen.contains("MISSION COMPLETE")
  expect message_lines(screen)[0]
    == "Drove 1 step, for 2 charge. Slip was 14%: firm. That's all three outcrops!"
  expect player.press("p") == screen
}

test "Enter drives a route that winds over the whole map, and its report and the win show whole" {
  (lane, wall) = (".".repeat(18), "T".repeat(17))
  bend: List<Str> = ["{wall}.", lane, ".{wall}", lane]
  var player = Player.on([".12"] + bend + bend + bend + bend[..3] + ["{lane[1..]}3"], 400)
  expect figures(player.press("llp3s")) == ["167 334", "167 334", "31 ~62", "31 ~62", "167 334"]
  expect message(player.press(enter))
    == "Drove 167 steps, for 334 charge. Slip was 4%: firm. That's all three outcrops!\n"
      + "This is the ground as it really was. Your tracks are underlined."
}

test "Enter drives a daring route's measured start" {
  var player = Player.at_site(44)
  expect player.press("jjjjjhjhhhhhjljljjllljllllj").starts_with("Charge  83")
  expect figures(player.press("p2d")) == ["- -", "- -", "- -", "14 ~28", "6 12"]

  screen = player.press(enter)
  expect screen.starts_with("Charge  71")
  expect message(screen)
    == "Drove 6 steps, for 12 charge. Slip was 13%: firm.\n"
      + "The route goes on west, onto unknown ground."
}

test "a route that takes the last of the charge isn't dim, and Enter drives it" {
  var player = Player.on(["."], 6)
  frame = player.frame("lpll")
  expect not row_titles.any(title => is_dim(frame, title))
  expect message_lines(player.press(enter))[0]
    == "Drove 2 steps, for 4 charge. Slip was 4%: firm. Out of charge."
}

test "Enter is refused whole if the charge can't pay for it all, and a shorter leg can strand" {
  var player = Player.at_site(4217)
  expect player.press("th".repeat(70) + "tl").starts_with("Charge   3")
  trip = player.app.trip
  var frame = player.frame("pll")
  expect figures(frame.text()) == ["2 6", "2 6", "2 6", "2 6", "2 6"]
  expect row_titles.all(title => is_dim(frame, title))

  var screen = player.press(enter)
  expect message(screen) == "There isn't enough charge for that."
  expect panel(screen) == panel(frame.text()) and player.app.trip == trip

  frame = player.frame("h")
  expect figures(frame.text()) == ["1 2", "1 2", "1 2", "1 2", "1 2"]
  expect not row_titles.any(title => is_dim(frame, title))

  screen = player.press(enter)
  expect screen.starts_with("Charge   1") and screen.contains("STRANDED")
  expect message_lines(screen)[0]
    == "Drove 1 step, for 2 charge. Slip was 37%: soft. Charge too low."
}

test "a refusal's reason stays until the goal or the choice changes, or PLAN closes" {
  var player = Player.on([".1"]), patient = Player.on([".1"])
  refused = player.press("p1" + enter)
  for keys in ["1", "k", "g", "vv", "??", enter] { expect player.press(keys) == refused }

  change = each("l", "2", "e", "d", "p", "pp", escape)
  expect player.frame(change).runs() == patient.frame("p1" + change).runs()
}

// Presses Enter in PLAN, and compares that with its row and with keying its steps. Returns whether
// it drove.
fn expect_enter_as_shown(edit player: Player) -> Bool {
  before = player.app
  var typist = Player.new(before)
  (steps, cost) = figures(player.press("p"))[4].cut(' ')
  _ = player.press(enter)
  count = steps.to_int() else {
    expect player.app.trip == before.trip
    return false
  }

  route = before.route(before.choice) else panic("Enter has no route")
  for step in route.steps[..count] {
    expect typist.press(key_for(step.direction)).contains("Drove on")
  }

  expect player.app.trip == typist.app.trip and player.app.debrief == typist.app.debrief
  expect cost?.to_int() == before.trip.rover.charge - player.app.trip.rover.charge
  true
}

// Generated keys seldom get as far as Enter.
test "Enter does as its row says, and as its steps' keys would, all over a map" {
  set_time_limit(120s)
  var rng = random.new(each(0..4))
  var trip = Expedition.new(patchwork(edit rng), 10_000), leg_count = 0
  for _ in 0..60 {
    for _ in 0..10 {
      move = wander(trip, edit rng)
      trip = after_move(trip, move)
    }

    var player = Player.during(trip)
    player.app.aim_at(at(rng.below(grid.columns), rng.below(grid.rows)))
    player.app.choose(Risk.all[rng.below(Risk.all.size)])
    if expect_enter_as_shown(edit player) { leg_count += 1 }
    trip = player.app.trip
  }

  expect leg_count >= 10
}
