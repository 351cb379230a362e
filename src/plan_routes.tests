// The rows, the dots and the message that PLAN shows for each kind of route.
import ./fixtures { no_route, plan_key_line, spelled, way_out_for }
import ./player { Player, enter, escape }
import ./reader {
  figures, is_dim, key_line, message, message_lines, on_terminal, panel, row_titles,
  without_blank_line,
}

test "the first PLAN has the goal on the rover, and only gamble and daring cross unknown ground" {
  var player = Player.at_site(4217)
  var screen = player.press("p")
  expect figures(screen) == ["0 0", "0 0", "0 0", "0 0", "- -"]
  expect message(screen) == "0 steps: 0 measured, 0 estimated, 0 unknown."

  screen = player.press("1")
  expect figures(screen) == ["- -", "- -", "13 ~30", "13 ~30", "- -"]
  expect message(screen) == "13 steps: 0 measured, 0 estimated, 13 unknown."
  expect spelled(player.app.route(:gamble)) == "nnnnnnnnnnnee" and screen.count("••?") == 12

  screen = player.press(enter)
  expect message(screen) == "There's no measured step to drive."
  expect figures(screen)[2] == "13 ~30" and screen.starts_with("Charge 145")

  screen = player.press("s")
  expect message(screen) == no_route and not screen.contains("•")
}

test "a sure route frees its wheels on the way, where the others take a shortcut" {
  var player = Player.at_site(4217)
  var screen = player.press("thtlpklll")
  expect panel(screen)[..6] == [
    "PLAN        STEPS  COST",
    " s sure         6    24",
    " e estimated    4   ~14",
    ">g gamble       4   ~14",
    " d daring       4   ~14",
    " Enter          -     -",
  ]
  expect message(screen) == "4 steps: 3 measured, 1 estimated, 0 unknown."

  screen = player.press("s")
  expect screen.contains(">s sure") and screen.contains(" g gamble")
  expect spelled(player.app.route(:sure)) == "ennsee" and screen.count("••") == 5
  expect message(screen)
    == "6 steps: 6 measured, 0 estimated, 0 unknown.\nEnter stops with the wheels sunk 3."

  screen = player.press(enter)
  expect message(screen) == "Drove 6 steps, for 24 charge. Slip was 37%: soft."
  expect screen.starts_with("Charge 117") and screen.contains("DRIVE    COST")

  cell = player.app.trip.rover.cell
  expect player.press("b").contains("Backed out, for 8 charge.")
  expect player.app.trip.rover.cell == cell.toward(:west)
}

test "a gamble leads on toward an outcrop, and a retry forgets the goal" {
  var player = Player.at_site(4217), fresh = Player.at_site(4217)
  var screen = player.press("thtlp3")
  expect figures(screen) == ["- -", "- -", "12 ~27", "12 ~27", "2 4"]
  expect message(screen)
    == "12 steps: 3 measured, 7 estimated, 2 unknown.\nEnter stops with the wheels free."
  expect spelled(player.app.route(:gamble)) == "wnwnwnnnwnww"

  screen = player.press(enter)
  expect screen.starts_with("Charge 137")
  expect message(screen)
    == "Drove 2 steps, for 4 charge. Slip was 10%: firm.\n"
      + "The route goes on west, onto estimated ground."

  expect figures(player.press("kp"))[1..] == ["9 ~20", "9 ~20", "9 ~20", "3 8"]
  expect player.app.goal() == player.app.trip.outcrops()[2]

  _ = player.press(each("", "s") + escape)
  expect player.frame("ayrp").runs() == fresh.frame("p").runs()
}

test "daring has a route where the estimates rule out every other" {
  var player = Player.at_site(30)
  var screen = player.press("jhbkbp2")
  expect figures(screen) == ["- -", "- -", "- -", "18 ~51", "- -"]
  expect screen.contains(">g gamble") and message(screen) == no_route

  screen = player.press("d")
  expect panel(screen)[..6] == [
    "PLAN        STEPS  COST",
    " s sure         -     -",
    " e estimated    -     -",
    " g gamble       -     -",
    ">d daring      18   ~51",
    " Enter          1     2",
  ]
  expect panel(screen)[8] == "Wheels free" and panel(screen)[10].starts_with("KNOWN")
  expect spelled(player.app.route(:daring)) == "wwwnnnn" + "w".repeat(11)
  expect screen.count("••") == 17
  expect message_lines(screen)[1] == "Enter stops with the wheels sunk 3."
  expect key_line(screen) == plan_key_line

  var short = Player.new(player.app, (80, 23))
  plain = on_terminal(short.frame(), :no_color)
  expect plain.lines()[..23] == without_blank_line(screen.lines())

  expect figures(player.press("1"))[3] == "12 ~32"
  expect figures(player.press("3"))[3] == "21 ~59" and player.press().starts_with("Charge 165")
}

test "a daring route goes around a trap once that's been measured" {
  var player = Player.at_site(38)
  expect player.press("ljlljhkkkb").starts_with("Charge 136")
  expect figures(player.press("p3d"))[..4] == ["- -", "- -", "- -", "12 ~28"]
  expect spelled(player.app.route(:daring)) == "eeeeeessssse"
  expect message(player.press(enter))
    == "Drove 1 step, for 2 charge. Slip was 34%: soft.\n"
      + "The route goes on east, onto estimated ground."

  screen = player.press("tl")
  expect screen.starts_with("Charge 132") and screen.contains("Wheels sunk 2")
  expect screen.contains("Slip was 62%: a trap.")
  expect figures(player.press("p"))[3..] == ["15 ~36", "- -"]
  expect spelled(player.app.route(:daring))?.starts_with("n") == true
}

test "measured ground and buried wheels stop a daring route as they do the others" {
  var player = Player.at_site(4217), buried = Player.at_site(4217)
  expect figures(player.press("thtlpdll")) == ["2 6", "2 6", "2 6", "2 6", "2 6"]
  for screen in [player.press("ll"), buried.press("llllpd1")] {
    expect figures(screen) == ["- -", "- -", "- -", "- -", "- -"]
  }

  expect message(player.press()) == no_route and message(buried.press()) == way_out_for(10)
  expect buried.press().contains("Wheels sunk 4")
}

test "daring's row is dimmed by its own cost, and not the gamble's" {
  var player = Player.at_site(4217)
  expect player.press("th".repeat(66) + "tl").starts_with("Charge  11")
  frame = player.frame("phhhh")
  expect figures(frame.text())[..4] == ["- -", "4 ~13", "4 ~13", "4 ~11"]
  expect row_titles[..4].map(title => is_dim(frame, title)) == [true, true, true, false]
}
