import ./player { Player, enter }
import ./reader { message_lines }

test "a site lands with the battery for its par, and so does a retry" {
  (number, par, battery) = each(
    // These come to half a unit more than a multiple of 5.
    (1, 107, 185),
    (5, 97, 170),
    (82, 117, 200),
    (213, 77, 140),
    // This one comes to exactly a multiple.
    (2, 110, 185),
    // These fall further between two.
    (3, 93, 160),
    (17, 125, 210),
  )

  var player = Player.at_site(u64(number))
  expect player.press().starts_with("Charge {battery}")
  expect player.press("ay").contains("Par, by route •{"{par}".pad_start(7)}")
  expect player.press("r").starts_with("Charge {battery}")
}

test "the next site has its own battery" {
  var player = Player.at_site(0)
  expect player.press().starts_with("Charge 155")
  screen = player.press("ayn")
  expect screen.contains("site 1\n") and screen.starts_with("Charge 185")
}

test "the first drive in README.md goes as it says" {
  script: List<(Str, Int, Str)> = [
    ("th", 143, "Tested with one wheel, for 2 charge. Slip was 10%: firm."),
    ("l", 141, "Drove on, for 2 charge. Slip was 37%: soft."),
    ("lll", 123, "The wheels spun and dug in, for 8 charge. Slip was 37%: soft."),
    ("b", 113, "Backed out, for 10 charge. Slip was 37%: soft."),
    ("p3", 113, "14 steps: 4 measured, 8 estimated, 2 unknown."),
    (enter, 111, "Drove 1 step, for 2 charge. Slip was 37%: soft."),
    ("ay", 111, "The expedition was called off."),
  ]

  var player = Player.at_site(4217)
  expect player.press().starts_with("Charge 145")
  for (keys, charge, line) in script {
    screen = player.press(keys)
    expect screen.starts_with("Charge {charge}") and message_lines(screen)[0] == line
  }
}
