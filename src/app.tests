import ./player { Player }

test "a site lands with the battery for its par, and so does a retry" {
  (number, par, battery) = each(
    // These come to half a unit more than a multiple of 5.
    (1, 107, 185),
    (5, 97, 170),
    (82, 117, 200),
    (213, 77, 140),
    // This one comes to exactly a multiple.
    (2, 110, 185),
    // These fall further between two.
    (3, 93, 160),
    (17, 125, 210),
  )

  var player = Player.at_site(u64(number))
  expect player.press().starts_with("Charge {battery}")
  expect player.press("ay").contains("Par, by route •{"{par}".pad_start(7)}")
  expect player.press("r").starts_with("Charge {battery}")
}

test "the next site has its own battery" {
  var player = Player.at_site(0)
  expect player.press().starts_with("Charge 155")
  screen = player.press("ayn")
  expect screen.contains("site 1\n") and screen.starts_with("Charge 185")
}
