import ./player { Player }

test "a sample fills in its own look and those one step from it" {
  var player = Player.on([".s"])
  expect player.press().contains("tan    ??? ??? ??? ???")
  screen = player.press("tl")
  expect screen.contains("KNOWN  -/▲ :/▲ ~/▲ ≈/▲")
  expect screen.contains("tan    ±±? +±? ±±? ???") and screen.contains("rust   ??? ??? ??? ???")
}
