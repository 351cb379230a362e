import ./expedition { Expedition }
import ./fixtures { at, site_of }
import ./player { Player }
import ./terrain { Look, Ripple, Slope }

test "an estimate lists its samples, and marks on the map where they were taken" {
  var player = Player.on(["..^../"])
  screen = player.press("lllill")
  expect screen.contains("smooth tilted") and screen.contains("Estimated ~7% firm")
  expect screen.contains("FROM 2 SAMPLES")
  expect screen.contains("(A)  4% smooth flat") and screen.contains("(B) 10% smooth steep")
  expect screen.contains("-- (A)(B)o■o-- ")
}

test "measured ground shows its one sample, however far away that was" {
  var player = Player.on([".s...s"])
  screen = player.press("tlilllll")
  expect screen.contains("Measured 32% soft") and screen.contains("FROM 1 SAMPLE")
  expect screen.contains("o■o(A)--?")
}

test "unknown ground says why" {
  var player = Player.on(["..s"])
  screen = player.press("lil")
  expect screen.contains("Unknown") and screen.contains("No tan sample")
  expect not screen.contains("(A)")
}

test "inspecting is free, stays on the map, and ends with i" {
  var player = Player.on(["."])
  _ = player.press("ikhlljbt")
  expect player.app.mode == :inspecting(at(2, 1)) and player.app.trip.rover.charge == 100
  expect player.press("il").contains("Drove on") and player.app.trip.rover.cell == at(1, 0)
}

test "the most samples that a look can have all fit on the screen" {
  var site = site_of(["."]), column = 1
  for ripple in [Ripple.smooth, :grainy, :rippled] {
    for slope in Slope.all {
      if ripple is :grainy and slope is :tilted { continue }
      site.terrain.looks[0][column] = Look { color: :rust, ripple, slope }
      column += 1
    }
  }

  site.terrain.looks[0][9] = Look { color: :rust, ripple: :grainy, slope: :tilted }
  var player = Player.during(Expedition.new(site, 100))
  screen = player.press("llllllllil")
  expect screen.contains("(A)(B)(C)(D)(E)(F)(G)(H)") and screen.contains("(G) 13% rippled tilted")
  expect screen.contains("(H) 16% rippled steep")
}
