import ./fixtures { at, site_of }

const east = Move.drive(:east)

fn rover_after(line: Str, moves: [Move]) -> Rover {
  site = site_of([line])
  var rover = Rover.new(site.lander, 100)
  for move in moves { _ = rover.attempt(site, move) }
  rover
}

test "a drive reports its slip, and costs more on a slope" {
  site = site_of(["..^"])
  var rover = Rover.new(site.lander, 100)
  expect rover.attempt(site, east) == Report { effect: :rolled, cell: at(1, 0), slip: 4, price: 2 }
  expect rover.attempt(site, east) == Report { effect: :rolled, cell: at(2, 0), slip: 10, price: 4 }
  expect rover == Rover { cell: at(2, 0), charge: 94, tracks: [at(0, 0), at(1, 0)] }
}

test "a narrow band of soft ground can be crossed, but a wide one bogs the rover down" {
  across = rover_after(".sss.", [east, east, east, east])
  expect across.cell == at(4, 0) and across.depth == 0 and across.charge == 100 - 2 - 4 - 6 - 8

  bogged = rover_after(".ssss", [east, east, east, east])
  expect bogged.cell == at(3, 0) and bogged.depth == 4
}

test "each spin digs deeper, and costs more than the last" {
  expect rover_after(".TT", [east, east, east])
    == Rover { cell: at(1, 0), charge: 100 - 2 - 8 - 10, depth: 5, tracks: [at(0, 0)] }
}

test "backing out retraces the tracks, however deep the rover is" {
  expect rover_after("..TT", [east, east, east, :back_out])
    == Rover { cell: at(1, 0), charge: 100 - 2 - 2 - 8 - 10, tracks: [at(0, 0)] }
}

test "a wheel test measures without moving, and a trap pulls the wheel in" {
  expect rover_after(".s", [:test_wheel(:east)]) == Rover { cell: at(0, 0), charge: 98 }
  expect rover_after(".T", [:test_wheel(:east)]) == Rover { cell: at(0, 0), charge: 98, depth: 1 }
}

test "a rover that has dug in at the lander can still free itself" {
  expect rover_after(".T", [:test_wheel(:east), east, :back_out])
    == Rover { cell: at(0, 0), charge: 100 - 2 - 4 - 6 }
}

test "a refused move costs nothing, and the last unit can be spent" {
  site = site_of([".^"])
  var rover = Rover.new(site.lander, 2)
  expect rover.attempt(site, each(Move.drive(:north), :test_wheel(:west))) fails :off_the_map
  expect rover.attempt(site, :back_out) fails :no_tracks
  expect rover.attempt(site, east) fails :too_little_charge
  expect rover == Rover.new(site.lander, 2)

  _ = rover.attempt(site, :drive(:south))
  expect rover.charge == 0
}
