import ./fixtures { site_of }

test "the outcrops are taken in the cheapest order" {
  expect cheapest(site_of([".3.1", "...2"]))
    == Route { steps: [:east, :east, :east, :south], price: 8 }
}

test "a route goes around a trap, but through soft ground if that's cheaper" {
  expect cheapest(site_of([".T123"]))?.price == 12
  expect cheapest(site_of([".s123"])) == Route { steps: [:east, :east, :east, :east], price: 10 }
}

test "one trap can be rushed, but a wall of two can't be crossed" {
  expect cheapest(site_of([".T123", "T"]))?.price == 2 + 8 + 2 + 2
  expect cheapest(site_of([".TT123", "TT", "T"])) is none
}
