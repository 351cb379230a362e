import ./fixtures { site_of }

test "a number always gives the same mission, and the next gives another" {
  expect generate(7) == generate(7) and generate(7).site != generate(8).site
}

test "a mission's par wins at exactly its price, and leaves charge to learn with" {
  Mission { site, battery, par } = generate(each(0, 1, 2, 3, 4, 5, u64.max_value()))
  expect wins(site, par.price, par.steps)
  expect not wins(site, par.price - 1, par.steps)
  expect battery > par.price + 20
}

test "a drive that stops short, or that spins, doesn't win" {
  expect wins(site_of([".123"]), 50, [:east, :east, :east])
  expect not wins(site_of([".123"]), 50, [:east, :east])
  expect not wins(site_of([".TT123"]), 500, List.filled(9, Direction.east))
}
