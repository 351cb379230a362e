import ./fixtures { site_of }

test "a number always gives the same mission, and the next gives another" {
  expect generate(7) == generate(7) and generate(7).site != generate(8).site
}

test "a mission's solution wins at exactly its price, and leaves charge to learn with" {
  Mission { site, battery, solution } = generate(each(0, 1, 2, 3, 4, 5, u64.max_value()))
  expect wins(site, solution.price, solution.steps)
  expect not wins(site, solution.price - 1, solution.steps)
  expect battery > solution.price + 20
}

test "a route that stops short, or that spins, doesn't win" {
  expect wins(site_of([".123"]), 50, [:east, :east, :east])
  expect not wins(site_of([".123"]), 50, [:east, :east])
  expect not wins(site_of([".TT123"]), 500, List.filled(9, Direction.east))
}
