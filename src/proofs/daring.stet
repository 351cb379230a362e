// Why nothing is cheaper than daring. It can go the same way, and assumes no more slip at any step,
// so its wheels are never deeper, and it neither spins nor pays more.
part of planner

spec fn is_no_deeper(from: Stance, other: Stance) -> Bool {
  from.cell == other.cell and from.depth <= other.depth
}

// Returns the daring steps that go the same way as the route.
spec fn along_route(map: Survey, from: Stance, route: [Step]) -> [Step] {
  if route.size == 0 { return [] }
  first = map.step(:daring, from, route[0].direction) else return []
  [first] + along_route(map, first.to, route[1..])
}

proof fn daring_follows_route(map: Survey, from: Stance, other: Stance, goal: Cell, route: [Step]) {
  require is_no_deeper(from, other), is_route(map, :gamble, other, goal, route)

  claim is_route(map, :daring, from, goal, along_route(map, from, route))
  claim score_of(along_route(map, from, route)).0 <= score_of(route).0
  claim along_route(map, from, route).size == route.size

  if route.size > 0 and map.step(:daring, from, route[0].direction) is some(first) {
    daring_follows_route(map, first.to, route[0].to, goal, route[1..])
  }
}
