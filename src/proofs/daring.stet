// Why nothing is cheaper than daring. It can go the same way, and assumes no more slip at any step,
// so its wheels are never deeper, and it neither spins nor pays more.
part of planner

spec fn is_no_deeper(from: Stance, other: Stance) -> Bool {
  from.cell == other.cell and from.depth <= other.depth
}

// Returns the daring steps that go the same way as the route.
spec fn along_route(map: Survey, from: Stance, route: [Step]) -> [Step] {
  if route.size == 0 { return [] }
  first = map.step(:daring, from, route[0].direction) else return []
  [first] + along_route(map, first.to, route[1..])
}

proof fn daring_follows_route(map: Survey, from: Stance, other: Stance, goal: Cell, route: [Step]) {
  require is_no_deeper(from, other), is_route(map, :gamble, other, goal, route)

  claim is_route(map, :daring, from, goal, along_route(map, from, route))
  claim score_of(along_route(map, from, route)).0 <= score_of(route).0
  claim along_route(map, from, route).size == route.size

  if route.size > 0 and map.step(:daring, from, route[0].direction) is some(first) {
    daring_follows_route(map, first.to, route[0].to, goal, route[1..])
  }
}

// Whether daring has every slope right, and never assumes more slip than there really is.
spec fn is_hopeful(map: Survey, site: Site) -> Bool {
  every cell: Cell {
    map.ground(cell).slope == site.terrain.look(cell).slope
      and map.ground(cell).assumed_slip(:daring) <= site.slip(cell)
  }
}

// Returns the daring steps that go the same way as the drives, but for those that get nowhere.
spec fn along_drives(map: Survey, from: Stance, trip: Expedition, drives: [Direction]) -> [Step] {
  if drives.size == 0 { return [] }
  next = after_move(trip, :drive(drives[0]))
  if next.rover.cell == trip.rover.cell { return along_drives(map, from, next, drives[1..]) }
  first = map.step(:daring, from, drives[0]) else return []
  [first] + along_drives(map, first.to, next, drives[1..])
}

proof fn daring_follows_drives(map: Survey, from: Stance, trip: Expedition, drives: [Direction]) {
  require is_hopeful(map, trip.hidden_site()), drives_return(trip, drives)
  require from.cell == trip.rover.cell, from.depth <= trip.rover.depth

  spec steps = along_drives(map, from, trip, drives)
  spec arrived = after_drives(trip, drives).rover
  claim is_route(map, :daring, from, arrived.cell, steps)
  claim score_of(steps).0 <= trip.rover.charge - arrived.charge
  claim steps.size <= drives.size

  if drives.size > 0 {
    next = after_move(trip, :drive(drives[0]))
    if next.rover.cell == trip.rover.cell {
      daring_follows_drives(map, from, next, drives[1..])
    } else if map.step(:daring, from, drives[0]) is some(first) {
      daring_follows_drives(map, first.to, next, drives[1..])
    }
  }
}
