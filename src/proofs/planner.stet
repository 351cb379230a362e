// Why the search's route is the best. Once no way can be improved, each stance's score is that of
// the route that its ways make, and no route from there scores lower.
part of planner

spec fn score_through(step: Step, rest: Score) -> (Int, Int, Int) {
  (
    rest.0 + step.price,
    rest.1 + if step.onto.certainty is :unknown { 1 } else { 0 },
    rest.2 + if step.onto.certainty is :estimated { 1 } else { 0 },
  )
}

// Whether this is the best way from the stance, given the scores from its neighbors.
spec fn Search.is_best_way(self, from: Stance, found: Way?) -> Bool {
  is_real = if found is some(way) {
    @map.is_step(@risk, from, way.first)
      and @score_from(way.first.to) is some(rest)
      and way.score == score_through(way.first, rest)
  } else {
    true
  }

  is_real and every step: Step {
    if @map.is_step(@risk, from, step) and @score_from(step.to) is some(rest) {
      found is some(way)
        and (way.score, Int(way.first.direction))
          <= (score_through(step, rest), Int(step.direction))
    }
  }
}

spec fn Search.is_settled(self) -> Bool {
  every from: Stance { @is_best_way(from, @way_from(from)) }
}

// Whether the steps are the ways that lead from the stance to the goal.
spec fn Search.is_followed(self, from: Stance, steps: [Step]) -> Bool {
  if from.cell == @goal { return steps.size == 0 }
  steps.size > 0
    and @way_from(from)?.first == some(steps[0])
    and @is_followed(steps[0].to, steps[1..])
}

proof fn ways_make_a_route(search: Search, from: Stance, steps: [Step]) {
  require search.is_settled(), search.is_followed(from, steps)

  claim is_route(search.map, search.risk, from, search.goal, steps)
  claim search.score_from(from) is some(score) and score == score_of(steps)

  if steps.size > 0 { ways_make_a_route(search, steps[0].to, steps[1..]) }
}

proof fn no_route_scores_lower(search: Search, from: Stance, other: [Step]) {
  require search.is_settled(), is_route(search.map, search.risk, from, search.goal, other)

  claim search.score_from(from) is some(score) and score <= score_of(other)
  claim score_of(other).0 >= other.size

  if other.size > 0 { no_route_scores_lower(search, other[0].to, other[1..]) }
}

proof fn ways_win_ties(search: Search, from: Stance, steps: [Step], other: [Step]) {
  require search.is_settled(), search.is_followed(from, steps)
  require is_route(search.map, search.risk, from, search.goal, other)

  claim if score_of(steps) == score_of(other) { wins_tie(steps, other) }

  ways_make_a_route(search, from, steps)
  no_route_scores_lower(search, from, other)
  if steps.size > 0 and other.size > 0 {
    no_route_scores_lower(search, other[0].to, other[1..])
    if steps[0] == other[0] { ways_win_ties(search, steps[0].to, steps[1..], other[1..]) }
  }
}
