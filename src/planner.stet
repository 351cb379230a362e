// Finds the best route to a goal for a driver who knows only what the map does.
import ./expedition { Expedition, after_move }
import ./grid { Cell, Direction, columns, rows }
import ./leg { stance_of }
import ./site { Site }
import ./survey { Certainty, Risk, Stance, Step, Survey }

part proofs/daring, proofs/planner

pub data Route { steps: List<Step> }

pub fn Route.price(self) -> Int { @steps.sum(step => step.price) }

pub fn Route.count(self, certainty: Certainty) -> Int {
  @steps.count(step => step.onto.certainty == certainty)
}

// Returns the cells that the route enters.
pub fn Route.cells(self) -> List<Cell> { @steps.map(step => step.to.cell) }

// Whether the steps are a route of this kind, which ends on the goal.
pub spec fn is_route(map: Survey, risk: Risk, from: Stance, goal: Cell, steps: [Step]) -> Bool {
  if steps.size == 0 { return from.cell == goal }
  map.is_step(risk, from, steps[0]) and is_route(map, risk, steps[0].to, goal, steps[1..])
}

spec fn has_route(map: Survey, risk: Risk, from: Stance, goal: Cell) -> Bool {
  any steps: List<Step> { is_route(map, risk, from, goal, steps) }
}

spec fn score_of(steps: [Step]) -> (Int, Int, Int) {
  (
    steps.sum(step => step.price),
    steps.count(step => step.onto.certainty is :unknown),
    steps.count(step => step.onto.certainty is :estimated),
  )
}

// Whether the two are the same, or `steps` has the earlier direction where they first differ.
spec fn wins_tie(steps: [Step], other: [Step]) -> Bool {
  if steps.size == 0 or other.size == 0 { return steps.size == other.size }
  if steps[0] == other[0] { return wins_tie(steps[1..], other[1..]) }
  (steps[0].direction, other[0].direction) is (:north, :south | :west | :east)
    | (:south, :west | :east)
    | (:west, :east)
}

spec fn is_as_good(steps: [Step], other: [Step]) -> Bool {
  if score_of(steps) == score_of(other) {
    wins_tie(steps, other)
  } else {
    score_of(steps) < score_of(other)
  }
}

// Returns none if there's no route that takes only this much risk.
pub fn best(trip: Expedition, risk: Risk, goal: Cell) -> Route? {
  spec map = Survey.new(trip)
  claim if result is some(route) { is_route(map, risk, map.start, goal, route.steps) }

  // No route is missed, and none is cheaper or should have won a tie.
  claim every other: List<Step> {
    if is_route(map, risk, map.start, goal, other) {
      result is some(route) and is_as_good(route.steps, other)
    }
  }

  search = Search.settled(Survey.new(trip), risk, goal)
  search.best_from(search.map.start)
}

// Returns the price of backing out, if that would open a route where there's none. It goes by the
// map as it is, since what backing out would measure is still hidden.
pub fn way_out(trip: Expedition, risk: Risk, goal: Cell) -> Int? {
  spec map = Survey.new(trip)
  spec freed = Stance { cell: trip.rover.tracks.last() else trip.rover.cell, depth: 0 }
  claim (result is not none)
    == (not has_route(map, risk, map.start, goal) and has_route(map, risk, freed, goal))

  // The player can really get there, for just that price.
  claim if result is some(price) and trip.outcome() is none {
    after_move(trip, :back_out).rover.charge == trip.rover.charge - price
      and stance_of(after_move(trip, :back_out)) == freed
  }

  quote = try trip.quote(:back_out)
  search = Search.settled(Survey.new(trip), risk, goal)
  opens_route = search.best_from(search.map.start) is none
    and search.best_from(Stance { cell: quote.cell, depth: 0 }) is not none
  if opens_route { quote.price } else { none }
}

// Planning never uses the hidden soil.
pub proof fn twins_plan_alike(a: Expedition, b: Expedition, risk: Risk, goal: Cell) {
  require a.is_twin_of(b)

  claim best(a, risk, goal) == best(b, risk, goal)
  claim way_out(a, risk, goal) == way_out(b, risk, goal)

  // The search is given nothing but the survey.
  survey.twins_survey_alike(a, b)
}

// Whenever the gamble has a route, daring has one that costs no more.
pub proof fn daring_matches_the_gamble(trip: Expedition, goal: Cell) {
  claim if best(trip, :gamble, goal) is some(gamble) {
    best(trip, :daring, goal) is some(daring) and daring.price() <= gamble.price()
  }

  map = Survey.new(trip)
  if best(trip, :gamble, goal) is some(gamble) {
    daring_follows_route(map, map.start, map.start, goal, gamble.steps)
  }
}

// Returns the expedition after each drive has been keyed in turn, even if it spins or is refused.
spec fn after_drives(trip: Expedition, drives: [Direction]) -> Expedition {
  if drives.size == 0 { return trip }
  after_drives(after_move(trip, :drive(drives[0])), drives[1..])
}

// Whether none of the drives panics.
spec fn drives_return(trip: Expedition, drives: [Direction]) -> Bool {
  if drives.size == 0 { return true }
  after_move(trip, :drive(drives[0])) returns _
    and drives_return(after_move(trip, :drive(drives[0])), drives[1..])
}

// Wherever driving alone really leads, daring has a route, which costs no more than that did.
pub proof fn daring_matches_any_drive(trip: Expedition, drives: [Direction]) {
  require drives_return(trip, drives)

  spec arrived = after_drives(trip, drives).rover
  claim best(trip, :daring, arrived.cell) is some(daring)
    and daring.price() <= trip.rover.charge - arrived.charge

  map = Survey.new(trip)

  // Measured ground slips as it was measured, and no ground slips less than 0%.
  prove is_hopeful(map, trip.hidden_site())
  daring_follows_drives(map, map.start, trip, drives)
}

// Wherever backing out once and then driving really leads, daring has a route or offers a way out.
pub proof fn daring_hides_no_way_out(trip: Expedition, drives: [Direction]) {
  require after_move(trip, :back_out) returns _, drives_return(after_move(trip, :back_out), drives)

  spec goal = after_drives(after_move(trip, :back_out), drives).rover.cell
  claim best(trip, :daring, goal) is not none or way_out(trip, :daring, goal) is not none

  map = Survey.new(trip)
  freed = after_move(trip, :back_out)

  // Even the map from before backing out never assumes more slip than there is.
  prove is_hopeful(map, trip.hidden_site())
  daring_follows_drives(map, stance_of(freed), freed, drives)
}

// A route's price, its unknown steps and its estimated steps. The lowest is best.
type Score = (Int, Int, Int)

fn with_step(rest: Score, step: Step) -> Score {
  (price, unknown, estimated) = rest
  match step.onto.certainty {
    :measured => (price + step.price, unknown, estimated)
    :estimated => (price + step.price, unknown, estimated + 1)
    :unknown => (price + step.price, unknown + 1, estimated)
  }
}

// How a route to the goal begins, and the score of all of it.
data Way { first: Step, score: Score }

// Wheels that are any deeper spin on anything, so no route starts there.
const depth_count = 4
const stance_count = rows * columns * depth_count

type StanceNumber = Int where 0 <= it < stance_count

fn number_of(stance: Stance) -> Int {
  (stance.cell.row * columns + stance.cell.column) * depth_count + stance.depth
}

fn stance_numbered(number: StanceNumber) -> Stance {
  place = number / depth_count
  Stance {
    cell: Cell { column: place % columns, row: place / columns },
    depth: number % depth_count,
  }
}

// `ways` has the best that's been found from each stance. Working back from the goal lets a tie be
// settled by its first step.
type Search { map: Survey, risk: Risk, goal: Cell, ways: [Way?; stance_count] }

fn Search.way_from(self, from: Stance) -> Way? {
  if from.depth < depth_count { @ways[number_of(from)] } else { none }
}

fn Search.score_from(self, from: Stance) -> Score? {
  if from.cell == @goal { (0, 0, 0) } else { @way_from(from)?.score }
}

// Improves each way by those of its neighbors, until none changes.
fn Search.settled(map: Survey, risk: Risk, goal: Cell) -> Search {
  claim result.is_settled() and result.map == map and result.risk == risk and result.goal == goal

  var search = Search { map, risk, goal, ways: [none; stance_count] }
  while search.improve() {}
  search
}

// Returns whether any way changed.
fn Search.improve(edit self) -> Bool {
  claim result or @is_settled()

  var has_changed = false
  for number in 0..stance_count {
    invariant has_changed or every from: Stance {
      if from.depth < depth_count and number_of(from) < number {
        @is_best_way(from, @way_from(from))
      }
    }

    way = @best_way(stance_numbered(number))
    if way != @ways[number] {
      @ways[number] = way
      has_changed = true
    }
  }

  has_changed
}

// A tie goes to the earlier direction.
fn Search.best_way(self, from: Stance) -> Way? {
  var found: Way? = none
  for direction in Direction.all {
    first = @map.step(@risk, from, direction) else continue
    score = with_step(@score_from(first.to) else continue, first)
    if found is some(way) and way.score <= score { continue }
    found = Way { first, score }
  }

  found
}

fn Search.best_from(self, from: Stance) -> Route? {
  proved require @is_settled()
  claim if result is some(route) { is_route(@map, @risk, from, @goal, route.steps) }
  claim every other: List<Step> {
    if is_route(@map, @risk, from, @goal, other) {
      result is some(route) and is_as_good(route.steps, other)
    }
  }

  prove every other: List<Step> {
    if is_route(@map, @risk, from, @goal, other) {
      @score_from(from) is some(score) and score <= score_of(other)
    }
  } by {
    no_route_scores_lower(self, from, other)
  }

  steps = try @follow(from)
  proof ways_make_a_route(self, from, steps)
  prove every other: List<Step> {
    if is_route(@map, @risk, from, @goal, other) { is_as_good(steps, other) }
  } by {
    ways_win_ties(self, from, steps, other)
  }

  Route { steps }
}

fn Search.follow(self, from: Stance) -> List<Step>? {
  proved require @is_settled()
  claim (result is none) == (@score_from(from) is none)
  claim if result is some(steps) { @is_followed(from, steps) }

  if from.cell == @goal { return [] }
  first = try @way_from(from)?.first
  rest = try @follow(first.to)
  [first] + rest
}
