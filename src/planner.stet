// Finds the best route to a goal for a driver who knows only what the map does.
import ./expedition { Expedition }
import ./grid { Cell, Direction, columns, rows }
import ./survey { Certainty, Risk, Stance, Step, Survey }

pub data Plan { steps: List<Step> }

pub fn Plan.price(self) -> Int { @steps.sum(step => step.price) }

pub fn Plan.count(self, certainty: Certainty) -> Int {
  @steps.count(step => step.onto.certainty == certainty)
}

// Returns the cells that the route enters.
pub fn Plan.cells(self) -> List<Cell> { @steps.map(step => step.to.cell) }

// Returns none if there's no route that takes only this much risk.
pub fn best(trip: Expedition, risk: Risk, goal: Cell) -> Plan? {
  Search.settled(Survey.new(trip), risk, goal).follow()
}

// Planning never uses the hidden soil.
pub proof fn twins_plan_alike(a: Expedition, b: Expedition, risk: Risk, goal: Cell) {
  require a.is_twin_of(b)

  claim best(a, risk, goal) == best(b, risk, goal)

  survey.twins_survey_alike(a, b)
}

// A route's price, its unknown steps and its estimated steps. The lowest is best.
type Score = (Int, Int, Int)

fn with_step(rest: Score, step: Step) -> Score {
  (price, unknown, estimated) = rest
  match step.onto.certainty {
    :measured => (price + step.price, unknown, estimated)
    :estimated => (price + step.price, unknown, estimated + 1)
    :unknown => (price + step.price, unknown + 1, estimated)
  }
}

// How a route to the goal begins, and the score of all of it.
data Way { first: Step, score: Score }

// Wheels that are any deeper spin on anything, so no route starts there.
const depth_count = 4
const stance_count = rows * columns * depth_count

type StanceNumber = Int where 0 <= it < stance_count

fn stance_numbered(number: StanceNumber) -> Stance {
  place = number / depth_count
  Stance {
    cell: Cell { column: place % columns, row: place / columns },
    depth: number % depth_count,
  }
}

// `ways` has the best that's been found from each stance. Working back from the goal lets a tie be
// settled by its first step.
type Search { map: Survey, risk: Risk, goal: Cell, ways: [Way?; stance_count] }

fn Search.way_from(self, from: Stance) -> Way? {
  if from.depth >= depth_count { return none }
  @ways[(from.cell.row * columns + from.cell.column) * depth_count + from.depth]
}

fn Search.score_from(self, from: Stance) -> Score? {
  if from.cell == @goal { (0, 0, 0) } else { @way_from(from)?.score }
}

// Improves each way by those of its neighbors, until none changes.
fn Search.settled(map: Survey, risk: Risk, goal: Cell) -> Search {
  var search = Search { map, risk, goal, ways: [none; stance_count] }
  while search.improve() {}
  search
}

// Returns whether any way changed.
fn Search.improve(edit self) -> Bool {
  var has_changed = false
  for number in 0..stance_count {
    way = @best_way(stance_numbered(number))
    if way != @ways[number] {
      @ways[number] = way
      has_changed = true
    }
  }

  has_changed
}

// A tie goes to the earlier direction.
fn Search.best_way(self, from: Stance) -> Way? {
  var found: Way? = none
  for direction in Direction.all {
    first = @map.step(@risk, from, direction) else continue
    score = with_step(@score_from(first.to) else continue, first)
    if found is some(way) and way.score <= score { continue }
    found = Way { first, score }
  }

  found
}

fn Search.follow(self) -> Plan? {
  var steps = List<Step>(), here = @map.start
  while here.cell != @goal {
    way = try @way_from(here)
    steps.push(way.first)
    here = way.first.to
  }

  Plan { steps }
}
