// What the player is doing, apart from how it's drawn. It holds an Expedition and never a live
// Site, so nothing on the screen can come from the hidden soil.
import ./expedition { Expedition, Outcome, after_move }
import ./forecast { Forecast }
import ./grid { Cell, Direction }
import ./leg { Leg, LegRefusal, measured_start, measured_steps_come_true, stance_before, stance_of }
import ./mission
import ./par { Par }
import ./planner { Route }
import ./rover { Move, Refusal, Report }
import ./rules
import ./site { Site }
import ./survey { Risk, Step, Survey }

// What came of the last move that was asked for, which stands until the next. A move comes with
// what the map had said before it.
pub type News =
  | landed
  | moved(Report, Forecast?)
  | reached_outcrop(Report)
  | drove(Leg)
  | refused(Refusal)

// What the map shows: the predictions, the bare ground, or at the end the real slip.
pub type Layer = hazards | camera | truth

// What the player is doing, which decides the keys and the message. A wheel test and PLAN each hold
// the refusal that they're showing, so it ends when they do.
pub type Mode =
  | driving
  | testing(Refusal?)
  | inspecting(Cell)
  | planning(LegRefusal?)
  | giving_up
  | reading_help(Mode)  // the mode that it goes back to

// What the player may know once the expedition is over.
pub data Debrief { outcome: Outcome, site: Site, par: Par? }

pub type App {
  pub readonly site_number: u64,
  pub readonly trip: Expedition,
  pub readonly news: News = :landed,
  pub readonly layer: Layer = :hazards,
  pub readonly mode: Mode = :driving,
  pub readonly debrief: Debrief? = none,
  // These are kept from one PLAN to the next.
  last_goal: Cell? = none,
  pub readonly choice: Risk = :gamble,
}
  // The soil stays hidden for as long as the rover can be driven.
  claim if @debrief is not none { @trip.outcome() is not none }
  claim if @layer is :truth { @debrief is not none }
  // The ending that's shown is the real one.
  claim if @debrief is some(review) {
    @trip.outcome() == some(review.outcome) and review.site == @trip.hidden_site()
  }
  // Looking, changing the view, reading the help and calling something off are all free.
  claim every pub method except [steer, back_out, drive_leg, give_up, retry, next_site] {
    identical(@trip, old @trip)
  }
  claim every method except [next_site] {
    @site_number == old @site_number
      and @trip.hidden_site() == (old @trip).hidden_site()
      and @trip.battery == old @trip.battery
  }

pub fn App.new(site_number: u64, take trip: Expedition) -> App { App { site_number, trip } }

// Whether the rover has just landed at the mission that has this number, which can be won.
spec fn App.is_at_start(self) -> Bool {
  start = mission.generate(@site_number)
  @trip.has_just_landed() and @trip.hidden_site() == start.site and @trip.battery == start.battery
}

pub fn App.at_site(site_number: u64) -> App {
  claim result.site_number == site_number and result.trip.rover.charge == result.trip.battery
  claim mission.is_battery_for(result.trip.battery, mission.generate(site_number).par.price)
  claim result.is_at_start()

  start = mission.generate(site_number)
  App.new(site_number, Expedition.new(start.site, start.battery))
}

pub fn App.switch_layer(edit self) {
  @layer = match @layer {
    :hazards => :camera
    :camera => if @debrief is none { :hazards } else { :truth }
    :truth => :hazards
  }
}

pub fn App.begin_test(edit self) { @mode = :testing(none) }

pub fn App.inspect(edit self) { @mode = :inspecting(@trip.rover.cell) }

// Until a try's first PLAN, the goal goes along with the rover.
pub fn App.goal(self) -> Cell { @last_goal else @trip.rover.cell }

pub fn App.route(self, risk: Risk) -> Route? { planner.best(@trip, risk, @goal()) }

pub fn App.way_out(self) -> Int? { planner.way_out(@trip, @choice, @goal()) }

pub fn App.leg(self) -> Leg? {
  spec steps = planner.best(@trip, @choice, @goal())?.steps else []
  claim (result is none) == (steps.size == 0 or steps[0].onto.certainty is not :measured)
  claim if result is some(found) { found.is_start_of(@trip, steps) and found.is_safe(@trip) }

  chosen = try @route(@choice)
  found = try measured_start(@trip, chosen)
  proof measured_steps_come_true(@trip, Survey.new(@trip), @choice, @goal(), chosen.steps, found)
  found
}

pub fn App.begin_planning(edit self) {
  @last_goal = @goal()
  @mode = :planning(none)
}

pub fn App.aim_at(edit self, goal: Cell) { @replan(goal, @choice) }

pub fn App.choose(edit self, risk: Risk) { @replan(@goal(), risk) }

// Enter's refusal was about one goal and one choice, so it ends if either changes.
fn App.replan(edit self, goal: Cell, choice: Risk) {
  if @mode is :planning(_) and (goal != @goal() or choice != @choice) { @mode = :planning(none) }
  @last_goal = goal
  @choice = choice
}

pub fn App.show_help(edit self) { @mode = :reading_help(@mode) }

pub fn App.close_help(edit self) {
  if @mode is :reading_help(before) { @mode = before }
}

pub fn App.offer_to_give_up(edit self) { @mode = :giving_up }

pub fn App.give_up(edit self) {
  claim @trip.rover == old @trip.rover and @trip.samples == old @trip.samples
  claim @trip.reached == old @trip.reached and @debrief is not none

  @mode = :driving
  @trip.abandon()
  @debrief_if_over()
}

pub fn App.retry(edit self) {
  claim @trip.battery == old @trip.battery and @trip.rover.charge == @trip.battery
  claim @trip.has_just_landed() and @debrief is none

  self = App.new(@site_number, @trip.restarted())
}

// The last site is followed by the first.
pub fn App.next_site(edit self) {
  claim @trip.rover.charge == @trip.battery
  claim mission.is_battery_for(@trip.battery, mission.generate(@site_number).par.price)
  claim @is_at_start()

  self = App.at_site(@site_number.checked_add(1) else 0)
}

pub fn App.cancel(edit self) { @mode = :driving }

// Whether an attempt at the move has left the keys as it should. A refusal changes nothing but the
// message, so the next key does what it would have done. Any other move ends a wheel test.
spec fn App.is_ready_after(self, before: App, move: Move) -> Bool {
  reason = before.trip.refusal_of(move) else return @mode is :driving
  mode: Mode = if before.mode is :testing(_) { :testing(reason) } else { before.mode }
  identical(self, App { ..before, news: :refused(reason), mode })
}

pub fn App.steer(edit self, direction: Direction) {
  // A key makes one attempt, at the move that the mode stands for.
  claim @trip == match old @mode {
    :driving => after_move(old @trip, :drive(direction))
    :testing(_) => after_move(old @trip, :test_wheel(direction))
    :inspecting(_) | :planning(_) | :giving_up | :reading_help(_) => old @trip
  }

  claim if old @mode is :driving { @is_ready_after(old self, :drive(direction)) }
  claim if old @mode is :testing(_) { @is_ready_after(old self, :test_wheel(direction)) }

  match @mode {
    :driving => @attempt(:drive(direction))
    :testing(_) => @attempt(:test_wheel(direction))
    :inspecting(cursor) => @mode = :inspecting(cursor.toward(direction) else cursor)
    :planning(_) => @aim_at(@goal().toward(direction) else @goal())
    :giving_up | :reading_help(_) => {}
  }
}

pub fn App.back_out(edit self) {
  claim @trip == after_move(old @trip, :back_out)
  claim @is_ready_after(old self, :back_out)

  @attempt(:back_out)
}

// Why Enter can't drive the leg that its row shows, or none if it can.
spec fn refusal_of_leg(trip: Expedition, shown: Leg?) -> LegRefusal? {
  if trip.outcome() is not none { return :expedition_over }
  found = shown else return :no_measured_step
  if found.route.steps.sum(step => step.price) > trip.rover.charge {
    :too_little_charge
  } else {
    none
  }
}

pub fn App.drive_leg(edit self) {
  spec before = old self
  spec shown = before.leg()
  spec reason = refusal_of_leg(before.trip, shown)

  // A refusal changes nothing but the message.
  spec mode = if before.mode is :planning(_) { Mode.planning(reason) } else { before.mode }
  claim if reason is not none { identical(self, App { ..before, mode }) }

  claim if reason is none and shown is some(driven) {
    @has_driven(before.trip, driven) and @news == :drove(driven)
  }

  claim if reason is none and shown is some(driven) {
    @trip == after_steps(before.trip, driven.route.steps)
  }

  driven = @payable_leg() catch refusal {
    if @mode is :planning(_) { @mode = :planning(refusal) }
    return
  }

  @drive(driven)
  @news = :drove(driven)
}

// Returns the expedition after each step has been keyed in turn.
spec fn after_steps(trip: Expedition, steps: [Step]) -> Expedition {
  last = steps.last() else return trip
  after_move(after_steps(trip, steps[..steps.size - 1]), :drive(last.direction))
}

// Whether the rover has paid the leg's price, and arrived with no spin, as its report will say.
spec fn App.has_driven(self, before: Expedition, driven: Leg) -> Bool {
  steps = driven.route.steps
  @trip.rover.charge == before.rover.charge - steps.sum(step => step.price)
    and @trip.rover.tracks.size == before.rover.tracks.size + steps.size
    and stance_of(@trip) == stance_before(stance_of(before), steps, steps.size)
    and (@trip.reached != before.reached) == (driven.stop is :outcrop)
    and @mode is :driving
    and (@debrief is none) == (@trip.outcome() is none)
}

fn App.drive(edit self, driven: Leg) {
  proved require driven.is_safe(@trip), refusal_of_leg(@trip, driven) is none
  claim @has_driven(old @trip, driven)
  claim @trip == after_steps(old @trip, driven.route.steps)

  spec before = @trip
  steps = driven.route.steps
  for at, step in steps {
    // So far, it's as if each step had been keyed.
    invariant @trip == after_steps(before, steps[..at])
    invariant @trip.rover.charge == before.rover.charge - steps[..at].sum(done => done.price)
    invariant @trip.rover.tracks.size == before.rover.tracks.size + at
    invariant stance_of(@trip) == stance_before(stance_of(before), steps, at)
    invariant (@trip.reached != before.reached) == (at == steps.size and driven.stop is :outcrop)
    invariant at == 0 or @mode is :driving and (@debrief is none) == (@trip.outcome() is none)

    // The whole leg can be paid for, so each step can, and the rover isn't stranded on the way.
    prove every other in steps { other.price >= 0 }
    prove step.price <= @trip.rover.charge

    // The step is onto measured ground, so it goes as planned.
    prove leg.comes_true(@trip.hidden_site(), stance_of(@trip), step)
    prove @trip.outcome() is none
    @attempt(:drive(step.direction))
  }
}

fn App.payable_leg(self) -> Leg {
  if @trip.outcome() is not none { fail LegRefusal.expedition_over }
  found = @leg() else fail LegRefusal.no_measured_step
  if found.route.price() > @trip.rover.charge { fail LegRefusal.too_little_charge }
  found
}

fn App.attempt(edit self, move: Move) {
  claim @trip == after_move(old @trip, move)
  claim @is_ready_after(old self, move)

  // Every move is reported, and a refusal gives its real reason.
  claim match (old @trip).refusal_of(move) {
    some(reason) => @news == :refused(reason)
    none if @trip.reached == old @trip.reached => @news is :moved(_, _)
    none => @news is :reached_outcrop(_)
  }

  // The report that's shown is of this move, and the ending follows at once.
  claim if @news is :moved(report, _) | :reached_outcrop(report) {
    rules.is_move(@trip.hidden_site(), old @trip.rover, move, report, @trip.rover)
  }

  claim if @news is :moved(report, guess) { guess == (old @trip).forecast(report.cell) }
  claim if (old @trip).outcome() is none { (@debrief is none) == (@trip.outcome() is none) }

  expected = if @trip.quote(move) is some(quote) { @trip.forecast(quote.cell) } else { none }
  reached_before = @trip.reached
  report = @trip.attempt(move) catch refusal {
    @news = :refused(refusal)
    if @mode is :testing(_) { @mode = :testing(refusal) }
    return
  }

  @mode = :driving
  @news = if @trip.reached == reached_before {
    :moved(report, expected)
  } else {
    :reached_outcrop(report)
  }

  @debrief_if_over()
}

fn App.debrief_if_over(edit self) {
  outcome = @trip.outcome() else return
  site = @trip.revealed_site() else return
  @debrief = Debrief { outcome, site, par: par.find(site) }
  @layer = :truth
}
