// What the player is doing, apart from how it's drawn. It holds an Expedition and never a live
// Site, so nothing on the screen can come from the hidden soil.
import ./expedition { Expedition, Outcome }
import ./forecast { Forecast }
import ./grid { Cell, Direction }
import ./mission
import ./route { Route }
import ./rover { Move, Refusal, Report }
import ./site { Site }

// The last thing that happened. A move comes with what the map had said before it.
pub type News = landed | moved(Report, Forecast?) | reached_outcrop(Report) | refused(Refusal)

// What the map shows: the predictions, the bare ground, or at the end the real slip.
pub type Layer = hazards | camera | truth

// What a direction key does.
pub type Mode = driving | testing | inspecting(Cell) | giving_up | reading_help

// What the player may know once the expedition is over.
pub data Debrief { outcome: Outcome, site: Site, par: Route? }

pub type App {
  pub readonly site_number: u64,
  pub readonly trip: Expedition,
  pub readonly news: News = :landed,
  pub readonly layer: Layer = :hazards,
  pub readonly mode: Mode = :driving,
  pub readonly debrief: Debrief? = none,
}
  // The soil stays hidden for as long as the rover can be driven.
  claim if @debrief is not none { @trip.outcome() is not none }

pub fn App.new(site_number: u64, take trip: Expedition) -> App { App { site_number, trip } }

pub fn App.at_site(site_number: u64) -> App {
  claim result.site_number == site_number and result.trip.rover.charge == result.trip.battery
  claim mission.is_battery_for(result.trip.battery, mission.generate(site_number).solution.price)

  start = mission.generate(site_number)
  App.new(site_number, Expedition.new(start.site, start.battery))
}

pub fn App.switch_layer(edit self) {
  @layer = match @layer {
    :hazards => :camera
    :camera => if @debrief is none { :hazards } else { :truth }
    :truth => :hazards
  }
}

pub fn App.begin_test(edit self) { @mode = :testing }

pub fn App.inspect(edit self) { @mode = :inspecting(@trip.rover.cell) }

pub fn App.show_help(edit self) { @mode = :reading_help }

pub fn App.offer_to_give_up(edit self) { @mode = :giving_up }

pub fn App.give_up(edit self) {
  @mode = :driving
  @trip.abandon()
  @debrief_if_over()
}

pub fn App.retry(edit self) {
  claim @trip.battery == old @trip.battery and @trip.rover.charge == @trip.battery

  self = App.new(@site_number, @trip.restarted())
}

// The last site is followed by the first.
pub fn App.next_site(edit self) {
  claim @trip.rover.charge == @trip.battery
  claim mission.is_battery_for(@trip.battery, mission.generate(@site_number).solution.price)

  self = App.at_site(@site_number.checked_add(1) else 0)
}

pub fn App.cancel(edit self) { @mode = :driving }

pub fn App.steer(edit self, direction: Direction) {
  match @mode {
    :driving => @attempt(:drive(direction))
    :testing => @attempt(:test_wheel(direction))
    :inspecting(cursor) => @mode = :inspecting(cursor.toward(direction) else cursor)
    :giving_up | :reading_help => {}
  }
}

pub fn App.back_out(edit self) { @attempt(:back_out) }

fn App.attempt(edit self, move: Move) {
  @mode = :driving
  expected = if @trip.quote(move) is some(quote) { @trip.forecast(quote.cell) } else { none }
  reached_before = @trip.reached
  report = @trip.attempt(move) catch refusal {
    @news = :refused(refusal)
    return
  }

  @news = if @trip.reached == reached_before {
    :moved(report, expected)
  } else {
    :reached_outcrop(report)
  }

  @debrief_if_over()
}

fn App.debrief_if_over(edit self) {
  outcome = @trip.outcome() else return
  site = @trip.revealed_site() else return
  @debrief = Debrief { outcome, site, par: route.cheapest(site) }
  @layer = :truth
}
