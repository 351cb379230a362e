// What the player is doing, apart from how it's drawn. It holds an Expedition and never a live
// Site, so nothing on the screen can come from the hidden soil.
import ./expedition { Expedition }
import ./forecast { Forecast }
import ./grid { Cell, Direction }
import ./mission
import ./rover { Move, Refusal, Report }

// The last thing that happened. A move comes with what the map had said before it.
pub type News = landed | moved(Report, Forecast?) | reached_outcrop | refused(Refusal)

// What the map shows: the predictions, or the bare ground.
pub type Layer = hazards | camera

// What a direction key does.
pub type Mode = driving | testing | inspecting(Cell)

pub type App {
  pub readonly site_number: u64,
  pub readonly trip: Expedition,
  pub readonly news: News = :landed,
  pub readonly layer: Layer = :hazards,
  pub readonly mode: Mode = :driving,
}

pub fn App.new(site_number: u64, take trip: Expedition) -> App { App { site_number, trip } }

pub fn App.at_site(site_number: u64) -> App {
  start = mission.generate(site_number)
  App.new(site_number, Expedition.new(start.site, start.battery))
}

pub fn App.switch_layer(edit self) {
  @layer = if @layer is :camera { :hazards } else { :camera }
}

pub fn App.begin_test(edit self) { @mode = :testing }

pub fn App.inspect(edit self) { @mode = :inspecting(@trip.rover.cell) }

pub fn App.cancel(edit self) { @mode = :driving }

pub fn App.steer(edit self, direction: Direction) {
  match @mode {
    :driving => @attempt(:drive(direction))
    :testing => @attempt(:test_wheel(direction))
    :inspecting(cursor) => @mode = :inspecting(cursor.toward(direction) else cursor)
  }
}

pub fn App.back_out(edit self) { @attempt(:back_out) }

fn App.attempt(edit self, move: Move) {
  @mode = :driving
  expected = if @trip.quote(move) is some(quote) { @trip.forecast(quote.cell) } else { none }
  reached_before = @trip.reached
  report = @trip.attempt(move) catch refusal {
    @news = :refused(refusal)
    return
  }

  @news = if @trip.reached == reached_before { :moved(report, expected) } else { :reached_outcrop }
}
