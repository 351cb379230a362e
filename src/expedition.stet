// One try at a site. The site is private to this module until the try is over, so the rest of the
// program learns about the soil only through the rover's wheels.
import ./forecast { Forecast, Sample }
import ./grid { Cell, Direction }
import ./rover { Move, Quote, Refusal, Report, Rover }
import ./rules
import ./site { Site, outcrop_count }
import ./terrain { Look, Terrain }

pub type Outcome = won | stranded | abandoned

pub type Expedition {
  site: Site,
  pub readonly battery: Size,
  pub readonly rover: Rover,
  // The first measurement of each look. Later ones would only repeat it.
  pub readonly samples: List<Sample> = [],
  // Whether the rover has stood on each outcrop.
  pub readonly reached: [Bool; outcrop_count] = [false; outcrop_count],
  is_abandoned: Bool = false,
}
  // No sample is ever wrong or out of date.
  claim every sample in @samples {
    sample.look == @site.terrain.look(sample.cell) and sample.slip == @site.soil.slip(sample.look)
  }
  claim every j in 0..@samples.size {
    every i in 0..j { @samples[i].look != @samples[j].look }
  }
  claim @rover.charge <= @battery
  // The ground stays as it is.
  claim every method { @site == old @site and @battery == old @battery }
  // Only a move can spend charge, shift the rover, teach the map or reach an outcrop.
  claim every method except [attempt] {
    @rover == old @rover and @samples == old @samples and @reached == old @reached
  }
  // An ending is final.
  claim every method {
    if (old self).outcome() is not none { identical(self, old self) }
  }

// The site, for claims alone. Code has to wait for `revealed_site`.
pub spec fn Expedition.hidden_site(self) -> Site { @site }

// Whether the rover is free at the lander with its whole battery, and nothing has happened yet.
pub spec fn Expedition.has_just_landed(self) -> Bool {
  @rover.cell == @site.lander
    and @rover.charge == @battery
    and @rover.depth == 0
    and @rover.tracks.size == 0
    and @samples.size == 0
    and not @is_abandoned
    and every i in 0..outcrop_count { not @reached[i] }
}

pub fn Expedition.new(site: Site, battery: Size) -> Expedition {
  claim result.has_just_landed() and result.site == site and result.battery == battery

  Expedition { site, battery, rover: Rover.new(site.lander, battery) }
}

// Returns a new try at the same site, with nothing learned.
pub fn Expedition.restarted(self) -> Expedition {
  claim result.has_just_landed() and result.site == @site and result.battery == @battery

  Expedition.new(@site, @battery)
}

pub fn Expedition.terrain(self) -> read Terrain { @site.terrain }

pub fn Expedition.lander(self) -> Cell { @site.lander }

pub fn Expedition.outcrops(self) -> [Cell; outcrop_count] { @site.outcrops }

pub fn Expedition.revealed_site(self) -> Site? {
  claim (result is none) == (@outcome() is none)
  claim if result is some(site) { site == @site }

  if @outcome() is none { none } else { @site }
}

// Returns none while the expedition goes on.
pub fn Expedition.outcome(self) -> Outcome? {
  claim (result == some(:won)) == every i in 0..outcrop_count { @reached[i] }
  claim (result == some(:abandoned)) == (@is_abandoned and result != some(:won))
  claim if result is none | some(:stranded) {
    (result is none) == rules.can_travel(@site.terrain, @rover)
  }

  if @reached.all(is_reached => is_reached) { return :won }
  if @is_abandoned { return :abandoned }
  if @can_travel() { none } else { :stranded }
}

// A wheel test doesn't count, since it leads nowhere.
fn Expedition.can_travel(self) -> Bool {
  @rover.can_attempt(@site.terrain, :back_out)
    or Direction.all.any(direction => @rover.can_attempt(@site.terrain, :drive(direction)))
}

pub fn Expedition.quote(self, move: Move) -> Quote? {
  claim rules.is_quote(@site.terrain, @rover, move, result)

  @rover.quote(@site.terrain, move)
}

// Returns none if the cell is unknown.
pub fn Expedition.forecast(self, cell: Cell) -> Forecast? {
  // Ground that the map calls measured never springs a surprise.
  claim if result is some(known) and known.is_measured { known.slip == @site.slip(cell) }

  // Every sample counts, however many there are.
  spec look = @site.terrain.look(cell)
  claim (result is none) == every sample in @samples { not forecast.resembles(sample.look, look) }
  claim if result is some(known) and not known.is_measured {
    every sample in @samples {
      known.evidence.has(sample) == forecast.resembles(sample.look, look)
    }
  }

  // Whatever is hidden, the same measurements of the same scenery give the same map.
  claim result == forecast.predict(@samples, look)

  @forecast_for(@site.terrain.look(cell))
}

// The same for a look, whether or not any cell has it.
pub fn Expedition.forecast_for(self, look: Look) -> Forecast? {
  // So all that `predict` claims is true of all of the samples.
  claim result == forecast.predict(@samples, look)

  forecast.predict(@samples, look)
}

// Why the move can't be attempted, or none if it can.
pub spec fn Expedition.refusal_of(self, move: Move) -> Refusal? {
  if @outcome() is not none { return :expedition_over }
  match @quote(move) {
    some(quote) => if quote.price > @rover.charge { :too_little_charge } else { none }
    none => if move is :back_out { :no_tracks } else { :off_the_map }
  }
}

pub fn Expedition.attempt(edit self, move: Move) -> Report {
  // While the expedition goes on, any move that can be paid for is attempted at its stated price.
  claim succeeds
    == ((old self).outcome() is none
      and (old self).quote(move) is some(quote)
      and quote.price <= old @rover.charge)
  claim if succeeds and (old self).quote(move) is some(quote) {
    @rover.charge == old @rover.charge - quote.price
  }

  claim if fails { identical(self, old self) }
  claim if fails Refusal(reason) { (old self).refusal_of(move) == some(reason) }

  claim if succeeds { rules.is_move(@site, old @rover, move, result, @rover) }

  // Spinning never helps: a drive that doesn't arrive leaves the rover where it was, and deeper.
  claim if succeeds and move is :drive(_) and @rover.cell != result.cell {
    result.effect is :spun
      and @rover.cell == old @rover.cell
      and @rover.tracks == old @rover.tracks
      and @rover.depth > old @rover.depth
  }

  // Backing out always does, whatever the ground. Only giving up or winning can rule it out.
  claim if move is :back_out and (old @rover.depth > 0 or old @rover.tracks.size > 0) {
    succeeds
      == (old @rover.charge >= 2 + 2 * old @rover.depth
        and (old self).outcome() is not some(:won | :abandoned))
  }

  claim if succeeds and move is :back_out {
    @rover.depth == 0
      and if old @rover.tracks.size == 0 {
        @rover.cell == old @rover.cell
      } else {
        @rover.tracks + [@rover.cell] == old @rover.tracks
          and @rover.cell.steps_to(old @rover.cell) == 1
      }
  }

  // The rover learns from the ground that it touched, learns nothing else and forgets nothing.
  claim if succeeds {
    result.slip == @site.slip(result.cell)
      and (result.cell == @rover.cell or result.cell.steps_to(@rover.cell) == 1)
  }

  claim if succeeds {
    any sample in @samples { sample.look == @site.terrain.look(result.cell) }
  }

  claim if succeeds {
    @samples == old @samples
      or @samples
        == old @samples
          + [Sample { cell: result.cell, look: @site.terrain.look(result.cell), slip: result.slip }]
  }

  claim @is_abandoned == old @is_abandoned

  // An outcrop is reached by standing on it, and in no other way.
  claim if succeeds {
    every i in 0..outcrop_count {
      @reached[i] == ((old @reached)[i] or @site.outcrops[i] == @rover.cell)
    }
  }

  if @outcome() is not none { fail Refusal.expedition_over }
  report = @rover.attempt(@site, move)

  look = @site.terrain.look(report.cell)
  if not @samples.any(sample => sample.look == look) {
    @samples.push(Sample { cell: report.cell, look, slip: report.slip })
  }

  for index, outcrop in @site.outcrops {
    if outcrop == @rover.cell { @reached[index] = true }
  }

  report
}

pub fn Expedition.abandon(edit self) {
  claim if (old self).outcome() is none { @outcome() == some(:abandoned) }

  if @outcome() is none { @is_abandoned = true }
}

// Returns the expedition after an attempt at the move, whether or not that's refused. It's for
// claims and tests, since package.stet keeps the game from trying a move on a copy.
pub fn after_move(take trip: Expedition, move: Move) -> Expedition {
  _ = trip.attempt(move) catch _ { return trip }
  trip
}

// Whether the two differ in nothing but their soil.
pub spec fn Expedition.is_twin_of(self, other: Expedition) -> Bool {
  @site == Site { ..other.site, soil: @site.soil }
    and @battery == other.battery
    and identical(@rover, other.rover)
    and identical(@samples, other.samples)
    and @reached == other.reached
    and @is_abandoned == other.is_abandoned
}

// Until the end, nothing that can be asked of an expedition depends on its soil.
pub proof fn twins_answer_alike(a: Expedition, b: Expedition, move: Move, look: Look) {
  require a.is_twin_of(b)

  claim a.terrain() == b.terrain() and a.lander() == b.lander() and a.outcrops() == b.outcrops()
  claim a.quote(move) == b.quote(move) and a.forecast_for(look) == b.forecast_for(look)
  claim a.outcome() == b.outcome()
  claim if a.outcome() is none { a.revealed_site() == b.revealed_site() }
}

// A move gives away the slip of the one cell that it touches, and nothing else.
pub proof fn twins_move_alike(a: Expedition, b: Expedition, move: Move) {
  require a.is_twin_of(b)
  require if a.quote(move) is some(quote) { a.site.slip(quote.cell) == b.site.slip(quote.cell) }

  claim after_move(a, move).is_twin_of(after_move(b, move))
}
