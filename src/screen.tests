// Reads the whole screen back, a cell at a time, and compares it with what the samples say.
import random
import ./expedition { Expedition, after_move }
import ./fixtures { all_looks, at, patchwork, under_way, wander }
import ./forecast { Rating, Sample }
import ./grid { Cell }
import ./palette { Palette }
import ./player { Player, keys_for }
import ./reader { Glyph, Screen, content, message_lines, panel, text_of }
import ./slip { Footing }
import ./survey { Risk }
import ./terrain { Look }
import ./tiles

const true_color = Palette.for_terminal(:true_color)

// What README.md and NOTES.md say that the map should predict. This calls nothing in forecast.stet.
data Belief { slip: Int, is_measured: Bool, evidence: List<Sample> }

fn belief(samples: [Sample], look: Look) -> Belief? {
  var evidence = List<Sample>(), total = 0, votes = 0
  for sample in samples {
    if sample.look == look {
      return Belief { slip: sample.slip, is_measured: true, evidence: [sample] }
    }

    ripples = (Int(sample.look.ripple) - Int(look.ripple)).abs()
    slopes = (Int(sample.look.slope) - Int(look.slope)).abs()
    if sample.look.color != look.color or ripples > 1 or slopes > 1 { continue }
    vote = if ripples + slopes == 2 { 1 } else { 2 }
    evidence.push(sample)
    total += vote * sample.slip
    votes += vote
  }

  if votes == 0 { return none }
  Belief { slip: (total + votes - 1) / votes, is_measured: false, evidence }
}

table footing_of(slip: Int) -> Footing {
  0..=29  => :firm
  30..=59 => :soft
  else    => :trap
}

table mark_of(ground: Footing, is_measured: Bool) -> Char {
  :firm | true  => ' '
  :soft | true  => '+'
  :trap | true  => '!'
  :firm | false => '.'
  :soft | false => '±'
  :trap | false => '*'
}

fn slip_shown(held: Belief?) -> Text {
  known = held else return "?"
  if known.is_measured { "{known.slip}%" } else { "~{known.slip}%" }
}

// Whether the glyphs all have the belief's tint, and end with its mark.
fn shows(glyphs: [Glyph], held: Belief?) -> Bool {
  (rating, mark): (Rating, Char) = match held {
    none => (:unknown, '?')
    some(known) => {
      ground = footing_of(known.slip)
      said: Rating = if known.is_measured { :measured(ground) } else { :estimated(ground) }
      (said, mark_of(ground, known.is_measured))
    }
  }

  glyphs.last()?.char == mark
    and glyphs.all(glyph => glyph.style.background == true_color.tint(rating))
}

// The rover and the outcrops cover the ground that they're on.
fn open_cells(trip: Expedition) -> List<Cell> {
  grid.all_cells().filter(cell => cell != trip.rover.cell and not trip.outcrops().has(cell))
}

fn expect_hazard_map(screen: Screen, trip: Expedition) {
  for cell in open_cells(trip) {
    look = trip.terrain().look(cell)
    expect shows(screen.tile(cell), belief(trip.samples, look))
    expect text_of(screen.tile(cell)[..2]) == tiles.photo(look, true_color)[0].text
    expect screen.tile(cell)[0].style.color == tiles.color_name(look.color, true_color).style.color
    expect screen.tile(cell)[0].style.underline == trip.rover.tracks.has(cell)
  }

  for look in all_looks() {
    expect shows([screen.table_entry(look)], belief(trip.samples, look))
  }

  lines = panel(screen.text)
  for index, direction in grid.Direction.all {
    ahead = trip.rover.cell.toward(direction) else continue
    held = belief(trip.samples, trip.terrain().look(ahead))
    expect lines[1 + index].ends_with(" {slip_shown(held)}")
    expect shows(screen.panel_tile(1 + index), held)
  }
}

// The report gives the true slip, and what the map had said before the move.
fn expect_report(screen: Screen, before: Expedition, after: Expedition) {
  sample = after.samples.last() else panic("nothing was measured")
  lines = message_lines(screen.text)
  (report, hindsight) = (lines[0], lines[1])
  expect report.contains("Slip was {sample.slip}%: ")
  expect report.trim().ends_with(" {footing_of(sample.slip)}.")
  if after.reached != before.reached { return }
  match belief(before.samples, sample.look) {
    none => expect hindsight.starts_with("That was unknown ground.")
    some(guess) => {
      expect hindsight.contains("The map had estimated {guess.slip}%")
      is_surprise = footing_of(guess.slip) != footing_of(sample.slip)
      expect hindsight.starts_with("Surprise!") == is_surprise
    }
  }
}

// Moves the cursor to the cell, checks what's said of it, and goes back to driving.
fn expect_inspection(edit player: Player, cell: Cell) {
  trip = player.app.trip
  (across, down) = (cell.column - trip.rover.cell.column, cell.row - trip.rover.cell.row)
  keys = "i{"l".repeat(max(across, 0))}{"h".repeat(max(-across, 0))}"
    + "{"j".repeat(max(down, 0))}{"k".repeat(max(-down, 0))}"
  screen = Screen.new(player.frame(keys))
  _ = player.frame("i")

  said = content(panel(screen.text)[3..].join("\n"))
  known = belief(trip.samples, trip.terrain().look(cell)) else {
    expect said[0] == "Unknown"
    return
  }

  source = if known.is_measured { "Measured" } else { "Estimated" }
  expect said[0] == "{source} {slip_shown(known)} {footing_of(known.slip)}"
  expect said[1].starts_with("FROM {known.evidence.size} SAMPLE")
  expect said.size == 2 + known.evidence.size
  for index, sample in known.evidence {
    letter = "({Char(u8('A' + index))})"
    expect said[2 + index].words().list()
      == [letter, "{sample.slip}%", "{sample.look.ripple}", "{sample.look.slope}"]
    expect text_of(screen.tile(sample.cell)) == letter
  }
}

test "the map, the table, the panel and the inspector all say what the samples do" (
  seed: u32,
  move_count: u8,
  cell: Cell,
) {
  var player = Player.during(under_way(seed, move_count))
  expect_hazard_map(Screen.new(player.frame()), player.app.trip)
  expect_inspection(edit player, cell)
  expect_hazard_map(Screen.new(player.frame("t")), player.app.trip)
}

test "they go on saying so after each new sample, until every look is measured" {
  var rng = random.new(1)
  var trip = Expedition.new(patchwork(edit rng), 100_000)
  while trip.samples.size < all_looks().size {
    move = wander(trip, edit rng)
    next = after_move(trip, move)
    expect next.outcome() is none
    if next.samples.size > trip.samples.size {
      var player = Player.during(trip)
      screen = Screen.new(player.frame(keys_for(move)))
      expect_hazard_map(screen, next)
      expect_report(screen, trip, next)
      expect_inspection(edit player, at(rng.below(grid.columns), rng.below(grid.rows)))
    }

    trip = next
  }
}

test "an ending shows the true footing of every cell and every look" (seed: u32) {
  var player = Player.during(under_way(seed, 20))
  screen = Screen.new(player.frame("ay"))
  trip = player.app.trip
  site = trip.revealed_site() else panic("it isn't over")
  par_cells = player.app.debrief?.par.map(par => par.cells(site.lander)) else []
  for cell in open_cells(trip) {
    // Par's dot takes the place of the mark.
    glyphs = screen.tile(cell)
    ground = footing_of(site.slip(cell))
    expect glyphs[2].char == if par_cells.has(cell) { '•' } else { mark_of(ground, true) }
    expect glyphs.all(glyph => glyph.style.background == true_color.tint(:measured(ground)))
  }

  for look in all_looks() {
    truth = Belief { slip: site.soil.slip(look), is_measured: true, evidence: [] }
    expect shows([screen.table_entry(look)], truth)
  }
}

test "PLAN dots the chosen route and marks the goal, and leaves the rest of either map alone" (
  seed: u32,
  move_count: u8,
  goal: Cell,
  choice: Risk,
) {
  var player = Player.during(under_way(seed, move_count))
  usual = Screen.new(player.frame(each("", "v")))
  player.app.aim_at(goal)
  player.app.choose(choice)
  screen = Screen.new(player.frame("p"))

  open = open_cells(player.app.trip)
  dotted = (player.app.route(choice)?.cells() else []).filter(cell => open.has(cell))
  for cell in grid.all_cells() {
    (before, after) = (usual.tile(cell), screen.tile(cell))
    expect text_of(after) == if dotted.has(cell) { "••{before[2].char}" } else { text_of(before) }
    if cell == goal {
      expect after.all(glyph => glyph.style.reverse)
    } else if dotted.has(cell) {
      expect after[2] == before[2]
      expect after.all(glyph => glyph.style.background == before[0].style.background)
    } else {
      expect after == before
    }
  }
}
