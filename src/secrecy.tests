// Plays twins side by side. Their soil differs wherever the samples allow, so any difference
// between their screens has given the ground away.
import random { Rng }
import ./expedition { Expedition }
import ./fixtures { patchwork, wander }
import ./forecast { Sample }
import ./mission
import ./player { Key, Player, keys_for }
import ./site { Site }
import ./soil { Deposit, Material, Soil }
import ./terrain { Color, Look }

// Gives each color another material, if there's one that would have given the same samples.
fn other_soil(real: Soil, samples: [Sample], edit rng: Rng) -> Soil {
  var other = real
  for color in Color.all {
    var fitting = List<Deposit>()
    for material in Material.all {
      for shift in 0..=6 {
        var trial = real
        trial.deposits[Int(color)] = Deposit { material, shift }
        if material != real.material(color) and fits(trial, samples) {
          fitting.push(Deposit { material, shift })
        }
      }
    }

    if rng.choice(fitting) is some(deposit) { other.deposits[Int(color)] = deposit }
  }

  other
}

fn fits(ground: Soil, samples: [Sample]) -> Bool {
  samples.all(sample => ground.slip(sample.look) == sample.slip)
}

type Twins {
  site: Site,
  other: Soil,
  player: Player,
  twin: Player,
  typed: List<Text> = [],
  rng: Rng,
}

fn land(site: Site, ground: Soil) -> Player {
  Player.during(Expedition.new(Site { ..site, soil: ground }, 400))
}

fn Twins.new(site: Site, seed: u32) -> Twins {
  var rng = random.new(seed)
  other = other_soil(site.soil, [], edit rng)
  Twins { site, other, player: land(site, site.soil), twin: land(site, other), rng }
}

fn Twins.is_over(self) -> Bool { @player.app.debrief is not none }

// Types the keys for both. Once a sample rules the twin out, a new one lands and catches up.
fn Twins.expect_same(edit self, keys: Str) {
  frame = @player.frame(keys)
  if @is_over() { return }
  if not fits(@other, @player.app.trip.samples) {
    @other = other_soil(@site.soil, @player.app.trip.samples, edit @rng)
    @twin = land(@site, @other)
    for earlier in @typed { _ = @twin.frame(earlier) }
  }

  @typed.push(keys)
  expect @twin.frame(keys).runs() == frame.runs()
}

test "no keys make the screen give away any ground that wasn't measured" (
  seed: u32,
  keys: List<Key>,
) {
  var rng = random.new(seed)
  var twins = Twins.new(patchwork(edit rng), seed)
  twins.expect_same("")
  for key in keys.first_items(24) {
    if twins.is_over() { break }
    twins.expect_same(key.typed)
  }
}

// Each of these ends back at the hazard map, with nothing spent.
const glances: List<List<Text>> = [
  ["t", "t"],
  ["v", "v"],
  ["i", "k", "ll", "i"],
  ["i", "jjjj", "hhh", "v", "vi"],
  ["p1", "e", "p"],
  ["p3", "s", "d", "g", "p"],
  ["a", "n"],
  ["?", "?"],
]

test "nor does any view of a real site, from the landing to the last move" {
  set_time_limit(120s)
  number = each(0..6)
  var twins = Twins.new(mission.generate(u64(number)).site, u32(number))
  var rng = random.new(number), turn = 0, secret_turns = 0
  while not twins.is_over() {
    for keys in glances[turn % glances.size] { twins.expect_same(keys) }
    twins.expect_same(keys_for(wander(twins.player.app.trip, edit rng)))
    turn += 1
    if twins.other != twins.site.soil { secret_turns += 1 }
  }

  // Enough samples can leave nothing to hide, and then the twins agree for no good reason.
  expect secret_turns >= 50
}

test "a twin can differ under a color that has been sampled" {
  var real = fixtures.plain_soil(), rng = random.new(0)
  real.deposits[Int(Color.rust)].shift = 4
  look = Look { color: :rust, ripple: :smooth, slope: :flat }
  other = other_soil(real, [Sample { cell: fixtures.at(0, 0), look, slip: 8 }], edit rng)
  expect other.deposits[Int(Color.rust)] == Deposit { material: :crust }
}

// One sample settles the material of its color, but for these coincidences, which play seldom
// meets.
data Coincidence { look: Look, real: Soil, other: Soil }

fn coincidences() -> List<Coincidence> {
  var found = List<Coincidence>()
  for look in rust_looks() {
    for index, first in Material.all {
      for second in Material.all[..index] {
        gap = all_of(first, 0).slip(look) - all_of(second, 0).slip(look)
        if gap.abs() > 6 { continue }
        (real, other) = (all_of(first, max(-gap, 0)), all_of(second, max(gap, 0)))
        found.push(Coincidence { look, real, other })
      }
    }
  }

  found
}

fn all_of(material: Material, shift: soil.Shift) -> Soil {
  Soil { deposits: [Deposit { material, shift }; 5] }
}

fn rust_looks() -> List<Look> { fixtures.all_looks().filter(look => look.color is :rust) }

test "an estimate doesn't give away the truth that it guesses at" {
  set_time_limit(120s)
  Coincidence { look, real, other } = each(coincidences())
  var site = fixtures.site_of([])
  site.terrain.looks[0][1] = look
  for column, guessed in rust_looks() { site.terrain.looks[1][column] = guessed }

  // Test the look, then inspect each of the others.
  var player = land(site, real), twin = land(site, other)
  for keys in ["tl", "t", "t", "ij"] + List.filled(11, "l") {
    expect twin.frame(keys).runs() == player.frame(keys).runs()
  }

  expect player.app.trip.samples.size == 1
}
