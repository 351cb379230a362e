// Predicts slip from the rover's own measurements. This module is never given the soil.
import ./grid { Cell }
import ./slip { Footing, Slip, footing }
import ./terrain { Look }

// One measurement, and where it was made.
pub data Sample { cell: Cell, look: Look, slip: Slip }

pub data Forecast {
  slip: Slip,
  // Whether ground with this very look has been measured, which leaves no doubt.
  is_measured: Bool,
  // The samples that `slip` was worked out from.
  evidence: List<Sample>,
}

// What the map says about some ground.
pub type Rating = unknown | estimated(Footing) | measured(Footing)

pub fn rating(prediction: Forecast?) -> Rating {
  claim (result is :unknown) == (prediction is none)
  claim (result is :measured(_)) == (prediction is some(forecast) and forecast.is_measured)
  claim if result is :measured(ground) | :estimated(ground) {
    prediction is some(forecast) and ground == footing(forecast.slip)
  }

  known = prediction else return :unknown
  if known.is_measured { :measured(footing(known.slip)) } else { :estimated(footing(known.slip)) }
}

// Returns none if the ground is unknown.
pub fn predict(samples: [Sample], look: Look) -> Forecast? {
  // Ground is unknown when it's unlike every sample, and only then.
  claim (result is none) == every sample in samples { not resembles(sample.look, look) }

  // The evidence is real and relevant. If the look was measured, that's all of the evidence, and
  // otherwise every similar sample is shown.
  claim if result is some(forecast) {
    every sample in forecast.evidence { samples.has(sample) and resembles(sample.look, look) }
  }

  claim if result is some(forecast) {
    forecast.is_measured == any sample in samples { sample.look == look }
  }

  claim if result is some(forecast) and forecast.is_measured {
    forecast.evidence.size == 1
      and forecast.evidence[0].look == look
      and forecast.evidence[0].slip == forecast.slip
  }

  claim if result is some(forecast) and not forecast.is_measured {
    every sample in samples {
      if resembles(sample.look, look) { forecast.evidence.has(sample) }
    }
  }

  // No sample is counted twice.
  claim if result is some(forecast) and not forecast.is_measured {
    forecast.evidence.size == samples.count(sample => resembles(sample.look, look))
  }

  // The map is never more hopeful than all of its evidence, or more fearful.
  claim if result is some(forecast) { is_within(forecast.slip, forecast.evidence) }

  claim if result is some(forecast) and not forecast.is_measured {
    is_weighted_mean(forecast.slip, forecast.evidence, look)
  }

  if samples.first_where(sample => sample.look == look) is some(same) {
    return Forecast { slip: same.slip, is_measured: true, evidence: [same] }
  }

  evidence = samples.filter(sample => weight(sample.look, look) > 0)
  if evidence.is_empty() { return none }
  Forecast { slip: weighted_mean(evidence, look), is_measured: false, evidence }
}

pub spec fn resembles(a: Look, b: Look) -> Bool {
  a.color == b.color
    and -1 <= Int(a.ripple) - Int(b.ripple) <= 1
    and -1 <= Int(a.slope) - Int(b.slope) <= 1
}

spec fn is_within(slip: Int, evidence: [Sample]) -> Bool {
  (any sample in evidence { sample.slip <= slip })
    and any sample in evidence { sample.slip >= slip }
}

// Whether `slip` is the weighted mean of the evidence, rounded up.
spec fn is_weighted_mean(slip: Int, evidence: [Sample], look: Look) -> Bool {
  total = evidence.sum(sample => say(sample.look, look) * sample.slip)
  says = evidence.sum(sample => say(sample.look, look))
  (slip - 1) * says < total <= slip * says
}

// A sample that differs in both ripple and slope counts half as much as one that differs in one.
spec fn say(a: Look, b: Look) -> Int {
  if a.ripple != b.ripple and a.slope != b.slope { 1 } else { 2 }
}

// How much a sample counts toward other ground. Each step of ripple or slope halves it.
fn weight(a: Look, b: Look) -> Int {
  ripple_steps = (Int(a.ripple) - Int(b.ripple)).abs()
  slope_steps = (Int(a.slope) - Int(b.slope)).abs()
  if a.color != b.color or ripple_steps > 1 or slope_steps > 1 { return 0 }
  (2 - ripple_steps) * (2 - slope_steps)
}

// Rounds up, toward caution.
fn weighted_mean(evidence: [Sample], look: Look) -> Slip {
  require not evidence.is_empty()
  proved require every sample in evidence { resembles(sample.look, look) and sample.look != look }
  claim is_within(result, evidence) and is_weighted_mean(result, evidence, look)

  var total = 0, weights = 0
  spec var lowest = evidence[0]
  spec var highest = evidence[0]
  for at, sample in evidence {
    invariant evidence.has(lowest) and evidence.has(highest) and weights >= 0
    invariant lowest.slip * weights <= total <= highest.slip * weights
    invariant total == evidence[..at].sum(other => say(other.look, look) * other.slip)
    invariant weights == evidence[..at].sum(other => say(other.look, look))

    share = weight(sample.look, look)
    total += share * sample.slip
    weights += share
    spec lowest = if sample.slip < lowest.slip { sample } else { lowest }
    spec highest = if sample.slip > highest.slip { sample } else { highest }
  }

  total.ceil_div(weights)
}
