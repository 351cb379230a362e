import ./terrain { Color, Ripple, Slope }

const target = Look { color: :tan, ripple: :grainy, slope: :flat }

fn sample_of(color: Color, ripple: Ripple, slope: Slope, slip: Slip) -> Sample {
  Sample { cell: Cell { column: 0, row: 0 }, look: Look { color, ripple, slope }, slip }
}

test "with no samples, all ground is unknown" (look: Look) { expect predict([], look) is none }

test "another color, or two steps of ripple or slope, says nothing" {
  samples = [
    sample_of(:rust, :grainy, :flat, 10),
    sample_of(:tan, :duned, :flat, 10),
    sample_of(:tan, :grainy, :steep, 10),
  ]
  expect predict(samples, target) is none
}

test "a measurement of the same look outweighs all similar ones" {
  same = sample_of(:tan, :grainy, :flat, 70)
  expect predict([sample_of(:tan, :smooth, :flat, 10), same], target)
    == Forecast { slip: 70, is_measured: true, evidence: [same] }
}

test "a closer sample counts double, and an unlike one isn't shown" {
  close = sample_of(:tan, :smooth, :flat, 10)
  farther = sample_of(:tan, :rippled, :tilted, 70)
  expect predict([close, sample_of(:gray, :grainy, :flat, 99), farther], target)
    == Forecast { slip: 30, is_measured: false, evidence: [close, farther] }
}

test "an estimate rounds toward caution" {
  samples = [sample_of(:tan, :smooth, :flat, 29), sample_of(:tan, :rippled, :flat, 30)]
  expect predict(samples, target)?.slip == 30
}

test "the evidence alone gives the same forecast" (samples: List<Sample>, look: Look) {
  forecast = predict(samples, look) else return
  expect predict(forecast.evidence, look) == forecast
}
