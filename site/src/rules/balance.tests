fn weights(scales: Scales) -> List<(Int, Int)> {
  scales.beams.map(beam => (beam.load, beam.answer))
}

test "the heart's pan drops, and the answer grows until the beam is level" {
  var scales = Scales()
  scales.weigh(4000, [false], 1000)
  expect weights(scales) == [(4000, 0)]
  scales.pass_time(500)
  expect weights(scales) == [(4000, 3000)] and scales.beams[0].tilt > 200
  scales.pass_time(500)
  expect weights(scales) == [(4000, 4000)] and scales.beams[0].tilt == 0
}

test "a lighter heart rises, and the answer draws in" {
  var scales = Scales()
  scales.weigh(4000, [false], 0)
  scales.weigh(2000, [false], 1000)
  scales.pass_time(500)
  expect weights(scales) == [(2000, 2500)] and scales.beams[0].tilt < -200
}

test "each beam carries the pair below it, and a twin is level all along" {
  var scales = Scales()
  scales.weigh(400, [false, true, false], 1000)
  scales.pass_time(500)
  expect weights(scales) == [(400, 300), (700, 700), (1400, 1200)]
  scales.pass_time(9000)
  expect weights(scales) == [(400, 400), (800, 800), (1600, 1600)]
}

test "the beams settle though edits interrupt each other" (
  edits: [(u32, u8)],
  are_twins: [Bool; 3],
) {
  var scales = Scales()
  scales.weigh(0, are_twins, 0)
  for (heart, ms) in edits {
    scales.weigh(heart, are_twins, 200)
    scales.pass_time(ms)
  }

  scales.pass_time(200)
  expect weights(scales) == [1, 2, 4].map(n => (n * scales.heart, n * scales.heart))
}
