import ./plume { Form }

const fan = Plume { ..Form.fan.plume(:round), feathers: 3, curl: 0 }

// The middle feather's, the left one's and the right one's.
fn tips(plume: Plume) -> List<Point> { plume.quills().map(quill => quill.points(samples)[samples]) }

fn combed(comb: Comb, take plume: Plume, from: Point, to: Point, is_mirrored: Bool) -> Plume {
  comb.stroke(edit plume, from, to, is_mirrored)
  plume
}

test "a swept tip goes with the comb, and the other feathers stay" {
  (before, by) = (tips(fan), Point(0, 0.3))
  after = tips(combed(:sweep, fan, before[2], before[2] + by, false))
  expect after[2].distance(before[2] + by) < 0.07
  expect after[..2] == before[..2]
}

test "a mirrored stroke keeps a plume symmetrical" (comb: Comb, x: i8, y: i8) {
  after = tips(combed(comb, fan, tips(fan)[2], Point(F64(x), F64(y)) / 100, true))
  expect after[1].mirrored().distance(after[2]) < 1e-9 and after[0].x.abs() < 1e-9
}

test "curling winds the tip the way of the stroke, and smoothing lets it out" {
  curled = combed(:curl, fan, Point(-0.1, -0.8), Point(0.1, -0.8), false)
  bends = curled.quills()[0].bends
  expect bends[0] == 0 and bends[joints - 1] > 500
  smoothed = combed(:smooth, curled, Point(0, -0.2), Point(0, -0.8), false)
  expect 0 <= smoothed.quills()[0].bends[joints - 1] < 20
}

test "a lone feather follows the comb even when the mirror is on" {
  lone = Plume { ..fan, feathers: 1 }
  tip = tips(lone)[0]
  expect tips(combed(:sweep, lone, tip, tip + Point(0.3, 0), true))[0].x > tip.x + 0.25
}
