fn square(left: Int, side: Int) -> List<Corner> {
  [(0, 0), (side, 0), (side, side), (0, side)].map(((x, y)) => Corner { x: left + x, y: left + y })
}

expect Mark { outline: square(-30, 100) }.ink() == ink_per_square_mm
expect Mark { outline: square(7, 10).reversed() }.ink() == 200
expect Mark { outline: square(0, 10), holes: [square(1, 2), square(5, 3)] }.ink() == 174
expect Mark { outline: [] }.ink() == 0

test "marks are taken in order until one doesn't fit, and a drop makes up the rest" {
  offered = [10, 5, 20, 1].map(side => Mark { outline: square(0, side) })
  expect measure_out(offered, 301).map(mark => mark.ink()) == [200, 50, 51]
  expect measure_out(offered, 250).map(mark => mark.ink()) == [200, 50, 0]
  expect measure_out([], 7).map(mark => mark.ink()) == [7]
}

test "a drop stays close to the origin" (ink: u32) {
  reach = F64(ink).sqrt() + 1.0
  expect drop_of(ink).outline.all(corner => F64(corner.x).hypot(F64(corner.y)) <= reach + 1.0)
}
