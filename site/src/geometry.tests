const notched = [Point(0, 0), Point(5, 4), Point(10, 0), Point(10, 10), Point(0, 10)]

expect depth_in(notched, Point(5, 8)) == 2
expect depth_in(notched, Point(13, 5)) == -3
expect depth_in(notched, Point(5, 1)) < 0

test "a place within another is the same as one and then the other" (
  is_inner: Bool,
  is_outer: Bool,
) {
  inner = Place { at: Point(3, -4), angle: 0.7, scale: 2, is_mirrored: is_inner }
  outer = Place { at: Point(-9, 1), angle: -2.1, scale: 0.3, is_mirrored: is_outer }
  point = Point(5, 6)
  expect inner.within(outer).apply(point).distance(outer.apply(inner.apply(point))) < 1e-9
}
