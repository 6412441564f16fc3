fn square(left: F64, side: F64) -> List<Point> {
  [Point(0, 0), Point(1, 0), Point(1, 1), Point(0, 1)].map(point => point * side + Point(left, 1))
}

test "a load is drawn with the corners that were weighed" {
  load = Load.of(Shape { outline: square(-1, 3), holes: [square(0, 1)] }.mark(2))
  expect load.ink == (36 - 4) * 20_000
  expect load.path() == "M-200,200l 600,0 0,600 -600,0zM0,400l 200,0 0,-200 -200,0z"
  expect load.bounds() == Bounds { left: -2, top: 0, right: 4, bottom: 8 }
}

test "shapes are sized so that they all fit, and leave little for the drop" {
  shapes = [Shape { outline: square(1, 1) }, Shape { outline: square(3, 2) }]
  load = Load.answering(50_000_000, sized_for(shapes, 50_000_000))
  expect load.marks.map(mark => mark.ink() / 100_000) == [99, 398, 1]
}
