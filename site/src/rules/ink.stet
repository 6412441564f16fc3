// Ink is weighed by the area that it covers. Every corner of a mark lies on a grid, so that area is
// a whole number, and two sides of a beam can be exactly equal.

pub const steps_per_mm = 100

// Ink is counted in halves of a grid square, since a polygon on the grid covers a whole number of
// those.
pub const ink_per_square_mm = 2 * steps_per_mm * steps_per_mm

pub data Corner { x: Int, y: Int }

// One solid patch of ink. Its holes lie inside its outline, and apart from each other.
pub data Mark { outline: List<Corner>, holes: List<List<Corner>> = [] }

// The shoelace formula adds up the triangles between the origin and each edge of a polygon.
spec fn swept(corners: [Corner], edges: Int) -> Int {
  if not 0 < edges <= corners.size { return 0 }
  from = corners[if edges == 1 { corners.size - 1 } else { edges - 2 }]
  to = corners[edges - 1]
  swept(corners, edges - 1) + from.x * to.y - to.x * from.y
}

spec fn enclosed(corners: [Corner]) -> Int {
  max(swept(corners, corners.size), -swept(corners, corners.size))
}

pub spec fn covered(mark: Mark) -> Int { enclosed(mark.outline) - mark.holes.sum(enclosed) }

fn area(corners: [Corner]) -> Int {
  claim result == enclosed(corners)

  var previous = corners.last() else return 0
  var total = 0
  for i, corner in corners {
    // The total covers the edges that end at the corners so far.
    invariant total == swept(corners, i)
    invariant previous == corners[if i == 0 { corners.size - 1 } else { i - 1 }]

    total += previous.x * corner.y - corner.x * previous.y
    previous = corner
  }

  total.abs()
}

pub fn Mark.ink(self) -> Int {
  claim result == covered(self)

  var ink = area(@outline)
  for hole in @holes { ink -= area(hole) }

  ink
}

// Answers `wanted` with exactly that much ink. It takes the offered marks in order for as long as
// they fit, and makes up the rest with one drop, which comes last.
pub fn measure_out(offered: [Mark], wanted: Size) -> List<Mark> {
  claim result.sum(covered) == wanted
  claim 1 <= result.size <= offered.size + 1
  claim every i in 0..result.size - 1 { result[i] == offered[i] }

  // The drop never stands in for a mark that would have fitted.
  claim if result.size <= offered.size {
    covered(result[result.size - 1]) < covered(offered[result.size - 1])
  }

  var marks = List<Mark>(), owed: Int = wanted
  for mark in offered {
    invariant marks.sum(covered) + owed == wanted

    ink = mark.ink()
    if ink > owed { break }
    marks.push(mark)
    owed -= ink
  }

  marks.push(drop_of(owed))
  marks
}

// A lozenge around the origin, about twice as tall as it's wide.
fn drop_of(ink: Int) -> Mark {
  require ink >= 0
  claim covered(result) == ink

  width = (F64(ink) / 2.0).sqrt().to_int_clamped(1, 1_000_000)
  height = ink / width

  // The left corner is one step above the right, so each step of lean adds one unit of ink.
  lean = ink % width
  top = Corner { x: lean / 2, y: -height / 2 }
  left = Corner { x: -width / 2, y: 0 }
  bottom = Corner { x: top.x - lean, y: top.y + height }
  right = Corner { x: left.x + width, y: 1 }
  Mark { outline: [top, right, bottom, left] }
}
