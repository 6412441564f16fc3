import ../geometry { depth_in }
import ../helpers { crosses_itself, signed_area }
import ../rules/ink { Mark }
import ../rules/load { Load, sized_for }
import ./plume { Form }

// From the lightest heart, to the load that the heaviest one puts on the fourth beam.
type SquareMm = Int where 100 <= it <= 45_000

fn polygon(mark: Mark) -> List<Point> {
  mark.outline.map(corner => Point(F64(corner.x), F64(corner.y)))
}

// Whether a corner of one mark is inside another, by more than rounding would explain.
fn has_overlap(marks: [Mark]) -> Bool {
  polygons = marks.map(polygon)
  var corners = List<(Point, Int)>()
  for owner, points in polygons { corners.append(points.map(point => (point, owner))) }
  corners.sort_by(corner => corner.0.x)
  for i, points in polygons {
    (xs, ys) = (points.map(point => point.x).sorted(), points.map(point => point.y).sorted())
    for (corner, owner) in corners[corners.partition_point(it => it.0.x < xs[0])..] {
      if corner.x > xs[xs.size - 1] { break }
      is_near = owner != i and ys[0] < corner.y < ys[ys.size - 1]
      if is_near and depth_in(points, corner) > 1 { return true }
    }
  }

  false
}

test "every barb of a grown plume is there, and the drop is small" (plume: Plume, area: SquareMm) {
  ink = area * ink_per_square_mm
  offered = sized_for(strokes_of(plume, ink), ink)
  marks = Load.answering(ink, offered).marks
  expect marks.size == offered.size + 1
  expect marks[offered.size].ink() < ink / 100
}

test "no ink is laid on other ink, however the plume is tangled" (plume: Plume) {
  ink = 300 * ink_per_square_mm
  marks = Load.answering(ink, sized_for(strokes_of(plume, ink), ink)).marks
  expect marks.map(polygon).all(points => signed_area(points) > 0 and not crosses_itself(points))
  expect not has_overlap(marks)
}

test "a heart 5 cm wide earns a plume at least 12 cm across" {
  for form in Form.all {
    ink = 1500 * ink_per_square_mm
    load = Load.answering(ink, sized_for(strokes_of(form.plume(:round), ink), ink))
    expect max(load.bounds().width(), load.bounds().height()) > 120
    expect not has_overlap(load.marks)
  }
}

test "more ink makes more barbs" {
  counts = [300, 1500, 9000].map(area => strokes_of(Plume {}, area * ink_per_square_mm).size)
  expect 100 < counts[0] < counts[1] < counts[2]
}
