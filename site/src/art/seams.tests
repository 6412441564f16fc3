// Follows the real ink of a border or a wall of garlands to the edges where two sheets meet.
import ../design/design { Design }
import ../design/extremes { extreme_design }
import ../design/print { Layout, Print }
import ../geometry { Bounds, Place, Point, nearest, ratio }
import ./ornament { Ornament }
import ./picture { Ink, Piece, Tone }
import ./sheet { Sheet, reach_in_steps, sheet_width }
import ./svg_file { slip_of }
import ./tracing { bounds_of, half_width, silhouette, traced }

// The line of the points that are `at` so far in the direction `outward`, from `from` to `to`.
data Seam { outward: Point, at: F64, from: F64, to: F64 }

data Stroke { points: List<Point>, tone: Tone, half_width: F64 }
data Crossing { along: F64, tone: Tone, half_width: F64 }

// Where an ink's lines and outlines cross each of the seams, in the order that they're printed.
fn crossings(pieces: [Piece], places: [Place], ink: Ink, seams: [Seam]) -> List<List<Crossing>> {
  var strokes = List<Stroke>()
  for piece in pieces {
    tone = piece.paint.tone(ink) else continue
    strokes.append(traced(piece)
      .map(points => Stroke { points, tone, half_width: half_width(piece) }))
  }

  if strokes.is_empty() { return seams.map(_ => List<Crossing>()) }
  box = bounds_of(strokes.flat_map(stroke => stroke.points))
  (near, far) = (Point(box.left, box.top), Point(box.right, box.bottom))
  seams.map(seam => {
    astride = places.filter(it => seam.beyond(it.apply(near)) * seam.beyond(it.apply(far)) < 0)
    astride.flat_map(place => strokes.flat_map(stroke => seam.crossed_by(stroke, place)))
  })
}

fn Seam.beyond(self, point: Point) -> F64 { point.dot(@outward) - @at }
fn Seam.further(self, by: F64) -> Seam { Seam { ..self, at: @at + by } }

fn Seam.crossed_by(self, stroke: Stroke, place: Place) -> List<Crossing> {
  points = stroke.points.map(point => place.apply(point))
  var found = List<Crossing>()
  for i in 1..points.size {
    (before, after) = (@beyond(points[i - 1]), @beyond(points[i]))
    if (before < 0) == (after < 0) { continue }
    along = points[i - 1].mix(points[i], before / (before - after)).dot(Point(1, 1) - @outward)
    if @from < along < @to {
      found.push(Crossing { along, tone: stroke.tone, half_width: stroke.half_width })
    }
  }

  found
}

fn expect_same(first: [Crossing], second: [Crossing]) {
  expect first.size == second.size
  for i, crossing in first {
    expect (crossing.along - second[i].along).abs() < 1e-4 and crossing.tone == second[i].tone
    expect crossing.half_width == second[i].half_width
  }
}

fn expect_edges_match(sheet: Sheet, settings: Print, ink: Ink) {
  // The nudge keeps the seams off the corners that lie exactly on an edge.
  corner = Point(0.001371, 0.001713) - slip_of(ink, settings)
  opposite = corner + Point(F64(sheet_width), F64(sheet.height))
  left = Seam { outward: Point(1, 0), at: corner.x, from: corner.y, to: opposite.y }
  top = Seam { outward: Point(0, 1), at: corner.y, from: corner.x, to: opposite.x }
  (right, bottom) = (Seam { ..left, at: opposite.x }, Seam { ..top, at: opposite.y })

  // The top edge may lie in the bare gap between two rows. So the first row's ropes are also
  // compared with those that would come next, below the bottom edge.
  to_ropes = ratio(sheet_width, 40 * settings.pairs)
  seams = [left, right, top, bottom, top.further(to_ropes), bottom.further(to_ropes)]
  stamped = crossings(sheet.stamp, sheet.places, ink, seams)
  trimmed = crossings(sheet.trim, [Place {}], ink, seams)
  found = List.filled_by(seams.size, i => stamped[i] + trimmed[i])
  expect_same(found[0], found[1])
  expect found[0].size > 0
  if settings.layout == :garlands {
    expect_same(found[2] + found[4], found[3] + found[5])
    expect found[4].size > 0
  }
}

// The claims on `copies` take this as given.
fn expect_within_reach(sheet: Sheet, settings: Print) {
  rows = Set.of(sheet.places.map(place => nearest(place.at.y))).keys()
  row_step = if rows.size > 1 { rows[1] - rows[0] } else { sheet.height }
  step = Point(F64(sheet_width / (2 * settings.pairs)), F64(row_step))
  (stamp, reach) = (silhouette(sheet.stamp), step * F64(reach_in_steps))
  for place in sheet.places {
    put_at =
      Point(place.at.x - place.at.x.floor_mod(step.x), place.at.y - place.at.y.floor_mod(step.y))
    for ink in Ink.all {
      offsets = stamp.map(point => place.apply(point) + slip_of(ink, settings) - put_at)
      expect offsets.all(offset => offset.x.abs() < reach.x and offset.y.abs() < reach.y)
    }
  }
}

// At the least Width, a page's 3 mm of bleed are this much of the sheet.
const widest_bleed = 4200.0 * 3 / 50

// The pattern carries on through the bleed, since a copy that's left out would put no ink there.
fn expect_bleed_filled(sheet: Sheet, settings: Print) {
  rows = Set.of(sheet.places.map(place => nearest(place.at.y))).keys()
  var periods: List<Point> = [Point(ratio(sheet_width, settings.pairs), 0)]
  if rows.size > 1 { periods.push(Point(0, 2 * F64(rows[1] - rows[0]))) }
  stamp = bounds_of(silhouette(sheet.stamp))
  bleed = Bounds { right: F64(sheet_width), bottom: F64(sheet.height) }.padded(
    widest_bleed + slip_of(:pink, settings).length()
  )
  for shift in periods + periods.map(it => -it) {
    for place in sheet.places {
      if sheet.places.any(it => it.at.distance(place.at + shift) < 1) { continue }
      ink = place.apply_to(stamp).moved(shift)
      expect ink.right < bleed.left
        or ink.left > bleed.right
        or ink.bottom < bleed.top
        or ink.top > bleed.bottom
    }
  }

  if settings.layout == :border {
    rails = bounds_of(silhouette(sheet.trim))
    expect rails.left < bleed.left and rails.right > bleed.right
  }
}

fn expect_clean_joins(design: Design) {
  ornament = Ornament.of(design.tiers)
  for layout in [Layout.border, :garlands] {
    settings = Print { ..design.print, layout }
    sheet = Sheet.of(ornament, settings)
    expect_within_reach(sheet, settings)
    expect_bleed_filled(sheet, settings)
    for ink in Ink.all { expect_edges_match(sheet, settings, ink) }
  }
}

test "the ink that runs off one edge comes back at the other" (design: Design) {
  set_time_limit(10m)
  expect_clean_joins(design)
}

test "with the sliders at their ends, the ink that runs off one edge comes back" (seed: u64) {
  set_time_limit(10m)
  expect_clean_joins(extreme_design(seed))
}
