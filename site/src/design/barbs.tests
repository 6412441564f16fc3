import ../coverage { SquareMm, covers_its_weight }
import ../geometry { nearest }
import ../helpers { polygons_of, signed_area }
import ../rules/load { Load, scale_for, sized_for }
import ./comb { Comb }
import ./percent { Percent }
import ./plume { Bend, Form, most_feathers, sharpest_bend }

// One drag of the comb, in hundredths of the plume's units.
data Drag { comb: Comb, from: (i8, i8), to: (i8, i8), is_mirrored: Bool }

fn combed(take plume: Plume, drags: [Drag]) -> Plume {
  for drag in drags {
    ends = [drag.from, drag.to].map(((x, y)) => Point(ratio(x, 100), ratio(y, 100) - 0.5))
    drag.comb.stroke(edit plume, ends[0], ends[1], drag.is_mirrored)
  }

  plume
}

fn grown(plume: Plume, area: Int) -> Load {
  ink = area * ink_per_square_mm
  Load.answering(ink, sized_for(strokes_of(plume, ink), ink))
}

test "every barb of a grown plume is there, and the drop is small" (plume: Plume, area: SquareMm) {
  ink = area * ink_per_square_mm
  offered = sized_for(strokes_of(plume, ink), ink)
  marks = Load.answering(ink, offered).marks
  expect marks.size == offered.size + 1
  expect marks[offered.size].ink() < ink / 100
}

test "a plume whose corners mostly round outward keeps its last barb" {
  plume = Plume {
    form: :fan,
    vane: :pointed,
    feathers: 8,
    spread: 2,
    curl: 0,
    bends: [
      [11, 1, -1998, -1994, 0, 0, 0],
      [2, 3, 8, 11, 0, 1985, 0],
      [0, -1999, 4, 8, 0, 2, 0],
      [2, 6, 7, 0, 0, 0, 0],
      [0, 0, 0, 0, 0, 0, 0],
      [0, 10, 3, 0, 0, 0, 0],
      [0, 1, 0, -1993, 0, 0, 0],
      [0, 0, -1993, 0, 0, 0, 0],
      [3, 7, 0, 0, 0, 0, 0],
    ],
  }

  expect grown(plume, 52).marks.size == strokes_of(plume, 52 * ink_per_square_mm).size + 1
}

test "no ink is laid on other ink, however the plume is tangled" (plume: Plume, area: SquareMm) {
  set_time_limit(120s)
  expect covers_its_weight(grown(plume, 300))
  expect covers_its_weight(grown(plume, area))
}

test "no ink is laid on other ink after any strokes of the comb" (
  form: Form,
  vane: Vane,
  boldness: Percent,
  drags: [Drag; 6],
  area: SquareMm,
) {
  set_time_limit(120s)
  expect covers_its_weight(grown(combed(at_boldness(form.plume(vane), boldness), drags), area))
}

test "a heart 5 cm wide earns a plume at least 12 cm across" {
  for form in Form.all {
    load = grown(form.plume(:round), 1500)
    expect max(load.bounds().width(), load.bounds().height()) > 120
    expect covers_its_weight(load)
  }
}

test "more ink makes more barbs" {
  counts = [300, 1500, 9000].map(area => strokes_of(Plume {}, area * ink_per_square_mm).size)
  expect 100 < counts[0] < counts[1] < counts[2]
}

fn at_boldness(plume: Plume, boldness: Percent) -> Plume { Plume { ..plume, boldness } }

// From the path that's drawn, and not by the measure that the code steers by.
fn drawn_line(plume: Plume, area: Int) -> F64 {
  outlines = polygons_of(grown(plume, area).path())
  var length = 0.0
  for outline in outlines {
    for i, corner in outline { length += corner.distance(outline[(i + 1) % outline.size]) }
  }

  2 * outlines.sum(signed_area) / length
}

fn expect_line_follows(plume: Plume, area: Int) {
  times = drawn_line(plume, area) / drawn_line(at_boldness(plume, 0), area)
  expect (times / (1 + F64(plume.boldness) / 100) - 1).abs() <= 0.2
}

test "a line is half as wide again at Boldness 50, and doubled at 100" (
  plume: Plume,
  area: SquareMm,
) {
  set_time_limit(5m)
  for boldness in [plume.boldness, 50, 100] {
    expect_line_follows(at_boldness(plume, boldness), area)
  }
}

test "Boldness 100 doubles the line of a small, crowded plume, which is mostly quills" {
  plume = Plume { form: :spiral, vane: :eyed, feathers: 9, spread: 10, curl: 100, boldness: 100 }
  area = each(50, 150, 300)
  expect_line_follows(plume, area)
  expect covers_its_weight(grown(plume, area))
}

test "Boldness 100 doubles the line of a plume in a knot, which keeps all its ink in strokes" {
  set_time_limit(5m)
  bend: Bend = each(-sharpest_bend, sharpest_bend)
  (form, vane) = (each(Form.all), each(Vane.all))
  for feathers in 1..=most_feathers {
    plume = Plume { form, vane, feathers, bends: [[bend; 7]; most_feathers], boldness: 100 }
    expect_line_follows(plume, 100)
    load = grown(plume, 100)
    expect covers_its_weight(load) and load.marks[load.marks.size - 1].ink() < load.ink / 100
  }
}

test "each step of Boldness widens the line of every form and feather" {
  set_time_limit(5m)
  plume = each(Form.all).plume(each(Vane.all))
  lines = List.filled_by(101, boldness => grown(at_boldness(plume, boldness), 1688).line())
  for i in 1..=100 {
    expect lines[i] > lines[i - 1]
    expect (lines[i] / lines[0] / (1 + F64(i) / 100) - 1).abs() < 0.02
  }
}

// The facing corners of a stroke, from its root to its tip.
fn rungs(stroke: Shape) -> List<(Point, Point)> {
  corners = stroke.outline
  List.filled_by(corners.size / 2, i => (corners[i], corners[corners.size - 1 - i]))
}

fn widths(stroke: Shape) -> List<F64> { rungs(stroke).map(((left, right)) => left.distance(right)) }

// A barb swells from its root, and a quill only tapers.
fn is_quill(stroke: Shape) -> Bool { widths(stroke)[0] > widths(stroke)[1] }

test "Boldness thickens both barbs and quills" {
  plume = each(Form.all).plume(each(Vane.all))
  ink = each(500, 1688, 13_000) * ink_per_square_mm
  var last_quill = 0.0, last_barb = 0.0
  for boldness in [0, 25, 50, 75, 100] {
    strokes = strokes_of(at_boldness(plume, boldness), ink)
    quill = strokes.filter(is_quill).flat_map(widths).max() else panic("there's a quill")
    barb =
      strokes.filter(it => not is_quill(it)).flat_map(widths).max() else panic("there's a barb")
    scale = scale_for(strokes, ink)
    expect quill * scale > last_quill and barb * scale > last_barb
    (last_quill, last_barb) = (quill * scale, barb * scale)
  }
}

// A quill's course depends a little on the steps that it's traced in, so this uses the stroke's
// own.
fn runs_along(stroke: Shape, quill: Quill) -> Bool {
  middles = rungs(stroke).map(((left, right)) => left.mix(right, 0.5))
  spine = quill.points(nearest(quill.length / middles[0].distance(middles[1])))
  middles.all(middle => spine.any(it => it.distance(middle) < 1e-9))
}

test "a bold plume's quills lie where they were combed" (plume: Plume, area: SquareMm) {
  set_time_limit(5m)
  combed = at_boldness(plume, 0).quills()
  strokes = strokes_of(plume, area * ink_per_square_mm).filter(is_quill)
  expect not strokes.is_empty()
  for stroke in strokes { expect combed.any(quill => runs_along(stroke, quill)) }
}

fn tip_of(stroke: Shape) -> Point {
  (left, right) = rungs(stroke).last() else panic("a stroke has a tip")
  left.mix(right, 0.5)
}

// A feather's quill may lie behind the others, with only its barbs showing. But if it has any ink,
// the least bend in it moves some.
test "every feather of a bold plume shows, in every form" {
  set_time_limit(5m)
  (form, vane) = (each(Form.all), each(Vane.all))
  for (boldness, area) in [(50, 150), (100, 150), (100, 500), (100, 1688)] {
    ink = area * ink_per_square_mm
    for feathers in [form.feathers, most_feathers] {
      plume = Plume { form, vane, feathers, boldness }
      tips = strokes_of(plume, ink).map(tip_of)
      for quill in plume.quills() {
        var bent = copy plume
        bent.bends[quill.row][0] = 1
        expect strokes_of(bent, ink).any(it => tips.all(tip => tip.distance(tip_of(it)) > 1e-9))
      }
    }
  }
}
