import ../coverage { SquareMm, covers_its_weight }
import ../rules/load { Load, sized_for }
import ./comb { Comb }
import ./plume { Form }

// One drag of the comb, in hundredths of the plume's units.
data Drag { comb: Comb, from: (i8, i8), to: (i8, i8), is_mirrored: Bool }

fn combed(take plume: Plume, drags: [Drag]) -> Plume {
  for drag in drags {
    ends = [drag.from, drag.to].map(((x, y)) => Point(ratio(x, 100), ratio(y, 100) - 0.5))
    drag.comb.stroke(edit plume, ends[0], ends[1], drag.is_mirrored)
  }

  plume
}

fn grown(plume: Plume, area: Int) -> Load {
  ink = area * ink_per_square_mm
  Load.answering(ink, sized_for(strokes_of(plume, ink), ink))
}

test "every barb of a grown plume is there, and the drop is small" (plume: Plume, area: SquareMm) {
  ink = area * ink_per_square_mm
  offered = sized_for(strokes_of(plume, ink), ink)
  marks = Load.answering(ink, offered).marks
  expect marks.size == offered.size + 1
  expect marks[offered.size].ink() < ink / 100
}

test "a plume whose corners mostly round outward keeps its last barb" {
  plume = Plume {
    form: :fan,
    vane: :pointed,
    feathers: 8,
    spread: 2,
    curl: 0,
    bends: [
      [11, 1, -1998, -1994, 0, 0, 0],
      [2, 3, 8, 11, 0, 1985, 0],
      [0, -1999, 4, 8, 0, 2, 0],
      [2, 6, 7, 0, 0, 0, 0],
      [0, 0, 0, 0, 0, 0, 0],
      [0, 10, 3, 0, 0, 0, 0],
      [0, 1, 0, -1993, 0, 0, 0],
      [0, 0, -1993, 0, 0, 0, 0],
      [3, 7, 0, 0, 0, 0, 0],
    ],
  }

  expect grown(plume, 52).marks.size == strokes_of(plume, 52 * ink_per_square_mm).size + 1
}

test "no ink is laid on other ink, however the plume is tangled" (plume: Plume, area: SquareMm) {
  set_time_limit(120s)
  expect covers_its_weight(grown(plume, 300))
  expect covers_its_weight(grown(plume, area))
}

test "nor after any strokes of the comb" (
  form: Form,
  vane: Vane,
  drags: [Drag; 6],
  area: SquareMm,
) {
  set_time_limit(120s)
  expect covers_its_weight(grown(combed(form.plume(vane), drags), area))
}

test "a heart 5 cm wide earns a plume at least 12 cm across" {
  for form in Form.all {
    load = grown(form.plume(:round), 1500)
    expect max(load.bounds().width(), load.bounds().height()) > 120
    expect covers_its_weight(load)
  }
}

test "more ink makes more barbs" {
  counts = [300, 1500, 9000].map(area => strokes_of(Plume {}, area * ink_per_square_mm).size)
  expect 100 < counts[0] < counts[1] < counts[2]
}
