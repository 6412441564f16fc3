// What lies in a pan. Shapes are drafted in floats, at any size, and become marks on the grid here.
import ../geometry { Bounds, Point, nearest, ratio }
import ./ink { Corner, Mark, covered, measure_out, steps_per_mm }

// Shapes are sized a little light, so that they nearly always still fit once they've been rounded.
const share_before_drop = 0.997

// To find how much ink some shapes have, they're weighed at this many millimeters to a unit.
const trial_scale = 100.0

pub data Shape { outline: List<Point>, holes: List<List<Point>> = [] }

pub fn Shape.mark(self, mm_per_unit: F64) -> Mark {
  Mark {
    outline: on_grid(@outline, mm_per_unit),
    holes: @holes.map(hole => on_grid(hole, mm_per_unit)),
  }
}

fn on_grid(points: [Point], mm_per_unit: F64) -> List<Corner> {
  scale = mm_per_unit * F64(steps_per_mm)
  points.map(point => Corner { x: nearest(point.x * scale), y: nearest(point.y * scale) })
}

// How many millimeters to a unit give the shapes just under this much ink.
pub fn scale_for(shapes: [Shape], ink: Int) -> F64 {
  trial_ink = shapes.sum(shape => shape.mark(trial_scale).ink())
  trial_scale * (share_before_drop * F64(ink) / F64(trial_ink)).sqrt()
}

pub fn sized_for(shapes: [Shape], ink: Size) -> List<Mark> {
  // Every shape gets a mark, and there's ink enough for them all.
  claim result.size == shapes.size and result.sum(covered) <= ink

  var scale = scale_for(shapes, ink)
  loop {
    marks = shapes.map(shape => shape.mark(scale))
    total = marks.sum(mark => mark.ink())
    if total <= ink { return marks }

    // Rounding has made them too heavy. Each try is smaller, and a small enough one has no ink.
    scale *= min(0.9995, ratio(ink, total).sqrt())
  }
}

pub type Load { pub readonly marks: List<Mark>, pub readonly ink: Int }
  claim @ink == @marks.sum(covered)

pub fn Load.of(mark: Mark) -> Load { Load { marks: [mark], ink: mark.ink() } }

pub fn Load.answering(wanted: Size, offered: [Mark]) -> Load {
  claim result.ink == wanted

  // One great drop would weigh as much, so the answer has to be made of what's offered, as far as
  // that fits.
  spec taken = result.marks.size - 1
  claim 0 <= taken <= offered.size and result.marks[..taken] == offered[..taken]
  claim if taken < offered.size { covered(result.marks[taken]) < covered(offered[taken]) }

  Load { marks: measure_out(offered, wanted), ink: wanted }
}

// In millimeters. They always take in the origin, where the load rests on its pan.
pub fn Load.bounds(self) -> Bounds {
  var left = 0, top = 0, right = 0, bottom = 0
  for mark in @marks {
    for corner in mark.outline {
      left = min(left, corner.x)
      right = max(right, corner.x)
      top = min(top, corner.y)
      bottom = max(bottom, corner.y)
    }
  }

  in_steps = Bounds { left: F64(left), top: F64(top), right: F64(right), bottom: F64(bottom) }
  in_steps / F64(steps_per_mm)
}

// A plume's line, in steps of the grid, is twice its area over the length of its outlines. Ink is
// counted in half squares, so it's already twice the area.
pub fn Load.line(self) -> F64 { F64(@ink) / @marks.sum(mark => length_around(mark.outline)) }

fn length_around(corners: [Corner]) -> F64 {
  var from = corners.last() else return 0
  var length = 0.0
  for to in corners {
    length += Point(F64(to.x - from.x), F64(to.y - from.y)).length()
    from = to
  }

  length
}

// SVG path data in steps of the grid, so the corners that are drawn are the ones that were weighed.
pub fn Load.path(self) -> Text {
  var path = ""
  for mark in @marks {
    add_polygon(edit path, mark.outline)

    // Shapes all run clockwise, so a hole has to run the other way to be left unfilled.
    for hole in mark.holes { add_polygon(edit path, hole.reversed()) }
  }

  path
}

// A load's path data, with the ink that it was weighed at. Only a load can make one.
pub type Drawing { pub readonly path: Text, pub readonly ink: Int, pub readonly bounds: Bounds }

pub fn Load.drawing(self) -> Drawing {
  claim result.ink == @marks.sum(covered)

  Drawing { path: @path(), ink: @ink, bounds: @bounds() }
}

fn add_polygon(edit path: Text, corners: [Corner]) {
  var pen = corners.first() else return
  path.add("M{pen.x},{pen.y}l")
  for corner in corners[1..] {
    path.add(" {corner.x - pen.x},{corner.y - pen.y}")
    pen = corner
  }

  path.add("z")
}
