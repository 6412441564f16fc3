// Dresses a plume's quills in barbs. A stroke stops short of any ink that's already there, so one
// feather passes behind another, and no ink is hidden under more ink and weighed twice.
import math { pi }
import ../geometry { Point, mix, ratio, toward }
import ../rules/ink { Mark, ink_per_square_mm, measure_out }
import ../rules/load { Shape }
import ./crowd { Crowd }
import ./percent { between }
import ./plume { Plume, Quill, Vane }

// These lengths are in pitches, where a pitch is the distance from one barb to the next. Strokes
// are tested for room once in each stride. Two that pass are over 0.5 apart everywhere, which is
// more than the width of either.
const stride = 0.48
const clearance = 0.62
const quill_width = 0.5
const finest_barb_width = 0.3
const boldest_barb_width = 0.45

// From the least Boldness to the most, a pitch this many times the finest makes most plumes a
// little too bold.
const least_coarseness = 1.02
const most_coarseness = 1.8

const strides_between_barbs = 3

// The share of a vane that's ink, roughly.
const coverage = 0.18

// `age` is how far from the root the ink has to travel to get here.
data Stroke { age: F64, shape: Shape }

type Dresser {
  vane: Vane,
  vane_width: F64,
  pitch: F64,
  barb_width: F64,
  // The room that's kept at the root for the drop that makes up the weight.
  hub: F64,
  crowd: Crowd,
  strokes: List<Stroke> = [],
}

// The plume's strokes, in the order that they grow. The more ink it has to hold, the more there
// are. A bolder plume has no more ink, so it has fewer.
pub fn strokes_of(plume: Plume, ink: Int) -> List<Shape> {
  finest = dressed(plume, ink, 1, finest_barb_width)
  if plume.boldness == 0 { return finest }
  wanted = line_of(finest) * between(1, 2, plume.boldness)
  barb_width = between(finest_barb_width, boldest_barb_width, plume.boldness)

  // There's no telling which strokes will find room. So they're made too bold, and then pared down.
  var coarseness = between(least_coarseness, most_coarseness, plume.boldness)
  loop {
    strokes = dressed(plume, ink, coarseness, barb_width)
    excess = line_of(strokes) / wanted

    // Narrower strokes are drawn larger to hold the same ink, which undoes half of the paring.
    if excess >= 1 {
      return strokes.map(stroke => pared(stroke, 1 / excess.powi(2)))
    }

    coarseness *= least_coarseness / excess
  }
}

// The line that these strokes would have if they were scaled to cover one square unit.
fn line_of(strokes: [Shape]) -> F64 {
  var area = 0.0, length = 0.0
  for stroke in strokes {
    var from = stroke.outline.last() else panic("a stroke has corners")
    for to in stroke.outline {
      area += from.turned_right().dot(to) / 2
      length += from.distance(to)
      from = to
    }
  }

  2 * area.sqrt() / length
}

// A stroke at this share of its width. Its corners face each other in pairs, from both ends of the
// list.
fn pared(stroke: Shape, share: F64) -> Shape {
  corners = stroke.outline
  Shape {
    outline: List.filled_by(
      corners.size,
      i => corners[i].mix(corners[corners.size - 1 - i], (1 - share) / 2),
    ),
  }
}

fn dressed(plume: Plume, ink: Int, coarseness: F64, barb_width: F64) -> List<Shape> {
  quills = plume.quills()
  vane_width = 0.43 / F64(quills.size + 2).sqrt()
  vane_area = 1.1 * vane_width * quills.sum(quill => quill.length)
  pitch = coarseness * pitch_for(ink, vane_area)
  hub = coarseness * 0.04 * vane_area.sqrt()
  var dresser = Dresser {
    vane: plume.vane,
    vane_width,
    pitch,
    barb_width,
    hub,
    crowd: Crowd(clearance * pitch),
  }

  for quill in quills { dresser.dress(quill) }
  dresser.strokes.sort_by(stroke => stroke.age)
  dresser.strokes.map(stroke => stroke.shape)
}

// Barbs are about 1.9 mm apart. A great plume's are a little coarser, to be seen from further off.
fn pitch_for(ink: Int, vane_area: F64) -> F64 {
  square_mm = max(ratio(ink, ink_per_square_mm), 150)
  mm_per_unit = (square_mm / (coverage * vane_area)).sqrt()
  1.9 * (square_mm / 1500).pow(0.28) / mm_per_unit
}

// How wide a vane is at this share of the way up its quill, where 1 is about its widest.
pub fn breadth(vane: Vane, share: F64) -> F64 {
  up = ((share - 0.14) / 0.88).clamp(0, 1)
  round = (pi * up.pow(1.5)).sin().abs().sqrt()
  match vane {
    :round => round
    :pointed => 1.1 * (pi * up.pow(1.1)).sin()
    :scalloped => round * (0.6 + 0.55 * (up * 4.0).floor_mod(1))
    :eyed => max(0.45 * round, 1.2 * max(0, 1 - ((up - 0.83) / 0.17).powi(2)).sqrt())
  }
}

fn Dresser.dress(edit self, quill: Quill) {
  steps = (quill.length / (stride * @pitch)).ceil().to_int_clamped()
  spine = quill.points(steps)
  for (from, to) in @claim_room(spine) { @add_quill(spine, from, to) }
  for i in 1..steps by strides_between_barbs {
    for side in [-1.0, 1.0] { @add_barb(quill, spine, i, side) }
  }
}

// Takes the room along a line wherever it's free, and gives the ranges of points that got some.
fn Dresser.claim_room(edit self, line: [Point]) -> List<(Int, Int)> {
  var runs = List<(Int, Int)>(), from = 0, added = 0
  for i in 0..=line.size {
    is_free = line.get(i) is some(point) and point.length() > @hub and @crowd.has_room_at(point)
    if is_free {
      // A line's last few points wait to be added, or they'd be in the way of its next one.
      if i - added < 2 { continue }
      @crowd.add(line[added])
      added += 1
    } else {
      if i - from > 2 {
        for rest in line[added..i] { @crowd.add(rest) }
        runs.push((from, i))
      }

      from = i + 1
      added = from
    }
  }

  runs
}

// A quill is laid in short lengths, so that it grows along with its barbs.
fn Dresser.add_quill(edit self, spine: [Point], from: Int, to: Int) {
  width = quill_width * @pitch
  edges = edges_of(spine[from..to], i => width * mix(1, 0.35, ratio(from + i, spine.size)))
  for start in 0..edges.size - 1 by strides_between_barbs {
    end = min(start + strides_between_barbs + 1, edges.size)
    @strokes.push(Stroke { age: F64(from + start), shape: between_edges(edges[start..end]) })
  }
}

fn Dresser.add_barb(edit self, quill: Quill, spine: [Point], root: Int, side: F64) {
  line = @barb_line(quill, spine, root, side)
  width = @barb_width * @pitch
  for (from, to) in @claim_room(line) {
    edges = edges_of(line[from..to], i => width * swell(ratio(i, to - from - 1)))
    @strokes.push(Stroke { age: F64(root + from), shape: between_edges(edges) })
  }
}

// A barb swells quickly from its root, and tapers slowly to its tip.
fn swell(share: F64) -> F64 { 0.12 + 0.88 * (pi * share.pow(0.6)).sin() }

// A barb keeps its angle to the part of the quill that it's beside, so it follows every curl.
fn Dresser.barb_line(self, quill: Quill, spine: [Point], root: Int, side: F64) -> List<Point> {
  step = stride * @pitch
  var share = ratio(root, spine.size - 1), out = 1.04 * clearance * @pitch
  var point = spine[root] + direction(spine, root).turned_right() * (side * out)
  var heading = direction(spine, root).angle(), line = List<Point>()
  while out < @vane_width * breadth(@vane, share) {
    line.push(point)
    curvature = quill.curvature(share)
    stretch = 1 - side * curvature * out
    if stretch < 0.25 { break }
    angle = mix(0.66, 0.98, out / @vane_width)
    advance = step * angle.cos() / stretch
    point += toward(heading + side * angle) * step
    heading += curvature * advance
    share += advance / quill.length
    out += step * angle.sin()
  }

  line
}

fn direction(line: [Point], i: Int) -> Point {
  along = line[min(i + 1, line.size - 1)] - line[max(i - 1, 0)]
  along / along.length()
}

// The left and right edges of a stroke at each point of its line.
fn edges_of(line: [Point], width_at: fn(Int) -> F64) -> List<(Point, Point)> {
  List.filled_by(line.size, i => {
    half = direction(line, i).turned_right() * (width_at(i) / 2)
    (line[i] - half, line[i] + half)
  })
}

fn between_edges(edges: [(Point, Point)]) -> Shape {
  Shape { outline: edges.map(edge => edge.0) + edges.reversed().map(edge => edge.1) }
}

// The marks that a plume has grown by the time that it holds this much ink. The last may be only
// begun, since a drop that held a whole barb's ink could swell over the quills.
pub fn partly_grown(marks: [Mark], ink: Size) -> List<Mark> {
  var grown = measure_out(marks, ink)
  drop = grown.pop() else panic("a drop comes last")
  if marks.get(grown.size) is some(next) and beginning_of(next, drop.ink()) is some(begun) {
    grown.push(begun)
  }

  grown
}

// As much of a stroke as this ink can make. Its outline runs out along one edge and back along the
// other, so its root is at both ends of the list.
fn beginning_of(stroke: Mark, ink: Int) -> Mark? {
  corners = stroke.outline
  for kept in reverse 2..corners.size / 2 {
    begun = Mark { outline: corners[..kept] + corners[corners.size - kept..] }
    if begun.ink() <= ink { return begun }
  }

  none
}
