// The holes in a heart. Each is cut inside a circle, and those circles are kept apart and inside
// the outline. So a hole takes away just its own area, and the heart stays in one piece.
import json { Json }
import math { pi, tau }
import ../geometry { Point, circle, curve, depth_in, origin, ratio, toward }
import ./outline { Cut }

// The least ink that's left along the heart's edge, and between two holes.
const hem = 0.055
const bridge = 0.016
const smallest_radius = 0.018

// A length and its reflection are rounded differently, but by far less than this.
pub const hair = 1e-9

pub table Motif | label: Str {
  bead          | "Bead"
  star          | "Star"
  petal         | "Petal"
  lozenge       | "Lozenge"
  heart         | "Heart"
}

Motif is Json

// Runs clockwise, within one unit of the origin.
pub fn Motif.points(self) -> List<Point> {
  match self {
    :bead => circle(origin, 1)
    :star => List.filled_by(10, i => toward(tau * ratio(i, 10)) * [1.0, 0.48][i % 2])
    :lozenge => List.filled_by(4, i => toward(tau * ratio(i, 4)))
    :heart => Cut.plump.outline().points().map(point => (point + Point(0, 0.14)) * 0.92)
    :petal => {
      side = curve(Point(0, -1), Point(0.75, -0.45), Point(0.75, 0.45), Point(0, 1))
      side + side.map(point => -point)
    }
  }
}

pub data Hole { motif: Motif, center: Point, radius: F64, angle: F64 = 0 }

pub fn Hole.points(self) -> List<Point> {
  @motif.points().map(point => @center + point.turned(@angle) * @radius)
}

// What comes of a hole that's wanted.
pub data Fit {
  // The hole, made smaller if that lets it fit. It's none if there's too little room.
  hole: Hole?,
  // Whether it's only rounding that decides if there's room.
  is_borderline: Bool,
}

// Fits each hole among those that were cut before it. So a hole never depends on a later one.
pub fn fit_in_turn(wanted: [Hole], outline: [Point]) -> List<Fit> {
  var fits = List<Fit>(), cut = List<Hole>()
  for next in wanted {
    radius = next.radius_among(outline, cut)
    hole: Hole? = if radius < smallest_radius { none } else { Hole { ..next, radius } }
    fits.push(Fit { hole, is_borderline: (radius - smallest_radius).abs() < hair })
    if hole is some(made) { cut.push(made) }
  }

  fits
}

fn Hole.radius_among(self, outline: [Point], others: [Hole]) -> F64 {
  var radius = min(@radius, depth_in(outline, @center) - hem)
  for other in others {
    radius = min(radius, @center.distance(other.center) - other.radius - bridge)
  }

  radius
}

pub table Pattern | label: Str {
  solid           | "Solid"
  net             | "Net"
  rosette         | "Rosette"
  edging          | "Edging"
  dusk            | "Dusk"
}

Pattern is Json

// Where a pattern would put its holes, `spacing` apart. `openness` is how much of that they take.
pub fn Pattern.holes(
  self,
  outline: [Point],
  motif: Motif,
  spacing: F64,
  openness: F64,
) -> List<Hole> {
  hole = Hole { motif, center: origin, radius: spacing * openness / 2 }
  match self {
    :solid => []
    :net => honeycomb(spacing).map(center => Hole { ..hole, center })
    :rosette => rosette(hole, spacing)
    :edging => edging(hole, spacing, outline)
    :dusk => honeycomb(spacing).map(center => {
      Hole { ..hole, center, radius: hole.radius * (0.72 + 0.7 * center.y).clamp(0, 1) }
    })
  }
}

// No part of a heart is further than this from its middle.
const reach = 1.4

fn honeycomb(spacing: F64) -> List<Point> {
  count = (reach / spacing).ceil().to_int_clamped()
  var centers = List<Point>()
  for row in -count..=count {
    for column in -count..=count {
      centers.push(Point(F64(column) + ratio(row % 2, 2), F64(row) * 0.866) * spacing)
    }
  }

  centers
}

fn rosette(hole: Hole, spacing: F64) -> List<Hole> {
  middle = Point(0, -0.02)
  var holes: List<Hole> = [Hole { motif: :bead, center: middle, radius: hole.radius * 0.8 }]
  for ring in 1..=(reach / spacing).to_int_clamped() {
    for i in 0..6 * ring {
      angle = tau * ratio(i, 6 * ring)
      holes.push(Hole { ..hole, center: middle + toward(angle) * (spacing * F64(ring)), angle })
    }
  }

  holes
}

// Both sides are followed down from the cleft together, so that they match.
fn edging(hole: Hole, spacing: F64, outline: [Point]) -> List<Hole> {
  var holes = List<Hole>()
  for i in 1..outline.size / 2 {
    (right, left) = (inside_edge(hole, outline, i), inside_edge(hole, outline, outline.size - i))
    is_clear = holes.all(other => other.center.distance(right.center) >= spacing * 0.92)
    if is_clear and right.center.x - left.center.x >= spacing { holes.extend([right, left]) }
  }

  holes
}

fn inside_edge(hole: Hole, outline: [Point], i: Int) -> Hole {
  inward = (outline[(i + 1) % outline.size] - outline[i - 1]).turned_right().angle()
  Hole { ..hole, center: outline[i] + toward(inward) * (hole.radius + hem), angle: inward + pi }
}
