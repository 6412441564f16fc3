// Decides exactly whether a load's path covers as much paper as it was weighed at.
import ./geometry { Point, mix }
import ./helpers { polygons_of }
import ./rules/load { Load }

// From half of a small heart that's punched to lace, to the most that the fourth beam can carry.
pub type SquareMm = Int where 50 <= it <= 45_000

// In steps of the grid. This only allows for the rounding of floats.
const leeway = 1e-7

// `layers` is how many layers of ink are gained by crossing the edge from left to right.
data Edge { top: Point, bottom: Point, layers: Int }

fn Edge.x_at(self, y: F64) -> F64 { mix(@top.x, @bottom.x, (y - @top.y) / (@bottom.y - @top.y)) }

fn edges_of(polygon: [Point]) -> List<Edge> {
  var edges = List<Edge>()
  for i, from in polygon {
    to = polygon[(i + 1) % polygon.size]
    if from.y < to.y { edges.push(Edge { top: from, bottom: to, layers: -1 }) }
    if from.y > to.y { edges.push(Edge { top: to, bottom: from, layers: 1 }) }
  }

  edges
}

// The area under the ink. It's none if two edges cross, if any paper is inked twice, or if a hole
// is cut where there's no ink. The paper is sliced at the height of every corner, so that each
// slice holds nothing but trapezoids.
fn area_covered_once(polygons: [List<Point>]) -> F64? {
  edges = polygons.flat_map(edges_of).sorted_by(edge => edge.top.y)
  heights = polygons.flat_map(polygon => polygon.map(point => point.y)).sorted()
  var in_slice = List<Edge>(), reached = 0, area = 0.0
  for i in 1..heights.size {
    (top, bottom) = (heights[i - 1], heights[i])
    if top == bottom { continue }
    in_slice.retain(edge => edge.bottom.y > top)
    while edges.get(reached) is some(edge) and edge.top.y <= top {
      middle = (top + bottom) / 2
      in_slice.insert(in_slice.partition_point(it => it.x_at(middle) < edge.x_at(middle)), edge)
      reached += 1
    }

    area += (bottom - top) * (try inked_width(in_slice, top, bottom))
  }

  area
}

fn inked_width(edges: [Edge], top: F64, bottom: F64) -> F64? {
  var width = 0.0, layers = 0, last_top = -1e9, last_bottom = -1e9
  for edge in edges {
    (at_top, at_bottom) = (edge.x_at(top), edge.x_at(bottom))
    if at_top < last_top - leeway or at_bottom < last_bottom - leeway { return none }
    gap = (at_top - last_top + at_bottom - last_bottom) / 2
    if layers == 1 { width += gap } else if layers != 0 and gap > leeway { return none }
    layers += edge.layers
    (last_top, last_bottom) = (at_top, at_bottom)
  }

  width
}

pub fn cover_together(polygons: [List<Point>], ink: Int) -> Bool {
  area_covered_once(polygons) is some(area) and (2 * area).round() == F64(ink)
}

pub fn covers_exactly(path: Str, ink: Int) -> Bool { cover_together(polygons_of(path), ink) }

pub fn covers_its_weight(load: Load) -> Bool { covers_exactly(load.path(), load.ink) }

fn box(left: F64, top: F64, right: F64, bottom: F64) -> List<Point> {
  [Point(left, top), Point(right, top), Point(right, bottom), Point(left, bottom)]
}

test "marks may touch, and have holes" {
  expect area_covered_once([box(0, 0, 4, 4), box(4, 1, 6, 4)]) == 22.0
  expect area_covered_once([box(0, 0, 4, 4), box(1, 1, 3, 2).reversed()]) == 14.0
}

test "every kind of overlap is noticed" {
  rising: List<Point> = [Point(90, 0), Point(91, 0), Point(1, 9), Point(0, 9)]
  falling: List<Point> = [Point(0, 0), Point(1, 0), Point(21, 9), Point(20, 9)]
  expect area_covered_once([rising]) == 9.0 and area_covered_once([falling]) == 9.0

  // These two pairs cross with no corner inside the other.
  expect area_covered_once([rising, falling]) is none
  expect area_covered_once([box(0, 4, 9, 5), box(4, 0, 5, 9)]) is none

  expect area_covered_once([rising, rising]) is none
  expect area_covered_once([box(0, 0, 4, 4), box(1, 1, 2, 2)]) is none
  expect area_covered_once([box(0, 0, 4, 4), box(3, 1, 5, 2).reversed()]) is none
  expect area_covered_once([[Point(0, 0), Point(9, 0), Point(0, 4), Point(1, 4)]]) is none
}
