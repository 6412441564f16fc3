// Plane geometry. As in SVG, y runs down the page. An angle is in radians, clockwise from straight
// up.
import math { tau }

pub data Point { x: F64, y: F64 }
pub Point is vector

pub fn Point.new(x: F64, y: F64) -> Point { Point { x, y } }

pub const origin = Point(0, 0)

// One step in the direction of `angle`.
pub fn toward(angle: F64) -> Point { Point(angle.sin(), -angle.cos()) }

pub fn Point.angle(self) -> F64 { @x.atan2(-@y) }
pub fn Point.dot(self, other: Point) -> F64 { @x * other.x + @y * other.y }
pub fn Point.length(self) -> F64 { @dot(self).sqrt() }
pub fn Point.distance(self, other: Point) -> F64 { (self - other).length() }
pub fn Point.mirrored(self) -> Point { Point(-@x, @y) }
pub fn Point.turned_right(self) -> Point { Point(-@y, @x) }

pub fn Point.turned(self, angle: F64) -> Point {
  self * angle.cos() + @turned_right() * angle.sin()
}

pub fn Point.mix(self, other: Point, share: F64) -> Point { self + (other - self) * share }

pub fn Point.distance_to_segment(self, from: Point, to: Point) -> F64 {
  along = to - from
  share = (self - from).dot(along) / max(along.dot(along), 1e-12)
  @distance(from.mix(to, share.clamp(0, 1)))
}

pub fn mix(from: F64, to: F64, share: F64) -> F64 { from + (to - from) * share }
pub fn ratio(part: Int, whole: Int) -> F64 { F64(part) / F64(whole) }
pub fn nearest(value: F64) -> Int { value.round().to_int() else panic("a length isn't a number") }

// Points along a cubic Bézier curve. The last is left out, since the next curve begins there.
pub fn curve(from: Point, pull_from: Point, pull_to: Point, to: Point) -> List<Point> {
  List.filled_by(20, i => {
    share = ratio(i, 20)
    middle = pull_from.mix(pull_to, share)
    early = from.mix(pull_from, share).mix(middle, share)
    early.mix(middle.mix(pull_to.mix(to, share), share), share)
  })
}

pub fn circle(center: Point, radius: F64) -> List<Point> {
  List.filled_by(28, i => center + toward(tau * ratio(i, 28)) * radius)
}

// How far inside a polygon a point is, which is negative if it's outside.
pub fn depth_in(polygon: [Point], point: Point) -> F64 {
  var from = polygon.last() else return 0
  var depth = F64.infinity(), is_inside = false
  for to in polygon {
    depth = min(depth, point.distance_to_segment(from, to))
    if (from.y > point.y) != (to.y > point.y) {
      crossing = mix(from.x, to.x, (point.y - from.y) / (to.y - from.y))
      if crossing > point.x { is_inside = not is_inside }
    }

    from = to
  }

  if is_inside { depth } else { -depth }
}

pub data Bounds { left: F64 = 0, top: F64 = 0, right: F64 = 0, bottom: F64 = 0 }
pub Bounds is vector

pub fn Bounds.width(self) -> F64 { @right - @left }
pub fn Bounds.height(self) -> F64 { @bottom - @top }
pub fn Bounds.center(self) -> Point { Point(@left + @right, @top + @bottom) / 2 }

pub fn Bounds.moved(self, by: Point) -> Bounds {
  self + Bounds { left: by.x, top: by.y, right: by.x, bottom: by.y }
}

pub fn Bounds.padded(self, by: F64) -> Bounds {
  self + Bounds { left: -by, top: -by, right: by, bottom: by }
}

pub fn Bounds.meets(self, other: Bounds) -> Bool {
  @left <= other.right and other.left <= @right and @top <= other.bottom and other.top <= @bottom
}

pub fn Bounds.joined(self, other: Bounds) -> Bounds {
  Bounds {
    left: min(@left, other.left),
    top: min(@top, other.top),
    right: max(@right, other.right),
    bottom: max(@bottom, other.bottom),
  }
}

// Where a drawing goes. It's mirrored, scaled, turned and moved, in that order.
pub data Place { at: Point = origin, angle: F64 = 0, scale: F64 = 1, is_mirrored: Bool = false }

pub fn Place.apply(self, point: Point) -> Point {
  facing = if @is_mirrored { point.mirrored() } else { point }
  (facing * @scale).turned(@angle) + @at
}

// The least bounds that hold all of these, once they're placed.
pub fn Place.apply_to(self, bounds: Bounds) -> Bounds {
  var placed = Bounds {}.moved(@apply(bounds.center()))
  for x in [bounds.left, bounds.right] {
    for y in [bounds.top, bounds.bottom] {
      placed = placed.joined(Bounds {}.moved(@apply(Point(x, y))))
    }
  }

  placed
}

// The place of a drawing that is itself part of one at `outer`.
pub fn Place.within(self, outer: Place) -> Place {
  Place {
    at: outer.apply(@at),
    angle: outer.angle + (if outer.is_mirrored { -@angle } else { @angle }),
    scale: @scale * outer.scale,
    is_mirrored: @is_mirrored != outer.is_mirrored,
  }
}
