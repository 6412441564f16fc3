import ./geometry { Point }

fn side(from: Point, to: Point, point: Point) -> F64 {
  (to - from).turned_right().dot(point - from)
}

pub fn crosses_itself(polygon: [Point]) -> Bool {
  for i in 0..polygon.size {
    (a, b) = (polygon[i], polygon[(i + 1) % polygon.size])
    for j in 1..i {
      (c, d) = (polygon[j - 1], polygon[j])
      if side(a, b, c) * side(a, b, d) < 0 and side(c, d, a) * side(c, d, b) < 0 { return true }
    }
  }

  false
}

// By trapezoids, and positive for a polygon that runs clockwise.
pub fn signed_area(polygon: [Point]) -> F64 {
  var area = 0.0
  for i, from in polygon {
    to = polygon[(i + 1) % polygon.size]
    area += (from.x + to.x) * (to.y - from.y) / 2
  }

  area
}
