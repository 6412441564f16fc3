import ./geometry { Point }

fn side(from: Point, to: Point, point: Point) -> F64 {
  (to - from).turned_right().dot(point - from)
}

pub fn crosses_itself(polygon: [Point]) -> Bool {
  for i in 0..polygon.size {
    (a, b) = (polygon[i], polygon[(i + 1) % polygon.size])
    for j in 1..i {
      (c, d) = (polygon[j - 1], polygon[j])
      if side(a, b, c) * side(a, b, d) < 0 and side(c, d, a) * side(c, d, b) < 0 { return true }
    }
  }

  false
}

// By trapezoids, and positive for a polygon that runs clockwise.
pub fn signed_area(polygon: [Point]) -> F64 {
  var area = 0.0
  for i, from in polygon {
    to = polygon[(i + 1) % polygon.size]
    area += (from.x + to.x) * (to.y - from.y) / 2
  }

  area
}

// A heart's or a plume's path data, read back from its text.
pub fn polygons_of(path: Str) -> List<List<Point>> {
  var polygons = List<List<Point>>()
  for subpath in path.split('z') {
    var pen = Point(0, 0), polygon = List<Point>()
    for step in subpath.replace("M", "").replace("l", "").words() {
      (x, some(y)) = step.cut(',') else panic("a step has two numbers")
      pen += Point(number(x), number(y))
      polygon.push(pen)
    }

    polygons.push(polygon)
  }

  polygons
}

// The square millimeters that such a path fills.
pub fn area_of_path(path: Str) -> F64 { polygons_of(path).sum(signed_area) / 10_000 }

pub fn number(text: Str) -> F64 { text.to_float() else panic("that isn't a number") }
