import ../geometry { depth_in }
import ../helpers { crosses_itself }

test "an outline passes through its handles, and never crosses itself" (outline: Outline) {
  points = outline.points()
  expect Handle.all.all(handle => depth_in(points, outline.position(handle)).abs() < 1e-9)
  expect not crosses_itself(points)
}

test "a handle follows the pointer, and stops at the edge of its box" {
  var outline = Cut.swept.outline()
  outline.move(:waist, Point(0.6, 0.45))
  expect outline.position(:waist).distance(Point(0.6, 0.45)) < 0.005
  outline.move(:cheek, Point(9, -9))
  expect outline.position(:cheek).distance(Point(1.2, -0.55)) < 1e-9
}
