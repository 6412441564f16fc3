import ../geometry { depth_in, origin }
import ../helpers { crosses_itself, signed_area }

test "a motif runs clockwise inside its circle" {
  for motif in Motif.all {
    points = motif.points()
    expect points.all(point => point.length() < 1 + 1e-9)
    expect signed_area(points) > 1 and not crosses_itself(points)
  }
}

test "holes are inside the heart and apart, so each takes away its own area" (heart: Heart) {
  edge = heart.outline.points()
  holes = heart.holes()
  for i, hole in holes {
    expect depth_in(edge, hole.center) > hole.radius
    expect holes[..i].all(other => hole.center.distance(other.center) > hole.radius + other.radius)
  }

  solid = Heart { ..heart, pattern: :solid, punches: [] }
  expect signed_area(edge) > 0 and heart.load().ink > 0
  expect (heart.load().ink < solid.load().ink) == (holes.size > 0)
}

test "each pattern pierces both sides alike" {
  for pattern in Pattern.all {
    holes = Heart { pattern }.holes()
    expect holes.is_empty() == (pattern == :solid)
    for hole in holes {
      twin = holes.first_where(other => other.center.distance(hole.center.mirrored()) < 1e-6)
      expect twin is some(other) and other.radius.is_near(hole.radius, 1e-6)
    }
  }
}

test "a punch makes a hole, and a second one in the same place mends it" {
  var heart = Heart {}
  heart.punch(Point(0.5, -0.4), :star, 30, is_mirrored: true)
  heart.punch(Point(0.03, 0.2), :bead, 30, is_mirrored: true)
  heart.punch(Point(0.5, 0.1), :bead, 10, is_mirrored: false)
  expect heart.punches.map(punch => punch.across) == [69, 31, 50, 69]
  heart.punch(Point(-0.52, -0.38), :bead, 30, is_mirrored: true)
  expect heart.punches.map(punch => punch.across) == [50, 69]
}

test "a punch that misses the heart does nothing" {
  var heart = Heart {}
  heart.punch(Point(1.1, 1.1), :star, 30, is_mirrored: true)
  expect heart == Heart {}
}
