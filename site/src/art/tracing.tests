// Finds where pieces really put their ink, by reading their path data as a browser would.
import math { tau }
import ../geometry { Bounds, Point, curve, nearest, origin, ratio, toward }
import ../helpers { number }
import ./picture { Piece, disc, fill, line }

data Command { letter: u8, numbers: List<F64> }

table numbers_taken(letter: u8) -> Int? {
  'z'                      => 0
  'H' or 'h' or 'V' or 'v' => 1
  'M' or 'm' or 'L' or 'l' => 2
  'Q'                      => 4
  'C'                      => 6
  'A' or 'a'               => 7
  else                     => none
}

// A letter that's left out repeats the last one, except that a move is followed by lines.
fn commands_of(path: Str) -> List<Command> {
  var spaced = ""
  for byte in path.bytes {
    if byte >= 'A' {
      spaced.add(" {Char(byte)} ")
    } else {
      spaced.push(if byte == ',' { ' ' } else { byte })
    }
  }

  var commands = List<Command>(), next = Command { letter: 'M', numbers: [] }
  for word in spaced.words() {
    if word[0] >= 'A' { next.letter = word[0] } else { next.numbers.push(number(word)) }
    if next.numbers.size < (numbers_taken(next.letter) else panic("that command isn't read yet")) {
      continue
    }

    letter: u8 = if next.letter == 'M' {
      'L'
    } else if next.letter == 'm' {
      'l'
    } else {
      next.letter
    }

    commands.push(replace(edit next, Command { letter, numbers: [] }))
  }

  commands
}

// Each stroke of the pen, with its curves cut into short lines.
fn strokes_of(path: Str) -> List<List<Point>> {
  var strokes = List<List<Point>>(), pen = origin
  for command in commands_of(path) {
    (letter, n) = (command.letter, command.numbers)
    if letter is 'M' | 'm' { strokes.push([]) }
    edit stroke = strokes[strokes.size - 1]
    base = if letter >= 'a' { pen } else { origin }
    end = match letter {
      'z' => stroke[0]
      'H' | 'h' => Point(base.x + n[0], pen.y)
      'V' | 'v' => Point(pen.x, base.y + n[0])
      else => base + Point(n[n.size - 2], n[n.size - 1])
    }

    match letter {
      'C' => stroke.append(curve(pen, Point(n[0], n[1]), Point(n[2], n[3]), end))
      'Q' => {
        pull = Point(n[0], n[1])
        stroke.append(curve(pen, pen.mix(pull, ratio(2, 3)), end.mix(pull, ratio(2, 3)), end))
      }
      'A' | 'a' => stroke.append(arc(pen, end, n[0], is_long: n[3] == 1, is_clockwise: n[4] == 1))
      else => {}
    }

    stroke.push(end)
    pen = end
  }

  // A move that nothing follows leaves no ink.
  strokes.filter(stroke => stroke.size > 1)
}

fn arc(from: Point, to: Point, radius: F64, is_long: Bool, is_clockwise: Bool) -> List<Point> {
  rise = max(0, (radius / from.distance(to)).powi(2) - 0.25).sqrt()
  center = from.mix(to, 0.5)
    + (to - from).turned_right() * (if is_long == is_clockwise { -rise } else { rise })
  start = (from - center).angle()
  turn = ((to - center).angle() - start).floor_mod(tau) - (if is_clockwise { 0.0 } else { tau })
  List.filled_by(120, i => center + toward(start + turn * ratio(i, 120)) * from.distance(center))
}

// The outlines of a piece, or the middles of its lines, where it's placed.
pub fn traced(piece: Piece) -> List<List<Point>> {
  strokes_of(piece.path).map(stroke => stroke.map(point => piece.place.apply(point)))
}

pub fn half_width(piece: Piece) -> F64 { (piece.line_width else 0) * piece.place.scale / 2 }

// The corners of a convex shape that holds all of the pieces' ink.
pub fn silhouette(pieces: [Piece]) -> List<Point> {
  var points = List<Point>()
  for piece in pieces {
    nib: List<Point> = if piece.line_width is none {
      [origin]
    } else {
      [Point(-1, -1), Point(1, -1), Point(1, 1), Point(-1, 1)]
    }

    for stroke in traced(piece) {
      for corner in nib {
        points.append(stroke.map(point => point + corner * half_width(piece)))
      }
    }
  }

  points.sort_with((a, b) => a.x < b.x or (a.x == b.x and a.y < b.y))
  half_hull(points) + half_hull(points.reversed())
}

fn half_hull(points: [Point]) -> List<Point> {
  var hull = List<Point>()
  for point in points {
    while hull.size > 1 {
      (a, b) = (hull[hull.size - 2], hull[hull.size - 1])
      if (b - a).turned_right().dot(point - a) > 0 { break }
      _ = hull.pop()
    }

    hull.push(point)
  }

  hull
}

pub fn bounds_of(points: [Point]) -> Bounds {
  var bounds = Bounds {}.moved(points[0])
  for point in points { bounds = bounds.joined(Bounds {}.moved(point)) }
  bounds
}

fn sides_of(piece: Piece) -> List<Int> {
  bounds = bounds_of(silhouette([piece]))
  [bounds.left, bounds.top, bounds.right, bounds.bottom].map(side => nearest(side))
}

test sides_of {
  fill(:pink, "M1,2 3,-4H7V.5zm28,0")       => [1, -4, 7, 2]
  fill(:pink, "M1,1h2v2zm5,0l 1,1 1,4z")    => [1, 1, 8, 6]
  fill(:pink, disc(Point(10, 20), 3))       => [7, 17, 13, 23]
  fill(:pink, "M0,0C0,-8 6,-8 6,0Q3,4 0,0") => [0, -6, 6, 2]
  line(:pink, 2, "M3,-4A5,5 0 1 1 -3,-4")   => [-6, -5, 6, 6]
  line(:pink, 2, "M-3,4A5,5 0 0 0 3,4")     => [-4, 3, 4, 6]
}
