// Combing bends a plume's quills. Points here are in the plume's own units.
import ../geometry { Point, nearest, ratio }
import ./plume { Plume, Quill, joints, sharpest_bend }

pub table Comb | label: Str {
  sweep        | "Sweep"
  curl         | "Curl"
  smooth       | "Smooth"
}

// The comb touches the quills that are this near to it.
pub const reach = 0.24

const longest_move = 0.03
const samples = 28

// Keeps a quill from whipping about when it's pushed along its length, or near its root.
const stiffness = 0.0012

pub fn Comb.stroke(self, edit plume: Plume, from: Point, to: Point, is_mirrored: Bool) {
  // On a lone feather, a stroke and its reflection would cancel out.
  is_reflected = is_mirrored and plume.has_two_sides()
  moves = (from.distance(to) / longest_move).ceil().to_int_clamped()
  for i in 0..moves {
    (at, by) = (from.mix(to, ratio(i, moves)), (to - from) / F64(moves))
    for quill in plume.quills() {
      direct = @bending(quill, at, by)
      reflected = if is_reflected { @bending(quill, at.mirrored(), by.mirrored()) } else { unbent }
      for joint in 0..joints {
        bend = quill.bends[joint] + nearest(100 * (direct[joint] + reflected[joint]))
        plume.bends[quill.row][joint] = bend.clamp(-sharpest_bend, sharpest_bend)
      }
    }
  }
}

const unbent = [0.0; joints]

// How much one short move of the comb adds to each of a quill's bends, in radians.
fn Comb.bending(self, quill: Quill, at: Point, by: Point) -> [F64; joints] {
  points = quill.points(samples)
  var touched = 0, changes = unbent
  for i, point in points {
    if point.distance(at) < points[touched].distance(at) { touched = i }
  }

  pressure = 1 - (points[touched].distance(at) / reach).powi(2)
  if pressure <= 0 { return unbent }
  if self == :sweep { return carrying(points[..touched + 1], by * pressure) }
  for joint in 0..joints {
    changes[joint] = pressure
      * (if self == :curl {
        // The tip winds the way that the comb is going around the root.
        40 * ratio(joint, joints - 1).powi(4) * at.turned_right().dot(by) / max(at.length(), reach)
      } else {
        -ratio(quill.bends[joint], 100) * 8 * by.length()
      })
  }

  changes
}

// The gentlest bending that moves the last of these points `by` so much, by damped least squares.
fn carrying(points: [Point], by: Point) -> [F64; joints] {
  levers = List.filled_by(joints, joint => lever(points, joint))
  xx = levers.sum(it => it.x * it.x) + stiffness
  yy = levers.sum(it => it.y * it.y) + stiffness
  xy = levers.sum(it => it.x * it.y)
  force = Point(yy * by.x - xy * by.y, xx * by.y - xy * by.x) / (xx * yy - xy * xy)
  var changes = unbent
  for joint, it in levers { changes[joint] = it.dot(force) }
  changes
}

// How the last of these points moves for each radian of bend at a joint.
fn lever(points: [Point], joint: Int) -> Point {
  var total = Point(0, 0)
  for i, point in points {
    influence = max(0, 1 - (ratio(i * (joints - 1), samples) - F64(joint)).abs())
    total += (points[points.size - 1] - point).turned_right() * influence
  }

  total / F64(samples)
}
