// A plume is a spray of feathers from one root. This file says where their quills run, in units of
// about one feather's length.
import json { Json }
import ../geometry { Point, mix, nearest, ratio, toward }
import ./percent { Percent, between }

pub const most_feathers = 9
pub const joints = 7
const middle_row = 4

pub type FeatherCount = Int where 1 <= it <= most_feathers

pub table Form | label: Str | feathers: FeatherCount {
  fan          | "Fan"      | 7
  lotus        | "Lotus"    | 5
  spiral       | "Spiral"   | 6
  wings        | "Wings"    | 8
  maat         | "Maat"     | 1
}

Form is Json

// The silhouette of each feather.
pub table Vane | label: Str {
  round        | "Ostrich"
  pointed      | "Falcon"
  scalloped    | "Hoopoe"
  eyed         | "Peacock"
}

Vane is Json

// How much combing has curved a quill at one joint, in hundredths of a radian over its length.
pub const sharpest_bend = 2000
pub type Bend = Int where -sharpest_bend <= it <= sharpest_bend

pub data Plume {
  form: Form = :lotus,
  vane: Vane = :round,
  feathers: FeatherCount = Form.lotus.feathers,
  spread: Percent = 50,
  curl: Percent = 50,
  boldness: Percent = 0,
  bends: [[Bend; joints]; most_feathers] = [[0; joints]; most_feathers],
}

Plume is Json

pub fn Form.plume(self, vane: Vane) -> Plume { Plume { form: self, vane, feathers: @feathers } }

// A lone feather always droops like Maat's.
fn Plume.drawn_form(self) -> Form {
  if @feathers == 1 { :maat } else { @form }
}

pub fn Plume.has_two_sides(self) -> Bool { @drawn_form() is :fan | :lotus | :wings }

// A quill sets out at `heading`. It turns by `sweep` evenly, and by `curl` mostly near its tip.
pub data Quill {
  heading: F64,
  length: F64,
  sweep: F64,
  curl: F64,
  // Which of the plume's rows of bends is this quill's.
  row: Int = 0,
  bends: [Bend; joints] = [0; joints],
}

// From the front of the plume to the back.
pub fn Plume.quills(self) -> List<Quill> {
  sides = List.filled_by(@feathers, i => ratio(2 * i + 1 - @feathers, max(@feathers - 1, 1)))
  sides
    .sorted_by(side => nearest(100 * (if @form == :spiral { -side } else { side.abs() })))
    .map(side => {
      // Rows go by position, so the combing stays in place when feathers are added.
      row = middle_row + nearest(side * F64(middle_row))
      Quill { ..@uncombed(side), row, bends: @bends[row] }
    })
}

// `side` runs from -1 for the leftmost feather to 1 for the rightmost.
fn Plume.uncombed(self, side: F64) -> Quill {
  (spread, curl) = (between(0.3, 1.7, @spread), between(0, 2, @curl))
  (out, way) = (side.abs(), if side < 0 { -1.0 } else { 1.0 })
  match @drawn_form() {
    :fan => Quill {
      heading: side * spread * 1.1,
      length: 1 - 0.08 * out * out,
      sweep: 0.1 * side,
      curl: side * curl.powi(3) * 0.4,
    }
    :lotus => Quill {
      heading: side * spread * 0.75,
      length: 1.1 + 0.1 * out,
      sweep: 0.25 * side,
      curl: way * out.pow(1.3) * curl * 4.2,
    }
    :spiral => Quill {
      heading: side * spread * 1.15 - 0.35,
      length: 1.05 - 0.36 * side,
      sweep: 1.0,
      curl: curl * (4.2 + 0.6 * side),
    }
    :wings => Quill {
      heading: way * out.pow(0.6) * spread * 1.45,
      length: 0.6 + 0.6 * out,
      sweep: -0.6 * side,
      curl: -side * curl * curl * 0.7,
    }
    :maat => Quill {
      heading: side * spread * 0.8 - 0.12,
      length: 1.25 - 0.35 * out,
      sweep: 0.15 + 0.2 * side,
      curl: way * curl * 1.9,
    }
  }
}

// How fast the quill turns, in radians to a unit, at this share of the way from its root.
pub fn Quill.curvature(self, share: F64) -> F64 {
  place = share.clamp(0, 1) * F64(joints - 1)
  joint = place.to_int_clamped(0, joints - 2)
  combed = mix(F64(@bends[joint]), F64(@bends[joint + 1]), place - F64(joint)) / 100
  (@sweep + @curl * 4 * share.powi(3) + combed) / @length
}

// Evenly spaced points from the root to the tip, with `steps` gaps between them.
pub fn Quill.points(self, steps: Int) -> List<Point> {
  stride = @length / F64(steps)
  var heading = @heading, point = Point(0, 0)
  var points: List<Point> = [point]
  for i in 0..steps {
    turn = @curvature((F64(i) + 0.5) / F64(steps)) * stride
    point += toward(heading + turn / 2) * stride
    heading += turn
    points.push(point)
  }

  points
}
