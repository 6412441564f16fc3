// A heart's outline, which is shaped by five handles. It's about two units across.
import json { Json }
import ../geometry { Point, curve, mix, nearest }
import ./percent { Percent, between, percent_of }

// Each handle stays in its own box, which keeps the outline from crossing itself.
pub table Handle | left: F64 | right: F64 | top: F64 | bottom: F64 {
  cleft          | 0.0       | 0.0        | -0.66    | -0.1
  lobe           | 0.28      | 0.62       | -1.05    | -0.7
  cheek          | 0.68      | 1.2        | -0.55    | -0.1
  waist          | 0.25      | 0.85       | 0.3      | 0.5
  tip            | -0.5      | 0.5        | 0.7      | 1.15
}

// Where a handle is in its box.
pub data Setting { across: Percent, down: Percent }
Setting is Json

pub data Outline { settings: [Setting; 5] }
Outline is Json

pub table Cut | label: Str | settings: [(Percent, Percent); 5] {
  plump       | "Plump"    | [(50, 24), (65, 50), (65, 45), (56, 55), (50, 50)]
  slender     | "Slender"  | [(50, 15), (28, 20), (14, 10), (22, 50), (50, 100)]
  broad       | "Broad"    | [(50, 45), (95, 75), (100, 70), (85, 50), (50, 15)]
  swept       | "Swept"    | [(50, 35), (60, 30), (55, 25), (30, 35), (95, 85)]
}

pub fn Cut.outline(self) -> Outline {
  var settings = [Setting { across: 0, down: 0 }; 5]
  for i, (across, down) in @settings { settings[i] = Setting { across, down } }
  Outline { settings }
}

// Where a handle would be if the tip weren't swept to one side.
fn Outline.upright(self, handle: Handle) -> Point {
  setting = @settings[Int(handle)]
  Point(
    between(handle.left, handle.right, setting.across),
    between(handle.top, handle.bottom, setting.down),
  )
}

// How far the tip carries the heart sideways at this height.
fn Outline.sweep(self, y: F64) -> Point {
  tip = @upright(:tip)
  Point(tip.x * (max(y, 0) / tip.y).powi(3), 0)
}

pub fn Outline.position(self, handle: Handle) -> Point {
  point = @upright(handle)
  if handle == :tip { point } else { point + @sweep(point.y) }
}

// Brings a handle as near to `goal` as it can go.
pub fn Outline.move(edit self, handle: Handle, goal: Point) {
  y = goal.y.clamp(handle.top, handle.bottom)
  x = if handle == :tip { goal.x } else { goal.x - @sweep(y).x }
  @settings[Int(handle)] = Setting {
    across: percent_of(handle.left, handle.right, x),
    down: percent_of(handle.top, handle.bottom, y),
  }
}

// Moves a handle to the very next place in its box.
pub fn Outline.step(edit self, handle: Handle, direction: Point) {
  edit setting = @settings[Int(handle)]
  if handle.left < handle.right {
    setting.across = (setting.across + nearest(direction.x)).clamp(0, 100)
  }

  setting.down = (setting.down + nearest(direction.y)).clamp(0, 100)
}

pub fn Outline.points(self) -> List<Point> {
  tip = Point(0, @upright(:tip).y)
  right = @right_side(tip)
  left = right[1..].reversed().map(point => point.mirrored())
  (right + [tip] + left).map(point => point + @sweep(point.y))
}

fn Outline.right_side(self, tip: Point) -> List<Point> {
  (cleft, lobe) = (@upright(:cleft), @upright(:lobe))
  (cheek, waist) = (@upright(:cheek), @upright(:waist))

  // The outline passes through the waist at the slope of the line from the cheek to the tip.
  slope = (tip - cheek) / tip.distance(cheek)
  above_waist = waist - slope * (0.35 * waist.distance(cheek))
  below_waist = waist + slope * (0.3 * waist.distance(tip))

  curve(cleft, corner(cleft, lobe, 0.16, 0.6), corner(cleft, lobe, 0.5, 1), lobe)
    + curve(lobe, corner(lobe, cheek, 0.56, 0), corner(lobe, cheek, 1, 0.44), cheek)
    + curve(cheek, corner(cheek, waist, 0, 0.42), above_waist, waist)
    + curve(waist, below_waist, corner(waist, tip, 0.72, 0.66), tip)
}

// A point in the rectangle that has `from` and `to` at opposite corners.
fn corner(from: Point, to: Point, across: F64, down: F64) -> Point {
  Point(mix(from.x, to.x, across), mix(from.y, to.y, down))
}
