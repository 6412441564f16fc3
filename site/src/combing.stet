// Combs the plume, as the pointer is dragged over the stage or the arrow keys are pressed there.
import ./art/mobile { Pan }
import ./design/barbs { strokes_of }
import ./design/comb { Comb }
import ./geometry { Point }
import ./rules/ink { steps_per_mm }
import ./rules/load { scale_for }
import ./scene
import ./studio

pub var tool = Comb.sweep

// `at` is on the stage, and `scale` is how many millimeters make one of the plume's units.
data Stroke { pan: Pan, at: Point, scale: F64 }

var stroke: Stroke? = none

// The middle and the radius of the comb, while it's in use.
pub live ring = @stroke.map(it => (it.at, it.scale * comb.reach))

// Where the keys have the comb, in the plume's units. It can go a little past the longest quill.
var aim = Point(0, -0.7)
const key_step = 0.06
const furthest_aim = 1.5

// A drag can also be ended by Escape, Undo or another tab.
task put_down_comb {
  restart on studio.dragger

  if studio.dragger is none { @stroke = none }
}

pub fn choose(chosen: Comb) { @tool = chosen }

pub fn begin(event: PointerEvent) {
  if scene.weighing.is_lifted or not studio.begin_drag(event) { return }
  at = on_stage(event)
  plumes = scene.mobile.pans.filter(it => studio.design.beams_with(:plume).has(it.beam))
  pan = plumes.min_by(it => distance_to_plume(it, at)) else panic("the first beam has a plume")
  studio.select(:plume, pan.beam)
  @stroke = Stroke { pan, at, scale: scale_of(pan) }
}

pub fn drag(event: PointerEvent) {
  last = @stroke else return
  if studio.dragger != event.id { return }
  at = on_stage(event)
  (from, to) = (from_root(last.pan, last.at) / last.scale, from_root(last.pan, at) / last.scale)
  preview_stroke(from, to)
  @stroke = Stroke { ..last, at }
}

// Moves the comb one step over the chosen plume, and combs that far if it `is_pressed`.
pub fn nudge(direction: Point, is_pressed: Bool) {
  (from, to) = (@aim, @aim + direction * key_step)
  if to.length() > furthest_aim { return }
  @aim = to
  if is_pressed and not scene.weighing.is_lifted {
    preview_stroke(from, to)
    studio.finish()
  }
}

fn preview_stroke(from: Point, to: Point) {
  (in_hand, is_mirrored) = (@tool, studio.is_mirrored)
  studio.preview_plume(it => in_hand.stroke(edit it, from, to, is_mirrored))
}

// Like `ring`, for the comb that the keys move. A plume's first pan is never a twin's.
pub fn aimed_ring() -> (Point, F64)? {
  pan = try scene.mobile.pans.first_where(it => it.beam == studio.selected_beam(:plume))
  scale = scale_of(pan)
  (pan.place.at + @aim * scale, scale * comb.reach)
}

fn scale_of(pan: Pan) -> F64 {
  ornament = scene.weighing.ornament
  ink = ornament.answers[pan.beam].ink
  scale_for(strokes_of(ornament.tiers[pan.beam].plume, ink), ink)
}

fn from_root(pan: Pan, point: Point) -> Point {
  if pan.place.is_mirrored { (point - pan.place.at).mirrored() } else { point - pan.place.at }
}

// In steps of the grid, to the nearest barb.
fn distance_to_plume(pan: Pan, point: Point) -> F64 {
  goal = from_root(pan, point) * F64(steps_per_mm)
  corners = scene.weighing.ornament.answers[pan.beam].marks.map(mark => mark.outline[0])
  corners.map(corner => Point(F64(corner.x), F64(corner.y)).distance(goal)).min()
    else F64.infinity()
}

// The frame is fitted in the middle of the stage's element.
fn on_stage(event: PointerEvent) -> Point {
  frame = scene.weighing.frame
  mm_per_pixel = max(frame.width() / event.width, frame.height() / event.height)
  frame.center() + Point(event.x - event.width / 2, event.y - event.height / 2) * mm_per_pixel
}
