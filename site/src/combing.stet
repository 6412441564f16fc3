// Combs the plume as the pointer is dragged over the stage.
import ./design/barbs { strokes_of }
import ./design/comb { Comb }
import ./geometry { Point }
import ./rules/load { scale_for }
import ./scene
import ./studio

pub var tool = Comb.sweep

// Where the comb is on the stage, and how many millimeters make one of the plume's units.
data Stroke { at: Point, scale: F64 }

var stroke: Stroke? = none

// The middle and the radius of the comb, while it's in use.
pub live ring = @stroke.map(it => (it.at, it.scale * comb.reach))

// A drag can also be ended by Escape, Undo or another tab.
task put_down_comb {
  restart on studio.dragger

  if studio.dragger is none { @stroke = none }
}

pub fn choose(chosen: Comb) { @tool = chosen }

pub fn begin(event: PointerEvent) {
  if scene.weighing.is_lifted or not studio.begin_drag(event) { return }
  ink = scene.weighing.ornament.answers[0].ink
  @stroke = Stroke { at: on_stage(event), scale: scale_for(strokes_of(studio.plume, ink), ink) }
}

pub fn drag(event: PointerEvent, is_mirrored: Bool) {
  last = @stroke else return
  if studio.dragger != event.id { return }
  (at, root, in_hand) = (on_stage(event), scene.mobile.pans[0], @tool)
  (from, to) = ((last.at - root) / last.scale, (at - root) / last.scale)
  studio.preview_plume(it => in_hand.stroke(edit it, from, to, is_mirrored))
  @stroke = Stroke { ..last, at }
}

// The frame is fitted in the middle of the stage's element.
fn on_stage(event: PointerEvent) -> Point {
  frame = scene.weighing.frame
  mm_per_pixel = max(frame.width() / event.width, frame.height() / event.height)
  frame.center() + Point(event.x - event.width / 2, event.y - event.height / 2) * mm_per_pixel
}
