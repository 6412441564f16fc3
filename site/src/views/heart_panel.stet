import ../art/picture { polygon }
import ../design/outline { Cut, Handle }
import ../studio
import ./bench { Bench, on_bench }
import ./controls { BeamPicker, Choices, Emblem, Slider }
import ./keys { arrow_of }

// How near to a handle a press has to be, and how far an arrow key moves one.
const grasp = 0.3
const nudge = 0.03

pub view HeartPanel() {
  live cut = Cut.all.first_where(it => it.outline() == studio.heart.outline)

  <p>
    "Drag the blue beads to shape the heart."
    if studio.selected_beam(:heart) == 0 { " The plumper it is, the more plume it earns." }
  </p>
  <BeamPicker kind={:heart}/>
  <Shaper/>
  <Choices
    label="Start from"
    items={Cut.all}
    chosen={@cut}
    on.choose={studio.preview_heart(it => it.outline = value.outline())}
  >
    view face(choice) {
      <Emblem path={polygon(choice.outline().points())}/>
      {choice.label}
    }
  </Choices>
  if studio.selected_beam(:heart) == 0 {
    <Slider
      label="Size"
      setting={studio.heart.size}
      on.slide={studio.preview_heart(it => it.size = value)}
    />
  } else {
    <p>"This heart is an answer, so it takes whatever size brings its beam level."</p>
  }
}

view Shaper() {
  var held = Handle.cleft

  fn grab(event: PointerEvent) {
    (outline, point) = (studio.heart.outline, on_bench(event))
    handle = Handle.all.min_by(it => outline.position(it).distance(point)) else return
    if outline.position(handle).distance(point) < grasp and studio.begin_drag(event) {
      @held = handle
    }
  }

  fn drag(event: PointerEvent) {
    handle = @held
    if studio.dragger == event.id {
      studio.preview_heart(it => it.outline.move(handle, on_bench(event)))
    }
  }

  <Bench
    role="group"
    aria-label="The heart’s handles"
    on.pointerdown={grab(event)}
    on.pointermove={drag(event)}
    on.pointerup={studio.end_drag(event)}
    on.pointercancel={studio.cancel_drag(event)}
  >
    for handle in Handle.all {
      at = studio.heart.outline.position(handle)
      <circle
        class="handle"
        cx={at.x}
        cy={at.y}
        r="0.075"
        tabindex="0"
        role="button"
        aria-label="Move the {handle.name} with the arrow keys"
        on.keydown={nudge_handle(handle, event)}
      />
    }
  </Bench>
}

fn nudge_handle(handle: Handle, event: KeyEvent) {
  step = arrow_of(event) else return
  event.prevent_default()
  if event.shift {
    studio.preview_heart(it => it.outline.step(handle, step))
  } else {
    studio.preview_heart(it => it.outline.move(handle, it.outline.position(handle) + step * nudge))
  }

  studio.finish()
}
