// The controls that several panels use.
import ../design/design { Answer }
import ../design/percent { Percent }
import ../studio

// `on.slide` should preview its change, which becomes one step when the slider is let go.
pub view Slider(label: Str, setting: Percent, on.slide: Percent, least: Int = 0, most: Int = 100) {
  var is_held = false

  // The browser goes on dragging after Escape, Undo or another tab has ended the edit.
  live is_called_off = @is_held and studio.dragger is none

  fn let_go(event: PointerEvent) {
    @is_held = false
    studio.end_drag(event)
  }

  <div class="numbered">
    <label class="slider">
      <span>{label}</span>
      <input
        type="range"
        min={least}
        max={most}
        value={setting}
        on.pointerdown={@is_held = studio.begin_drag(event)}
        on.pointerup={let_go(event)}
        on.pointercancel={let_go(event)}
        on.input={if not @is_called_off { on.slide(value) }}
        on.change={
          @is_held = false
          studio.finish()
        }
      />
    </label>
    // A screen reader has this from the slider itself.
    <span aria-hidden="true">{setting}</span>
  </div>
}

// A row of buttons, of which one may be chosen. `on.choose` only hears of a new choice, and what it
// previews becomes one step.
pub view Choices<T: Equal + Copy + Owned>(
  label: Str,
  items: [T],
  chosen: T?,
  on.choose: T,
  face: view(T),
) {
  <fieldset class="choices">
    <legend>{label}</legend>
    for i, item in items key i {
      <button
        aria-pressed={chosen == item}
        on.click={
          if chosen == item { return }
          on.choose(item)
          studio.finish()
        }
      >
        face(item)
      </button>
    }
  </fieldset>
}

// A small picture of a path that reaches about one unit from the origin.
pub view Emblem(path: Str, ...svg) {
  <svg class="emblem" viewBox="-1.25 -1.2 2.5 2.4" aria-hidden="true" ...><path d={path}/></svg>
}

pub view MirrorSwitch() {
  <label>
    <input
      type="checkbox"
      role="switch"
      checked={studio.is_mirrored}
      on.change={studio.set_mirrored(checked)}
    />
    "Mirror"
  </label>
}

// Chooses which heart or plume the tools work on, once there's more than one.
pub view BeamPicker(kind: Answer) {
  live beams = studio.design.beams_with(kind)

  if @beams.size > 1 {
    <Choices
      label="Which {kind.name}"
      items={@beams}
      chosen={studio.selected_beam(kind)}
      on.choose={studio.select(kind, value)}
    >
      view face(index) { "Beam {index + 1}" }
    </Choices>
  }
}
