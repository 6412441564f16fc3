import ../art/picture { polygon }
import ../design/heart { Heart, Punch, bench_reach, punch_step }
import ../design/percent { Percent }
import ../design/piercing { Motif, Pattern }
import ../geometry { Point, origin }
import ../studio
import ./bench { Bench, heart_path, on_bench }
import ./controls { BeamPicker, Choices, Emblem, MirrorSwitch, Slider }
import ./keys { arrow_of }

var punch_size: Percent = 35

pub view PiercePanel() {
  <p>
    "Click the heart to punch a hole, and click that hole to mend it. "
    if studio.selected_beam(:heart) == 0 {
      "The plume will draw in."
    } else {
      "It swells to keep its weight."
    }
  </p>
  <BeamPicker kind={:heart}/>
  <Puncher/>
  <Choices
    label="Hole"
    items={Motif.all}
    chosen={studio.heart.motif}
    on.choose={studio.preview_heart(it => it.motif = value)}
  >
    view face(motif) {
      <Emblem path={polygon(motif.points().map(point => point * 0.7))}/>
      {motif.label}
    }
  </Choices>
  <Choices
    label="Pattern"
    items={Pattern.all}
    chosen={studio.heart.pattern}
    on.choose={studio.preview_heart(it => it.pattern = value)}
  >
    view face(pattern) {
      <Emblem path={heart_path(Heart { pattern, spacing: 65 })}/>
      {pattern.label}
    }
  </Choices>
  if studio.heart.pattern != :solid {
    <Slider
      label="Spacing"
      setting={studio.heart.spacing}
      on.slide={studio.preview_heart(it => it.spacing = value)}
    />
    <Slider
      label="Openness"
      setting={studio.heart.openness}
      on.slide={studio.preview_heart(it => it.openness = value)}
    />
  }
  <Slider label="Punch size" setting={@punch_size} on.slide={@punch_size = value}/>
  <div class="row">
    <MirrorSwitch/>
    <button class="small end" disabled={studio.heart.punches.is_empty()} on.click={mend_all()}>
      "Mend all punches"
    </button>
  </div>
}

view Puncher() {
  var aim = origin

  fn press(event: KeyEvent) {
    if event.key is "Enter" | " " {
      punch(@aim)
    } else {
      step = arrow_of(event) else return
      moved = @aim + step * (if event.shift { punch_step } else { 0.1 })
      if moved.length() < bench_reach { @aim = moved }
    }

    event.prevent_default()
  }

  <Bench
    class="punching"
    role="button"
    tabindex="0"
    aria-label="Punch the heart. The arrow keys aim."
    on.pointermove={@aim = on_bench(event)}
    on.click={punch(on_bench(event))}
    on.keydown={press(event)}
  >
    <path class="aim" d={polygon(Punch.at(@aim, studio.heart.motif, @punch_size).hole().points())}/>
  </Bench>
}

fn punch(at: Point) {
  (size, is_mirrored) = (@punch_size, studio.is_mirrored)
  studio.preview_heart(it => it.punch(at, it.motif, size, is_mirrored))
  studio.finish()
}

fn mend_all() {
  studio.preview_heart(it => it.punches.clear())
  studio.finish()
}
