import ../art/picture { polygon, xy }
import ../combing
import ../design/barbs { breadth }
import ../design/comb { Comb }
import ../design/plume { FeatherCount, Form, Plume, Vane, most_feathers }
import ../geometry { Point, ratio }
import ../studio
import ./controls { BeamPicker, Choices, Emblem, MirrorSwitch, Slider }

table advice(tool: Comb) -> Str {
  :sweep  => "Drag across the plume on the scales, and its feathers follow the comb."
  :curl   => "Stroke across a feather on the scales, and its tip winds up the way you go."
  :smooth => "Rub over a feather on the scales to let out what you’ve combed in."
}

table sign_of(tool: Comb) -> Str {
  :sweep  => "M-.7,.9Q-.8,-.4 .1,-.9M-.2,.9Q-.2,-.1 .6,-.5M.3,.9Q.3,.3 .9,0"
  :curl   => "M-.6,.9C-.9,-.6 -.2,-.9 .2,-.8C1,-.6 .8,.3 .2,.2C-.2,.1 -.1,-.4 .25,-.3"
  :smooth => "M-.5,.9V-.7M0,.9V-.9M.5,.9V-.7"
}

pub view CombPanel() {
  <p>{advice(combing.tool)}</p>
  <p class="keys">
    "Or go back to the scales with Shift+Tab. Arrow keys aim, and with Shift they comb."
  </p>
  <BeamPicker kind={:plume}/>
  <Choices label="Comb" items={Comb.all} chosen={combing.tool} on.choose={combing.choose(value)}>
    view face(tool) {
      <Emblem class="quills" path={sign_of(tool)}/>
      {tool.label}
    }
  </Choices>
  <div class="row">
    if studio.plume.has_two_sides() { <MirrorSwitch/> }
    <button
      class="small end"
      disabled={studio.plume.bends == Plume {}.bends}
      on.click={shake_out()}
    >
      "Shake it out"
    </button>
  </div>
  <Choices
    label="Form"
    items={Form.all}
    chosen={studio.plume.form}
    on.choose={studio.preview_plume(it => it = Plume {
      ..value.plume(it.vane),
      boldness: it.boldness,
    })}
  >
    view face(form) {
      <Emblem class="quills" path={quills_of(form)}/>
      {form.label}
    }
  </Choices>
  <Choices
    label="Feather"
    items={Vane.all}
    chosen={studio.plume.vane}
    on.choose={studio.preview_plume(it => it.vane = value)}
  >
    view face(vane) {
      <Emblem class="vane" path={silhouette_of(vane)}/>
      {vane.label}
    }
  </Choices>
  <Slider
    label="Feathers"
    setting={studio.plume.feathers}
    least={1}
    most={most_feathers}
    on.slide={studio.preview_plume(it => it.feathers = value)}
  />
  if studio.plume.feathers > 1 {
    <Slider
      label="Spread"
      setting={studio.plume.spread}
      on.slide={studio.preview_plume(it => it.spread = value)}
    />
  }
  <Slider
    label="Tip curl"
    setting={studio.plume.curl}
    on.slide={studio.preview_plume(it => it.curl = value)}
  />
  <Slider
    label="Boldness"
    setting={studio.plume.boldness}
    on.slide={studio.preview_plume(it => it.boldness = value)}
  />
}

fn shake_out() {
  studio.preview_plume(it => it.bends = Plume {}.bends)
  studio.finish()
}

fn quills_of(form: Form) -> Text {
  lines = form.plume(:round).quills().map(quill => quill.points(16))
  lines.map(line => "M" + line.map(point => xy(point * 1.25 + Point(0, 0.6))).join(" ")).join("")
}

fn silhouette_of(vane: Vane) -> Text {
  side = List.filled_by(62, i => Point(0.03 + 0.42 * breadth(vane, ratio(i, 60)), 1 - ratio(i, 30)))
  polygon(side + side.reversed().map(point => point.mirrored()))
}
