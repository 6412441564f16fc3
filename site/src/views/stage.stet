import ../art/hall { Hall }
import ../art/picture { Ink, Layers }
import ../combing
import ../scene
import ../steps
import ../studio
import ./keys { arrow_of }
import ./press { GrainPattern, Plate }

const description =
  "Anubis steadies the scales, with a pink heart in one pan and a blue plume in the other"

const how_to_comb = "The scales. The arrow keys move the comb, and with Shift they comb the plume."

pub view Stage() {
  live frame = scene.weighing.frame
  live layers = Layers.of(Hall.around(scene.weighing.rigs).pieces(scene.mobile))
  live is_combing = steps.current == :comb
  var shows_aim = false
  live ring = if @shows_aim and @is_combing { combing.aimed_ring() } else { combing.ring }

  fn press(event: KeyEvent) {
    direction = arrow_of(event) else return
    event.prevent_default()
    @shows_aim = true
    combing.nudge(direction, is_pressed: event.shift)
  }

  for ink in Ink.all { <Plate ink={ink} layers={@layers} frame={@frame}/> }
  <svg
    id="stage"
    viewBox="{@frame.left} {@frame.top} {@frame.width()} {@frame.height()}"
    role={if @is_combing { "application" } else { "img" }}
    aria-label={if @is_combing { how_to_comb } else { description }}
    tabindex={if @is_combing { 0 } else { -1 }}
    class.combing={@is_combing}
    on.keyup={if event.key == "Tab" { @shows_aim = true }}
    on.blur={@shows_aim = false}
    on.keydown={if @is_combing { press(event) }}
    on.pointerdown={
      @shows_aim = false
      combing.begin(event)
    }
    on.pointermove={combing.drag(event)}
    on.pointerup={studio.end_drag(event)}
    on.pointercancel={studio.cancel_drag(event)}
  >
    <GrainPattern/>
    if @ring is some((center, radius)) {
      <circle class="comb" cx={center.x} cy={center.y} r={radius}/>
    }
  </svg>
}
