import ../art/hall { Hall }
import ../art/picture { Ink, Layers }
import ../combing
import ../scene
import ../studio
import ./controls
import ./tools
import ./press { GrainPattern, Plate }

pub view Stage() {
  live frame = scene.weighing.frame
  live layers = Layers.of(Hall.around(scene.weighing.rigs).pieces(scene.mobile))

  for ink in Ink.all { <Plate ink={ink} layers={@layers} frame={@frame}/> }
  <svg
    id="stage"
    viewBox="{@frame.left} {@frame.top} {@frame.width()} {@frame.height()}"
    role="img"
    aria-label="Anubis steadies the scales, with a pink heart in one pan and a blue plume in the other"
    class.combing={tools.step == :comb}
    on.pointerdown={combing.begin(event)}
    on.pointermove={combing.drag(event, controls.is_mirrored)}
    on.pointerup={studio.end_drag(event)}
    on.pointercancel={studio.cancel_drag(event)}
  >
    <GrainPattern/>
    if combing.ring is some((center, radius)) {
      <circle class="comb" cx={center.x} cy={center.y} r={radius}/>
    }
  </svg>
}
