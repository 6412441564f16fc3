import ../art/hall { Hall }
import ../art/picture { Ink }
import ../scene
import ./press { Grain, GrainPattern, Pieces, Plate }

pub view Stage() {
  live frame = scene.weighing.frame
  live pieces = Hall.around(scene.weighing.rigs).pieces(scene.mobile)

  <svg
    id="stage"
    viewBox="{@frame.left} {@frame.top} {@frame.width()} {@frame.height()}"
    role="img"
    aria-label="Anubis steadies the scales, with a pink heart in one pan and a blue plume in the other"
  >
    <GrainPattern width={90} height={90} strength={0.7}/>
    for ink in Ink.all {
      <Plate ink={ink} slip={0.5}>
        <Pieces pieces={@pieces} ink={ink}/>
        <Grain over={@frame}/>
      </Plate>
    }
  </svg>
}
