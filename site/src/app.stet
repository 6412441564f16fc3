import ./art/hall { Hall }
import ./art/ornament { Ornament }
import ./art/picture { Ink }
import ./design/design { Design }
import ./views/press { Grain, GrainPattern, Pieces, Plate }

view Page() {
  ornament = Ornament.of(Design {}.tiers)
  hall = Hall.around(ornament.rigs())
  frame = hall.frame

  <svg
    viewBox="{frame.left} {frame.top} {frame.width()} {frame.height()}"
    role="img"
    aria-label="The scales"
  >
    <GrainPattern width={100} height={100} strength={0.8}/>
    for ink in Ink.all {
      <Plate ink={ink} slip={0.5}>
        <Pieces pieces={hall.pieces(ornament.mobile())} ink={ink}/>
        <Grain over={frame}/>
      </Plate>
    }
  </svg>
}
