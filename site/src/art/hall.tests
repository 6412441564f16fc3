import ../design/design { Design }
import ./mobile { Hanging, hang }
import ./ornament { Ornament }

type Tilt = Int where -1300 <= it <= 1300

test "Anubis keeps his fingers on the first beam, as the beams tip" (design: Design, tilt: Tilt) {
  ornament = Ornament.of(design.tiers)
  mobile = hang("", ornament.beams.map(beam => Hanging { ..beam, tilt }))
  hands = Hall.around(ornament.rigs()).pieces(mobile).filter(piece => piece.part == :hand)
  expect hands.size == 1 and hands[0].place.at.distance(mobile.grip) < 0.01
}
