import ../design/design { Design, Tier }
import ../design/heart { Heart }
import ./mobile { Hanging, hang }
import ./ornament { Ornament }

type Tilt = Int where -1300 <= it <= 1300

fn holds_the_beam(tiers: [Tier], tilt: Tilt) -> Bool {
  ornament = Ornament.of(tiers)
  mobile = hang(ornament.heart.drawing(), ornament.beams.map(beam => Hanging { ..beam, tilt }))
  hands = Hall.around(ornament.rigs()).pieces(mobile).filter(piece => piece.part == :hand)
  hands.size == 1 and hands[0].place.at.distance(mobile.grip) < 0.01
}

test "Anubis keeps his fingers on the first beam, as the beams tip" (design: Design, tilt: Tilt) {
  expect holds_the_beam(design.tiers, tilt)
}

test "he can still reach it when four beams have all dipped" {
  expect holds_the_beam(List.filled(4, Tier { heart: Heart { size: each(0, 30, 100) } }), 1300)
}
