import ../design/design { Answer, Design, Tier }
import ../design/heart { Heart }
import ../design/extremes { extreme_design }
import ./mobile { Hanging, hang }
import ./ornament { Ornament }
import ./tracing { bounds_of, half_width, silhouette }

type Tilt = Int where -1300 <= it <= 1300

fn holds_the_beam(tiers: [Tier], tilt: Tilt) -> Bool {
  ornament = Ornament.of(tiers)
  mobile = hang(ornament.heart.drawing(), ornament.beams.map(beam => Hanging { ..beam, tilt }))
  hands = Hall.around(ornament.rigs()).pieces(mobile).filter(piece => piece.part == :hand)
  hands.size == 1 and hands[0].place.at.distance(mobile.grip) < 0.01
}

test "Anubis keeps his fingers on the first beam, as the beams tip" (design: Design, tilt: Tilt) {
  expect holds_the_beam(design.tiers, tilt)
}

test "Anubis can still reach the first beam when four beams have all dipped" {
  expect holds_the_beam(List.filled(4, Tier { heart: Heart { size: each(0, 30, 100) } }), 1300)
}

// The stand is printed first, so a moat that comes straight after it clears nothing else.
fn expect_parted_from_the_post(tiers: [Tier]) {
  ornament = Ornament.of(tiers)
  (hall, mobile) = (Hall.around(ornament.rigs()), ornament.mobile())
  pieces = hall.pieces(mobile)
  stand = hall.stand()
  moats = pieces[hall.pavement().size + stand.size..][..pieces.count(it => it.paint == :no_pink)]
  expect moats.all(it => it.paint == :no_pink)
  post = bounds_of(silhouette(stand[..1]))
  for heart in mobile.pieces.filter(it => it.part == :heart) {
    ink = bounds_of(silhouette([heart]))
    apart = max(ink.left - post.right, post.left - ink.right)
    has_moat = moats.any(it => it.path == heart.path and it.place == heart.place)
    if apart < 0.5 { expect has_moat }
    if apart > 4 { expect not has_moat }
  }

  expect pieces.filter(it => it.ink > 0) == mobile.pieces.filter(it => it.ink > 0)
}

test "bare paper parts the post from each heart that's near it" (design: Design, seed: u64) {
  set_time_limit(10m)
  expect_parted_from_the_post(design.tiers)
  expect_parted_from_the_post(extreme_design(seed).tiers)
}

test "two great hearts beside the post each get a thin line of it" {
  tiers = [Answer.plume, :heart, :twin].map(answer => Tier { answer, closeness: 75 })
  expect_parted_from_the_post(tiers)
  ornament = Ornament.of(tiers)
  moats = Hall.around(ornament.rigs()).partings(ornament.mobile())
  expect moats.size == 2 and moats.all(it => 0.5 < half_width(it) < 1.5)
}
