import ../design/design { Design }
import ../design/heart { Heart }
import ../design/percent { Percent }
import ../design/plume { Plume }
import ../geometry { Point }

test "every pan hangs at one height, and every load is inside the bounds" (design: Design) {
  ornament = Ornament.of(design.tiers)
  (mobile, bounds) = (ornament.mobile(), ornament.bounds().padded(1e-6))
  for pan in mobile.pans {
    expect pan.place.at.y.is_near(mobile.pans[0].place.at.y, 1e-6)
    load = ornament.answers[pan.beam].bounds()
    for corner in [Point(load.left, load.top), Point(load.right, load.bottom)] {
      at = pan.place.apply(corner)
      expect bounds.left < at.x < bounds.right and bounds.top < at.y < bounds.bottom
    }
  }
}

test "a twin is the mirror image of the pair that it answers" {
  pieces = Ornament.of([Tier {}, Tier { answer: :twin }]).mobile().pieces
  [heart, plume, twin_heart, twin_plume] =
    pieces.filter(it => it.part is :heart | :plume) else panic("there should be four loads")
  expect twin_heart.path == heart.path and twin_heart.place.at == heart.place.at.mirrored()
  expect twin_plume.path == plume.path and twin_plume.place.is_mirrored
}

test "a redesigned ornament is the same as one that's grown afresh" {
  before = Ornament.of([Tier {}, Tier {}])
  changed = each(Tier { heart: Heart { size: 10 } }, Tier { plume: Plume { curl: 10 } })
  for tiers in [[changed, Tier {}], [Tier {}, changed]] {
    expect before.redesigned(tiers).mobile() == Ornament.of(tiers).mobile()
  }
}

test "closeness always shortens a beam, even under a small heart" {
  heart = Heart { size: each(0, 100) }
  arms = [0, 70, 100].map(closeness => Ornament.of([Tier { heart, closeness }]).rigs()[0].arm)
  expect arms[0] > arms[1] > arms[2]
}

test "one plume's Boldness changes no heart, and no other plume" (
  design: Design,
  beam: u8,
  boldness: Percent,
) {
  set_time_limit(5m)
  chosen = Int(beam) % design.tiers.size
  var tiers = design.tiers
  tiers[chosen].plume.boldness = boldness
  (before, after) = (Ornament.of(design.tiers), Ornament.of(tiers))
  expect after.heart == before.heart
  for i, tier in tiers {
    if i != chosen or tier.answer != :plume { expect after.answers[i] == before.answers[i] }
  }
}
