// Measures how near a settled ornament's hearts come to each other, and its plumes.
import ../coverage { cover_together }
import ../design/design { Answer, Design, Tier }
import ../design/extremes { extreme_design }
import ../design/percent { Percent }
import ../geometry { Point }
import ../helpers { polygons_of }
import ./ornament { Ornament }
import ./picture { Part, Piece }

// A fresh heart, hung from more beams that have these answers.
fn hung(answers: [Answer], closeness: Percent) -> List<Tier> {
  [Tier { closeness }] + answers.map(answer => Tier { answer, closeness })
}

// The polygons of a hung heart or plume, in steps of the grid. A mirror turns them the other way.
fn on_one_grid(piece: Piece) -> List<List<Point>> {
  at = Point((100 * piece.place.at.x).round(), (100 * piece.place.at.y).round())
  polygons_of(piece.path).map(polygon => {
    if piece.place.is_mirrored {
      polygon.reversed().map(point => at + point.mirrored())
    } else {
      polygon.map(point => at + point)
    }
  })
}

fn shows_all_its_ink(ornament: Ornament, part: Part) -> Bool {
  loads = ornament.mobile().pieces.filter(piece => piece.part == part)
  cover_together(loads.flat_map(on_one_grid), loads.sum(load => load.ink))
}

test "a twin of a twin shows four whole hearts and four whole plumes" {
  ornament = Ornament.of(hung([:twin, :twin], 50))
  for part in [Part.heart, :plume] {
    loads = ornament.mobile().pieces.filter(piece => piece.part == part)

    // That's 6,754.44 mm².
    expect loads.size == 4 and loads.sum(load => load.ink) / 200 == 675_444
    expect shows_all_its_ink(ornament, part)
  }
}

fn expect_all_ink_shown(tiers: [Tier]) {
  ornament = Ornament.of(tiers)
  expect shows_all_its_ink(ornament, :heart) and shows_all_its_ink(ornament, :plume)
}

test "the hearts together cover as much paper as they weigh, and so do the plumes" (
  design: Design,
) {
  set_time_limit(10m)
  expect_all_ink_shown(design.tiers)
}

test "so they do with the sliders at their ends" (seed: u64) {
  set_time_limit(10m)
  expect_all_ink_shown(extreme_design(seed).tiers)
}

test "so they do under every choice of answers" {
  set_time_limit(10m)
  answers = [0, 1, 2].map(_ => Answer.all[each(0..3)])
  expect_all_ink_shown(hung(answers, 80))
}
