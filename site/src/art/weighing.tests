import ../coverage { covers_exactly }
import ../design/design { Design }
import ../design/extremes { extreme_design }
import ../design/heart { Heart }
import ../design/plume { Form, Plume }
import ../geometry { nearest }
import ../helpers { area_of_path }
import ./picture { Piece }

// The ink of a heart or a plume, from its path data and the size that it's hung at.
fn measured(piece: Piece) -> Int {
  nearest(area_of_path(piece.path) * (100 * piece.place.scale).powi(2) * 20_000)
}

// For each beam, the angle that it's drawn at and how much more ink is drawn
// on its left than on its right. A beam's pieces are its load's, its answer's and then its own.
fn as_drawn(weighing: Weighing) -> List<(F64, Int)> {
  var inks = List<Int>(), beams = List<(F64, Int)>()
  for piece in weighing.mobile().pieces {
    if piece.part is :heart | :plume { inks.push(measured(piece)) }
    if piece.part != :beam { continue }
    (some(right), some(left)) = (inks.pop(), inks.pop()) else panic("a beam has two sides")
    inks.push(left + right)
    beams.push(
      (piece.place.angle, if piece.place.is_mirrored { right - left } else { left - right })
    )
  }

  beams
}

fn settled(tiers: [Tier]) -> Weighing {
  var weighing = Weighing.of(tiers)
  weighing.set_lifted(false)
  weighing.pass_time(lowering_ms)
  weighing.pass_time(growing_ms)
  weighing
}

test "a beam is drawn level just when equal ink is drawn on it" (from: Design, to: Design, ms: u8) {
  var weighing = settled(from.tiers)
  weighing.redesign(to.tiers)
  weighing.pass_time(ms)
  for piece in weighing.mobile().pieces {
    expect piece.ink == (if piece.part is :heart | :plume { measured(piece) } else { 0 })
  }

  for (angle, excess) in as_drawn(weighing) {
    expect (angle == 0) == (excess == 0) and (angle < 0) == (excess > 0)
  }

  weighing.pass_time(growing_ms)
  expect weighing.is_at_rest()
  expect as_drawn(weighing).all(((angle, excess)) => angle == 0 and excess == 0)
  expect weighing.mobile() == Ornament.of(to.tiers).mobile()
}

// All that hangs from one end of a beam. `depth` is midway between its two sides' own.
data Side { ink: Int, x: F64, depth: F64 }

test "the sides of a beam hang equally far out, and the heavier one hangs lower" (
  from: Design,
  to: Design,
  ms: u8,
) {
  var weighing = settled(from.tiers), sides = List<Side>()
  weighing.redesign(to.tiers)
  weighing.pass_time(ms)
  for piece in weighing.mobile().pieces {
    at = piece.place.at
    if piece.part is :heart | :plume {
      sides.push(Side { ink: measured(piece), x: at.x, depth: at.y })
    }

    if piece.part != :beam { continue }
    (some(answer), some(load)) = (sides.pop(), sides.pop()) else panic("a beam has two sides")
    expect (load.x + answer.x - 2 * at.x).abs() < 1e-6
    expect (load.x < answer.x) != piece.place.is_mirrored
    expect (load.depth > answer.depth + 1e-6) == (load.ink > answer.ink)
    expect (load.depth < answer.depth - 1e-6) == (load.ink < answer.ink)
    sides.push(Side { ink: load.ink + answer.ink, x: at.x, depth: (load.depth + answer.depth) / 2 })
  }
}

test "a lifted heart, which weighs nothing, is well clear of its pan" {
  [heart, plume] = Weighing.of([Tier {}]).mobile().pieces.filter(it => it.part is :heart | :plume)
    else panic("there should be two loads")
  expect heart.place.at.y < plume.place.at.y - 20
}

test "the beams keep their size while the plume is held" {
  var weighing = settled([Tier {}])
  before = weighing.mobile().pans
  weighing.redesign([Tier { closeness: 0 }])
  weighing.pass_time(5000, is_held: true)
  expect weighing.mobile().pans == before
  weighing.pass_time(5000)
  expect weighing.mobile().pans[0].place.at.x > before[0].place.at.x
}

test "one long frame both lands the heart and settles the scales" {
  var weighing = Weighing.of([Tier {}])
  weighing.set_lifted(false)
  weighing.pass_time(3649)
  expect not weighing.is_at_rest()
  weighing.pass_time(1)
  expect weighing.is_at_rest() and weighing.mobile() == weighing.ornament.mobile()
}

test "a twin of a twin of a twin hangs eight hearts and eight plumes, all of one weight" {
  weighing = settled([Tier {}] + List.filled(3, Tier { answer: :twin }))
  for part in [picture.Part.heart, :plume] {
    inks = weighing.mobile().pieces.filter(piece => piece.part == part).map(measured)
    expect inks == List.filled(8, weighing.ornament.heart.ink)
  }
}

fn expect_ink_shown_until_at_rest(edit weighing: Weighing, frame_ms: Size) {
  while not weighing.is_at_rest() {
    weighing.pass_time(frame_ms)
    for i, beam in weighing.scales.beams {
      expect covers_exactly(weighing.answer_drawing(i).path, beam.answer)
    }
  }
}

test "the drop of a small, growing feather keeps clear of its quill" {
  heart = Heart { size: 0, pattern: :net }
  plume = Plume { ..Form.maat.plume(:eyed), boldness: each(0, 100) }
  var weighing = Weighing.of([Tier { heart, plume }])
  weighing.set_lifted(false)
  expect_ink_shown_until_at_rest(edit weighing, 16)
}

test "every answer covers just its weight, all the while that it grows or draws in" (
  first: u64,
  second: u64,
) {
  set_time_limit(10m)

  // The two lowest beams have the least ink, and so the least room for a drop.
  designs = [first, second].map(seed => {
    var tiers = extreme_design(seed).tiers
    tiers.truncate(2)
    tiers
  })

  var weighing = Weighing.of(designs[0])
  weighing.set_lifted(false)
  expect_ink_shown_until_at_rest(edit weighing, 470)
  weighing.redesign(designs[1])
  expect_ink_shown_until_at_rest(edit weighing, 310)
  weighing.set_lifted(true)
  expect_ink_shown_until_at_rest(edit weighing, 110)
}
