// Measures how near a settled ornament's hearts come to each other, and its plumes.
import sim
import ../coverage { cover_together }
import ../design/comb { Comb }
import ../design/design { Answer, Design, Tier }
import ../design/extremes { extreme_design }
import ../design/pattern_book { Sample }
import ../design/percent { Percent }
import ../design/print { Layout, Print }
import ../geometry { Place, Point, nearest, ratio }
import ../helpers { polygons_of }
import ./ornament { Ornament }
import ./picture { Part, Piece, fill, placed }
import ./sheet { Sheet }
import ./svg_file { Impression }
import ./tracing { bounds_of, traced }
import ./weighing { Weighing }

// A fresh heart, hung from more beams that have these answers.
fn hung(answers: [Answer], closeness: Percent) -> List<Tier> {
  [Tier { closeness }] + answers.map(answer => Tier { answer, closeness })
}

// The polygons of a hung heart or plume, in steps of the grid. A mirror turns them the other way.
fn on_one_grid(piece: Piece) -> List<List<Point>> {
  at = Point((100 * piece.place.at.x).round(), (100 * piece.place.at.y).round())
  polygons_of(piece.path).map(polygon => {
    if piece.place.is_mirrored {
      polygon.reversed().map(point => at + point.mirrored())
    } else {
      polygon.map(point => at + point)
    }
  })
}

fn shows_all_its_ink(ornament: Ornament, part: Part) -> Bool {
  loads = ornament.mobile().pieces.filter(piece => piece.part == part)
  cover_together(loads.flat_map(on_one_grid), loads.sum(load => load.ink))
}

test "a twin of a twin shows four whole hearts and four whole plumes" {
  ornament = Ornament.of(hung([:twin, :twin], 50))
  for part in [Part.heart, :plume] {
    loads = ornament.mobile().pieces.filter(piece => piece.part == part)

    // That's 6,754.44 mm².
    expect loads.size == 4 and loads.sum(load => load.ink) / 200 == 675_444
    expect shows_all_its_ink(ornament, part)
  }
}

fn expect_all_ink_shown(tiers: [Tier]) {
  ornament = Ornament.of(tiers)
  expect shows_all_its_ink(ornament, :heart) and shows_all_its_ink(ornament, :plume)
}

test "the hearts together cover as much paper as they weigh, and so do the plumes" (
  design: Design,
) {
  set_time_limit(10m)
  expect_all_ink_shown(design.tiers)
}

test "with the sliders at their ends, hearts and plumes cover as much paper as they weigh" (
  seed: u64,
) {
  set_time_limit(10m)
  expect_all_ink_shown(extreme_design(seed).tiers)
}

test "under every choice of answers, hearts and plumes cover as much paper as they weigh" {
  set_time_limit(10m)
  answers = [0, 1, 2].map(_ => Answer.all[each(0..3)])
  expect_all_ink_shown(hung(answers, 80))
}

data Edge { from: Point, to: Point }

// Gaps are only measured up to this many millimeters, which is also the side of a square.
const wide_gap = 3.0

fn edges_in(pieces: [Piece]) -> List<Edge> {
  pieces.flat_map(traced).flat_map(line => {
    List.filled_by(line.size - 1, i => Edge { from: line[i], to: line[i + 1] })
  })
}

// The squares of the paper that may hold a point within `reach` of the edge.
fn Edge.squares(self, reach: F64) -> List<(Int, Int)> {
  box = bounds_of([@from, @to]).padded(reach) / wide_gap
  var squares = List<(Int, Int)>()
  for x in nearest(box.left)..=nearest(box.right) {
    for y in nearest(box.top)..=nearest(box.bottom) { squares.push((x, y)) }
  }

  squares
}

fn Edge.straddles(self, other: Edge) -> Bool {
  across = (other.to - other.from).turned_right()
  across.dot(@from - other.from) * across.dot(@to - other.from) < 0
}

// Every corner of an outline ends one of its edges, so the starts needn't be measured.
fn Edge.gap_to(self, other: Edge) -> F64 {
  if @straddles(other) and other.straddles(self) { return 0 }
  min(@to.distance_to_segment(other.from, other.to), other.to.distance_to_segment(@from, @to))
}

fn gap_between(left: [Piece], right: [Piece]) -> F64 {
  var squares = Map<(Int, Int), List<Edge>>(), gap = wide_gap
  for edge in edges_in(left) {
    for square in edge.squares(0) { squares.get_or_insert(square, []).push(edge) }
  }

  for edge in edges_in(right) {
    for square in edge.squares(wide_gap) {
      for other in squares.get(square) else continue { gap = min(gap, edge.gap_to(other)) }
    }
  }

  gap
}

test "a gap is measured between edges, and not just between corners" {
  bar = fill(:pink, "M0,0h40v1h-40z")
  gaps = ["M20,3l1,9h-2z", "M20,-9h1v20h-1z", "M20,5l1,9h-2z"].map(path => {
    gap_between([bar], [fill(:pink, path)])
  })

  expect gaps == [2.0, 0, wide_gap]
}

// How near one ink comes to itself across the top beam, whose load's pieces come first.
fn gap_across(ornament: Ornament, part: Part) -> F64 {
  loads = ornament.mobile().pieces.filter(piece => piece.part is :heart | :plume)
  on_left = if ornament.tiers.last()?.answer == :twin { loads.size / 2 } else { loads.size - 1 }
  gap_between(
    loads[..on_left].filter(load => load.part == part),
    loads[on_left..].filter(load => load.part == part),
  )
}

fn least_gap(ornament: Ornament) -> F64 {
  min(gap_across(ornament, :heart), gap_across(ornament, :plume))
}

fn with_top_at(ornament: Ornament, closeness: Percent) -> Ornament {
  var tiers = ornament.tiers
  tiers[tiers.size - 1].closeness = closeness
  ornament.redesigned(tiers)
}

fn top_arm(ornament: Ornament) -> F64 { ornament.rigs()[ornament.tiers.size - 1].arm }

// Closeness asks for an arm that shortens evenly, from 58 parts to 28.
fn expect_stop_where_inks_meet(tiers: [Tier]) {
  chosen = Ornament.of(tiers)
  (furthest, closest) = (with_top_at(chosen, 0), with_top_at(chosen, 100))
  for ornament in [chosen, closest] {
    closeness = ornament.tiers[tiers.size - 1].closeness
    asked = top_arm(furthest) * ratio(580 - 3 * closeness, 580)
    expect (top_arm(ornament) - max(asked, top_arm(closest))).abs() < 1e-6
    gap = least_gap(ornament)
    expect gap > 0
    is_held = top_arm(ornament) > asked + 1e-6
    expect ornament.rigs()[tiers.size - 1].is_at_stop() == is_held
    if is_held { expect gap <= 2 }
  }
}

test "a beam shortens as it's asked, until like inks are within 2 mm, and stays there" (
  design: Design,
) {
  set_time_limit(10m)
  expect_stop_where_inks_meet(design.tiers)
}

test "with the sliders at their ends, a beam stops where like inks are within 2 mm" (seed: u64) {
  set_time_limit(10m)
  expect_stop_where_inks_meet(extreme_design(seed).tiers)
}

test "two hearts that would be clear again, once past each other, stop before they meet" {
  ornament = Ornament.of(hung([:twin, :twin], 100))
  for closeness in 0..=100 by 10 {
    hearts = with_top_at(ornament, closeness).mobile().pieces.filter(it => it.part == :heart)
    expect hearts[..2].all(it => it.place.at.x < 0) and hearts[2..].all(it => it.place.at.x > 0)
  }
}

test "the stops follow an edit to any heart or plume" (first: u64, second: u64) {
  set_time_limit(10m)
  var tiers = extreme_design(first).tiers.map(tier => Tier { ..tier, closeness: 100 })
  before = Ornament.of(tiers)
  other = extreme_design(second).tiers[0]
  edit edited = tiers[Sim.below(tiers.size)]
  if Sim.below(2) == 0 { edited.heart = other.heart } else { edited.plume = other.plume }
  expect before.redesigned(tiers).rigs() == Ornament.of(tiers).rigs()
}

fn stops(ornament: Ornament) -> List<Bool> { ornament.rigs().map(rig => rig.is_at_stop()) }

fn printed(ornament: Ornament) -> Text {
  Impression { sheet: Sheet.of(ornament, Print {}), settings: Print {}, edition: :print }.file()
}

test "two great hearts hang side by side, and more Closeness changes nothing in the print" {
  ornament = Ornament.of(hung([:heart, :twin], 75))
  expect 0 < gap_across(ornament, :heart) <= 2
  expect printed(with_top_at(ornament, 100)) == printed(ornament)
}

test "twin plumes settle just apart however they're combed, and still cross their own hearts" {
  var tiers = hung([:twin], 100), weighing = Weighing.of(tiers), arms = List<F64>()
  weighing.set_lifted(false)

  // The comb is left still, and then takes the outer feathers in, and out again.
  for (from, to) in [(0.7, 0.7), (0.7, 0.4), (0.4, 0.9)] {
    Comb.sweep.stroke(edit tiers[0].plume, Point(from, -0.4), Point(to, -0.4), true)
    weighing.redesign(tiers)
    weighing.pass_time(100, is_held: true)
    weighing.pass_time(4000)
    [heart, plume, twin_heart, twin_plume] =
      weighing.mobile().pieces.filter(it => it.ink > 0) else panic("there should be four loads")
    expect weighing.is_at_rest() and 0 < gap_between([plume], [twin_plume]) <= 2
    expect gap_between([heart], [plume]) == 0 and gap_between([twin_heart], [twin_plume]) == 0
    arms.push(weighing.rigs[1].arm)
  }

  expect arms[1] < arms[0] - 2 and arms[2] > arms[1] + 2
}

test "the long procession's top beam grows just enough to part the great plumes" {
  ornament = Ornament.of(Sample.procession.design().tiers)
  expect stops(ornament) == [false, false, false, true] and 0 < gap_across(ornament, :plume) <= 2
}

test "every layout prints the loads as far apart as they hang on the scales" {
  ornament = Ornament.of(hung([:heart, :twin], 100))
  on_scales = ornament.mobile().pieces.filter(it => it.ink > 0)
  for layout in Layout.all {
    on_paper = Sheet.of(ornament, Print { layout }).stamp.filter(it => it.ink > 0)
    scale = on_paper[0].place.scale / on_scales[0].place.scale
    fit = Place { at: on_paper[0].place.at - on_scales[0].place.at * scale, scale }
    expect on_paper.size == on_scales.size
    for i, load in placed(on_scales, fit) {
      expect on_paper[i].place.at.distance(load.place.at) < 1e-6
      expect on_paper[i].place == Place { ..load.place, at: on_paper[i].place.at }
    }
  }
}
