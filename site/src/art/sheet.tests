import ../design/design { Design, Tier }
import ../design/print { Layout, Pairs }
import ../design/extremes { extreme_design }
import ../helpers { signed_area }
import ./picture { Ink }
import ./svg_file { slip_of }
import ./tracing { bounds_of, silhouette, traced }

// The stamps that would put ink near this point, each as it's placed relative to the point.
fn stamps_near(sheet: Sheet, point: Point, reach: Point) -> List<(Int, Int, Bool)> {
  near = sheet.places.filter(
    it => (it.at.x - point.x).abs() < reach.x and (it.at.y - point.y).abs() < reach.y
  )
  near.map(
    it => (nearest(100 * (it.at.x - point.x)), nearest(100 * (it.at.y - point.y)), it.is_mirrored)
  )
}

test "the same stamps lie around each corner of a wall of garlands" (design: Design, pairs: Pairs) {
  sheet = Sheet.of(Ornament.of(design.tiers), Print { layout: :garlands, pairs })
  rows = Set.of(sheet.places.map(place => nearest(place.at.y))).keys()
  reach = Point(ratio(sheet_width, 2 * pairs), F64(rows[1] - rows[0])) * 1.01
  (right, bottom) = (F64(sheet_width), F64(sheet.height))
  around_first = stamps_near(sheet, Point(0, 0), reach)
  expect around_first.size >= 5
  for corner in [Point(right, 0), Point(0, bottom), Point(right, bottom)] {
    expect stamps_near(sheet, corner, reach) == around_first
  }
}

test "a border of two pairs has four ornaments on the paper, facing alternate ways" {
  sheet = Sheet.of(Ornament.of([Tier {}]), Print { layout: :border, pairs: 2 })
  on_paper = sheet.places.filter(place => 0 < place.at.x < 4200)
  expect on_paper.map(place => nearest(place.at.x)) == [525, 1575, 2625, 3675]
  expect on_paper.map(place => place.is_mirrored) == [false, true, false, true]
}

test "every layout prints the heart and the plume that were weighed, at one scale" {
  ornament = Ornament.of([Tier {}])
  for layout in Layout.all {
    loads = Sheet.of(ornament, Print { layout }).stamp.filter(it => it.part is :heart | :plume)
    expect loads.map(it => it.path) == [ornament.heart.path(), ornament.answers[0].path()]
    expect loads[0].place.scale == loads[1].place.scale
  }
}

// How much bare paper there is between the ink and each edge.
fn margins(sheet: Sheet, settings: Print) -> Bounds {
  stamp = silhouette(sheet.stamp)
  points = silhouette(sheet.trim) + sheet.places.flat_map(place => stamp.map(it => place.apply(it)))
  ink = bounds_of(Ink.all.flat_map(it => points.map(point => point + slip_of(it, settings))))
  Bounds { ..ink, right: F64(sheet_width) - ink.right, bottom: F64(sheet.height) - ink.bottom }
}

fn expect_nothing_cut_off(design: Design) {
  ornament = Ornament.of(design.tiers)
  for layout in Layout.all {
    settings = Print { ..design.print, layout }
    sheet = Sheet.of(ornament, settings)
    if sheet.stamp_bounds is some(bounds) {
      // A page leaves out the copies whose bounds miss it.
      expect bounds.joined(bounds_of(silhouette(sheet.stamp))) == bounds
    }

    if layout == :garlands { continue }
    bare = margins(sheet, settings)
    expect bare.bottom > 0
    expect layout == :border or (bare.left > 0 and bare.right > 0)
    if layout == :pendant {
      // It hangs from the top edge, which only its cord may touch.
      expect sheet.stamp[0].path == "M0,0L0,110"
      expect margins(Sheet { ..sheet, stamp: sheet.stamp[1..] }, settings).top > 0
    } else {
      expect bare.top > 0
    }
  }
}

test "nothing is cut off at an edge that doesn't join another sheet" (design: Design) {
  set_time_limit(10m)
  expect_nothing_cut_off(design)
}

test "with the sliders at their ends, nothing is cut off at an edge that doesn't join" (seed: u64) {
  set_time_limit(10m)
  expect_nothing_cut_off(extreme_design(seed))
}

// A plume's line is twice its area, divided by the length of its strokes' outlines. This measures
// it in millimeters, from its path where it's printed.
fn plain_line(plume: Piece) -> F64 {
  outlines = traced(plume)
  var length = 0.0
  for outline in outlines {
    for i in 1..outline.size { length += outline[i].distance(outline[i - 1]) }
  }

  2 * outlines.sum(signed_area).abs() / length / 10
}

test "the finest line is that of the finest plume in the smallest copy" (design: Design) {
  set_time_limit(10m)
  ornament = Ornament.of(design.tiers)
  sheet = Sheet.of(ornament, design.print)
  sizes = Map.of(sheet.places, place => (nearest(1e9 * place.scale), place)).values()
  plumes = sizes.flat_map(place => placed(sheet.stamp.filter(it => it.part == :plume), place))
  finest = plumes.map(plain_line).min() else panic("there's a plume")
  expect (F64(finest_line(ornament, sheet)) - 1e6 * finest).abs() < 1
}

test "a part of a sheet has each copy that reaches it, and few others" {
  sheet =
    Sheet.of(Ornament.of([Tier {}]), Print { layout: each(:border, :collar, :garlands), pairs: 5 })
  stamp = silhouette(sheet.stamp)
  for corner in [Point(-100, -100), Point(1900, 200), Point(3100, 1500), Point(3800, 300)] {
    shown = Bounds { right: 500, bottom: 700 }.moved(corner)
    kept = sheet.part(shown).places
    for place in sheet.places {
      ink = bounds_of(stamp.map(point => place.apply(point)))
      if ink.right > shown.left
          and ink.left < shown.right
          and ink.bottom > shown.top
          and ink.top < shown.bottom {
        expect kept.has(place)
      }
    }

    expect kept.size < sheet.places.size / 3
  }
}
