import ../design/design { Design, Tier }
import ../design/print { Layout, Pairs }

// The stamps that would put ink near this point, each as it's placed relative to the point.
fn stamps_near(sheet: Sheet, point: Point, reach: Point) -> List<(Int, Int, Bool)> {
  near = sheet.places.filter(
    it => (it.at.x - point.x).abs() < reach.x and (it.at.y - point.y).abs() < reach.y
  )
  near.map(
    it => (nearest(100 * (it.at.x - point.x)), nearest(100 * (it.at.y - point.y)), it.is_mirrored)
  )
}

test "the same stamps lie around each corner of a wall of garlands" (design: Design, pairs: Pairs) {
  sheet = Sheet.of(Ornament.of(design.tiers), Print { layout: :garlands, pairs })
  rows = Set.of(sheet.places.map(place => nearest(place.at.y))).keys()
  reach = Point(ratio(sheet_width, 2 * pairs), F64(rows[1] - rows[0])) * 1.01
  (right, bottom) = (F64(sheet_width), F64(sheet.height))
  around_first = stamps_near(sheet, Point(0, 0), reach)
  expect around_first.size >= 5
  for corner in [Point(right, 0), Point(0, bottom), Point(right, bottom)] {
    expect stamps_near(sheet, corner, reach) == around_first
  }
}

test "a border of two pairs has four ornaments on the paper, facing alternate ways" {
  sheet = Sheet.of(Ornament.of([Tier {}]), Print { layout: :border, pairs: 2 })
  on_paper = sheet.places.filter(place => 0 < place.at.x < 4200)
  expect on_paper.map(place => nearest(place.at.x)) == [525, 1575, 2625, 3675]
  expect on_paper.map(place => place.is_mirrored) == [false, true, false, true]
}

test "every layout prints the heart and the plume that were weighed, at one scale" {
  ornament = Ornament.of([Tier {}])
  for layout in Layout.all {
    loads = Sheet.of(ornament, Print { layout }).stamp.filter(it => it.part is :heart | :plume)
    expect loads.map(it => it.path) == [ornament.heart.path(), ornament.answers[0].path()]
    expect loads[0].place.scale == loads[1].place.scale
  }
}
