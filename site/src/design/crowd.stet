// The points where a plume already has ink, sorted into cells so that a point's neighbors are quick
// to find. The grid wraps around, so a cell may also hold a few points from far away.
import ../geometry { Point }

const side = 128

// The points in a cell form a chain, from the latest one back.
data Link { point: Point, earlier: Int? }

pub type Crowd { clearance: F64, latest: List<Int?>, links: List<Link> = [] }

pub fn Crowd.new(clearance: F64) -> Crowd {
  Crowd { clearance, latest: List.filled(side * side, none) }
}

fn Crowd.grid_line(self, position: F64) -> Int { (position / @clearance).floor().to_int_clamped() }

fn cell_at(column: Int, row: Int) -> Int { row.floor_mod(side) * side + column.floor_mod(side) }

pub fn Crowd.add(edit self, point: Point) {
  cell = cell_at(@grid_line(point.x), @grid_line(point.y))
  @links.push(Link { point, earlier: @latest[cell] })
  @latest[cell] = @links.size - 1
}

pub fn Crowd.has_room_at(self, point: Point) -> Bool {
  (column, row) = (@grid_line(point.x), @grid_line(point.y))
  for down in -1..=1 {
    for across in -1..=1 {
      var next = @latest[cell_at(column + across, row + down)]
      while next is some(index) {
        if @links[index].point.distance(point) < @clearance { return false }
        next = @links[index].earlier
      }
    }
  }

  true
}

test "there's room just where no point is near" (taken: [(i8, i8)], x: i8, y: i8) {
  points = taken.map(it => Point(F64(it.0), F64(it.1)))
  var crowd = Crowd(1.5)
  for point in points { crowd.add(point) }
  wanted = Point(F64(x), F64(y))
  expect crowd.has_room_at(wanted) == points.all(point => point.distance(wanted) >= 1.5)
}
