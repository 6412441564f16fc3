// The points where a plume already has ink, sorted into cells so that a point's neighbors are quick
// to find.
import ../geometry { Point }

// No plume reaches this far from its root.
const reach = 2.0

pub type Crowd { clearance: F64, columns: Int, cells: Map<Int, List<Point>> = Map() }

pub fn Crowd.new(clearance: F64) -> Crowd {
  Crowd { clearance, columns: (2 * reach / clearance).to_int_clamped() }
}

fn Crowd.cell(self, point: Point) -> Int {
  scaled = (point + reach) / @clearance
  scaled.y.to_int_clamped(0, @columns) * @columns + scaled.x.to_int_clamped(0, @columns)
}

pub fn Crowd.add(edit self, point: Point) { @cells.get_or_insert(@cell(point), []).push(point) }

pub fn Crowd.has_room_at(self, point: Point) -> Bool {
  cell = @cell(point)
  for row in -1..=1 {
    for column in -1..=1 {
      near = @cells.get(cell + row * @columns + column) else continue
      if near.any(other => other.distance(point) < @clearance) { return false }
    }
  }

  true
}
