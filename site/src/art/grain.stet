// The flecks of bare paper that show through the ink.
import random

pub const grain_tile = 1000

// `path` is a scatter of dots, to be stroked `width` wide.
pub data Flecks { key width: Int, path: Text }

pub const flecks: List<Flecks> = [scatter(3, 5000), scatter(5, 700)]

// They keep off the tile's edges, which would cut them.
fn scatter(width: Int, count: Int) -> Flecks {
  var rng = random.new(u64(width)), path = ""
  for _ in 0..count {
    path.add("M{3 + rng.below(grain_tile - 5)},{3 + rng.below(grain_tile - 5)}h0")
  }

  Flecks { width, path }
}

// The middle of each dot. Reading them from the path saves downloading them twice.
pub fn Flecks.spots(self) -> List<(Int, Int)> {
  @path.replace("h0", "").split('M').list()[1..].map(spot => {
    (x, some(y)) = spot.cut(',') else panic("a dot has two numbers")
    (x.to_int() else panic("x is whole"), y.to_int() else panic("y is whole"))
  })
}
