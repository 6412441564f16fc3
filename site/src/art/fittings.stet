// The beams, pans and cords, in millimeters. They weigh nothing.
import math { pi }
import ../geometry { Place, Point, origin }
import ./picture { Paint, Piece, disc, fill, ink_in, line, placed, xy }

// A lotus flower, ten units tall, that opens upward from the origin.
pub const lotus: List<Piece> = [
  fill(
    :pink,
    "M0,-1C-3,-3 -4.4,-6 -3.9,-9.6C-2,-8 -.6,-6 0,-4C.6,-6 2,-8 3.9,-9.6C4.4,-6 3,-3 0,-1z",
  ),
  fill(:blue, "M0,0C-2,-3 -1.8,-7 0,-10.6C1.8,-7 2,-3 0,0z"),
  fill(
    :blue,
    "M0,.4C-4.4,0 -5,-4.6 -7.4,-8C-4,-6.6 -2,-4 0,-1.4C2,-4 4,-6.6 7.4,-8C5,-4.6 4.4,0 0,.4z",
  ),
]

// Longer beams are stouter, and so is all that hangs from them.
pub fn stoutness(arm: F64) -> F64 { max(1, (arm / 50).pow(0.55)) }

// Where Anubis's fingers meet a beam, which is under the flower at its left end.
pub fn grip_of(arm: F64) -> Point { Point(-arm, 0) + Point(-9, 6) * stoutness(arm) }

// A beam that turns about the origin.
pub fn beam(arm: F64) -> List<Piece> {
  claim ink_in(result) == 0

  scale = stoutness(arm)
  end = (arm / scale + 2).round_to(2)
  bar = fill(:violet, "M-{end},-1.1L0,-2.5L{end},-1.1V1.1L0,2.5L-{end},1.1z").named(:beam)
  var pieces: List<Piece> = [bar]
  for side in [-1.0, 1.0] {
    pieces.append(placed(lotus, Place { at: Point(side * end, 0), angle: side * pi / 2 }))
    for share in [0.3, 0.55, 0.8] {
      pieces.push(line(:pink_alone, 1.5, "M{xy(Point(side * end * share - 1.1, -2))}v4m2.2,0v-4"))
    }
  }

  placed(pieces + boss, Place { scale })
}

pub const boss: List<Piece> = [
  fill(:violet, disc(origin, 6.5)),
  fill(:paper, disc(origin, 4.8)),
  fill(:pink, disc(origin, 3.6)),
]

pub const block_pitch = 28

// Blocks in alternate inks, as on the border of a tomb painting. It ends as it begins, in blue.
pub fn block_band(pairs: Int) -> List<Piece> {
  length = block_band_length(pairs)
  block = "h10v4h-10zm{block_pitch},0"
  [
    line(:violet, 1, "M0,.5h{length}M0,8.5h{length}"),
    fill(:blue, "M0,2.5" + block.repeat(pairs + 1)),
    fill(:pink, "M14,2.5" + block.repeat(pairs)),
    line(:violet, 0.8, "M12,3" + "v3m14,-3".repeat(2 * pairs)),
  ]
}

pub fn block_band_length(pairs: Int) -> Int { block_pitch * pairs + 10 }

// A beaded cord that hangs from the origin.
pub fn cord(length: F64, scale: F64) -> List<Piece> {
  claim ink_in(result) == 0

  beads = [-5.0, 5.0].map(along => disc(Point(0, length * 0.42 + along * scale), 1.4 * scale))
  [
    line(:blue, 0.7 * scale, "M0,0L{xy(Point(0, length))}"),
    fill(:blue, beads.join("")),
    fill(:pink, disc(Point(0, length * 0.42), 2.7 * scale)),
  ]
}

// A bowl around the origin, on two cords that meet `drop` above it.
pub fn pan(radius: F64, drop: F64, paint: Paint) -> List<Piece> {
  claim ink_in(result) == 0

  scale = radius / 26
  (hook, rim) = (Point(0, -drop / scale), Point(24.5, -7))
  knot = hook + Point(0, 11)
  bowl = [
    line(paint, 0.55, "M{xy(rim.mirrored())}L{xy(knot)}L{xy(rim)}M{xy(knot)}L{xy(hook)}"),
    fill(paint, disc(knot, 2.2)),
    line(paint, 1.3, "M-26,-6.6H26"),
    fill(paint, "M-24.5,-4.6H24.5C19,3 9,5 0,5C-9,5 -19,3 -24.5,-4.6z"),
  ]
  tassel = placed(lotus, Place { at: Point(0, 5), angle: pi, scale: 0.9 })
  placed(tassel + bowl, Place { scale })
}
