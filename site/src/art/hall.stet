// The hall of the weighing: a floor, the stand that the top beam turns on, and Anubis.
import ../geometry { Bounds, Place, Point, nearest }
import ./anubis
import ./fittings
import ./mobile { Mobile, Rig }
import ./picture { Piece, fill, line, placed, xy }

// The view doesn't close in on a small plume, which would hide that it had drawn in.
const least_room = Bounds { right: 140 }

// These are for a stand whose stoutness is 1. The post is widest at the floor.
const post_half_width = 2.6
const gap_beside_heart = 0.8

pub type Hall {
  pub readonly frame: Bounds,
  floor: F64,
  stoutness: F64,
  anubis: Place,
  level_grip: Point,
}

pub fn Hall.around(rigs: [Rig]) -> Hall {
  (first, top) = (rigs[0], rigs[rigs.size - 1])
  stoutness = fittings.stoutness(top.arm)
  floor = top.bounds.bottom + 8 + 12 * F64(rigs.size)
  first_pivot = Point(-rigs[1..].sum(rig => rig.arm), top.drop - first.drop)
  level_grip = first_pivot + fittings.grip_of(first.arm)

  // He holds a lone beam at his chin. Beside a larger work he's taller, and holds it lower.
  scale = (floor - level_grip.y) / (214 - 10 * F64(rigs.size))
  feet = Point(level_grip.x - anubis.working_distance * scale, floor)
  everything = top.bounds.joined(least_room).joined((anubis.bounds * scale).moved(feet))
  frame = everything.padded(8 * stoutness + 0.02 * everything.width())
  Hall { frame, floor, stoutness, anubis: Place { at: feet, scale }, level_grip }
}

pub fn Hall.pieces(self, mobile: Mobile) -> List<Piece> {
  grip = (mobile.grip - @anubis.at) / @anubis.scale

  // His eyes follow the beam as it dips.
  dip = (mobile.grip.y - @level_grip.y) / @anubis.scale
  figure = anubis.anubis(grip, (0.07 + dip / 110).clamp(-0.06, 0.2))
  @pavement() + @stand() + @partings(mobile) + placed(figure, @anubis) + mobile.pieces
}

// A heart would melt into the pink post, so the post gives way to a thin line of bare paper.
fn Hall.partings(self, mobile: Mobile) -> List<Piece> {
  reach = (post_half_width + gap_beside_heart) * @stoutness
  mobile.pieces.filter_map(piece => {
    if piece.part != :heart { return none }
    extent = piece.extent()
    if extent.left < reach and extent.right > -reach {
      piece.moat(gap_beside_heart * @stoutness)
    } else {
      none
    }
  })
}

fn Hall.stand(self) -> List<Piece> {
  height = (@floor / @stoutness).round_to(2)
  foot = [
    fill(:pink, "M-2.6,-24H2.6C3,-12 9,-6 20,-4V0H-20V-4C-9,-6 -3,-12 -2.6,-24z"),
    line(:blue, 1.2, "M-19,-3.4H19M-3.6,-24H3.6M-3.6,-27H3.6M-3.6,-30H3.6"),
  ]
  post: List<Piece> = [fill(:pink, "M-1.3,0H1.3L{post_half_width},{height}H-{post_half_width}z")]
  finial = placed(fittings.lotus, Place { at: Point(0, -6), scale: 1.3 })
  placed(post + placed(foot, Place { at: Point(0, height) }) + finial, Place { scale: @stoutness })
}

fn Hall.pavement(self) -> List<Piece> {
  width = 0.96 * @frame.width()
  pairs = nearest(width / (F64(fittings.block_pitch) * @stoutness))
  at = Point(@frame.center().x - width / 2, @floor)
  placed(fittings.block_band(pairs), Place {
    at,
    scale: width / F64(fittings.block_band_length(pairs)),
  })
}
