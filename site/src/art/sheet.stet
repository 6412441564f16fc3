// Lays an ornament out on paper, in tenths of a millimeter.
import math { pi }
import ../design/print { Pairs, Print }
import ../geometry { Bounds, Place, Point, nearest, ratio }
import ../rules/fineness { picture_only_width }
import ../rules/repeats { copies }
import ../rules/tiling { Extent, units_per_mm }
import ./collar { broad_collar }
import ./fittings { block_band, lotus }
import ./hall { Hall }
import ./ornament { Ornament }
import ./picture { Piece, disc, fill, line, placed, xy }

// The long side of A3.
pub const sheet_width = 4200

// The finest line is scaled from that width.
claim sheet_width == picture_only_width * units_per_mm

// The claims on `copies` are about a length of whole steps, which has to be the paper's.
claim every pairs: Pairs { sheet_width % (2 * pairs) == 0 }

// A repeat's ink is taken to lie within this many steps of where it's put. seams.tests checks that.
pub const reach_in_steps = 2

// The trim is printed once, and the stamp is printed at each of the places.
pub data Sheet {
  height: Int,
  trim: List<Piece> = [],
  stamp: List<Piece>,
  places: List<Place>,
  // If the stamp is repeated, these bounds hold all of its ink.
  stamp_bounds: Bounds? = none,
  // Trim that lies off the sheet, and only shows in a page's bleed.
  run_on: List<Piece> = [],
}

pub fn Sheet.extent(self) -> Extent { Extent { width: sheet_width, height: @height } }

// What a page needs in order to show this part. With every copy on each of 48 pages, a wall is more
// than a browser can print.
pub fn Sheet.part(self, shown: Bounds) -> Sheet {
  places = @places.filter(place => place.apply_to(@stamp_bounds else return true).meets(shown))
  Sheet { ..self, trim: @trim + @run_on, places }
}

pub fn Sheet.of(ornament: Ornament, settings: Print) -> Sheet {
  match settings.layout {
    :weighing => {
      hall = Hall.around(ornament.rigs())
      framed(hall.frame.padded(0.03 * hall.frame.width()), hall.pieces(ornament.mobile()))
    }
    :pendant => {
      cord = 110.0
      pendant = Pendant.of(ornament, width: 1000, cord: cord)
      sheet = framed(Bounds { ..pendant.bounds.padded(70), top: 0 }, pendant.pieces)
      above = Place { at: Point(0, -cord) }.within(sheet.places[0])
      Sheet { ..sheet, run_on: placed(pendant.pieces[..1], above) }
    }
    :border => border(ornament, settings)
    :collar => broad_collar(ornament, settings)
    :garlands => garlands(ornament, settings)
  }
}

// The finest line of any plume in any copy, in nanometers. A stamp's loads are all at one scale.
pub fn finest_line(ornament: Ornament, sheet: Sheet) -> Size {
  plume = sheet.stamp.first_where(it => it.part == :plume) else panic("every ornament has a plume")
  smallest = sheet.places.map(place => place.scale).min() else panic("every sheet has a copy")
  nearest(ornament.finest_line() * plume.place.scale * smallest / F64(units_per_mm) * 1e6)
}

// A sheet that shows just what's in the frame.
pub fn framed(
  frame: Bounds,
  stamp: [Piece],
  trim: [Piece] = [],
  places: [Place] = [Place {}],
) -> Sheet {
  scale = F64(sheet_width) / frame.width()
  fit = Place { at: Point(frame.left, frame.top) * -scale, scale }
  Sheet {
    height: nearest(frame.height() * scale),
    trim: placed(trim, fit),
    stamp,
    places: places.map(place => place.within(fit)),
  }
}

// An ornament that hangs from the origin by a cord.
pub data Pendant { pieces: List<Piece>, bounds: Bounds }

pub fn Pendant.of(ornament: Ornament, width: F64, cord: F64) -> Pendant {
  scale = width / ornament.bounds().width()
  pivot = Point(0, cord)
  Pendant {
    pieces: fittings.cord(cord, width / 230)
      + placed(ornament.mobile().pieces, Place { at: pivot, scale }),
    bounds: (ornament.bounds() * scale).moved(pivot),
  }
}

// Its pieces, moved sideways until they reach equally far each way.
pub fn Pendant.centered(self) -> List<Piece> {
  placed(@pieces, Place { at: Point(-@bounds.center().x, 0) })
}

// These hold all of its ink once it's centered, with its cord and some to spare.
pub fn Pendant.centered_bounds(self) -> Bounds {
  Bounds { ..@bounds, top: 0 }.moved(Point(-@bounds.center().x, 0)).padded(0.03 * @bounds.width())
}

// A strip whose two ends join.
fn border(ornament: Ornament, settings: Print) -> Sheet {
  step = sheet_width / (2 * settings.pairs)
  unit = ratio(step, 1000)
  pendant = Pendant.of(ornament, width: F64(step) * settings.breadth(), cord: 170 * unit)
  (top, bottom) = (75 * unit, pendant.bounds.bottom + 120 * unit)

  // The rails run on past both ends, since the pink is printed a little to one side.
  cells = 2 * settings.pairs + 2
  rail = Place { at: Point(-1000, 35) * unit, scale: ratio(step, 8 * fittings.block_pitch) }
  Sheet {
    height: nearest(bottom + 75 * unit),
    trim: placed(block_band(8 * cells) + lotus_fringe(8 * cells), rail)
      + placed(block_band(8 * cells), Place { ..rail, at: Point(rail.at.x, bottom) }),
    stamp: pendant.centered(),
    stamp_bounds: pendant.centered_bounds(),
    places: copies(settings.pairs, step, reach_in_steps * step).map(it => {
      Place {
        at: Point(F64(it.at) + 500 * unit, top),
        is_mirrored: it.is_odd and settings.alternates,
      }
    }),
  }
}

// Flowers and buds that hang under a band of blocks.
fn lotus_fringe(count: Int) -> List<Piece> {
  var pieces = List<Piece>()
  for i in 0..count {
    at = Point(F64(i * fittings.block_pitch + 5), 9.4)
    pieces.append(placed(lotus, Place { at, angle: pi, scale: 1.1 }))
    pieces.push(fill(:pink, disc(at + Point(14, 3.4), 2.4)))
  }

  pieces
}

// A wallpaper that joins on all four sides. Every other row is staggered by half a step.
fn garlands(ornament: Ornament, settings: Print) -> Sheet {
  step = sheet_width / (2 * settings.pairs)
  unit = ratio(step, 1000)
  pendant = Pendant.of(ornament, width: F64(step) * settings.breadth(), cord: 225 * unit)
  row_step = nearest(pendant.bounds.bottom + 40 * unit)
  row_pairs = max(1, nearest(ratio(sheet_width, row_step) * 0.39))
  places = copies(row_pairs, row_step, reach_in_steps * row_step).flat_map(row => {
    offset = Point(if row.is_odd { 500.0 } else { 0.0 }, 36) * unit
    copies(settings.pairs, step, reach_in_steps * step).map(column => Place {
      at: Point(F64(column.at), F64(row.at)) + offset,
      is_mirrored: row.is_odd and settings.alternates,
    })
  })

  stamp = pendant.pieces + placed(swag(), Place { scale: unit })
  stamp_bounds = pendant.bounds.joined(Bounds { right: 1000, bottom: 170 } * unit).padded(40 * unit)
  Sheet { height: 2 * row_pairs * row_step, stamp, stamp_bounds, places }
}

// A rope of flowers from a hook at the origin to the next, which is 1000 to its right.
fn swag() -> List<Piece> {
  sag = 105.0
  var pieces: List<Piece> = [
    line(:violet, 5, "M0,0Q{xy(Point(500, 2 * sag))} 1000,0"),
    line(:pink, 9, "M0,0Q{xy(Point(500, 1.5 * sag))} 1000,0"),
  ]
  for i in 1..20 {
    share = ratio(i, 20)
    at = Point(1000 * share, 4 * sag * share * (1 - share))
    angle = pi + (4 * sag * (1 - 2 * share) / 1000).atan()
    place = Place { at, angle, scale: 2.4 + 3 * (pi * share).sin() }
    pieces.append(
      if i % 2 == 0 {
        placed(lotus, place)
      } else {
        placed([fill(:pink, disc(Point(0, -2), 2.4))], place)
      }
    )
  }

  // Whichever of two neighbors is printed last covers the ends of both ropes.
  pieces + [0.0, 1000].flat_map(x => placed(fittings.boss, Place { at: Point(x, 0), scale: 4.5 }))
}
