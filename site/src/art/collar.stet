// A broad collar: two rows of ornaments that hang outward from the neck, between bands of beadwork.
import math { pi }
import ../design/print { Print }
import ../geometry { Bounds, Place, Point, nearest, origin, toward }
import ./fittings { boss, lotus }
import ./ornament { Ornament }
import ./picture { Paint, Piece, disc, fill, line, placed, xy }
import ./sheet { Pendant, Sheet, framed }

// The collar reaches this far around the neck, each way from straight down.
const half_sweep = 2.2
const neck_radius = 300.0

// It's strung from the neck outward, and `radius` is how far it has got.
type Collar { radius: F64 = neck_radius, trim: List<Piece> = [], places: List<Place> = [] }

pub fn broad_collar(ornament: Ornament, settings: Print) -> Sheet {
  pendant = Pendant.of(ornament, width: 1000 * settings.breadth(), cord: 90)
  var collar = Collar {}
  collar.add_beadwork()
  collar.add_fringe(44)
  collar.add_thread(:violet, 4)
  collar.add_row(pendant, 2 * settings.pairs + 2, settings.alternates)
  collar.add_beadwork()
  collar.add_row(pendant, 4 * settings.pairs + 2, settings.alternates)
  collar.add_beadwork()
  collar.add_clasp()
  collar.add_fringe(90)
  edge = collar.radius
  frame = Bounds { left: -edge, top: -0.86 * edge, right: edge, bottom: edge }
  sheet =
    framed(frame.padded(0.07 * edge), pendant.centered(), trim: collar.trim, places: collar.places)
  Sheet { ..sheet, stamp_bounds: pendant.centered_bounds() }
}

// The middles of `count` equal shares of the collar's edge, each turned to hang outward.
fn Collar.shares(self, count: Int, scale: F64) -> List<Place> {
  List.filled_by(count, i => {
    angle = half_sweep * (F64(2 * i + 1) / F64(count) - 1)
    Place { at: toward(pi + angle) * @radius, angle, scale }
  })
}

fn Collar.edge_length(self) -> F64 { 2 * half_sweep * @radius }

fn Collar.add_row(edit self, pendant: Pendant, count: Int, alternates: Bool) {
  // An ornament is widest at its pans, which have more room than there is at its hook.
  flare = min(1.5, 1 + 1.4 * half_sweep * pendant.bounds.bottom / 1000 / F64(count))
  scale = flare * @edge_length() / F64(count) / 1000

  // Its hook is off center, so it's raised until the hook meets the curve above.
  hook = (pendant.bounds.center().x * scale / @radius).clamp(-1, 1)
  for i, place in @shares(count, scale) {
    at = place.at * (1 - hook * hook).sqrt()
    @places.push(Place { ..place, at, is_mirrored: alternates and i % 2 == 1 })
  }

  @radius =
    (@radius + pendant.bounds.bottom * scale).hypot(0.36 * pendant.bounds.width() * scale) + 6
}

fn Collar.add_thread(edit self, paint: Paint, width: F64) {
  middle = @radius + width / 2
  end = toward(pi - half_sweep) * middle
  @trim.push(
    line(paint, width, "M{xy(end)}A{xy(Point(middle, middle))} 0 1 1 {xy(end.mirrored())}")
  )
  @radius += width
}

fn Collar.add_beadwork(edit self) {
  @add_thread(:pink, 12)
  @radius += 19
  for i, place in @shares(2 * nearest(@edge_length() / 60) + 1, 1) {
    @trim.push(fill(if i % 2 == 0 { :blue } else { :violet }, disc(place.at, 12)))
  }

  @radius += 19
  @add_thread(:pink, 12)
}

// A row of flowers that are `size` long.
fn Collar.add_fringe(edit self, size: F64) {
  hanging = placed(lotus, Place { angle: pi })
  for place in @shares(nearest(@edge_length() / (1.35 * size)), size / 10) {
    @trim.append(placed(hanging, place))
  }

  @radius += 1.15 * size
}

// A bar closes each end, and cords run from the bars to a boss behind the neck.
fn Collar.add_clasp(edit self) {
  along = toward(pi - half_sweep)
  (inner, outer) = (along * neck_radius, along * @radius)
  middle = inner.mix(outer, 0.5)
  away = -along.turned_right()
  knot = Point(0, -0.86 * @radius)
  bar = "M{xy(inner)}L{xy(outer)}"
  bends = "{xy(middle + away * (0.4 * @radius))} {xy(knot + Point(0.2, 0.02) * @radius)}"
  half = placed(lotus, Place { at: middle, angle: away.angle(), scale: 0.016 * @radius }) + [
    line(:violet, 6, "M{xy(middle)}C{bends} {xy(knot)}"),
    line(:violet, 34, bar),
    line(:pink_alone, 12, bar),
  ]
  counterpoise =
    fittings.cord(30, 1) + placed(lotus, Place { at: Point(0, 30), angle: pi, scale: 2 }) + boss
  @trim.append(half + placed(half, Place { is_mirrored: true }))
  @trim.append(placed(counterpoise, Place { at: knot, scale: 0.007 * @radius }))
}
