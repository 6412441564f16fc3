// A picture is a list of pieces. Each ink is printed from the same list, in order.
import ../geometry { Bounds, Place, Point, ratio }
import ../rules/ink { steps_per_mm }
import ../rules/load { Drawing }

pub data Color { red: Int, green: Int, blue: Int }

pub const black = Color { red: 0, green: 0, blue: 0 }
const white = Color { red: 255, green: 255, blue: 255 }

// `slip` is the way that an ink drifts out of register.
pub table Ink | color: Color                             | slip: Point {
  pink        | Color { red: 255, green: 72, blue: 176 } | Point(1, 0.6)
  blue        | Color { red: 56, green: 102, blue: 228 } | Point(0, 0)
}

// There are no tints, since a stencil is either open or closed.
pub type Tone = solid | bare

// What a piece does to each ink. With none, it leaves that ink as it was.
pub table Paint | of_pink: Tone? | of_blue: Tone? {
  pink          | :solid         | none
  blue          | none           | :solid
  violet        | :solid         | :solid
  paper         | :bare          | :bare
  pink_alone    | :solid         | :bare
  blue_alone    | :bare          | :solid
  no_pink       | :bare          | none
}

pub fn Paint.tone(self, ink: Ink) -> Tone? {
  if ink == :pink { @of_pink } else { @of_blue }
}

// The inks are multiplied onto the paper, so white is no ink at all.
pub fn Color.toned(self, tone: Tone) -> Color {
  if tone == :solid { self } else { white }
}

// Only hearts and plumes are weighed.
pub type Part = heart | plume | beam | hand | trim

pub type Piece {
  // SVG path data.
  pub readonly path: Text,
  pub readonly paint: Paint,
  pub readonly place: Place = Place {},
  // With a width, the path is a line. Without one, it's filled.
  pub readonly line_width: F64? = none,
  pub readonly part: Part = :trim,
  // What a heart or a plume weighs.
  pub readonly ink: Int = 0,
  // Where a heart or a plume lies before it's placed.
  bounds: Bounds = Bounds {},
}
  // Hearts are solid pink and plumes are solid blue, and nothing else has any weight.
  claim match @part {
    :heart => @paint == :pink and @line_width is none
    :plume => @paint == :blue and @line_width is none
    else => @ink == 0
  }

fn Piece.is_weighed(self) -> Bool { @part is :heart | :plume }

// A picture in the order that it's printed. Some fittings clear an ink, so the loads go last.
pub type Layers { pub readonly fittings: List<Piece>, pub readonly loads: List<Piece> }
  claim every piece in @fittings {
    piece.ink == 0 and piece.part != :heart and piece.part != :plume
  }
  // From the first load on, no ink is cleared.
  claim every piece in @loads {
    every ink: Ink { piece.paint.tone(ink) != :bare }
  }

pub fn Layers.of(pieces: [Piece]) -> Layers {
  claim result.fittings.size + result.loads.size == pieces.size
  claim ink_in(result.loads) == ink_in(pieces)

  // A heart weighs what its plume does, so the sum alone would let one stand in for the other.
  claim every piece in pieces {
    if piece.part is :heart | :plume {
      any load in result.loads { identical(load, piece) }
    }
  }

  Layers {
    fittings: pieces.filter(piece => not piece.is_weighed()),
    loads: pieces.filter(piece => piece.is_weighed()),
  }
}

pub spec fn ink_in(pieces: [Piece]) -> Int { pieces.sum(piece => piece.ink) }

pub fn fill(paint: Paint, path: Str) -> Piece { Piece { path, paint } }

pub fn line(paint: Paint, width: F64, path: Str) -> Piece {
  Piece { path, paint, line_width: width }
}

// A heart or a plume, in millimeters.
pub fn weighed(part: Part, drawing: Drawing) -> Piece {
  require part is :heart | :plume

  Piece {
    path: drawing.path,
    paint: if part == :heart { :pink } else { :blue },
    place: Place { scale: ratio(1, steps_per_mm) },
    part,
    ink: drawing.ink,
    bounds: drawing.bounds * F64(steps_per_mm),
  }
}

// Where a heart or a plume lies.
pub fn Piece.extent(self) -> Bounds { @place.apply_to(@bounds) }

// Clears the pink that's already printed within `gap` of a piece's edges.
pub fn Piece.moat(self, gap: F64) -> Piece {
  Piece { path: @path, paint: :no_pink, place: @place, line_width: 2 * gap / @place.scale }
}

pub fn Piece.named(self, part: Part) -> Piece {
  require part is :beam | :hand and @part == :trim

  Piece { ..self, part }
}

pub fn placed(pieces: [Piece], place: Place) -> List<Piece> {
  claim ink_in(result) == ink_in(pieces)

  pieces.map(piece => Piece { ..piece, place: piece.place.within(place) })
}

// A point, as it's written in path data.
pub fn xy(point: Point) -> Text { "{point.x.round_to(3)},{point.y.round_to(3)}" }

pub fn polygon(points: [Point]) -> Text { "M{points.map(xy).join(" ")}z" }

pub fn disc(center: Point, radius: F64) -> Text {
  half = "a{xy(Point(radius, radius))} 0 0 1 "
  across = Point(2 * radius.round_to(3), 0)
  "M{xy(center - across / 2)}{half}{xy(across)}{half}{xy(-across)}z"
}

pub fn transform(place: Place) -> Text {
  scale = place.scale.round_to(7)
  across = if place.is_mirrored { -scale } else { scale }
  "translate({xy(place.at)}) rotate({place.angle.to_degrees().round_to(4)}) scale({across},{scale})"
}
