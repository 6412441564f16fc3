// A picture is a list of pieces. Each ink is printed from the same list, in order.
import ../geometry { Place, Point }

pub data Color { red: Int, green: Int, blue: Int }

pub const black = Color { red: 0, green: 0, blue: 0 }

// `slip` is the way that an ink drifts out of register.
pub table Ink | color: Color                             | slip: Point {
  pink        | Color { red: 255, green: 72, blue: 176 } | Point(1, 0.6)
  blue        | Color { red: 56, green: 102, blue: 228 } | Point(0, 0)
}

// How much of each ink a piece lays down, in percent. With none it leaves that ink as it was, and
// with 0 it clears it.
pub table Paint | of_pink: Int? | of_blue: Int? {
  pink          | 100           | none
  blue          | none          | 100
  violet        | 100           | 100
  blush         | 24            | none
  paper         | 0             | 0
  pink_alone    | 100           | 0
  blue_alone    | 0             | 100
}

pub fn Paint.tone(self, ink: Ink) -> Int? {
  if ink == :pink { @of_pink } else { @of_blue }
}

// The inks are multiplied onto the paper, so white is no ink at all.
pub fn Color.thinned(self, tone: Int) -> Color {
  Color { red: thin(@red, tone), green: thin(@green, tone), blue: thin(@blue, tone) }
}

fn thin(channel: Int, tone: Int) -> Int { 255 - (255 - channel) * tone / 100 }

// Only hearts and plumes are weighed.
pub type Part = heart | plume | beam | hand | trim

pub data Piece {
  // SVG path data.
  path: Text,
  paint: Paint,
  place: Place = Place {},
  // With a width, the path is a line. Without one, it's filled.
  line_width: F64? = none,
  part: Part = :trim,
  // What a heart or a plume weighs.
  ink: Int = 0,
}

pub spec fn ink_in(pieces: [Piece]) -> Int { pieces.sum(piece => piece.ink) }

pub fn fill(paint: Paint, path: Str) -> Piece { Piece { path, paint } }

pub fn line(paint: Paint, width: F64, path: Str) -> Piece {
  Piece { path, paint, line_width: width }
}

pub fn placed(pieces: [Piece], place: Place) -> List<Piece> {
  claim ink_in(result) == ink_in(pieces)

  pieces.map(piece => Piece { ..piece, place: piece.place.within(place) })
}

// A point, as it's written in path data.
pub fn xy(point: Point) -> Text { "{point.x.round_to(3)},{point.y.round_to(3)}" }

pub fn polygon(points: [Point]) -> Text { "M{points.map(xy).join(" ")}z" }

pub fn disc(center: Point, radius: F64) -> Text {
  half = "a{xy(Point(radius, radius))} 0 0 1 "
  across = Point(2 * radius.round_to(3), 0)
  "M{xy(center - across / 2)}{half}{xy(across)}{half}{xy(-across)}z"
}

pub fn transform(place: Place) -> Text {
  scale = place.scale.round_to(7)
  across = if place.is_mirrored { -scale } else { scale }
  "translate({xy(place.at)}) rotate({place.angle.to_degrees().round_to(4)}) scale({across},{scale})"
}
