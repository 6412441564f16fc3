// Writes a sheet as an SVG file. The page shows this same file, so the export matches the screen.
import markup
import ../design/percent { between }
import ../design/print { Print }
import ../geometry { Bounds, Place, Point, nearest, ratio }
import ../rules/marks { inked_part }
import ../rules/tiling { Extent, Page, units_per_mm }
import ./grain { flecks, grain_tile }
import ./page_grain { grain_blocks, laid_grain }
import ./page_marks { marks_of, rect }
import ./picture { Ink, Layers, Piece, transform }
import ./sheet { Sheet, sheet_width }

// A stencil is an ink's sheet in plain black, for a press that will add its own grain and slip.
pub type Edition = print | separation(Ink) | stencil(Ink)

const paper = "#fdf8ec"
const grain_tiles_across = 4
const beyond_any_slip = 20.0

fn Edition.inks(self) -> List<Ink> {
  match self {
    :print => Ink.all
    :separation(ink) | :stencil(ink) => [ink]
  }
}

fn Edition.color(self, ink: Ink) -> picture.Color {
  if self is :stencil(_) { picture.black } else { ink.color }
}

fn Edition.ground(self) -> Str {
  if self == :print { paper } else { "white" }
}

fn Edition.adjusted(self, settings: Print) -> Print {
  if self is :stencil(_) { Print { ..settings, grain: 0, slip: 0 } } else { settings }
}

// All that goes into a file, which is slow to write. With no page, it's the picture only.
pub data Impression { sheet: Sheet, settings: Print, edition: Edition, page: Page? = none }

pub fn Impression.on(self, page: Page?) -> Impression { Impression { ..self, page } }

// The screen, the downloads and the printed pages all get their files from here.
pub fn Impression.file(self) -> Text {
  match @page {
    some(page) => page_file(@sheet, @settings, @edition, page)
    none => svg_file(@sheet, @settings, @edition)
  }
}

// The picture only.
fn svg_file(sheet: Sheet, settings: Print, edition: Edition) -> Text {
  adjusted = edition.adjusted(settings)
  layers: List<Html> = edition.inks().map(ink => """
    <g id="{ink.name}" style="mix-blend-mode:multiply" transform="{slipped(ink, adjusted)}"
      stroke-linecap="round" stroke-linejoin="round">
    {plate(sheet, ink, edition.color(ink))}
    <rect x="-20" y="-20" width="{sheet_width + 40}" height="{sheet.height + 40}"
      fill="url(#grain)" fill-opacity="{between(0, 1, adjusted.grain)}"/>
    </g>
    """)

  file(sheet.extent(), grain_pattern(grain_tile_of(sheet)), edition.ground(), layers)
}

// One tile of the picture on its page, with its bleed and its marks.
fn page_file(sheet: Sheet, settings: Print, edition: Edition, page: Page) -> Text {
  // The two scales differ a little, since the picture's height was rounded.
  scale = Point(ratio(page.picture.width, sheet_width), ratio(page.picture.height, sheet.height))
  (left, top) = (page.across.inset - page.across.from, page.down.inset - page.down.from)
  inked = inked_part(page)
  shown = Bounds {
    left: F64(inked.left - left) / scale.x,
    top: F64(inked.top - top) / scale.y,
    right: F64(inked.right - left) / scale.x,
    bottom: F64(inked.bottom - top) / scale.y,
  }.padded(beyond_any_slip)

  part = sheet.part(shown)
  ground: Html = """
    <clipPath id="bleed">{rect(inked)}</clipPath>
    <g fill="{edition.ground()}">{rect(inked)}</g>
    """

  adjusted = edition.adjusted(settings)
  nothing: Html = ""
  (blocks, grain) = if adjusted.grain == 0 {
    (nothing, nothing)
  } else {
    (grain_blocks(), laid_grain(grain_tile_of(sheet), shown, between(0, 1, adjusted.grain)))
  }

  // The slip is inside the clip, so both inks stop at the same line.
  layers: List<Html> = edition.inks().map(ink => """
    <g id="{ink.name}" style="mix-blend-mode:multiply">
    <g clip-path="url(#bleed)" stroke-linecap="round" stroke-linejoin="round">
    <g transform="translate({left},{top}) scale({scale.x},{scale.y}) {slipped(ink, adjusted)}">
    {plate(part, ink, edition.color(ink))}
    {grain}
    </g></g>
    {marks_of(page, ink, rgb(edition.color(ink)))}
    </g>
    """)

  file(page.paper, blocks, "white", [ground] + layers)
}

// Each ink is a layer that's multiplied onto the ground.
fn file(size: Extent, grain: Html, ground: Str, layers: List<Html>) -> Text {
  (width, height) = (size.width, size.height)
  svg: Html = """
    <svg xmlns="http://www.w3.org/2000/svg"
      width="{ratio(width, units_per_mm)}mm" height="{ratio(height, units_per_mm)}mm"
      viewBox="0 0 {width} {height}" preserveAspectRatio="none">
    <title>A Heart’s Worth of Feathers</title>
    <defs>{grain}</defs>
    <rect width="{width}" height="{height}" fill="{ground}"/>
    {layers}
    </svg>
    """
  svg.xml()
}

// A whole number of tiles covers the sheet, so even the grain joins from one sheet to the next.
fn grain_tile_of(sheet: Sheet) -> Point {
  width = ratio(sheet_width, grain_tiles_across)
  Point(width, ratio(sheet.height, max(1, nearest(F64(sheet.height) / width))))
}

fn grain_pattern(tile: Point) -> Html {
  dots: List<Html> = flecks.map(it => "<path d='{it.path}' stroke-width='{it.width}'/>")
  """
    <pattern id="grain" width="{tile.x}" height="{tile.y}" patternUnits="userSpaceOnUse"
      viewBox="0 0 {grain_tile} {grain_tile}" preserveAspectRatio="none">
    <g stroke="white" stroke-linecap="round">{dots}</g>
    </pattern>
    """
}

// How far out of register an ink is printed.
pub fn slip_of(ink: Ink, settings: Print) -> Point { ink.slip * between(0, 10, settings.slip) }

fn slipped(ink: Ink, settings: Print) -> Text { transform(Place { at: slip_of(ink, settings) }) }

// What one ink prints, before its grain and its slip.
fn plate(sheet: Sheet, ink: Ink, color: picture.Color) -> Html {
  stamp = Layers.of(sheet.stamp)
  """
    {stamped(2 * Int(ink), paths(stamp.fittings, ink, color), sheet.places)}
    {paths(sheet.trim, ink, color)}
    {stamped(2 * Int(ink) + 1, paths(stamp.loads, ink, color), sheet.places)}
    """
}

fn stamped(id: Int, drawing: List<Html>, places: [Place]) -> Html {
  copies: List<Html> = places.map(it => "<use href='#stamp-{id}' transform='{transform(it)}'/>")
  "<defs><g id='stamp-{id}'>{drawing}</g></defs>{copies}"
}

fn paths(pieces: [Piece], ink: Ink, color: picture.Color) -> List<Html> {
  pieces.filter_map(piece => path(piece, color.toned(try piece.paint.tone(ink))))
}

fn path(piece: Piece, color: picture.Color) -> Html {
  (shape, place) = (piece.path, transform(piece.place))
  paint = rgb(color)
  width = piece.line_width else return "<path d='{shape}' transform='{place}' fill='{paint}'/>"
  "<path d='{shape}' transform='{place}' fill='none' stroke='{paint}' stroke-width='{width}'/>"
}

fn rgb(color: picture.Color) -> Text { "rgb({color.red},{color.green},{color.blue})" }
