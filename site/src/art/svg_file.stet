// Writes a sheet as an SVG file. The page shows this same file, so the export matches the screen.
import markup
import ../design/percent { between }
import ../design/print { Print }
import ../geometry { Place, Point, nearest, ratio }
import ../rules/tiling { units_per_mm }
import ./grain { flecks, grain_tile }
import ./picture { Ink, Layers, Piece, transform }
import ./sheet { Sheet, sheet_width }

// A stencil is an ink's sheet in plain black, for a press that will add its own grain and slip.
pub type Edition = print | separation(Ink) | stencil(Ink)

const paper = "#fdf8ec"
const grain_tiles_across = 4

pub fn svg_file(sheet: Sheet, settings: Print, edition: Edition) -> Text {
  clean = Print { ..settings, grain: 0, slip: 0 }
  plates: List<Html> = match edition {
    :print => Ink.all.map(ink => plate(sheet, settings, ink, ink.color))
    :separation(ink) => [plate(sheet, settings, ink, ink.color)]
    :stencil(ink) => [plate(sheet, clean, ink, picture.black)]
  }

  (width, height) = (sheet_width, sheet.height)
  ground = if edition == :print { paper } else { "white" }
  file: Html = """
    <svg xmlns="http://www.w3.org/2000/svg"
      width="{ratio(width, units_per_mm)}mm" height="{ratio(height, units_per_mm)}mm"
      viewBox="0 0 {width} {height}" preserveAspectRatio="none">
    <title>A Heart’s Worth of Feathers</title>
    <defs>{grain_pattern(height)}</defs>
    <rect width="{width}" height="{height}" fill="{ground}"/>
    {plates}
    </svg>
    """
  file.xml()
}

// A whole number of tiles covers the sheet, so even the grain joins from one sheet to the next.
fn grain_pattern(height: Int) -> Html {
  tile_width = ratio(sheet_width, grain_tiles_across)
  tile_height = ratio(height, max(1, nearest(F64(height) / tile_width)))
  dots: List<Html> = flecks.map(it => "<path d='{it.path}' stroke-width='{it.width}'/>")
  """
    <pattern id="grain" width="{tile_width}" height="{tile_height}" patternUnits="userSpaceOnUse"
      viewBox="0 0 {grain_tile} {grain_tile}" preserveAspectRatio="none">
    <g stroke="white" stroke-linecap="round">{dots}</g>
    </pattern>
    """
}

// How far out of register an ink is printed.
pub fn slip_of(ink: Ink, settings: Print) -> Point { ink.slip * between(0, 10, settings.slip) }

// One ink's layer, which is multiplied onto the paper.
fn plate(sheet: Sheet, settings: Print, ink: Ink, color: picture.Color) -> Html {
  slip = Place { at: slip_of(ink, settings) }
  stamp = Layers.of(sheet.stamp)
  """
    <g id="{ink.name}" style="mix-blend-mode:multiply" transform="{transform(slip)}"
      stroke-linecap="round" stroke-linejoin="round">
    {stamped(2 * Int(ink), paths(stamp.fittings, ink, color), sheet.places)}
    {paths(sheet.trim, ink, color)}
    {stamped(2 * Int(ink) + 1, paths(stamp.loads, ink, color), sheet.places)}
    <rect x="-20" y="-20" width="{sheet_width + 40}" height="{sheet.height + 40}"
      fill="url(#grain)" fill-opacity="{between(0, 1, settings.grain)}"/>
    </g>
    """
}

fn stamped(id: Int, drawing: List<Html>, places: [Place]) -> Html {
  copies: List<Html> = places.map(it => "<use href='#stamp-{id}' transform='{transform(it)}'/>")
  "<defs><g id='stamp-{id}'>{drawing}</g></defs>{copies}"
}

fn paths(pieces: [Piece], ink: Ink, color: picture.Color) -> List<Html> {
  pieces.filter_map(piece => path(piece, color.toned(try piece.paint.tone(ink))))
}

fn path(piece: Piece, color: picture.Color) -> Html {
  (shape, place) = (piece.path, transform(piece.place))
  rgb = "rgb({color.red},{color.green},{color.blue})"
  width = piece.line_width else return "<path d='{shape}' transform='{place}' fill='{rgb}'/>"
  "<path d='{shape}' transform='{place}' fill='none' stroke='{rgb}' stroke-width='{width}'/>"
}
