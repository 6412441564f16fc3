// The grain on a page. A browser prints a pattern as a coarse bitmap, and a PDF viewer widens thin
// strokes, so here each fleck is a filled disc. They're laid in blocks, to keep a printout small.
import markup
import ../geometry { Bounds, Point, nearest }
import ./grain { flecks, grain_tile }

const blocks_across = 4
const block_size = grain_tile / blocks_across

fn block_at(row: Int, column: Int) -> Int {
  row.floor_mod(blocks_across) * blocks_across + column.floor_mod(blocks_across)
}

// These go in the file's <defs>.
pub fn grain_blocks() -> Html {
  var paths = List.filled(blocks_across * blocks_across, Text(""))
  for scatter in flecks {
    disc = disc_around_pen(F64(scatter.width) / 2)
    for (x, y) in scatter.spots() {
      paths[block_at(y / block_size, x / block_size)].add("M{x},{y}{disc}")
    }
  }

  blocks: List<Html> = List.filled_by(paths.size, i => "<path id='grain-{i}' d='{paths[i]}'/>")
  "{blocks}"
}

// Four curves make a circle. Eighths are exact in binary, which keeps a PDF's numbers short.
fn disc_around_pen(radius: F64) -> Text {
  pull = (0.55 * radius * 8).round() / 8
  rest = radius - pull
  "m-{radius},0c0,-{pull} {rest},-{radius} {radius},-{radius}s{radius},{rest} {radius},{radius}"
    + "s-{rest},{radius} -{radius},{radius}s-{radius},-{rest} -{radius},-{radius}z"
}

// Covers the area just as a pattern whose tiles are this size would.
pub fn laid_grain(tile: Point, area: Bounds, opacity: F64) -> Html {
  (block, scale) = (tile / F64(blocks_across), tile / F64(grain_tile))
  var laid = List<Html>()
  for row in nearest((area.top / block.y).floor())..nearest((area.bottom / block.y).ceil()) {
    for column in nearest((area.left / block.x).floor())..nearest((area.right / block.x).ceil()) {
      (x, y) =
        (column.floor_div(blocks_across) * grain_tile, row.floor_div(blocks_across) * grain_tile)
      laid.push("<use href='#grain-{block_at(row, column)}' x='{x}' y='{y}'/>")
    }
  }

  "<g transform='scale({scale.x},{scale.y})' fill='white' opacity='{opacity}'>{laid}</g>"
}
