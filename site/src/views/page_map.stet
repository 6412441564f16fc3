import ../art/svg_file { Impression }
import ../design/print { Print }
import ../geometry { nearest, ratio }
import ../printing
import ../rules/tiling { Cell, Tiling }
import ../svg_image { SvgImage }
import ./keys { arrow_of }

// Any more names than this would bury the picture.
const most_names = 12

// The whole picture, with a button over each of its tiles.
pub view PageMap(tiling: Tiling, shown: Cell) {
  // It's too small to show grain or slip, so their sliders needn't redraw it.
  live source = Impression {
    sheet: printing.sheet,
    settings: Print { grain: 0, slip: 0 },
    edition: :print,
  }

  fn press(event: KeyEvent) {
    arrow = arrow_of(event) else return
    event.prevent_default()
    row = Size.of(shown.row + nearest(arrow.y)) else return
    column = Size.of(shown.column + nearest(arrow.x)) else return
    next = tiling.page(Cell { row, column }) else return
    printing.choose_page(next.cell)
    Window.focus("page-{next.cell.name()}")
  }

  <div
    class="map"
    class.crowded={tiling.pages().size > most_names}
    role="group"
    aria-label="Pages"
    style.--shape={ratio(tiling.picture().width, tiling.picture().height)}
    style.--columns={tiling.columns.size}
    style.--rows={tiling.rows.size}
    on.keydown={press(event)}
  >
    <SvgImage id="map" source={@source} description=""/>
    for page in tiling.pages() key page.cell.name() {
      <button
        id="page-{page.cell.name()}"
        aria-label="Page {page.cell.name()}"
        aria-pressed={page.cell == shown}
        tabindex={if page.cell == shown { 0 } else { -1 }}
        on.click={printing.choose_page(page.cell)}
      >
        <span>{page.cell.name()}</span>
      </button>
    }
  </div>
}
