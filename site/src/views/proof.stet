// The print as it stands on the easel, with its map and its caption.
import extra/zoomable { Zoomable }
import ../art/sheet { sheet_width }
import ../design/print { Layout }
import ../geometry { ratio }
import ../printing
import ../rules/tiling { most_pages, units_per_mm }
import ../svg_image { SvgImage }
import ./fine_line { FineLine }
import ./page_map { PageMap }

pub view Proof() {
  on_page = if printing.page is some(page) { ", page {page.cell.name()}" } else { "" }

  <Zoomable
    label="The print"
    fills={true}
    key={(printing.settings.layout, printing.paper.extent())}
  >
    <SvgImage
      id="proof"
      source={printing.shown}
      description="{printing.settings.layout.label}: {printing.inks.label}{on_page}"
    />
  </Zoomable>
  if printing.tiling is some(tiling) and printing.page is some(page) {
    <PageMap tiling={tiling} shown={page.cell}/>
  }
  <footer>
    <p class="caption">{caption()}</p>
    <p class="notice" role="status">
      if printing.tiling is some(tiling)
          and printing.paper.width is some(typed)
          and tiling.width < typed {
        "Held at {tiling.width.with_commas()} mm, since any wider would need more than {most_pages} pages."
      }
    </p>
    <FineLine/>
  </footer>
}

fn caption() -> Text {
  (some(tiling), some(stock)) = (printing.tiling, printing.paper.stock)
    else return "{whole_mm(sheet_width)} × {whole_mm(printing.sheet.height)} mm. {about(printing.settings.layout)}"

  size = "{exact_mm(tiling.picture().width)} × {exact_mm(tiling.picture().height)} mm"
  way = if printing.paper.is_sideways { "sideways" } else { "upright" }
  "{size} on {stock.label} {way}, {tiling.pages().size.with_noun("page", "pages")}."
}

fn exact_mm(units: Int) -> Text {
  (whole, tenths) = (units / units_per_mm, units % units_per_mm)
  whole.with_commas() + (if tenths == 0 { "" } else { ".{tenths}" })
}

fn whole_mm(units: Int) -> Text { ratio(units, units_per_mm).to_fixed(0) }

table about(layout: Layout) -> Str {
  :weighing => "Anubis at his scales."
  :pendant  => "The ornament by itself."
  :border   => "Strips join end to end."
  :collar   => "A broad collar, strung in two rows."
  :garlands => "Sheets join on all four sides."
}
