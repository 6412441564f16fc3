import icons { Icon }
import extra/zoomable { Zoomable }
import widgets/toasts
import ../svg_image { SvgImage }
import ../art/picture { Ink }
import ../art/png_file { with_resolution }
import ../art/sheet { sheet_width }
import ../art/svg_file { Edition, Impression }
import ../design/print { Layout, most_pairs }
import ../geometry { ratio }
import ../printing
import ../rules/tiling { Extent, most_pages, units_per_mm }
import ../studio
import ./controls { Choices, Emblem, Slider }
import ./fine_line { FineLine }
import ./page_map { PageMap }
import ./paper_panel { PaperPanel }
import ./printout { PrintAllButton }

table Inks | label: Str   | alone: Ink? {
  both     | "Both inks"  | none
  pink     | "Pink sheet" | :pink
  blue     | "Blue sheet" | :blue
}

var inks = Inks.both
var is_stencil = false

live settings = printing.settings

pub live edition: Edition = match @inks.alone {
  none => :print
  some(ink) => if @is_stencil { :stencil(ink) } else { :separation(ink) }
}

live sheet_name = "feathers-{@settings.layout.name}" + match @edition {
  :print => ""
  :separation(ink) => "-{ink.name}"
  :stencil(ink) => "-{ink.name}-stencil"
}

live file_name =
  @sheet_name + (if printing.page is some(page) { "-{page.cell.name()}" } else { "" })

// What's on the screen, which is also what's downloaded.
live source = Impression {
  sheet: printing.sheet,
  settings: @settings,
  edition: @edition,
  page: printing.page,
}

pub view Proof() {
  on_page = if printing.page is some(page) { ", page {page.cell.name()}" } else { "" }

  <Zoomable label="The print" fills={true} key={(@settings.layout, printing.paper.extent())}>
    <SvgImage
      id="proof"
      source={@source}
      description="{@settings.layout.label}: {@inks.label}{on_page}"
    />
  </Zoomable>
  if printing.tiling is some(tiling) and printing.page is some(page) {
    <PageMap tiling={tiling} shown={page.cell}/>
  }
  <footer>
    <p class="caption">{caption()}</p>
    <p class="notice" role="status">
      if printing.tiling is some(tiling)
          and printing.paper.width is some(typed)
          and tiling.width < typed {
        "Held at {tiling.width.with_commas()} mm, since any wider would need more than {most_pages} pages."
      }
    </p>
    <FineLine/>
  </footer>
}

fn caption() -> Text {
  (some(tiling), some(stock)) = (printing.tiling, printing.paper.stock)
    else return "{whole_mm(sheet_width)} × {whole_mm(printing.sheet.height)} mm. {about(@settings.layout)}"

  size = "{exact_mm(tiling.picture().width)} × {exact_mm(tiling.picture().height)} mm"
  way = if printing.paper.is_sideways { "sideways" } else { "upright" }
  "{size} on {stock.label} {way}, {tiling.pages().size.with_noun("page", "pages")}."
}

fn exact_mm(units: Int) -> Text {
  (whole, tenths) = (units / units_per_mm, units % units_per_mm)
  whole.with_commas() + (if tenths == 0 { "" } else { ".{tenths}" })
}

fn whole_mm(units: Int) -> Text { ratio(units, units_per_mm).to_fixed(0) }

table about(layout: Layout) -> Str {
  :weighing => "Anubis at his scales."
  :pendant  => "The ornament by itself."
  :border   => "Strips join end to end."
  :collar   => "A broad collar, strung in two rows."
  :garlands => "Sheets join on all four sides."
}

table sign_of(layout: Layout) -> Str {
  :weighing => "M0,-.9V.9M-.4,.9H.4M-.7,-.6l-.35,1h.7L-.7,-.6H.7l-.35,1h.7L.7,-.6"
  :pendant  => "M0,-1V-.2M-.6,-.2l-.35,1h.7L-.6,-.2H.6l-.35,1h.7L.6,-.2"
  :border   => "M-1.1,-.5H1.1M-1.1,.55H1.1M-.7,-.5l-.2,.7h.4zM0,-.5l-.2,.7h.4zM.7,-.5l-.2,.7h.4z"
  :collar   => "M-.8,-.7A1,1 0 1 0 .8,-.7L.28,-.3A.35,.35 0 1 1 -.28,-.3zM-.54,-.5A.67,.67 0 1 0 .54,-.5"
  :garlands => "M-1,-.9q.5,.7 1,0q.5,.7 1,0M0,-.9v.6M-1,.35q.3,0 .5,-.35q.5,.7 1,0q.2,.35 .5,.35M-.5,0v.8M.5,0v.8"
}

pub view PrintPanel() {
  <p>"Repeat your ornament across the paper. You’ll download the very sheet that you see."</p>
  <Choices
    label="Layout"
    items={Layout.all}
    chosen={@settings.layout}
    on.choose={studio.preview(it => it.print.layout = value)}
  >
    view face(layout) {
      <Emblem class="quills" path={sign_of(layout)}/>
      {layout.label}
    }
  </Choices>
  if @settings.layout.is_repeated {
    <Slider
      label="Repeats"
      setting={@settings.pairs}
      least={1}
      most={most_pairs}
      on.slide={studio.preview(it => it.print.pairs = value)}
    />
    <Slider
      label="Overlap"
      setting={@settings.overlap}
      on.slide={studio.preview(it => it.print.overlap = value)}
    />
    <label>
      <input
        type="checkbox"
        role="switch"
        checked={@settings.alternates}
        on.change={studio.change(it => it.print.alternates = checked)}
      />
      "Face alternate ways"
    </label>
  }
  if @edition is not :stencil(_) {
    <Slider
      label="Grain"
      setting={@settings.grain}
      on.slide={studio.preview(it => it.print.grain = value)}
    />
    <Slider
      label="Off register"
      setting={@settings.slip}
      on.slide={studio.preview(it => it.print.slip = value)}
    />
  }
  <PaperPanel/>
  <Export/>
}

view Export() {
  <Choices label="Sheet" items={Inks.all} chosen={@inks} on.choose={@inks = value}>
    view face(choice) {
      <span class="swatch {choice.name}"></span>
      {choice.label}
    }
  </Choices>
  if @inks != :both {
    <label>
      <input type="checkbox" role="switch" checked={edit @is_stencil}/>
      "Plain black, to make a stencil"
    </label>
  }
  <div class="row downloads">
    <button class="primary" on.click={download_svg()}>
      <Icon name={icons.download}/>"Download SVG"
    </button>
    <button
      aria-busy={download_png.running}
      on.click={download_png(
        "{@file_name}.png",
        @source.file(),
        printing.page?.paper else printing.sheet.extent(),
      )}
    >
      <Icon name={icons.download}/>"Download PNG"
    </button>
  </div>
  if printing.tiling is not none { <PrintAllButton/> }
}

fn download_svg() {
  Files.download(Files.from_bytes("{@file_name}.svg", "image/svg+xml", @source.file()))
}

// It has a pixel for each of the sheet's units. By the time that its turn comes, another sheet may
// be showing.
action download_png(name: Text, svg: Text, size: Extent) {
  queue if running

  png = await svg_image.png_of(svg, size.width, size.height) catch _ {
    toasts.show("This browser couldn’t make the PNG. The SVG has the same picture.", kind: :error)
    return
  }

  Files.download(Files.from_bytes(name, "image/png", with_resolution(png, 1000 * units_per_mm)))
}
