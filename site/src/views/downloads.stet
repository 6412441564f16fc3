// Downloads what's on the screen, as SVG or PNG.
import icons { Icon }
import widgets/toasts
import ../art/png_file { with_resolution }
import ../printing
import ../rules/tiling { Extent, units_per_mm }
import ../svg_image

live sheet_name = "feathers-{printing.settings.layout.name}" + match printing.edition {
  :print => ""
  :separation(ink) => "-{ink.name}"
  :stencil(ink) => "-{ink.name}-stencil"
}

live file_name =
  @sheet_name + (if printing.page is some(page) { "-{page.cell.name()}" } else { "" })

pub view DownloadButtons() {
  <div class="row downloads">
    <button class="primary" on.click={download_svg()}>
      <Icon name={icons.download}/>"Download SVG"
    </button>
    <button
      aria-busy={download_png.running}
      on.click={download_png(
        "{@file_name}.png",
        printing.shown.file(),
        printing.page?.paper else printing.sheet.extent(),
      )}
    >
      <Icon name={icons.download}/>"Download PNG"
    </button>
  </div>
}

fn download_svg() {
  Files.download(Files.from_bytes("{@file_name}.svg", "image/svg+xml", printing.shown.file()))
}

// It has a pixel for each of the sheet's units. By the time that its turn comes, another sheet may
// be showing.
action download_png(name: Text, svg: Text, size: Extent) {
  queue if running

  png = await svg_image.png_of(svg, size.width, size.height) catch _ {
    toasts.show("This browser couldn’t make the PNG. The SVG has the same picture.", kind: :error)
    return
  }

  Files.download(Files.from_bytes(name, "image/png", with_resolution(png, 1000 * units_per_mm)))
}
