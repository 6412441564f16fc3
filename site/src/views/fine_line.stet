import ../art/sheet { finest_line }
import ../geometry { ratio }
import ../printing
import ../rules/fineness { hundredths_at, is_too_fine, least_width_for, picture_only_width }
import ../studio

// Says whether the barbs will print, and what to do if they may not.
pub view FineLine() {
  live line = finest_line(printing.ornament, printing.sheet)
  live width = printing.tiling?.width else picture_only_width
  live is_warned = is_too_fine(@line, @width)
  live offer = if @is_warned and printing.tiling is some(tiling) {
    least_width_for(@line, tiling.job)
  } else {
    none
  }

  <div class="fine-line" tabindex="-1">
    <p class="line">"Finest line: {ratio(hundredths_at(@line, @width), 100).to_fixed(2)} mm."</p>
    <p class="notice" role="status">
      if @is_warned { "Under 0.2 mm, barbs may not print." }
      if @is_warned and printing.tiling is not none and @offer is none {
        " Try fewer repeats or beams."
      }
      if @is_warned and printing.ornament.can_be_bolder() { " More Boldness may help." }
    </p>
    if @offer is some(wider) {
      <button class="small" on.click={studio.change(it => it.paper.width = wider)}>
        "Widen to {wider.with_commas()} mm"
      </button>
    }
  </div>
}
