// The print as it falls on its paper.
import ./art/sheet { Sheet }
import ./rules/tiling { Cell, Job, Page, Tiling }
import ./scene
import ./studio

pub live settings = studio.design.print
pub live paper = studio.design.paper
pub live ornament = scene.weighing.ornament
pub live sheet = Sheet.of(@ornament, @settings)

// These two are none on Picture only.
pub live tiling: Tiling? =
  @paper.extent().map(extent => Job { shape: @sheet.extent(), paper: extent }.tiled(@paper.width))

pub live page: Page? = @tiling?.page(if @is_chosen_gone { Cell {} } else { @chosen })

var chosen = Cell {}
live is_chosen_gone = @chosen != Cell {} and @tiling?.page(@chosen) is none

pub fn choose(cell: Cell) { @chosen = cell }

// The scales hear of a design a moment after it changes, and until then the sheet is half of each.
task return_to_first_page {
  run while @is_chosen_gone and @ornament.tiers == studio.design.tiers

  @chosen = Cell {}
}
