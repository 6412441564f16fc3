// The print as it falls on its paper.
import ./art/sheet { Sheet }
import ./rules/tiling { Cell, Job, Page, Tiling }
import ./scene
import ./studio

pub live settings = studio.design.print
pub live paper = studio.design.paper
pub live sheet = Sheet.of(scene.weighing.ornament, @settings)

// These two are none on Picture only.
pub live tiling: Tiling? =
  @paper.extent().map(extent => Job { shape: @sheet.extent(), paper: extent }.tiled(@paper.width))

pub live page: Page? = @tiling?.page(Cell {})
