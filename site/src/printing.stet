// The print as it falls on its paper, and which sheet and page of it are chosen. Those two choices
// are no part of the design, so they aren't saved and can't be undone.
import ./art/picture { Ink }
import ./art/sheet { Sheet }
import ./art/svg_file { Edition, Impression }
import ./rules/tiling { Cell, Job, Page, Tiling }
import ./scene
import ./studio

pub live settings = studio.design.print
pub live paper = studio.design.paper
pub live ornament = scene.weighing.ornament
pub live sheet = Sheet.of(@ornament, @settings)

pub table Inks | label: Str   | alone: Ink? {
  both         | "Both inks"  | none
  pink         | "Pink sheet" | :pink
  blue         | "Blue sheet" | :blue
}

pub var inks = Inks.both
pub var is_stencil = false

pub fn choose_inks(choice: Inks) { @inks = choice }
pub fn set_stencil(is_on: Bool) { @is_stencil = is_on }

pub live edition: Edition = match @inks.alone {
  none => :print
  some(ink) => if @is_stencil { :stencil(ink) } else { :separation(ink) }
}

// These two are none on Picture only.
pub live tiling: Tiling? =
  @paper.extent().map(extent => Job { shape: @sheet.extent(), paper: extent }.tiled(@paper.width))

pub live page: Page? = @tiling?.page(if @is_chosen_gone { Cell {} } else { @chosen })

// All of the chosen sheet, before it's cut into pages.
pub live uncut = Impression { sheet: @sheet, settings: @settings, edition: @edition }

// What's on the screen, which is also what's downloaded.
pub live shown = @uncut.on(@page)

var chosen = Cell {}
live is_chosen_gone = @chosen != Cell {} and @tiling?.page(@chosen) is none

pub fn choose_page(cell: Cell) { @chosen = cell }

// The scales hear of a design a moment after it changes, and until then the sheet is half of each.
task return_to_first_page {
  run while @is_chosen_gone and @ornament.tiers == studio.design.tiers

  @chosen = Cell {}
}
