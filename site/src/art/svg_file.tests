import ../design/design { Tier }
import ../design/print { Layout }
import ../rules/tiling { Job, Width }
import ./ornament { Ornament }
import ./tracing { bounds_of, silhouette }

const a3_sideways = Extent { width: 4200, height: 2970 }

fn pages_of(sheet: Sheet, typed: Width?) -> List<Page> {
  Job { shape: sheet.extent(), paper: a3_sideways }.tiled(typed).pages()
}

fn marks_in(file: Str, ink: Ink) -> Text {
  (file.cut_text("<g id=\"{ink.name}-marks\"").1 else panic("the ink has no marks")).cut_text(
    "<text"
  ).0
}

test "a page is its paper's size, and places its own tile of the picture" {
  sheet = Sheet.of(Ornament.of([Tier {}]), Print {})
  file = page_file(sheet, Print {}, :print, pages_of(sheet, 600)[5])
  expect file.contains(`width="420mm" height="297mm"`) and file.contains(`viewBox="0 0 4200 2970"`)

  // C2 begins 300 mm across and 363.4 mm down, and lies 60 mm and 57.6 mm into its page.
  expect file.contains("translate(-2400,-3058) scale({6000.0 / 4200},{5451.0 / 3816})")
  expect file.contains(`x='570' y='546' width='3060' height='1877'`)
  for name in [">C2<", ">Pink<", ">Blue<"] { expect file.contains(name) }
}

test "both inks have the same marks, whatever the grain and the slip, and a stencil's are black" (
  settings: Print,
  typed: Width?,
) {
  set_time_limit(5m)
  sheet = Sheet.of(Ornament.of([Tier {}]), settings)
  page = pages_of(sheet, typed).last() else panic("there's a page")
  black = marks_in(page_file(sheet, Print {}, :stencil(:blue), page), :blue)
  expect black.contains("rgb(0,0,0)")
  for ink in Ink.all {
    for edition in [Edition.print, :separation(ink), :stencil(ink)] {
      expect marks_in(page_file(sheet, settings, edition, page), ink)
        == black.replace("rgb(0,0,0)", rgb(edition.color(ink)))
    }
  }
}

test "a pendant's cord runs on through the bleed, even at the least Width" {
  sheet = Sheet.of(Ornament.of([Tier {}]), Print { layout: :pendant })
  (cord, run_on) = (
    bounds_of(silhouette(sheet.stamp[..1]).map(it => sheet.places[0].apply(it))),
    bounds_of(silhouette(sheet.run_on)),
  )
  expect run_on.left.is_near(cord.left, 1e-6) and run_on.right.is_near(cord.right, 1e-6)
  expect run_on.bottom > 0 and run_on.top < -4200.0 * 3 / 50
}
