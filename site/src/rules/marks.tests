import ../design/paper { Paper, Stock }
import ./tiling { Extent, Job, Width }

fn pages_of(height: Size, stock: Stock, is_sideways: Bool, typed: Width?) -> List<Page> {
  paper = Paper { stock, is_sideways }.extent() else panic("there's a stock")
  Job { shape: Extent { width: 4200, height }, paper }.tiled(typed).pages()
}

fn middle(box: Box) -> (Int, Int) { ((box.left + box.right) / 2, (box.top + box.bottom) / 2) }

test "crop marks lie along the cuts, and there's a cross on each side" {
  // The tile runs from 210 to 3990 across, and from 152 to 2818 down.
  page = pages_of(2962, :a3, true, none)[0]
  expect crop_marks(page).map(middle)[..4] == [(210, 87), (210, 2883), (3990, 87), (3990, 2883)]
  expect crop_marks(page).map(middle)[4..] == [(145, 152), (4055, 152), (145, 2818), (4055, 2818)]
  expect crosses(page).map(middle) == [(2100, 87), (4055, 1485), (2100, 2883), (145, 1485)]
}

type Height = Int where 200 <= it <= 12_000

test "no mark runs into another, even on the thinnest strip" (
  height: Height,
  stock: Stock,
  is_sideways: Bool,
  typed: Width?,
) {
  for page in pages_of(height, stock, is_sideways, typed)
      + pages_of(200, stock, is_sideways, typed) {
    marks = crop_marks(page) + crosses(page)
    for i, a in marks {
      expect marks[..i].all(
        b => a.right < b.left or b.right < a.left or a.bottom < b.top or b.bottom < a.top
      )
    }
  }
}
