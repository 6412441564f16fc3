import ../design/paper { Stock }
import ./tiling { Width, tiled }

fn middle(box: Box) -> (Int, Int) { ((box.left + box.right) / 2, (box.top + box.bottom) / 2) }

test "crop marks lie along the cuts, and there's a cross on each side" {
  // The tile runs from 210 to 3990 across, and from 152 to 2818 down.
  page = tiled(2962, :a3, true, none).pages()[0]
  expect crop_marks(page).map(middle)[..4] == [(210, 87), (210, 2883), (3990, 87), (3990, 2883)]
  expect crop_marks(page).map(middle)[4..] == [(145, 152), (4055, 152), (145, 2818), (4055, 2818)]
  expect crosses(page).map(middle) == [(2100, 87), (4055, 1485), (2100, 2883), (145, 1485)]
}

type Height = Int where 200 <= it <= 12_000

test "no mark runs into another, even on the thinnest strip" (
  height: Height,
  stock: Stock,
  is_sideways: Bool,
  typed: Width?,
) {
  for page in [height, 200].flat_map(it => tiled(it, stock, is_sideways, typed).pages()) {
    marks = crop_marks(page) + crosses(page)
    for i, a in marks {
      expect marks[..i].all(
        b => a.right < b.left or b.right < a.left or a.bottom < b.top or b.bottom < a.top
      )
    }
  }
}
