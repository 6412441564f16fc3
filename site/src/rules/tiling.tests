import ../design/paper { Paper, Stock }

// The heights of a fresh heart's sheets, which are 4200 wide.
const weighing = 2962
const garlands = 3816
const border = 1059

// A sheet of this height, on this paper.
pub fn tiled(height: Size, stock: Stock, is_sideways: Bool, typed: Width?) -> Tiling {
  paper = Paper { stock, is_sideways }.extent() else panic("there's a stock")
  Job { shape: Extent { width: 4200, height }, paper }.tiled(typed)
}

// The picture's width and height, and the numbers of columns and rows.
fn sizes(height: Size, stock: Stock, is_sideways: Bool, typed: Width?) -> (Int, Int, Int, Int) {
  tiling = tiled(height, stock, is_sideways, typed)
  (tiling.picture().width, tiling.picture().height, tiling.columns.size, tiling.rows.size)
}

test sizes {
  weighing, :a3, true, none  => (3780, 2666, 1, 1)
  weighing, :a4, false, none => (1800, 1269, 1, 1)
  garlands, :a3, true, none  => (2930, 2662, 1, 1)
  garlands, :a3, true, 468   => (4680, 4252, 2, 2)
  garlands, :a3, true, 600   => (6000, 5451, 2, 3)
  border, :a4, true, 801     => (8010, 2020, 3, 2)
  border, :a4, true, 802     => (8020, 2022, 4, 2)
  garlands, :a4, false, 1469 => (14690, 13347, 9, 5)
  garlands, :a4, false, 1470 => (14690, 13347, 9, 5)
  garlands, :a4, false, 2000 => (14690, 13347, 9, 5)
  garlands, :a3, false, 2000 => (20000, 18171, 8, 5)
}

test "a lone tile is in the middle of its page" {
  tiling = tiled(weighing, :a3, true, none)
  expect tiling.columns == [Span { from: 0, size: 3780, inset: 210 }]
  expect tiling.rows == [Span { from: 0, size: 2666, inset: 152 }]
}

test "pages are named by row and column, and come in reading order" {
  pages = tiled(garlands, :a3, true, 600).pages()
  expect pages.map(it => it.cell.name()) == ["A1", "A2", "B1", "B2", "C1", "C2"]
  expect pages.all(it => it.across.size == 3000 and it.down.size == 1817)
  expect pages.map(it => (it.across.from, it.down.from))[..3] == [(0, 0), (3000, 0), (0, 1817)]
  expect [25, 26, 47].map(row => Cell { row, column: 11 }.name()) == ["Z12", "AA12", "AV12"]
}

type Height = Int where 200 <= it <= 100_000

// The fewest columns and rows that fit a page's room, which is its paper less 15 mm on every side.
// It works in millimeters and by counting, so that it shares nothing with tiling.stet.
fn plain_grid(height: Height, paper: Extent, width: Int) -> (Int, Int) {
  tall = (F64(width * height) / 420).round() / 10
  var columns = 1, rows = 1
  while F64(width) / F64(columns) > F64(paper.width) / 10 - 30 + 1e-9 { columns += 1 }
  while tall / F64(rows) > F64(paper.height) / 10 - 30 + 1e-9 { rows += 1 }

  (columns, rows)
}

test "any picture is sized and cut as a plain count has it" (
  height: Height,
  stock: Stock,
  is_sideways: Bool,
  typed: Width?,
) {
  tiling = tiled(height, stock, is_sideways, typed)
  var widest = 0
  for width in 1..=(typed else 2000) {
    (columns, rows) = plain_grid(height, tiling.job.paper, width)
    if columns * rows <= (if typed is none { 1 } else { 48 }) { widest = width }
  }

  expect tiling.width == widest
  expect (tiling.columns.size, tiling.rows.size) == plain_grid(height, tiling.job.paper, widest)
  expect Set.of(tiling.pages().map(it => it.cell.name())).size == tiling.job.page_count(widest)
}
