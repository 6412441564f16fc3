// Scales a picture, and cuts it into tiles that each fit a page. A Width is in millimeters, and
// every other length is in tenths of one, so each cut falls between two of a PNG's pixels.

pub const units_per_mm = 10
pub const margin = 15 * units_per_mm
pub const most_pages = 48

pub const least_width = 50
pub const most_width = 2000
pub type Width = Int where least_width <= it <= most_width

pub data Extent { width: Size, height: Size }

// One column of tiles, or one row. It begins `from` so far into the picture, and `inset` from the
// edge of its page.
pub data Span { from: Int, size: Int, inset: Int }

// It leaves 15 mm before it, and at least as much after.
pub spec fn is_in_room(span: Span, paper: Int) -> Bool {
  span.size > 0 and span.inset >= 150 and 2 * span.inset + span.size <= paper
}

fn fewest_spans(length: Size, paper: Size) -> Size { length.ceil_div(paper - 2 * margin) }

// Cuts one side of the picture, for pages that are `paper` long on that side.
pub fn spans(length: Size, paper: Size) -> List<Span> {
  require length > 0 and paper > 2 * margin
  claim result.size == fewest_spans(length, paper)

  // Laid edge to edge, they make the whole length, with nothing lost or doubled.
  claim result[0].from == 0
  claim every i in 1..result.size { result[i].from == result[i - 1].from + result[i - 1].size }
  claim result[result.size - 1].from + result[result.size - 1].size == length

  // Each fits the room, and one fewer couldn't.
  claim every span in result { is_in_room(span, paper) }
  claim (result.size - 1) * (paper - 300) < length

  // They're equal, and centered, to within 0.1 mm.
  claim every span in result {
    every other in result { span.size - other.size <= 1 }
  }

  claim every span in result { 0 <= paper - span.size - 2 * span.inset <= 1 }

  count = fewest_spans(length, paper)
  (least, spare) = (length / count, length % count)
  List.filled_by(count, i => {
    size = if i < spare { least + 1 } else { least }
    Span { from: i * least + min(i, spare), size, inset: (paper - size) / 2 }
  })
}

// A picture that has the proportions of `shape`, on pages of this paper.
pub data Job { shape: Extent, paper: Extent }
  where shape.width > 0 and paper.width > 2 * margin and paper.height > 2 * margin

pub fn Job.picture(self, width: Size) -> Extent {
  // The height keeps its proportion, to the nearest 0.1 mm.
  claim result.width == 10 * width
  claim -@shape.width
    < 2 * (result.height * @shape.width - result.width * @shape.height)
    <= @shape.width

  across = width * units_per_mm
  Extent { width: across, height: (2 * across * @shape.height + @shape.width) / (2 * @shape.width) }
}

pub fn Job.page_count(self, width: Size) -> Int {
  picture = @picture(width)
  fewest_spans(picture.width, @paper.width) * fewest_spans(picture.height, @paper.height)
}

// The most millimeters, up to `wanted`, that need no more than this many pages.
fn Job.widest(self, pages: Size, wanted: Size) -> Size {
  claim result <= wanted and @page_count(result) <= pages
  claim every wider in result + 1..=wanted { @page_count(wider) > pages }

  var width = wanted
  while @page_count(width) > pages { width -= 1 }

  width
}

pub type Tiling {
  pub readonly job: Job,
  // The Width that has taken effect.
  pub readonly width: Size,
  pub readonly columns: List<Span>,
  pub readonly rows: List<Span>,
}
  claim every column in @columns { is_in_room(column, @job.paper.width) }
  claim every row in @rows { is_in_room(row, @job.paper.height) }

// With no typed Width, the picture fits one page.
pub fn Job.tiled(self, typed: Width?) -> Tiling {
  claim result.job == self
  claim result.columns == spans(@picture(result.width).width, @paper.width)
  claim result.rows == spans(@picture(result.width).height, @paper.height)

  // It's the typed Width if that needs 48 pages at most, and otherwise the widest that does.
  spec allowed = if typed is none { 1 } else { 48 }
  spec wanted = typed else 2000
  claim result.columns.size * result.rows.size <= allowed and result.width <= wanted
  claim every wider in result.width + 1..=wanted { @page_count(wider) > allowed }

  // So a Width that fineness.stet offers is never held.
  claim if typed is some(width) and @page_count(width) <= 48 { result.width == width }

  width = @widest(if typed is none { 1 } else { most_pages }, typed else most_width)
  picture = @picture(width)
  (columns, rows) = (spans(picture.width, @paper.width), spans(picture.height, @paper.height))
  Tiling { job: self, width, columns, rows }
}

pub fn Tiling.picture(self) -> Extent { @job.picture(@width) }

pub data Cell { row: Size = 0, column: Size = 0 }

// Rows are lettered as a spreadsheet's columns are, so AA would follow Z.
fn letters(row: Size) -> Text {
  last = "{Char(u8(Int('A') + row % 26))}"
  if row < 26 { last } else { letters(row / 26 - 1) + last }
}

pub fn Cell.name(self) -> Text { "{letters(@row)}{@column + 1}" }

pub type Page {
  pub readonly cell: Cell,
  pub readonly paper: Extent,
  pub readonly picture: Extent,
  pub readonly across: Span,
  pub readonly down: Span,
}
  claim is_in_room(@across, @paper.width) and is_in_room(@down, @paper.height)

pub fn Tiling.page(self, cell: Cell) -> Page? {
  claim (result is not none) == (cell.row < @rows.size and cell.column < @columns.size)
  claim if result is some(page) {
    page.cell == cell and page.across == @columns[cell.column] and page.down == @rows[cell.row]
  }

  (across, down) = (try @columns.get(cell.column), try @rows.get(cell.row))
  Page { cell, paper: @job.paper, picture: @picture(), across, down }
}

// Every page, in reading order.
pub fn Tiling.pages(self) -> List<Page> {
  claim result.size == @rows.size * @columns.size
  claim every i in 0..result.size {
    result[i].cell.row * @columns.size + result[i].cell.column == i
  }

  claim every page in result { @page(page.cell) == page }

  List.filled_by(@rows.size * @columns.size, i => {
    cell = Cell { row: i / @columns.size, column: i % @columns.size }
    @page(cell) else panic("the cell is in the tiling")
  })
}
