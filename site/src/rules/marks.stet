// Where a page's marks go, in tenths of a millimeter from its corner. They're the same for each
// ink.
import ./tiling { Page, margin }

// Ink runs this far past every cut.
pub const bleed = 30

// A crop mark lies between these distances from the tile, and a cross is about halfway.
const nearest_mark = 35
const furthest_mark = 95
const to_cross = 65
const cross_arm = 25
pub const half_stroke = 1

pub data Box { left: Int, top: Int, right: Int, bottom: Int }

pub fn Box.width(self) -> Int { @right - @left }
pub fn Box.height(self) -> Int { @bottom - @top }

fn Box.padded(self, by: Int) -> Box {
  Box { left: @left - by, top: @top - by, right: @right + by, bottom: @bottom + by }
}

spec fn keeps_off_the_edge(box: Box, page: Page) -> Bool {
  50 <= box.left <= box.right <= page.paper.width - 50
    and 50 <= box.top <= box.bottom <= page.paper.height - 50
}

spec fn is_outside_the_bleed(box: Box, page: Page) -> Bool {
  box.right <= page.across.inset - 30
    or box.bottom <= page.down.inset - 30
    or box.left >= page.across.inset + page.across.size + 30
    or box.top >= page.down.inset + page.down.size + 30
}

spec fn is_along_a_cut(box: Box, page: Page) -> Bool {
  (x, y) = (box.left + 1 - page.across.inset, box.top + 1 - page.down.inset)
  (box.right - box.left == 2 and (x == 0 or x == page.across.size))
    or (box.bottom - box.top == 2 and (y == 0 or y == page.down.size))
}

pub fn tile_of(page: Page) -> Box {
  (left, top) = (page.across.inset, page.down.inset)
  Box { left, top, right: left + page.across.size, bottom: top + page.down.size }
}

// All of the page that the picture may cover.
pub fn inked_part(page: Page) -> Box {
  claim keeps_off_the_edge(result, page)
  claim result.left == page.across.inset - 30
    and result.right - result.left == page.across.size + 60
  claim result.top == page.down.inset - 30 and result.bottom - result.top == page.down.size + 60

  tile_of(page).padded(bleed)
}

// Each cut is marked at both its ends.
pub fn crop_marks(page: Page) -> List<Box> {
  claim result.size == 8
  claim every mark in result {
    keeps_off_the_edge(mark, page) and is_outside_the_bleed(mark, page)
  }

  claim every mark in result { is_along_a_cut(mark, page) }

  tile = tile_of(page)
  (near, far) = (tile.padded(nearest_mark), tile.padded(furthest_mark))
  var marks = List<Box>()
  for x in [tile.left, tile.right] {
    (left, right) = (x - half_stroke, x + half_stroke)
    marks.push(Box { left, right, top: far.top, bottom: near.top })
    marks.push(Box { left, right, top: near.bottom, bottom: far.bottom })
  }

  for y in [tile.top, tile.bottom] {
    (top, bottom) = (y - half_stroke, y + half_stroke)
    marks.push(Box { top, bottom, left: far.left, right: near.left })
    marks.push(Box { top, bottom, left: near.right, right: far.right })
  }

  marks
}

// The square that each registration cross fills.
pub fn crosses(page: Page) -> List<Box> {
  claim result.size == 4
  claim every mark in result {
    keeps_off_the_edge(mark, page) and is_outside_the_bleed(mark, page)
  }

  // A thin strip has no room for a cross between its crop marks, so that goes beyond them.
  tile = tile_of(page)
  is_thin = tile.height() < 4 * cross_arm and tile.left >= margin + to_cross
  aside = if is_thin { 2 * to_cross } else { to_cross }
  (x, y) = (tile.left + tile.width() / 2, tile.top + tile.height() / 2)
  [
    cross_at(x, tile.top - to_cross),
    cross_at(tile.right + aside, y),
    cross_at(x, tile.bottom + to_cross),
    cross_at(tile.left - aside, y),
  ]
}

fn cross_at(x: Int, y: Int) -> Box {
  Box { left: x, top: y, right: x, bottom: y }.padded(cross_arm)
}
