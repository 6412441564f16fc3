// Where the copies of a repeat go along one side of a sheet, so that sheets join without a seam.

// Odd copies may be mirrored or staggered, so copies come in pairs.
pub data Repeat { at: Int, is_odd: Bool }

// The sheet is `2 * pairs * step` long, and a copy's ink lies within `reach` of where it's put.
pub fn copies(pairs: Size, step: Size, reach: Size) -> List<Repeat> {
  require step > 0
  spec length = 2 * pairs * step

  // Copies are evenly spaced, and alternate.
  claim every i in 1..result.size {
    result[i].at == result[i - 1].at + step and result[i].is_odd != result[i - 1].is_odd
  }

  // One more copy at either end would put no ink on the sheet.
  claim result.size > 0 and result[0].at - step + reach <= 0
  claim result[result.size - 1].at + step - reach >= length

  // So what runs off one edge comes back at the other, where there's a copy that matches it.
  claim every i in 2 * pairs..result.size {
    result[i].at == result[i - 2 * pairs].at + length
      and result[i].is_odd == result[i - 2 * pairs].is_odd
  }

  extra = reach / step
  List.filled_by(2 * (pairs + extra) + 1, i => Repeat {
    at: (i - extra) * step,
    is_odd: (i + extra) % 2 == 1,
  })
}

expect copies(1, 100, 60).map(it => (it.at, it.is_odd)) == [(0, false), (100, true), (200, false)]
expect copies(1, 100, 101).map(it => it.at) == [-100, 0, 100, 200, 300]
