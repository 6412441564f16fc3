// Whether a print's finest line is wide enough for a press. A line is given in nanometers, as it is
// on Picture only.
import ./tiling { Job, Width, least_width, most_pages, most_width }

// In millimeters.
pub const picture_only_width = 420

const nm_per_hundredth = 10_000
const least_hundredths = 20

// The line in hundredths of a millimeter, rounded down, when the picture is this many wide.
pub fn hundredths_at(line: Size, width: Size) -> Int {
  claim result * 10_000 * 420 <= line * width < (result + 1) * 10_000 * 420

  line * width / (picture_only_width * nm_per_hundredth)
}

pub fn is_too_fine(line: Size, width: Size) -> Bool {
  claim result == (line * width < 200_000 * 420)

  hundredths_at(line, width) < least_hundredths
}

spec fn would_do(line: Size, job: Job, width: Size) -> Bool {
  not is_too_fine(line, width) and job.page_count(width) <= 48
}

// The least Width that ends the warning, unless the limits rule that out.
pub fn least_width_for(line: Size, job: Job) -> Width? {
  claim if result is some(width) { would_do(line, job, width) }
  claim every narrower in 50..(result else 2001) { not would_do(line, job, narrower) }

  for width in least_width..=most_width {
    if not is_too_fine(line, width) and job.page_count(width) <= most_pages { return width }
  }

  none
}
