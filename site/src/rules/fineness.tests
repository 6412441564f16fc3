import ./tiling { Extent }

test "a line is rounded down, and 0.2 mm itself is wide enough" {
  expect hundredths_at(199_999, 420) == 19 and is_too_fine(199_999, 420)
  expect hundredths_at(100_000, 840) == 20 and not is_too_fine(100_000, 840)
}

// On A4 upright, where a fresh heart's garlands are held at 1,469 mm.
fn offer(line: Size, height: Size) -> Width? {
  least_width_for(line, Job {
    shape: Extent { width: 4200, height },
    paper: Extent { width: 2100, height: 2970 },
  })
}

test offer {
  100_000, 3816   => 840
  99_999, 3816    => 841
  57_182, 3816    => 1469
  57_181, 3816    => none
  42_000, 1059    => 2000
  41_999, 1059    => none
  9_000_000, 3816 => 50
  0, 3816         => none
}
