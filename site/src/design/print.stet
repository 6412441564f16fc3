// How the ornament is laid out and printed.
import json { Json }
import ./percent { Percent }

pub table Layout | label: Str | is_repeated: Bool {
  weighing       | "Weighing" | false
  pendant        | "Pendant"  | false
  border         | "Border"   | true
  garlands       | "Garlands" | true
}

Layout is Json

pub const most_pairs = 5
pub type Pairs = Int where 1 <= it <= most_pairs

pub data Print {
  layout: Layout = :garlands,
  pairs: Pairs = 2,
  // Whether every other repeat is a mirror image.
  alternates: Bool = true,
  grain: Percent = 70,
  // How far out of register the inks are.
  slip: Percent = 30,
}

Print is Json
