// How the ornament is laid out and printed.
import json { Json }
import ./percent { Percent, between }

pub table Layout | label: Str | is_repeated: Bool {
  weighing       | "Weighing" | false
  pendant        | "Pendant"  | false
  border         | "Border"   | true
  collar         | "Collar"   | true
  garlands       | "Garlands" | true
}

Layout is Json

pub const most_pairs = 5
pub type Pairs = Int where 1 <= it <= most_pairs

pub data Print {
  layout: Layout = :garlands,
  pairs: Pairs = 2,
  overlap: Percent = 30,
  // Whether every other repeat is a mirror image.
  alternates: Bool = true,
  grain: Percent = 70,
  // How far out of register the inks are.
  slip: Percent = 30,
}

Print is Json

// How wide an ornament is, where 1 is the distance from it to the next.
pub fn Print.breadth(self) -> F64 { between(0.8, 1.35, @overlap) }
