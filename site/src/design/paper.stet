// The paper that a print goes on, and how large the picture is there.
import json { Json }
import ../rules/tiling { Extent, Width }

// The sides are in tenths of a millimeter.
pub table Stock | label: Str | short_side: Size | long_side: Size {
  a4            | "A4"       | 2100             | 2970
  a3            | "A3"       | 2970             | 4200
  letter        | "Letter"   | 2159             | 2794
  tabloid       | "Tabloid"  | 2794             | 4318
}

Stock is Json

pub data Paper {
  // With none, the print is the picture only.
  stock: Stock? = none,
  is_sideways: Bool = false,
  // With none, the picture fits one page.
  width: Width? = none,
}

Paper is Json

pub fn Paper.extent(self) -> Extent? {
  stock = try @stock
  if @is_sideways {
    Extent { width: stock.long_side, height: stock.short_side }
  } else {
    Extent { width: stock.short_side, height: stock.long_side }
  }
}

// The page writes a large number with a comma, so one may be typed that way.
pub fn parse_width(text: Str) -> Width? {
  typed = text.trim()
  number = try typed.replace(",", "").parse_digits(10)
  if typed.has(',') and typed != number.with_commas() { return none }
  Width.of(number)
}

test parse_width {
  "50"     => 50
  " 2000 " => 2000
  "1,469"  => 1469
  "49"     => none
  "2001"   => none
  "600.5"  => none
  "60,5"   => none
  "-600"   => none
  ""       => none
}
