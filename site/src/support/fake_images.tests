import ../svg_image { Images }

// Stands in for the drawing of the print, which would send a test to Chromium.
pub data FakeImages {}

pub FakeImages is Images {
  fn wait_until_drawn(self, _id: Text) -> Images.wait_until_drawn { :done }
}
