// Reads figures and drawings back from the page.
import json
import test_tabs { BrowserTab, css }
import ../design/design { Design }
import ../helpers { area_of_path, number }

pub fn path_of(tab: BrowserTab, part: Str) -> Text {
  tab.attribute(css("[data-part={part}]"), "d") else panic("a path has data")
}

pub const second_plume = "[data-part=plume] ~ [data-part=plume]"

pub fn second_path(tab: BrowserTab) -> Text {
  tab.attribute(css(second_plume), "d") else panic("a path has data")
}

pub fn area_of(tab: BrowserTab, part: Str) -> F64 { area_of_path(path_of(tab, part)) }

// In degrees, and negative when the heart's end is down.
pub fn beam_angle(tab: BrowserTab) -> F64 {
  transform = tab.attribute(css("[data-ink=blue] [data-part=beam]"), "transform") else ""
  number((transform.cut_text("rotate(").1 else "").cut(')').0)
}

pub fn figures(tab: BrowserTab) -> List<F64> {
  tab.texts(css(".ledger b")).map(text => number(text.replace(",", "").replace(" mm²", "")))
}

// Whether a lone beam is level, with equal ink drawn on it, and the ledger agrees.
pub fn is_balanced(tab: BrowserTab) -> Bool {
  area = area_of(tab, "heart")
  area == area_of(tab, "plume")
    and beam_angle(tab) == 0
    and tab.texts(css(".verdict")) == ["Level"]
    and figures(tab).count(figure => (figure - area).abs() < 0.01) == 2
}

pub fn saved_design(tab: BrowserTab) -> Design {
  json.try_decode<Design>(tab.stored(:unsent, "design") else "") else panic("no design is saved")
}

pub fn caption(tab: BrowserTab) -> Text { tab.texts(css(".caption"))[0] }

// What's said under the caption.
pub fn notices(tab: BrowserTab) -> List<Text> {
  tab.texts(css(".easel .notice")).filter(it => it != "")
}
