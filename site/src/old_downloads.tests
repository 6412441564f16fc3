// Every saved design goes on downloading exactly as it did. Each checksum here was taken from an
// earlier version of the page, so one that stops matching is a fault in the code.
import crc
import test_tabs { BrowserTab }
import ./art/ornament { Ornament }
import ./art/sheet { Sheet }
import ./art/svg_file { Impression }
import ./design/design { Design, Tier }
import ./design/pattern_book { Sample }
import ./support/fake_images { FakeImages }
import ./support/opening { open_print, open_saved, open_settled }
import ./support/reading { caption, second_path }
import ./support/working { click_all, download, enter_width, settle }
import ./svg_image { Images }

fn checksum(file: [u8]) -> u32 { crc.crc32(0, file) }

test "a design in which no beam reaches its stop prints as it did before beams had stops" {
  (design, wanted) = each(
    (
      Design { tiers: [Tier { closeness: 100 }, Tier { answer: :heart, closeness: 100 }] },
      4083596652,
    ),
    (Design { tiers: [Tier { closeness: 0 }, Tier { answer: :twin, closeness: 0 }] }, 1920263817),
    (Sample.fresh.design(), 1198556582),
    (Sample.truth.design(), 415717635),
    (Sample.peacocks.design(), 2799477901),
    (Sample.lace.design(), 2330827967),
  )

  ornament = Ornament.of(design.tiers)
  expect not ornament.rigs().any(rig => rig.is_at_stop())
  sheet = Sheet.of(ornament, design.print)
  expect checksum(Impression { sheet, settings: design.print, edition: :print }.file()) == wanted
}

test "a design from before paper opens on Picture only, whose file is as it was, even after a paper is tried"
    with test_tabs, Images = FakeImages {} {
  tab = open_saved(`{"tiers":[{}],"print":{"layout":"garlands"}}`, each(:local, :unsent))
  tab.click("Print")
  expect tab.attribute("Picture only", "aria-pressed") == "true" and not tab.is_visible("Width")
  before = download(tab)
  expect before.name == "feathers-garlands.svg" and checksum(before.body) == 1198556582
  tab.click("A3")
  enter_width(tab, "600")
  tab.click("Picture only")
  expect download(tab) == before
}

const saved_before_boldness = """
  \{"tiers":[\{"plume":\{"form":"wings","vane":"eyed","feathers":6,"spread":64,"curl":31,"bends":[
  [0,0,0,0,0,0,0],[0,0,0,0,0,0,0],[40,90,120,0,0,0,0],[0,0,0,0,0,0,0],[0,0,0,0,0,0,0],
  [0,0,0,0,0,0,0],[0,0,0,0,0,0,0],[0,0,0,0,0,0,0],[0,0,0,0,-300,0,0]]},"heart":\{"size":40},
  "closeness":55},\{"answer":"plume","plume":\{"form":"spiral","feathers":4}}],
  "print":\{"layout":"border","pairs":1,"grain":20},
  "paper":\{"stock":"letter","is_sideways":true,"width":400}}
  """

test "a design from before Boldness opens at 0, and its pages are as they were"
    with test_tabs, Images = FakeImages {} {
  tab = open_saved(saved_before_boldness, :unsent)
  tab.click("Comb")
  expect tab.value("Spread") == "64" and tab.value("Boldness") == "0"
  tab.click("Beam 2")
  expect tab.value("Feathers") == "4" and tab.value("Boldness") == "0"
  tab.click("Print")
  expect caption(tab) == "400 × 161.3 mm on Letter sideways, 2 pages."
    and tab.value("Width") == "400"
  expect checksum(download(tab).body) == 880211705
  tab.click("Page A2")
  expect checksum(download(tab).body) == 3642070134
}

test "a fresh heart's Weighing is as it was before Boldness"
    with test_tabs, Images = FakeImages {} {
  tab = open_print()
  tab.click("Weighing")
  expect checksum(download(tab).body) == 1141754348
}

test "a new beam's plume is as it was before Boldness, even above a bold one" with test_tabs {
  set_time_limit(2m)
  tab = open_settled()
  click_all(tab, ["Comb", "Maat"])
  tab.type("Boldness", "100")
  click_all(tab, ["Hang", "Hang it from a larger beam"])
  settle()
  expect checksum(second_path(tab)) == 2593073706
}

fn summary_of_download(tab: BrowserTab) -> (Text, Int, u32) {
  tab.click("Print")
  file = download(tab)
  (file.name, file.body.size, checksum(file.body))
}

test "a design with a beam at its stop, and one with a bold plume, download as they did"
    with test_tabs, Images = FakeImages {} {
  set_time_limit(2m)
  tab = open_print()
  click_all(tab, ["Pattern book", "The long procession"])
  expect summary_of_download(tab) == ("feathers-garlands.svg", 697_653, 1832495111)
  click_all(tab, ["Pattern book", "Two peacocks", "Comb"])
  tab.type("Boldness", "50")
  expect summary_of_download(tab) == ("feathers-collar.svg", 314_493, 3245309738)
}
