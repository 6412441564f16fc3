import test_tabs { BrowserTab, css, in_row, wait }
import ../design/design { Design }
import ../design/heart { Heart }
import ../design/outline { Cut }
import ../support/opening { open_saved, open_settled, open_with }
import ../support/reading { area_of, figures, is_balanced, saved_design }
import ../support/working { click_all, settle }

with test_tabs

fn open_with_beams(added: Int) -> BrowserTab {
  tab = open_settled()
  tab.click("Hang")
  for _ in 0..added { tab.click("Hang it from a larger beam") }
  tab
}

// Each figure in the ledger, as a number of first hearts.
fn in_hearts(tab: BrowserTab) -> List<F64> {
  all = figures(tab)
  all.map(figure => (figure / all[0]).round_to(3))
}

test "a hung pair pulls its beam down until it's answered" {
  tab = open_with_beams(1)
  wait(500ms)
  expect tab.texts(css(".verdict")) == ["Level", "Growing"]
  settle()
  expect tab.texts(css(".verdict")) == ["Level", "Level"] and in_hearts(tab) == [1.0, 1, 2, 2]
}

test "piercing the first heart settles every beam above it" {
  tab = open_with_beams(3)
  expect not tab.is_visible("Hang it from a larger beam")
  tab.click(in_row("Beam 2", "Twin"))
  tab.click(in_row("Beam 3", "Heart"))
  solid = figures(tab)[0]
  tab.click("Pierce")
  tab.click("Beam 1")
  tab.click("Net")
  settle()
  expect figures(tab)[0] < 0.7 * solid and in_hearts(tab) == [1.0, 1, 2, 2, 4, 4, 8, 8]
  expect tab.texts(css(".side:last-child small")) == ["Plume", "Twin", "Heart", "Plume"]
  expect tab.count(css("[data-part=heart]")) == 3 and tab.count(css("[data-part=plume]")) == 3
}

test "an answering heart keeps its weight when it's pierced, and has no size to set" {
  tab = open_with_beams(1)
  tab.click(in_row("Beam 2", "Heart"))
  settle()
  before = figures(tab)
  tab.click("Pierce")
  tab.click("Net")
  expect figures(tab) == before
  tab.click("Shape")
  expect not tab.is_visible("Size")
  tab.click("Beam 1")
  expect tab.is_visible("Size")
}

test "when the selected beam is taken down, the tools go back to the first" {
  tab = open_with_beams(1)
  tab.click(in_row("Beam 2", "Heart"))
  tab.click("Take down the top beam")
  plump = area_of(tab, "heart")
  tab.click("Shape")
  tab.click("Slender")
  settle()
  expect area_of(tab, "heart") < plump and is_balanced(tab)
}

test "the comb takes the plume that it's put to, even a twin's" {
  set_time_limit(120s)
  tab = open_with_beams(1)
  (answer, x, beam) =
    each(("Plume", 150.0, "Beam 2"), ("Plume", -50.0, "Beam 1"), ("Twin", 60.0, ""))
  tab.click(in_row("Beam 2", answer))
  settle()
  tab.click("Comb")
  tab.point_at(css("#stage"), x, 130)
  tab.pointer_down()
  tab.point_at(css("#stage"), x + 10, 140)
  tab.pointer_up()
  expect tab.is_enabled("Shake it out")
  expect answer == "Twin" or tab.attribute(beam, "aria-pressed") == "true"
}

test "the left side of a twin is the right side of the plume that it mirrors" {
  tab = open_with_beams(1)
  tab.click(in_row("Beam 2", "Twin"))
  settle()
  tab.click("Comb")
  tab.click("Mirror")
  tab.point_at(css("#stage"), 25, 140)
  tab.pointer_down()
  tab.point_at(css("#stage"), 25, 150)
  tab.pointer_up()
  bends = saved_design(tab).tiers[0].plume.bends
  expect bends[8][0] > 0 and bends[0].all(bend => bend == 0)
}

test "each beam has its own closeness" {
  tab = open_with_beams(1)
  tab.type(in_row("Beam 2", "Closeness"), "90")
  expect saved_design(tab).tiers.map(tier => tier.closeness) == [30, 90]
}

test "a click on the scales leaves the same heart on the bench" {
  tab = open_with_beams(1)
  tab.click(in_row("Beam 2", "Heart"))
  tab.click("Shape")
  tab.click(css("#stage"))
  tab.click("Slender")
  expect saved_design(tab).tiers.map(it => it.heart.outline == Cut.slender.outline())
    == [false, true]
}

data Pick { is_heart: Bool, is_first: Bool }

test "the tools edit the heart and the plume that were last picked" (picks: [Pick; 3]) {
  set_time_limit(5m)
  small = Tier { heart: Heart { size: 0 } }
  tab = open_with(Design { tiers: [small, Tier { answer: :heart }, Tier {}] })
  var heart_beam = 0, plume_beam = 0
  for pick in picks {
    beam = if pick.is_first { 0 } else if pick.is_heart { 1 } else { 2 }
    if pick.is_heart { heart_beam = beam } else { plume_beam = beam }
    tab.click(if pick.is_heart { "Shape" } else { "Comb" })
    tab.click("Beam {beam + 1}")
  }

  click_all(tab, ["Pierce", "Star", "Comb", "Falcon"])
  for i, tier in saved_design(tab).tiers {
    expect (tier.heart.motif == :star) == (i == heart_beam)
    expect (tier.plume.vane == :pointed) == (i == plume_beam)
  }
}

const at_stop = "As close as they’ll go."

// What each beam says under its Closeness.
fn beam_statuses(tab: BrowserTab) -> List<Text> { tab.texts(css(".beam [role=status]")) }

fn set_every_closeness(tab: BrowserTab, closeness: Str) {
  for beam in 1..=tab.count(css(".beam")) {
    tab.type(in_row("Beam {beam}", "Closeness"), closeness)
  }
}

fn expect_four_pairs_at_their_stops(tab: BrowserTab) {
  settle()
  expect beam_statuses(tab) == ["", at_stop, at_stop]
  for beam in 1..=3 { expect tab.value(in_row("Beam {beam}", "Closeness")) == "50" }
  expect figures(tab) == [1688.61, 1688.61, 3377.22, 3377.22, 6754.44, 6754.44]
  expect tab.texts(css(".verdict")) == ["Level", "Level", "Level"]
  expect tab.count(css("[data-part=heart]")) == 4 and tab.count(css("[data-part=plume]")) == 4
}

test "a beam that's held longer than its Closeness asks says so, and no weight changes" {
  tab = open_with_beams(2)
  for beam in ["Beam 2", "Beam 3"] { tab.click(in_row(beam, "Twin")) }
  set_every_closeness(tab, "50")
  expect_four_pairs_at_their_stops(tab)
}

test "a crowded design that an older version saved keeps its settings, and hangs at its stops" {
  twin = `{"answer":"twin","closeness":50}`
  tab = open_saved(`{"tiers":[{"closeness":50},` + "{twin},{twin}]}", each(:local, :unsent))
  tab.click("Hang")
  expect_four_pairs_at_their_stops(tab)
}

test "the Closeness that was chosen takes effect again once there's room" {
  tab = open_with_beams(1)
  tab.click(in_row("Beam 2", "Twin"))
  set_every_closeness(tab, "100")
  expect beam_statuses(tab) == ["", at_stop]
  tab.click(in_row("Beam 2", "Heart"))
  expect beam_statuses(tab) == ["", ""] and tab.value(in_row("Beam 2", "Closeness")) == "100"
  tab.click("Undo")
  expect beam_statuses(tab) == ["", at_stop]
  set_every_closeness(tab, "0")
  expect beam_statuses(tab) == ["", ""]
}
