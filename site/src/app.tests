import test_tabs { BrowserTab, css, open_blank_tab, open_tab, wait }
import ./design/design { Design, Tier, most_beams }
import ./design/heart { Heart }
import ./design/pattern_book { Sample }
import ./support/opening { open_settled, open_with }
import ./support/reading { area_of, beam_angle, figures, is_balanced }
import ./support/working { settle }

with test_tabs

test "the heart is printed in pink alone, and the plume in blue" {
  tab = open_tab("/")
  expect tab.count(css("[data-part=heart], [data-part=plume]")) == 2
  expect tab.count(css("[data-ink=pink] [data-part=heart], [data-ink=blue] [data-part=plume]")) == 2
}

test "no fitting on the scales is drawn after a heart or a plume" {
  tab = open_tab("/")
  expect tab.count(
    css("[data-part=beam] ~ [data-part=heart], [data-part=beam] ~ [data-part=plume]")
  ) == 2
  expect tab.count(css("[data-part=heart] ~ path, [data-part=plume] ~ path")) == 0
}

test "the heart's pan drops, and the plume grows until the beam is level" {
  tab = open_tab("/")
  expect area_of(tab, "plume") == 0 and figures(tab) == [0.0, 0.0]
  wait(1500ms)
  expect beam_angle(tab) < -4 and tab.is_visible("Growing")
  expect 0 < area_of(tab, "plume") < area_of(tab, "heart")
  expect (figures(tab)[0] - area_of(tab, "heart")).abs() < 0.01
  expect (figures(tab)[1] - area_of(tab, "plume")).abs() < 0.01
  settle()
  expect is_balanced(tab)
}

test "lifting the heart empties the scales, and setting it down fills them again" {
  tab = open_settled()
  tab.click("Lift the heart")
  wait(700ms)
  expect beam_angle(tab) > 0 and tab.is_visible("Drawing in")
  settle()
  expect area_of(tab, "plume") == 0 and beam_angle(tab) == 0
  tab.click("Set the heart on the scales")
  settle()
  expect is_balanced(tab)
}

test "the page is level four seconds after an edit, whatever that interrupts" {
  tab = open_settled()
  tab.click("Lift the heart")
  wait(1s)
  tab.set_frame_rate(10)
  tab.click("Set the heart on the scales")
  wait(each(0ms, 300ms, 2s, 5s))
  tab.click("Broad")
  wait(4s)
  expect is_balanced(tab)
}

test "with reduced motion, the scales settle at once" {
  tab = open_blank_tab()
  tab.set_reduced_motion(true)
  tab.visit("/")
  wait(700ms)
  expect is_balanced(tab)
}

test "every step fits a phone" {
  set_time_limit(120s)
  tab = open_settled()
  tab.resize(360, 740)
  for step in ["Shape", "Pierce", "Comb", "Hang", "Print"] {
    tab.click(step)
    expect not tab.overflows_horizontally(css("html, [role=tabpanel], .choices button"))
  }
}

// What keeps the scales or their figures from being seen, in a window of this size.
fn faults_at(tab: BrowserTab, width: Int, height: Int) -> List<Text> {
  tab.resize(width, height)
  (easel, weights) = (tab.bounding_box(css(".easel")), tab.bounding_boxes(css(".ledger b")))
  parts = tab.bounding_boxes(css("#stage, .lifter, .ledger b, .verdict, .tools"))
  var faults = List<Str>()
  if tab.bounding_box(css("#stage")).height < 170 { faults.push("the scales are too small") }
  if tab.overflows_horizontally(css("html")) { faults.push("it scrolls sideways") }
  if weights.any(weight => parts.count(part => part.overlaps(weight)) > 1) {
    faults.push("a weight is covered")
  }

  if weights.any(it => {
    it.x < easel.x
      or it.x + it.width > easel.x + easel.width
      or it.y + it.height > easel.y + easel.height
  }) {
    faults.push("a weight runs off the easel")
  }

  faults.map(fault => "{width} × {height}: {fault}")
}

test "the long procession and its eight weights can be seen on a phone" {
  set_time_limit(5m)
  tab = open_with(Sample.procession.design())
  settle()
  for (width, height) in [(844, 340), (915, 330), (844, 390), (932, 430), (320, 640), (1440, 900)] {
    expect faults_at(tab, width, height) == [] and tab.count(css(".ledger b")) == 8
  }

  // A large window has room for the figures' names, beside tools that are 360 px wide.
  expect tab.bounding_box(css("#stage")).width == 1020
  expect tab.bounding_boxes(css(".ledger li")).all(row => 27 < row.height < 30)
}

// The sizes lie on both sides of each place where the layout changes.
test "the scales and their figures can be seen in any window from 320 px square" {
  set_time_limit(10m)
  beams = each(1..=most_beams)
  tiers = List.filled_by(beams, i => Tier {
    answer: if i == 0 { :plume } else { :twin },
    heart: Heart { size: 100 },
  })

  tab = open_with(Design { tiers })
  settle()
  var faults = List<Text>()
  for width in [320, 360, 480, 832, 833, 1000, 1920] {
    for height in [320, 400, 480, 481, 900] { faults.append(faults_at(tab, width, height)) }
  }

  expect faults == [] and tab.count(css(".ledger b")) == 2 * beams
}

test "random use never breaks the page" {
  set_time_limit(120s)
  open_settled().run_random_steps(60)
}
