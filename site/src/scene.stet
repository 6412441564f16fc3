// Keeps the scales moving toward the design.
import ./art/weighing { Weighing }
import ./combing
import ./studio

pub var weighing = Weighing.of(studio.design.tiers)
pub live mobile = @weighing.mobile()

// Whatever changes the design, the scales hear of it. Page tests check this after every event.
tested claim @weighing.ornament.tiers == studio.design.tiers

pub fn set_lifted(is_lifted: Bool) { @weighing.set_lifted(is_lifted) }

task set_down_first_heart {
  await sleep(500ms)
  set_lifted(false)
}

task follow_design {
  restart on studio.design.tiers

  @weighing.redesign(studio.design.tiers)
}

task settle {
  run while not @weighing.is_at_rest()

  skips_motion = Window.matches_media("(prefers-reduced-motion: reduce)")
  var last_frame = await Window.next_frame()
  loop {
    now = await Window.next_frame()
    ms = (now.round() - last_frame.round()).to_int_clamped(0, 60_000)
    @weighing.pass_time(if skips_motion { 60_000 } else { ms }, is_held: combing.ring is not none)
    last_frame = now
  }
}
