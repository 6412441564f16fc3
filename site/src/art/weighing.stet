// The scales at one moment, on their way to a settled ornament.
import ../design/design { Tier }
import ../geometry { Bounds, ratio }
import ../rules/balance { Scales }
import ../rules/load { Load }
import ./hall { Hall }
import ./mobile { Hanging, Mobile, Rig, hang }
import ./ornament { Ornament }

const growing_ms = 3200
const adjusting_ms = 900
const lowering_ms = 450
const lift_mm = 34.0

// This is how long the beams and the frame are given to glide to a new size.
const gliding_ms = 700

pub type Weighing {
  pub readonly ornament: Ornament,
  pub readonly scales: Scales,
  pub readonly rigs: List<Rig>,
  pub readonly frame: Bounds,
  pub readonly is_lifted: Bool = true,
  // How far the heart is above its pan, as the time that it would take to come down.
  ms_to_land: Int = lowering_ms,
  ms_to_glide: Int = 0,
}

// It begins with the heart held above empty scales.
pub fn Weighing.of(tiers: [Tier]) -> Weighing {
  ornament = Ornament.of(tiers)
  rigs = ornament.rigs()
  var weighing = Weighing { ornament, scales: Scales(), rigs, frame: Hall.around(rigs).frame }

  weighing.weigh(0)
  weighing
}

fn Weighing.weigh(edit self, settles_in: Int) {
  heart = if @ms_to_land == 0 { @ornament.heart.ink } else { 0 }
  @scales.weigh(heart, @ornament.tiers.map(tier => tier.answer == :twin), settles_in)
}

// An answer of a new kind grows from nothing, and the others adjust from where they are.
pub fn Weighing.redesign(edit self, tiers: [Tier]) {
  if tiers == @ornament.tiers { return }
  kept = alike_in_kind(tiers, @ornament.tiers)
  @ornament = @ornament.redesigned(tiers)
  if @rigs.size != tiers.size { @rigs = @ornament.rigs() }
  @ms_to_glide = gliding_ms
  @scales.keep_beams(kept)
  @weigh(if kept < tiers.size { growing_ms / 2 } else { adjusting_ms })
}

// How many beams, from the first, have the same kind of answer in both designs.
fn alike_in_kind(tiers: [Tier], others: [Tier]) -> Int {
  for i, tier in tiers {
    other = others.get(i) else return i
    if tier.answer != other.answer or tier.plume.form != other.plume.form { return i }
  }

  tiers.size
}

pub fn Weighing.set_lifted(edit self, is_lifted: Bool) { @is_lifted = is_lifted }

pub fn Weighing.is_at_rest(self) -> Bool {
  is_heart_still = @ms_to_land == (if @is_lifted { lowering_ms } else { 0 })
  is_heart_still and @scales.ms_to_settle == 0 and @ms_to_glide == 0
}

// While a plume `is_held` by the comb, the beams keep their size, so it stays under the pointer.
pub fn Weighing.pass_time(edit self, ms: Int, is_held: Bool = false) {
  @scales.pass_time(ms)
  was_down = @ms_to_land == 0
  @ms_to_land = (@ms_to_land + (if @is_lifted { ms } else { -ms })).clamp(0, lowering_ms)
  if was_down != (@ms_to_land == 0) {
    @weigh(if was_down { adjusting_ms } else { growing_ms })
  }

  if not is_held and @ms_to_glide > 0 { @glide(ms) }
}

fn Weighing.glide(edit self, ms: Int) {
  left = max(0, @ms_to_glide - ms)
  share_left = ratio(left, @ms_to_glide).powi(3)
  goals = @ornament.rigs()
  for i, goal in goals { @rigs[i] = goal + (@rigs[i] - goal) * share_left }
  frame = Hall.around(goals).frame
  @frame = frame + (@frame - frame) * share_left
  @ms_to_glide = left
}

pub fn Weighing.mobile(self) -> Mobile {
  beams = List.filled_by(@ornament.tiers.size, i => {
    Hanging {
      rig: @rigs[i],
      answer: @ornament.tiers[i].answer,
      path: @answer_path(i),
      tilt: @scales.beams[i].tilt,
    }
  })

  fallen = 1 - ratio(@ms_to_land, lowering_ms)
  hang(@ornament.heart.path(), beams, lift: lift_mm * (1 - fallen * fallen))
}

// Draws just the ink that's on the scales. A growing plume is the first barbs of the grown one.
fn Weighing.answer_path(self, i: Int) -> Text {
  (ink, grown) = (@scales.beams[i].answer, @ornament.answers[i].ink)
  if ink == grown { return @ornament.beams[i].path }
  if ink > grown or @ornament.tiers[i].answer != :plume {
    return Load.answering(ink, @ornament.tiers[i].marks(ink)).path()
  }

  marks = @ornament.answers[i].marks
  Load.answering(ink, marks[..marks.size - 1]).path()
}
