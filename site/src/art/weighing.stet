// The scales at one moment, on their way to a settled ornament.
import ../design/barbs { partly_grown }
import ../design/design { Tier }
import ../geometry { Bounds, ratio }
import ../rules/balance { Scales }
import ../rules/load { Drawing, Load }
import ./hall { Hall }
import ./mobile { Hanging, Mobile, Rig, hang }
import ./ornament { Ornament }
import ./picture { ink_in }

const growing_ms = 3200
const adjusting_ms = 900
const lowering_ms = 450
const lift_mm = 34.0

// This is how long the beams and the frame are given to glide to a new size.
const gliding_ms = 700

pub type Weighing {
  pub readonly ornament: Ornament,
  pub readonly scales: Scales,
  pub readonly rigs: List<Rig>,
  pub readonly frame: Bounds,
  pub readonly is_lifted: Bool = true,
  // How far the heart is above its pan, as the time that it would take to come down.
  ms_to_land: Int = lowering_ms,
  ms_to_glide: Int = 0,
}
  // The scales hold the ornament's heart once it has landed, and they have the ornament's beams.
  claim @scales.heart == (if @ms_to_land == 0 { @ornament.heart.ink } else { 0 })
  claim @scales.are_twins == @ornament.tiers.map(tier => tier.answer == :twin)
  claim @rigs.size == @ornament.tiers.size
  claim 0 <= @ms_to_land <= lowering_ms and 0 <= @ms_to_glide <= gliding_ms
  claim @scales.ms_to_settle <= growing_ms

// Every beam is level, under the settled ornament's own weights, or empty if the heart is lifted.
spec fn is_in_balance(weighing: Weighing) -> Bool {
  (beams, answers) = (weighing.scales.beams, weighing.ornament.answers)
  beams.size == answers.size and every i in 0..beams.size {
    ink = if weighing.is_lifted { 0 } else { answers[i].ink }
    beams[i].tilt == 0 and beams[i].load == ink and beams[i].answer == ink
  }
}

// How long the heart and the beams will go on moving, if they're left alone.
spec fn ms_to_balance(weighing: Weighing) -> Int {
  (to_land, to_settle) = (weighing.ms_to_land, weighing.scales.ms_to_settle)
  if weighing.is_lifted {
    if to_land == 0 { adjusting_ms } else { max(to_settle, lowering_ms - to_land) }
  } else {
    if to_land == 0 { to_settle } else { to_land + growing_ms }
  }
}

// Every edit settles within four seconds, whatever it interrupts, and however that time is cut into
// frames. Nothing calls this, which is only here to be proved.
pub fn after_edit(
  take weighing: Weighing,
  tiers: [Tier],
  is_lifted: Bool,
  frames: [(Size, Bool)],
) -> Weighing {
  claim result.ornament.tiers == tiers and result.is_lifted == is_lifted
  claim if frames.sum(it => it.0) >= 4000 { is_in_balance(result) }

  weighing.redesign(tiers)
  weighing.set_lifted(is_lifted)
  for i, (ms, is_held) in frames {
    invariant ms_to_balance(weighing) <= max(0, 4000 - frames[..i].sum(it => it.0))

    weighing.pass_time(ms, is_held: is_held)
  }

  proof balanced_when_still(weighing)
  weighing
}

proof fn balanced_when_still(weighing: Weighing) {
  claim if ms_to_balance(weighing) == 0 { is_in_balance(weighing) }

  if ms_to_balance(weighing) == 0 {
    prove every i in 0..weighing.scales.beams.size {
      weighing.scales.beams[i].load
        == (if weighing.is_lifted { 0 } else { weighing.ornament.answers[i].ink })
    } by {
      load_when_still(weighing, i)
    }
  }
}

// The scales and the ornament both double from one beam to the next.
proof fn load_when_still(weighing: Weighing, i: Int) {
  require ms_to_balance(weighing) == 0 and 0 <= i < weighing.scales.beams.size
  claim weighing.scales.beams[i].load
    == (if weighing.is_lifted { 0 } else { weighing.ornament.answers[i].ink })

  if i > 0 { load_when_still(weighing, i - 1) }
}

// It begins with the heart held above empty scales.
pub fn Weighing.of(tiers: [Tier]) -> Weighing {
  claim result.ornament.tiers == tiers

  ornament = Ornament.of(tiers)
  rigs = ornament.rigs()
  var scales = Scales()
  scales.weigh(0, twins_among(tiers), 0)
  Weighing { ornament, scales, rigs, frame: Hall.around(rigs).frame }
}

fn twins_among(tiers: [Tier]) -> List<Bool> { tiers.map(tier => tier.answer == :twin) }

// An answer of a new kind grows from nothing, and the others adjust from where they are.
pub fn Weighing.redesign(edit self, tiers: [Tier]) {
  claim @ornament.tiers == tiers and @is_lifted == old @is_lifted

  if tiers == @ornament.tiers { return }
  kept = alike_in_kind(tiers, @ornament.tiers)
  @ornament = @ornament.redesigned(tiers)
  if @rigs.size != tiers.size { @rigs = @ornament.rigs() }
  @ms_to_glide = gliding_ms
  @scales.keep_beams(kept)
  heart = if @ms_to_land == 0 { @ornament.heart.ink } else { 0 }
  settles_in = if kept < tiers.size { growing_ms / 2 } else { adjusting_ms }
  @scales.weigh(heart, twins_among(tiers), settles_in)
}

// How many beams, from the first, have the same kind of answer in both designs.
fn alike_in_kind(tiers: [Tier], others: [Tier]) -> Int {
  for i, tier in tiers {
    other = others.get(i) else return i
    if tier.answer != other.answer or tier.plume.form != other.plume.form { return i }
  }

  tiers.size
}

pub fn Weighing.set_lifted(edit self, is_lifted: Bool) { @is_lifted = is_lifted }

pub fn Weighing.is_at_rest(self) -> Bool {
  // The page stops the clock when this is true, so it mustn't leave a beam hanging.
  claim if result { is_in_balance(self) }
  claim result == (ms_to_balance(self) == 0 and @ms_to_glide == 0)

  proof balanced_when_still(self)
  is_heart_still = @ms_to_land == (if @is_lifted { lowering_ms } else { 0 })
  is_heart_still and @scales.ms_to_settle == 0 and @ms_to_glide == 0
}

// While a plume `is_held` by the comb, the beams keep their size, so it stays under the pointer.
pub fn Weighing.pass_time(edit self, ms: Size, is_held: Bool = false) {
  claim ms_to_balance(self) == max(0, ms_to_balance(old self) - ms)
  claim is_held or @ms_to_glide == max(0, old @ms_to_glide - ms)
  claim identical(@ornament, old @ornament) and @is_lifted == old @is_lifted

  // If the heart lands partway through this time, its weighing gets the rest.
  var ms_left: Int = ms
  if not @is_lifted and 0 < @ms_to_land <= ms {
    @scales.pass_time(@ms_to_land)
    @scales.weigh(@ornament.heart.ink, twins_among(@ornament.tiers), growing_ms)
    ms_left -= @ms_to_land
  } else if @is_lifted and @ms_to_land == 0 and ms > 0 {
    @scales.weigh(0, twins_among(@ornament.tiers), adjusting_ms)
  }

  @scales.pass_time(ms_left)
  @ms_to_land = (@ms_to_land + (if @is_lifted { ms } else { -ms })).clamp(0, lowering_ms)
  if not is_held and @ms_to_glide > 0 { @glide(ms) }
}

fn Weighing.glide(edit self, ms: Size) {
  left = max(0, @ms_to_glide - ms)
  share_left = ratio(left, @ms_to_glide).powi(3)
  goals = @ornament.rigs()
  for i, goal in goals { @rigs[i] = goal + (@rigs[i] - goal) * share_left }
  frame = Hall.around(goals).frame
  @frame = frame + (@frame - frame) * share_left
  @ms_to_glide = left
}

pub fn Weighing.mobile(self) -> Mobile {
  // Once the heart is down, the ink that's hung is the ink on the scales, at every moment.
  spec top = @scales.beams[@scales.beams.size - 1]
  claim if @ms_to_land == 0 { ink_in(result.pieces) == top.load + top.answer }

  beams = @hangings()

  // Each beam's load is all that's drawn below it, so a twin's is too.
  prove every i in 0..beams.size {
    @scales.beams[i].load == @scales.heart + beams[..i].sum(it => it.drawing.ink)
  }

  fallen = 1 - ratio(@ms_to_land, lowering_ms)
  hang(@ornament.heart.drawing(), beams, lift: lift_mm * (1 - fallen * fallen))
}

fn Weighing.hangings(self) -> List<Hanging> {
  claim result.size == @scales.beams.size
  claim every i in 0..result.size {
    beam = @scales.beams[i]
    result[i].tilt == beam.tilt
      and result[i].drawing.ink == beam.answer
      and (result[i].answer == :twin) == @scales.are_twins[i]
  }

  List.filled_by(@ornament.tiers.size, i => {
    Hanging {
      rig: @rigs[i],
      answer: @ornament.tiers[i].answer,
      drawing: @answer_drawing(i),
      tilt: @scales.beams[i].tilt,
    }
  })
}

// Draws just the ink that's on the scales. A growing plume is the first barbs of the grown one.
fn Weighing.answer_drawing(self, i: Int) -> Drawing {
  claim result.ink == @scales.beams[i].answer

  (ink, grown) = (@scales.beams[i].answer, @ornament.answers[i].ink)
  if ink == grown { return @ornament.beams[i].drawing }
  if ink > grown or @ornament.tiers[i].answer != :plume {
    return Load.answering(ink, @ornament.tiers[i].marks(ink)).drawing()
  }

  marks = @ornament.answers[i].marks
  Load.answering(ink, partly_grown(marks[..marks.size - 1], ink)).drawing()
}
