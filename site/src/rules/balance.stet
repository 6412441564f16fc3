// How the beams tip and settle. The first beam carries the heart, and each later one carries the
// whole of the beam before it. The other side of a beam is its answer.

// Tilts are in hundredths of a degree.
const steepest_tilt = 1300

// A beam takes about this many milliseconds to swing to a new tilt.
const swing_ms = 120

pub type Beam { pub readonly load: Int, pub readonly answer: Int, pub readonly tilt: Int }
  // A beam is level exactly when its two sides carry equal ink.
  claim (@tilt == 0) == (@load == @answer)
  // A positive tilt lowers the load, so the lighter side is never the lower one.
  claim (@tilt > 0) == (@load > @answer)
  claim -steepest_tilt <= @tilt <= steepest_tilt
  claim @load >= 0 and @answer >= 0

pub fn Beam.empty() -> Beam { Beam { load: 0, answer: 0, tilt: 0 } }

// The beam after it has swung for `ms` under these weights. Anubis never lets it swing past level.
fn Beam.carrying(self, load: Int, answer: Int, ms: Size) -> Beam {
  require load >= 0 and answer >= 0
  claim result.load == load and result.answer == answer

  if load == answer { return Beam { load, answer, tilt: 0 } }
  excess = load - answer
  resting = steepest_tilt * excess / (excess.abs() + (load + answer) / 4)
  swung = @tilt + (resting - @tilt) * ms / (ms + swing_ms)
  tilt = if excess > 0 { swung.clamp(1, steepest_tilt) } else { swung.clamp(-steepest_tilt, -1) }
  Beam { load, answer, tilt }
}

pub type Scales {
  pub readonly heart: Size,
  pub readonly beams: List<Beam>,
  // A twin is the mirror image of its beam's load, so it needs no time to catch up.
  pub readonly are_twins: List<Bool>,
  pub readonly ms_to_settle: Size,
}
  claim @beams.size == @are_twins.size
  claim every i in 0..@beams.size { @beams[i].load == ink_below(@heart, @beams, i) }
  claim every i in 0..@beams.size {
    if @are_twins[i] { @beams[i].answer == @beams[i].load }
  }
  claim if @ms_to_settle == 0 {
    every beam in @beams { beam.tilt == 0 }
  }

spec fn ink_below(heart: Int, beams: [Beam], i: Int) -> Int {
  if 0 < i <= beams.size { beams[i - 1].load + beams[i - 1].answer } else { heart }
}

pub fn Scales.new() -> Scales {
  Scales { heart: 0, beams: [], are_twins: [], ms_to_settle: 0 }
}

// Puts a heart of this weight on the scales, which will have settled `settles_in` ms from now.
pub fn Scales.weigh(edit self, heart: Size, are_twins: [Bool], settles_in: Size) {
  claim @heart == heart and @beams.size == are_twins.size and @ms_to_settle == settles_in
  claim @are_twins == are_twins

  beams = rehung(@beams, heart, are_twins, left: settles_in, passed: 0)
  self = Scales { heart, beams, are_twins, ms_to_settle: settles_in }
}

// Takes down all but the first `count` beams.
pub fn Scales.keep_beams(edit self, count: Size) {
  @beams.truncate(count)
  @are_twins.truncate(count)
}

// With the last claim on Scales, this one says that every edit settles back into balance on time,
// however that time is cut into frames.
pub fn Scales.pass_time(edit self, ms: Size) {
  claim @ms_to_settle == max(0, old @ms_to_settle - ms)
  claim @heart == old @heart and @beams.size == old @beams.size and @are_twins == old @are_twins

  left = max(0, @ms_to_settle - ms)
  beams = rehung(@beams, @heart, @are_twins, left: left, passed: ms)
  self = Scales { ..self, beams, ms_to_settle: left }
}

// The beams once `passed` more milliseconds have gone by, with `left` still to go.
fn rehung(before: [Beam], heart: Size, are_twins: [Bool], left: Size, passed: Size) -> List<Beam> {
  claim result.size == are_twins.size
  claim every i in 0..result.size { result[i].load == ink_below(heart, result, i) }
  claim every i in 0..result.size {
    if are_twins[i] { result[i].answer == result[i].load }
  }

  claim if left == 0 {
    every beam in result { beam.tilt == 0 }
  }

  var beams = List<Beam>(), load: Int = heart, settled_load: Int = heart
  for i, is_twin in are_twins {
    beam = before.get(i) else Beam.empty()
    answer = if is_twin { load } else { approach(beam.answer, settled_load, left, passed) }
    beams.push(beam.carrying(load, answer, passed))
    load += answer
    settled_load *= 2
  }

  beams
}

// The gap shrinks with the square of the time that's left, so the last barbs come slowly.
fn approach(from: Int, goal: Int, left: Size, passed: Size) -> Int {
  if left == 0 { return goal }
  before = left + passed
  goal + (from - goal) * left / before * left / before
}
