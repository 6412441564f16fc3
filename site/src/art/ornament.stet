// A design, grown and hung as it will be once the scales have settled.
import ../design/design { Tier }
import ../geometry { Bounds }
import ../rules/load { Load }
import ./mobile { Hanging, Mobile, Rig, hang, rigs_for }
import ./picture { ink_in }
import ./profile { Profile }

pub type Ornament {
  pub readonly tiers: List<Tier>,
  pub readonly heart: Load,
  // A twin's load only holds its weight, since it's drawn by mirroring the other side.
  pub readonly answers: List<Frozen<Load>>,
  pub readonly beams: List<Hanging>,
  // One for each answer. Tracing them all again at every edit would slow a drag.
  profiles: List<Profile>,
}
  claim @answers.size == @tiers.size and @beams.size == @tiers.size
  claim @tiers.size > 0 and @heart == @tiers[0].heart.load()
  // Each answer has exactly as much ink as all that hangs on the other side of its beam.
  claim every i in 0..@answers.size {
    @answers[i].ink == @heart.ink + @answers[..i].sum(it => it.ink)
  }
  claim every i in 0..@beams.size { @beams[i].drawing.ink == @answers[i].ink }
  // So a print's beams are level.
  claim every beam in @beams { beam.tilt == 0 }

pub fn Ornament.of(tiers: [Tier]) -> Ornament {
  claim result.tiers == tiers

  grown(tiers, [], [], [])
}

// Growing a plume takes a while, so those that haven't changed are kept.
pub fn Ornament.redesigned(self, tiers: [Tier]) -> Ornament {
  claim result.tiers == tiers

  grown(tiers, @tiers, @answers, @profiles)
}

fn grown(
  tiers: [Tier],
  old_tiers: [Tier],
  old_answers: [Frozen<Load>],
  old_profiles: [Profile],
) -> Ornament {
  heart = tiers[0].heart.load()
  var answers = List<Frozen<Load>>(), profiles = List<Profile>(), carried = heart.ink
  for i, tier in tiers {
    invariant carried == heart.ink + answers.sum(it => it.ink)

    if old_tiers.get(i) == tier and old_answers[i].ink == carried {
      answers.push(old_answers[i])
      profiles.push(old_profiles[i])
    } else {
      answers.push(Frozen.of(Load.answering(carried, tier.marks(carried))))
      profiles.push(Profile.of(answers[i]))
    }

    carried *= 2
  }

  rigs = rigs_for(tiers, heart, answers, profiles)
  beams = List.filled_by(tiers.size, i => {
    Hanging { rig: rigs[i], answer: tiers[i].answer, drawing: answers[i].drawing() }
  })

  Ornament { tiers, heart, answers, beams, profiles }
}

pub fn Ornament.mobile(self) -> Mobile {
  // All the ink that's credited is really hung, a twin's included.
  claim ink_in(result.pieces) == @heart.ink + @answers.sum(it => it.ink)

  hang(@heart.drawing(), @beams)
}

// In steps of the grid. A twin's plumes are those that it mirrors.
pub fn Ornament.finest_line(self) -> F64 {
  var finest = F64.infinity()
  for i, tier in @tiers {
    if tier.answer == :plume { finest = min(finest, @answers[i].line()) }
  }

  finest
}

// A beam that's answered by a heart or a twin keeps a plume too, but that one doesn't hang.
pub fn Ornament.can_be_bolder(self) -> Bool {
  @tiers.any(tier => tier.answer == :plume and tier.plume.boldness < 100)
}

pub fn Ornament.rigs(self) -> List<Rig> { @beams.map(beam => beam.rig) }
pub fn Ornament.bounds(self) -> Bounds { @beams[@beams.size - 1].rig.bounds }
