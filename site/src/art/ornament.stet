// A design, grown and hung as it will be once the scales have settled.
import ../design/design { Tier }
import ../geometry { Bounds }
import ../rules/load { Load }
import ./mobile { Hanging, Mobile, Rig, hang, rigs_for }

pub data Ornament { heart: Load, answers: List<Load>, beams: List<Hanging> }

pub fn Ornament.of(tiers: [Tier]) -> Ornament {
  heart = tiers[0].heart.load()
  answers = answers_to(heart, tiers)
  rigs = rigs_for(tiers, heart, answers)
  beams = List.filled_by(tiers.size, i => {
    Hanging { rig: rigs[i], answer: tiers[i].answer, path: answers[i].path() }
  })

  Ornament { heart, answers, beams }
}

fn answers_to(heart: Load, tiers: [Tier]) -> List<Load> {
  claim result.size == tiers.size

  // Each answer has exactly as much ink as all that hangs on the other side of its beam.
  claim every i in 0..result.size { result[i].ink == heart.ink + result[..i].sum(it => it.ink) }

  var answers = List<Load>(), carried = heart.ink
  for tier in tiers {
    invariant carried == heart.ink + answers.sum(it => it.ink)

    answers.push(Load.answering(carried, tier.marks(carried)))
    carried *= 2
  }

  answers
}

pub fn Ornament.mobile(self) -> Mobile { hang(@heart.path(), @beams) }
pub fn Ornament.rigs(self) -> List<Rig> { @beams.map(beam => beam.rig) }
pub fn Ornament.bounds(self) -> Bounds { @beams[@beams.size - 1].rig.bounds }
