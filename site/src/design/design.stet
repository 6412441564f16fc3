// Everything that someone has chosen. All that's drawn is worked out from this.
import json { Json }
import ../rules/ink { Mark }
import ../rules/load { sized_for }
import ./barbs { strokes_of }
import ./heart { Heart }
import ./paper { Paper }
import ./percent { Percent }
import ./plume { Form, Plume }
import ./print { Print }

pub const most_beams = 4

// What balances a beam's load.
pub table Answer | label: Str {
  plume          | "Plume"
  heart          | "Heart"
  twin           | "Twin"
}

Answer is Json

// One beam. It has both a plume and a heart, so that trying another answer loses no work.
pub data Tier {
  answer: Answer = :plume,
  plume: Plume = Plume {},
  heart: Heart = Heart {},
  closeness: Percent = 30,
}

Tier is Json

// All the marks of an answer that has this much ink when it's fully grown. A twin has none of its
// own.
pub fn Tier.marks(self, ink: Int) -> List<Mark> {
  match @answer {
    :plume => sized_for(strokes_of(@plume, ink), ink)
    :heart => sized_for([@heart.shape()], ink)
    :twin => []
  }
}

// The first tier weighs its heart against its plume, and each hangs from the next.
pub data Design { tiers: List<Tier> = [Tier {}], print: Print = Print {}, paper: Paper = Paper {} }
  where 1 <= tiers.size <= most_beams and tiers[0].answer == :plume

Design is Json

// The beams that have a heart, or a plume, of their own.
pub fn Design.beams_with(self, kind: Answer) -> List<Int> {
  List.filled_by(@tiers.size, i => i).filter(i => i == 0 or @tiers[i].answer == kind)
}

// Each new beam's plume starts in a form of its own.
const first_forms: [Form; most_beams] = [:lotus, :fan, :spiral, :lotus]

pub fn Design.add_beam(edit self) {
  form = first_forms.get(@tiers.size) else return
  @tiers.push(Tier { plume: form.plume(@tiers[0].plume.vane), heart: @tiers[0].heart })
}

pub fn Design.remove_beam(edit self) {
  if @tiers.size > 1 { _ = @tiers.pop() }
}
