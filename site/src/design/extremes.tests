// Designs with most of their sliders at one end. Generated values seldom push several at once.
import random { Rng }
import ./design { Answer, Design, Tier, most_beams }
import ./heart { Heart }
import ./outline { Cut, Setting }
import ./percent { Percent }
import ./piercing { Pattern }
import ./plume { Form, Plume, Vane, most_feathers, sharpest_bend }
import ./print { Print, most_pairs }

pub fn extreme_design(seed: u64) -> Design {
  var rng = random.new(seed), tiers = List<Tier>()
  for i in 0..=rng.below(most_beams) {
    answer = if i == 0 { Answer.plume } else { one_of(edit rng, Answer.all) }
    tiers.push(Tier {
      answer,
      plume: plume(edit rng),
      heart: heart(edit rng),
      closeness: slider(edit rng),
    })
  }

  Design {
    tiers,
    print: Print {
      pairs: 1 + slider(edit rng) * (most_pairs - 1) / 100,
      overlap: slider(edit rng),
      alternates: rng.below(2) == 0,
      slip: slider(edit rng),
    },
  }
}

fn one_of<T: Copy + Owned>(edit rng: Rng, choices: [T]) -> T { choices[rng.below(choices.size)] }

fn slider(edit rng: Rng) -> Percent { (rng.below(300) - 100).clamp(0, 100) }

fn heart(edit rng: Rng) -> Heart {
  var outline = Cut.plump.outline()
  for edit setting in outline.settings {
    setting = Setting { across: slider(edit rng), down: slider(edit rng) }
  }

  Heart {
    outline,
    size: slider(edit rng),
    pattern: one_of(edit rng, Pattern.all),
    spacing: slider(edit rng),
    openness: slider(edit rng),
  }
}

fn plume(edit rng: Rng) -> Plume {
  var made = Plume {
    form: one_of(edit rng, Form.all),
    vane: one_of(edit rng, Vane.all),
    feathers: 1 + slider(edit rng) * (most_feathers - 1) / 100,
    spread: slider(edit rng),
    curl: slider(edit rng),
    boldness: slider(edit rng),
  }

  // Bending just the first joints lays a straight feather sideways, or hangs it below its pan.
  bent_joints = one_of(edit rng, [0, 1, 2, 7])
  for edit row in made.bends {
    for joint in 0..bent_joints {
      row[joint] = rng.below(2 * sharpest_bend + 1) - sharpest_bend
    }
  }

  made
}
