// Finished designs to start from.
import ./design { Design, Tier }
import ./heart { Heart, Punch }
import ./outline { Cut }
import ./plume { Form, Plume }
import ./print { Print }

pub table Sample | label: Str {
  fresh          | "A fresh heart"
  truth          | "The feather of truth"
  peacocks       | "Two peacocks"
  lace           | "Lace for lace"
  procession     | "The long procession"
}

pub fn Sample.design(self) -> Design {
  match self {
    :fresh => Design {}
    :truth => truth()
    :peacocks => peacocks()
    :lace => lace()
    :procession => procession()
  }
}

fn truth() -> Design {
  star = Punch { motif: :star, across: 50, down: 50, size: 75 }
  heart = Heart { size: 50, pattern: :edging, spacing: 10, punches: [star] }
  Design {
    tiers: [Tier { heart, plume: Form.maat.plume(:round) }],
    print: Print { layout: :weighing },
  }
}

fn peacocks() -> Design {
  heart = Heart { size: 85, pattern: :rosette, motif: :petal, spacing: 60, openness: 100 }
  plume = Plume { ..Form.fan.plume(:eyed), feathers: 9, spread: 62, curl: 20 }
  Design {
    tiers: [Tier { heart, plume, closeness: 75 }, Tier { answer: :twin, closeness: 25 }],
    print: Print { layout: :collar, pairs: 1 },
  }
}

fn lace() -> Design {
  heart = Heart { outline: Cut.swept.outline(), size: 80, pattern: :dusk, spacing: 20 }
  great_heart = Heart { pattern: :net, spacing: 25, openness: 100 }
  Design {
    tiers: [
      Tier { heart, plume: Form.spiral.plume(:pointed), closeness: 45 },
      Tier { answer: :heart, heart: great_heart, closeness: 60 },
    ],
    print: Print { layout: :border, pairs: 1 },
  }
}

fn procession() -> Design {
  Design {
    tiers: [
      Tier { heart: Heart { size: 80 }, plume: Form.maat.plume(:pointed) },
      Tier { answer: :heart, heart: Heart { pattern: :rosette, motif: :heart }, closeness: 50 },
      Tier { plume: Plume { feathers: 7, curl: 60 }, closeness: 70 },
      Tier { answer: :twin, closeness: 28 },
    ],
    print: Print { pairs: 1 },
  }
}
