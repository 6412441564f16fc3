// Hangs the loads from their beams. Lengths are in millimeters, from the pivot of the top beam.
import ../design/design { Answer, Tier }
import ../design/percent { between }
import ../geometry { Bounds, Place, Point, origin, ratio }
import ../rules/ink { ink_per_square_mm }
import ../rules/load { Drawing, Load }
import ./fittings
import ./picture { Part, Piece, ink_in, placed, weighed }
import ./profile { Profile, shortest_arm }

// The measurements of one beam. Its arms are equal, and its pans hang `drop` below it. `asked_arm`
// is what its Closeness asks for.
pub data Rig { arm: F64, asked_arm: F64, drop: F64, pan: F64, bounds: Bounds }
pub Rig is vector

pub fn Rig.is_at_stop(self) -> Bool { @arm > @asked_arm }

// A beam always makes room for this much, so that a plume can be seen to draw in beneath it.
const narrowest_loads = 94.0
const shortest_drop = 128.0

// Makes room on each beam for its fully grown answer, and keeps like inks off each other.
pub fn rigs_for(
  tiers: [Tier],
  heart: Load,
  answers: [Frozen<Load>],
  profiles: [Profile],
) -> List<Rig> {
  var rigs = List<Rig>(), pink = Profile.of(heart), blue = Profile.empty()
  for i, tier in tiers {
    pan = 10 + 0.42 * ratio(answers[i].ink, ink_per_square_mm).sqrt()
    below = rigs.last()
      else Rig { arm: 0, asked_arm: 0, drop: 0, pan, bounds: in_pan(heart.bounds(), pan) }

    // These two are measured from the height of the pans, which is the same for every beam.
    left = below.bounds.moved(Point(0, -below.drop))
    twin = Bounds { ..left, left: -left.right, right: -left.left }
    right = if tier.answer == :twin { twin } else { in_pan(answers[i].bounds(), pan) }
    asked = max(narrowest_loads, left.right - right.left) * between(0.58, 0.28, tier.closeness)
    (facing_pink, facing_blue) = match tier.answer {
      :plume => (Profile.empty(), copy profiles[i])
      :heart => (copy profiles[i], Profile.empty())
      :twin => (pink.mirrored(), blue.mirrored())
    }

    arm = max(asked, max(shortest_arm(pink, facing_pink), shortest_arm(blue, facing_blue)))
    pink = Profile.hung(pink, facing_pink, arm)
    blue = Profile.hung(blue, facing_blue, arm)
    stout = fittings.stoutness(arm)
    drop = max(shortest_drop, 20 * stout - min(left.top, right.top))
    bounds = Bounds { left: -arm, right: arm }.padded(13 * stout)
      .joined(left.moved(Point(-arm, drop)))
      .joined(right.moved(Point(arm, drop)))
    rigs.push(Rig { arm, asked_arm: asked, drop, pan, bounds })
  }

  rigs
}

fn in_pan(load: Bounds, pan: F64) -> Bounds {
  load.joined(Bounds { left: -1.03, right: 1.03, bottom: 0.6 } * pan)
}

// One beam at one moment. `drawing` is as much of its answer as has grown.
pub data Hanging { rig: Rig, answer: Answer, drawing: Drawing, tilt: Int = 0 }

// Where a beam's answer rests. A twin has its own pan for each one that it mirrors.
pub data Pan { beam: Int, place: Place }

pub data Mobile {
  pieces: List<Piece>,
  pans: List<Pan> = [],
  // Where Anubis holds the first beam.
  grip: Point = origin,
}

fn Mobile.within(self, place: Place) -> Mobile {
  Mobile {
    pieces: placed(@pieces, place),
    pans: @pans.map(pan => Pan { ..pan, place: pan.place.within(place) }),
    grip: place.apply(@grip),
  }
}

// Each twin is credited with the ink on the other side of its beam.
pub spec fn credits_twins(heart: Drawing, beams: [Hanging]) -> Bool {
  every i in 0..beams.size {
    if beams[i].answer == :twin {
      beams[i].drawing.ink == heart.ink + beams[..i].sum(it => it.drawing.ink)
    }
  }
}

// The first heart is held `lift` above its pan.
pub fn hang(heart: Drawing, beams: [Hanging], lift: F64 = 0) -> Mobile {
  require beams.size > 0
  claim if credits_twins(heart, beams) {
    ink_in(result.pieces) == heart.ink + beams.sum(it => it.drawing.ink)
  }

  (lower, top) = (beams[..beams.size - 1], beams[beams.size - 1])
  rig = top.rig

  // A long beam turns through less of an angle, so that its pans stay off the floor.
  turn = Place { angle: ratio(-top.tilt, 100).to_radians() / fittings.stoutness(rig.arm).powi(2) }
  end = turn.apply(Point(rig.arm, 0))
  load = if lower.last() is some(below) {
    on_cord(hang(heart, lower, lift: lift), rig.drop - below.rig.drop, rig)
  } else {
    grip = end + turn.apply(fittings.grip_of(rig.arm))
    Mobile { pieces: loaded_pan(rig, :heart, heart, lift), grip }
  }

  answer = answering(load, top, lower.size)
  (left, right) = (load.within(Place { at: -end }), answer.within(Place { at: end }))
  pieces = left.pieces + right.pieces + placed(fittings.beam(rig.arm), turn)
  Mobile { pieces, pans: left.pans + right.pans, grip: left.grip }
}

// What hangs from the other end of the beam that carries `load`.
fn answering(load: Mobile, beam: Hanging, index: Int) -> Mobile {
  claim ink_in(result.pieces)
    == (if beam.answer == :twin { ink_in(load.pieces) } else { beam.drawing.ink })

  pans: List<Pan> = [Pan { beam: index, place: Place { at: Point(0, beam.rig.drop) } }]
  match beam.answer {
    :plume => Mobile { pieces: loaded_pan(beam.rig, :plume, beam.drawing, 0), pans }
    :heart => Mobile { pieces: loaded_pan(beam.rig, :heart, beam.drawing, 0), pans }
    :twin => load.within(Place { is_mirrored: true })
  }
}

fn on_cord(mobile: Mobile, length: F64, rig: Rig) -> Mobile {
  hung = mobile.within(Place { at: Point(0, length) })
  Mobile { ..hung, pieces: fittings.cord(length, fittings.stoutness(rig.arm)) + hung.pieces }
}

// A pan is printed in the other ink than its load, so it hides none of what's weighed.
fn loaded_pan(rig: Rig, part: Part, load: Drawing, lift: F64) -> List<Piece> {
  claim ink_in(result) == load.ink

  pan = fittings.pan(rig.pan, rig.drop, if part == :heart { :blue } else { :pink })
  lifted = placed([weighed(part, load)], Place { at: Point(0, -lift) })
  placed(pan + lifted, Place { at: Point(0, rig.drop) })
}
