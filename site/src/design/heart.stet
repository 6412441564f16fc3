import json { Json }
import ../geometry { Point }
import ../rules/load { Load, Shape }
import ./outline { Cut, Outline }
import ./percent { Percent, between, percent_of }
import ./piercing { Fit, Hole, Motif, Pattern, fit_in_turn, hair }

// Punches are placed in a square that reaches this far from the heart's middle.
pub const bench_reach = 1.3

// From one place for a punch to the next.
pub const punch_step = 2 * bench_reach / 100

const least_radius = 0.05
const most_radius = 0.4

// The ink that's left between a hole and its reflection.
const mirror_gap = 0.025

// A hole that was made by hand.
pub data Punch { motif: Motif, across: Percent, down: Percent, size: Percent }
Punch is Json

pub fn Punch.at(point: Point, motif: Motif, size: Percent) -> Punch {
  across = percent_of(-bench_reach, bench_reach, point.x)
  Punch { motif, across, down: percent_of(-bench_reach, bench_reach, point.y), size }
}

pub fn Punch.hole(self) -> Hole {
  center = Point(between(-1, 1, @across), between(-1, 1, @down)) * bench_reach
  Hole { motif: @motif, center, radius: between(least_radius, most_radius, @size) }
}

// The punch, made smaller if it would run into its own reflection. Even the smallest has to be
// three steps from the middle for that.
fn Punch.clear_of_middle(self) -> Punch {
  moved = Punch { ..self, across: if @across < 50 { min(@across, 47) } else { max(@across, 53) } }
  room = moved.hole().center.x.abs() - mirror_gap / 2
  Punch { ..moved, size: min(@size, percent_of(least_radius, most_radius, room)) }
}

pub data Heart {
  outline: Outline = Cut.plump.outline(),
  size: Percent = 55,
  pattern: Pattern = :solid,
  motif: Motif = :bead,
  spacing: Percent = 40,
  openness: Percent = 85,
  punches: List<Punch> = [],
}

Heart is Json

// A fit for each punch, and then for each of `later`. Drawing, punching and mending all go by this,
// so they agree on where the holes are. A punch has no hole if the heart has since been reshaped
// away from it.
fn Heart.fits(self, later: [Hole] = []) -> List<Fit> {
  fit_in_turn(@punches.map(punch => punch.hole()) + later, @outline.points())
}

// The pattern gives way to the holes that were punched by hand.
pub fn Heart.holes(self) -> List<Hole> {
  spacing = between(0.15, 0.45, @spacing)
  patterned = @pattern.holes(@outline.points(), @motif, spacing, between(0.35, 0.88, @openness))
  @fits(later: patterned).filter_map(fit => fit.hole)
}

// The heart as it stands in a pan, with room under its tip for a drop of ink.
pub fn Heart.shape(self) -> Shape {
  foot = Point(0, @outline.position(:tip).y + 0.13)
  Shape {
    outline: @outline.points().map(point => point - foot),
    holes: @holes().map(hole => hole.points().map(point => point - foot)),
  }
}

pub fn Heart.load(self) -> Load { Load.of(@shape().mark(between(14, 36, @size))) }

// Punches a hole, or mends the one that was punched there before. It keeps no punch whose fit is
// borderline, since rounding could cut one of such a pair and not the other. A saved design may
// still have one, which `holes` draws as it always has.
pub fn Heart.punch(edit self, at: Point, motif: Motif, size: Percent, is_mirrored: Bool) {
  if not @mend(at, is_mirrored) { @pierce(at, motif, size, is_mirrored) }
  @drop_borderline()
}

// Each that goes can change the fits after it, so they go one at a time.
fn Heart.drop_borderline(edit self) {
  while @fits().find_where(fit => fit.is_borderline) is some(i) { _ = @punches.remove(i) }
}

fn Heart.pierce(edit self, at: Point, motif: Motif, size: Percent, is_mirrored: Bool) {
  punch = Punch.at(at, motif, size)
  middle = Punch { ..punch, across: 50 }
  if not is_mirrored {
    @add(punch)
  } else if @cut_by(middle) is some(hole) and at.x.abs() < hole.radius + mirror_gap {
    // One hole in the middle does for both the punch and its reflection.
    @add(middle)
  } else {
    apart = punch.clear_of_middle()
    @add(apart)
    @add(Punch { ..apart, across: 100 - apart.across })
  }
}

fn Heart.cut_by(self, punch: Punch) -> Hole? { @fits(later: [punch.hole()])[@punches.size].hole }

fn Heart.add(edit self, punch: Punch) {
  if @cut_by(punch) is not none { @punches.push(punch) }
}

// Both holes are found before either goes, since a hole grows into the room that another leaves.
fn Heart.mend(edit self, at: Point, is_mirrored: Bool) -> Bool {
  clicked = @punched_at(at) else return false
  reflected = if is_mirrored { @punched_at(at.mirrored()) } else { none }
  for i in reverse 0..@punches.size {
    if i == clicked or reflected == i { _ = @punches.remove(i) }
  }

  true
}

// Which of the punches made the hole that this point is in, or on the rim of.
fn Heart.punched_at(self, at: Point) -> Int? {
  cuts = @fits().map(fit => fit.hole)
  cuts.find_where(cut => cut is some(hole) and hole.center.distance(at) <= hole.radius + hair)
}
