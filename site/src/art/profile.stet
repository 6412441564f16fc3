// How far one ink reaches to each side, in each thin row of the paper. Lengths are in millimeters,
// from the height of the pans.
import ../geometry { Point, mix }
import ../rules/ink { Corner, steps_per_mm }
import ../rules/load { Load }

// Like inks in the same row, or the next, are kept this far apart sideways. So they stop at least a
// row apart, and at most this far across and two rows down, which is under 1.5 mm.
const clearance = 1.0
const row_height = 0.5

// A row with no ink has a left of infinity, and a right of minus infinity.
pub type Profile { first_row: Int, lefts: List<F64>, rights: List<F64> }

fn blank(first_row: Int, end_row: Int) -> Profile {
  Profile {
    first_row,
    lefts: List.filled(end_row - first_row, F64.infinity()),
    rights: List.filled(end_row - first_row, -F64.infinity()),
  }
}

pub fn Profile.empty() -> Profile { blank(0, 0) }

fn Profile.end_row(self) -> Int { @first_row + @lefts.size }
fn row_at(y: F64) -> Int { (y / row_height).floor().to_int_clamped() }
fn in_mm(corner: Corner) -> Point { Point(F64(corner.x), F64(corner.y)) / F64(steps_per_mm) }

fn Profile.widen(edit self, row: Int, left: F64, right: F64) {
  i = row - @first_row
  if left < @lefts[i] { @lefts[i] = left }
  if right > @rights[i] { @rights[i] = right }
}

// An outline reaches furthest at a corner, or where an edge passes from one row to the next.
pub fn Profile.of(load: Load) -> Profile {
  bounds = load.bounds()
  var profile = blank(row_at(bounds.top), row_at(bounds.bottom) + 1)
  for mark in load.marks {
    var from = in_mm(mark.outline.last() else continue), from_row = row_at(from.y)
    for corner in mark.outline {
      to = in_mm(corner)
      to_row = row_at(to.y)
      profile.widen(to_row, to.x, to.x)
      for row in min(from_row, to_row)..max(from_row, to_row) {
        x = mix(from.x, to.x, (F64(row + 1) * row_height - from.y) / (to.y - from.y))
        profile.widen(row, x, x)
        profile.widen(row + 1, x, x)
      }

      (from, from_row) = (to, to_row)
    }
  }

  profile
}

pub fn Profile.mirrored(self) -> Profile {
  Profile { first_row: @first_row, lefts: @rights.map(x => -x), rights: @lefts.map(x => -x) }
}

// The profile of two that hang from the ends of a level beam.
pub fn Profile.hung(left: Profile, right: Profile, arm: F64) -> Profile {
  var both = blank(min(left.first_row, right.first_row), max(left.end_row(), right.end_row()))
  both.add(left, -arm)
  both.add(right, arm)
  both
}

fn Profile.add(edit self, other: Profile, shift: F64) {
  for i, left in other.lefts {
    @widen(other.first_row + i, left + shift, other.rights[i] + shift)
  }
}

// The arm at which two such profiles are first about to meet, as their beam shortens.
pub fn shortest_arm(left: Profile, right: Profile) -> F64 {
  var apart = 0.0
  for i, reach in left.rights {
    level = left.first_row + i - right.first_row
    for near in level - 1..=level + 1 {
      facing = right.lefts.get(near) else continue
      apart = max(apart, reach - facing + clearance)
    }
  }

  apart / 2
}
