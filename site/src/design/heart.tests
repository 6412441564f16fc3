import random
import ../coverage { SquareMm, covers_its_weight }
import ../geometry { depth_in, origin }
import ../helpers { crosses_itself, signed_area }
import ../rules/ink { ink_per_square_mm }
import ../rules/load { sized_for }
import ./outline { Handle, Setting }

test "a motif runs clockwise inside its circle" {
  for motif in Motif.all {
    points = motif.points()
    expect points.all(point => point.length() < 1 + 1e-9)
    expect signed_area(points) > 1 and not crosses_itself(points)
  }
}

test "holes are inside the heart and apart, so each takes away its own area" (heart: Heart) {
  edge = heart.outline.points()
  holes = heart.holes()
  for i, hole in holes {
    expect depth_in(edge, hole.center) > hole.radius
    expect holes[..i].all(other => hole.center.distance(other.center) > hole.radius + other.radius)
  }

  solid = Heart { ..heart, pattern: :solid, punches: [] }
  expect signed_area(edge) > 0 and heart.load().ink > 0
  expect (heart.load().ink < solid.load().ink) == (holes.size > 0)
}

test "a heart covers just the paper that it weighs, as a load or as an answer" (
  heart: Heart,
  area: SquareMm,
) {
  ink = area * ink_per_square_mm
  answer = Load.answering(ink, sized_for([heart.shape()], ink))
  expect covers_its_weight(heart.load()) and covers_its_weight(answer)
  expect answer.marks.size == 2 and answer.marks[1].ink() < ink / 100
}

test "an answering heart is a heart from when it starts to grow" {
  for ink in 0..4 * ink_per_square_mm by 100 {
    expect Load.answering(ink, sized_for([Heart {}.shape()], ink)).marks.size == 2
  }
}

// Each handle is in a corner of its box, which two of the bits choose.
fn extreme_outline(bits: Int) -> Outline {
  var outline = Cut.plump.outline()
  for i in 0..5 {
    corner = bits >> (2 * i)
    outline.settings[i] = Setting { across: 100 * (corner % 2), down: 100 * (corner / 2 % 2) }
  }

  outline
}

test "the lightest and the heaviest hearts are within the range of ink that's tested" {
  outlines = List.filled_by(1024, extreme_outline).sorted_by(it => Heart { outline: it }.load().ink)
  expect outlines.all(outline => covers_its_weight(Heart { outline, size: 0 }.load()))

  punches = List.filled_by(101 * 101, i => Punch {
    motif: :bead,
    across: i % 101,
    down: i / 101,
    size: 100,
  })

  deepest_first = punches.sorted_by(
    it => geometry.nearest(-1000 * depth_in(outlines[0].points(), it.hole().center))
  )
  lightest = Heart { outline: outlines[0], size: 0, punches: deepest_first }.load()
  heaviest = Heart { outline: outlines[1023], size: 100 }.load()
  expect covers_its_weight(lightest)
  expect [lightest.ink, 8 * heaviest.ink].all(
    ink => SquareMm.of(ink / ink_per_square_mm) is not none
  )
}

fn is_symmetrical(heart: Heart) -> Bool {
  holes = heart.holes()
  holes.all(hole => holes.any(other => {
    other.center.distance(hole.center.mirrored()) < 1e-6 and other.radius.is_near(hole.radius, 1e-6)
  }))
}

test "each pattern pierces both sides alike" {
  for pattern in Pattern.all {
    heart = Heart { pattern }
    expect heart.holes().is_empty() == (pattern == :solid)
    expect is_symmetrical(heart)
  }
}

test "a punch makes a hole, and a second one in the same place mends it" {
  var heart = Heart {}
  heart.punch(Point(0.5, -0.4), :star, 30, is_mirrored: true)
  heart.punch(Point(0.03, 0.2), :bead, 30, is_mirrored: true)
  heart.punch(Point(0.5, 0.1), :bead, 10, is_mirrored: false)
  expect heart.punches.map(punch => punch.across) == [69, 31, 50, 69]
  heart.punch(Point(-0.52, -0.38), :bead, 30, is_mirrored: true)
  expect heart.punches.map(punch => punch.across) == [50, 69]
}

test "a punch that misses the heart does nothing" {
  var heart = Heart {}
  heart.punch(Point(1.1, 1.1), :star, 30, is_mirrored: true)
  expect heart == Heart {}
}

test "a large mirrored punch cuts both lobes" {
  var heart = Heart {}
  heart.punch(Point(0.4, -0.6), :bead, 100, is_mirrored: true)
  expect heart.punches.map(punch => punch.across) == [65, 35]
}

test "wherever a punch cuts without the mirror, it cuts with it, and on both sides alike" (
  outline: Outline,
  size: Percent,
  down: Percent,
) {
  var upright = Heart { outline }
  upright.outline.settings[Int(Handle.tip)].across = 50
  for across in 0..=100 {
    at = Point(between(-0.6, 0.6, across), between(-1, 1, down))
    var single = copy upright, mirrored = copy upright
    single.punch(at, :bead, size, is_mirrored: false)
    if single.punches.is_empty() { continue }
    mirrored.punch(at, :bead, size, is_mirrored: true)

    // Punches lie on a grid, so a small hole may be one step of it from the nearest place.
    expect mirrored.holes().any(hole => hole.center.distance(at) < hole.radius + 1.5 * punch_step)
    expect is_symmetrical(mirrored)
  }
}

// The clicks are crowded together, on the grid that the keys follow. That's where lengths tie.
test "holes that are only punched and mended with the mirror on stay symmetrical" (
  outline: Outline,
  seed: u64,
) {
  var rng = random.new(seed)
  for rows in [0, 0, 0, 3, 10] {
    var heart = Heart { outline }
    heart.outline.settings[Int(Handle.tip)].across = 50
    for _ in 0..15 {
      steps = Point(F64(rng.below(41) - 20), F64(rng.below(2 * rows + 1) - rows))
      heart.punch(steps * punch_step, :bead, rng.below(101), is_mirrored: true)
      expect is_symmetrical(heart)
    }
  }
}

test "a click mends just the holes that it and its reflection were seen to be in" (
  outline: Outline,
  seed: u64,
) {
  var rng = random.new(seed), heart = Heart { outline }
  for _ in 0..60 {
    (at, is_mirrored) = (Point(rng.float() - 0.5, 0.4 * rng.float()), rng.below(4) > 0)
    (seen, before) = (heart.holes(), heart)
    heart.punch(at, :bead, rng.below(101), is_mirrored)
    if not seen.any(hole => hole.center.distance(at) < hole.radius) { continue }

    var wanted = copy before
    for hole in seen {
      aims: List<Point> = if is_mirrored { [at, at.mirrored()] } else { [at] }
      if not aims.any(aim => hole.center.distance(aim) < hole.radius) { continue }
      index = wanted.punches.find_where(it => it.hole().center == hole.center)
      _ = wanted.punches.remove(index else panic("a solid heart's holes are all punched"))
    }

    wanted.drop_borderline()
    expect heart == wanted
  }
}

// Each click is so many of the keys' fine steps from the middle, with a punch of that size.
test "rounding doesn't treat the two sides differently" {
  clicks: List<(F64, Percent)> = each(
    // The last is on the very rim of a hole.
    [(6, 8), (-3, 8)],
    // The pair has just the least room that will do.
    [(0, 28), (7, 35)],
    // So has the outer pair, once the middle hole has gone and the inner pair has grown.
    [(0, 35), (10, 28), (17, 35), (0, 35)],
  )

  var heart = Heart {}
  for (steps, size) in clicks {
    heart.punch(Point(steps * punch_step, 0), :bead, size, is_mirrored: true)
  }

  expect is_symmetrical(heart)
}

test "a saved heart's borderline punches stay until the next click, even one that misses" {
  var heart = Heart {
    punches: [(50, 28), (57, 35), (43, 35)].map(((across, size)) => {
      Punch { motif: :bead, across, down: 50, size }
    }),
  }

  expect heart.fits().map(fit => fit.is_borderline) == [false, true, true]
  heart.punch(Point(1.1, 1.1), :bead, 30, is_mirrored: true)
  expect heart.punches.map(punch => punch.across) == [50]
}
