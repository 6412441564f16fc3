# A Heart’s Worth of Feathers

Design two-ink ornaments on the scales of Anubis. Every solid pink heart is answered by a blue plume
that covers exactly as much paper.

1. **Shape** the heart by its five beads. Its pan drops, and the plume grows until the beam is level.
2. **Pierce** it with a pattern or a hand punch, and the plume draws in.
3. **Comb** the plume by dragging across it, starting from a fan, a lotus, a spiral, wings or one feather.
4. **Hang** the pair from a larger beam, and answer it with a greater plume, a great heart or its twin.
5. **Print** it with Anubis, alone, or as a border, a broad collar or a wall of garlands. Download the
   print or either ink's sheet as SVG or PNG. A sheet can also be plain black, to make a stencil.

The pattern book has designs to start from. Ctrl+Z undoes an edit, Escape cancels a drag, and the
design is kept in the browser, even through a crash.

The arrow keys move a bead or the punch, in finer steps with Shift. On the scales they move the comb,
and with Shift they comb.

It's written in Stet, whose pages are experimental. It has only been tried in Chromium.

    stet run --watch                  # serves the page, with Node 22.15 or later
    stet prove --thorough             # proves the claims
    stet test --thorough --scripts    # runs the tests, some of them in Chromium
    slow/seams.sh                     # compares more seams in pixels, in about two minutes
    stet release                      # writes the site to site/dist

## Where the brief was open

- **Ink is area.** Only hearts and plumes are weighed. Pans, cords, beams and trim weigh nothing, and
  the grain isn't taken off.
- **A drop makes up the weight.** Whole barbs never add up to a heart exactly, so a small lozenge at
  the root holds the rest, which is under 1% of a grown plume. An answering heart has one too.
- **Each side is weighed by itself.** Within a plume, feathers pass behind each other and never
  overlap. If you push two plumes or two hearts across each other, both still count in full.
- **Hearts and plumes are printed last,** over any fitting that they cross. Only the grain breaks them.
- **There are no tints,** so a stencil is all black or white. Anubis's halo is made of fine rings.
- **The stand holds four beams,** one above another, which is sixteen hearts' worth of ink.
- **A print always shows the settled ornament,** even if the heart is lifted or the plume is growing.
- **Choosing a form starts that plume afresh,** without its combing. Undo brings that back.

## The rules, and how they're kept

The proofs are about calls that return. They don't rule out a panic. They cover weights, tilts, times
and the spacing of repeats. Where the ink lies on the paper is worked out in floats, and is only tested.

**An answer has exactly as much ink as its load.**
Proved: the marks of every plume and answering heart add up, by the shoelace formula, to all that
hangs on the other side of its beam. A twin hangs as much ink as the side that it mirrors, so the
hearts and plumes that are hung weigh just what the ornament is credited with.
Only tested: that the path of a heart or a grown plume covers exactly that much paper, with nothing
crossing or overlapping, for combed plumes from 50 to 45,000 mm²; that all are hung at one scale; that a
grown plume has all its barbs and a small drop; and that a twin is a mirror image. While a plume is
still growing, its drop may lie on a quill for a moment.

**A beam is level exactly when its two sides carry equal ink.**
Proved: at every moment, a beam's tilt is zero just when its two weights are equal, the heavier side
is the lower, and each beam's load is the whole of the beam below. Once the heart is down, the scales
hold that heart's weight, and what's hung weighs what the scales say. A print's tilts are all zero.
Only tested: that a beam is drawn at the angle of its tilt, and that the figures are those weights.

**Every edit settles back into balance.**
Proved: four seconds after the scales are given a design, or the heart is lifted or set down, every
beam is level, whatever was interrupted and however that time is cut into frames. Each side then holds
the settled ornament's own weight, or nothing if the heart is lifted. The scales never say that
they're at rest before that.
Only tested: that the page gives the scales its design, which page tests check after every event, and
that it keeps the time passing until they're at rest.

**No fitting wipes out ink that was weighed.**
Proved: when a picture is split into its two layers, every heart and plume goes in the second, where
nothing clears an ink.
Only tested: that the scales draw that layer last, and, pixel by pixel for one crowded ornament, that
every layout prints it whole.

**The export matches the screen.**
The print on the screen is the SVG file that you download, and the PNG is drawn from that file.
Only tested, pixel by pixel on the built site, in every layout: that both downloads of the print, each
ink's sheet and each stencil equal the page's image, when they're asked for straight after a change;
that the two inks' sheets overprint to make the print; and that a stencil is its ink's sheet in black.
A border's PNG is also tried with another change coming while it's being made.

**Repeats join cleanly.**
Proved: along a side of a border or a wall, repeats are evenly spaced and alternate, each has a
matching one a sheet's length away, and none within the given reach of the paper is left out.
Only tested: for generated ornaments and settings, that the real ink stays within that reach, and that
the same lines cross opposite edges in the same order; in pixels, that those edges match for each
design in the pattern book; and that a collar is even and symmetrical.

**Nothing is cut off.**
Only tested, for generated ornaments and settings: that all the ink of a weighing, a pendant or a
collar is on the paper, and that none reaches the top or the bottom of a border. A pendant's cord
runs off the top edge, which it hangs from.

## The code

Under site/src:

- rules/ measures ink, tips the beams and spaces the repeats.
- design/ has what a person chooses, and makes hearts and plumes from it.
- art/ hangs those from beams, draws Anubis, lays out sheets and writes the SVG file. The claims in
  art/weighing.stet tie the scales to the ornament.
- studio.stet, scene.stet and combing.stet hold the page's state, and views/ draws it.
- For tests, coverage.tests measures the paper that a path covers, art/tracing.tests finds where a
  piece's ink lies, and design/extremes.tests makes designs with their sliders at the ends.

svg_image.stet uses one opt-out, `URL.any_create_object_url`, which Stet requires for showing an SVG
file as an image. The file is built from a design's numbers, and package.stet allows it nowhere else.

The page uses Stet's look, tabs, menus, shortcuts, toasts, icons, extra/undo and extra/zoomable. The
scales aren't in a Zoomable, since a drag there is the comb's. extra/tree_view was left out because the
beams are a short chain with no branches to open, and tooltips because every button has its words.
