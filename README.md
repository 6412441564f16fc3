# A Heart’s Worth of Feathers

Design two-ink ornaments on the scales of Anubis. Every solid pink heart is answered by a blue plume
that covers exactly as much paper.

1. **Shape** the heart by its five beads. Its pan drops, and the plume grows until the beam is level.
2. **Pierce** it with a pattern or a hand punch, and the plume draws in.
3. **Comb** the plume by dragging across it, starting from a fan, a lotus, a spiral, wings or one feather.
4. **Hang** the pair from a larger beam, and answer it with a greater plume, a great heart or its twin.
5. **Print** it with Anubis, alone, or as a border, a broad collar or a wall of garlands. Download the
   print or either ink's sheet as SVG or PNG. A sheet can also be plain black, to make a stencil.

The pattern book has designs to start from. Ctrl+Z undoes an edit, Escape cancels a drag, and the
design is kept in the browser.

It's written in Stet, whose pages are experimental. It has only been tried in Chromium.

    stet run --watch                  # serves the page, with Node 22.15 or later
    stet prove --thorough             # proves the claims
    stet test --thorough --scripts    # runs the tests, some of them in Chromium
    stet release                      # writes the site to site/dist

## Where the brief was open

- **Ink is area.** Only hearts and plumes are weighed. Pans, cords, beams and trim weigh nothing, and
  the grain isn't taken off.
- **A drop makes up the weight.** Whole barbs never add up to a heart exactly, so a small lozenge at
  the root holds the rest, which is under 1% of a grown plume. An answering heart has one too.
- **Each side is weighed by itself.** Within a plume, feathers pass behind each other and never
  overlap. If you push two plumes or two hearts across each other, both still count in full.
- **The stand holds four beams,** one above another, which is sixteen hearts' worth of ink.
- **A print always shows the settled ornament,** even if the heart is lifted or the plume is growing.
- **Choosing a form starts that plume afresh,** without its combing. Undo brings that back.

## The rules, and how they're kept

The proofs are about calls that return. They don't rule out a panic.

**An answer has exactly as much ink as its load.**
Proved: the marks of every plume and answering heart add up, by the shoelace formula, to all that
hangs on the other side of its beam.
Only tested: that barbs don't overlap and holes stay inside the heart and apart, so that this sum is
the paper that's really covered; that a grown plume has all its barbs and a small drop; that a twin
mirrors its pair; and that the paths on the page have those areas.

**A beam is level exactly when its two sides carry equal ink.**
Proved: at every moment, a beam's tilt is zero just when its two weights are equal, the heavier side
is the lower, and each beam's load is the whole of the beam below.
Only tested: that the beams, the loads and the figures under them are drawn from those tilts and weights.

**Every edit settles back into balance.**
Proved: once the time that a weighing was given has passed, every beam is level, however that time
was cut into frames.
Only tested: that each edit starts a weighing, and that the page keeps the time passing.

**The export matches the screen.**
The print on the screen is the SVG file that you download, and the PNG is drawn from it.
Only tested, pixel by pixel on the built site: that both downloads equal the page's image, and that
the two inks' sheets overprint to make the print.

**Repeats join cleanly.**
Proved: along a side of a border or a wall, repeats are evenly spaced and alternate, each has a
matching one a sheet's length away, and none within the given reach of the paper is left out.
Only tested: that the layouts use those places so that the edges of the sheets really match, and that
a collar is even and symmetrical.

## The code

Under site/src:

- rules/ measures ink, tips the beams and spaces the repeats. Nearly all the claims are here.
- design/ has what a person chooses, and makes hearts and plumes from it.
- art/ hangs those from beams, draws Anubis, lays out sheets and writes the SVG file.
- studio.stet, scene.stet and combing.stet hold the page's state, and views/ draws it.

svg_image.stet uses one opt-out, `URL.any_create_object_url`, which Stet requires for showing an SVG
file as an image. The file is built from a design's numbers, and package.stet allows it nowhere else.

The page uses Stet's look, tabs, menus, shortcuts, toasts, icons, extra/undo and extra/zoomable. The
scales aren't in a Zoomable, since a drag there is the comb's. extra/tree_view was left out because the
beams are a short chain with no branches to open, and tooltips because every button has its words.
