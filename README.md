# A Heart’s Worth of Feathers

Design two-ink ornaments on the scales of Anubis. Every solid pink heart is answered by a blue plume
that covers exactly as much paper.

1. **Shape** the heart by its five beads. Its pan drops, and the plume grows until the beam is level.
2. **Pierce** it with a pattern or a hand punch, and the plume draws in.
3. **Comb** the plume by dragging across it, starting from a fan, a lotus, a spiral, wings or one feather.
   Boldness thickens its barbs.
4. **Hang** the pair from a larger beam, and answer it with a greater plume, a great heart or its twin.
5. **Print** it with Anubis, alone, or as a border, a broad collar or a wall of garlands. Download the
   print or either ink's sheet as SVG or PNG. A sheet can also be plain black, to make a stencil. On
   real paper it can be up to 2 m wide, across as many as 48 pages, each with its marks for the press.

The pattern book has designs to start from. Ctrl+Z undoes an edit, Escape cancels a drag, and the
design is kept in the browser, even through a crash.

The arrow keys move a bead or the punch, in finer steps with Shift. On the scales they move the comb,
and with Shift they comb. On the map of the pages they choose a page.

It's written in Stet, whose pages are experimental. It has only been tried in Chromium.

    stet run --watch                  # serves the page, with Node 22.15 or later
    stet prove --thorough             # proves the claims
    stet test --thorough --scripts    # runs the tests, some of them in Chromium
    slow/seams.sh                     # compares more seams in pixels, in about two minutes
    slow/drags.sh                     # times drags on a great wall, in about five minutes
    stet release                      # writes the site to site/dist

## The owner's rules

- **Hearts keep off hearts, and plumes off plumes,** in a settled ornament and in each copy of it on a
  print. A beam shortens with its Closeness until like inks on its two sides are about to meet, and
  stays there for every higher Closeness. They stop between 0.5 and 1.5 mm apart, in the millimeters
  of the figures under the scales, even if they would only have grazed past each other.
- **A beam at its stop says "As close as they’ll go."** Its slider keeps the value that was chosen,
  which takes effect again once there's room. The stop follows every edit, and never changes a heart,
  a plume or a weight.
- **Other things may still cross.** A heart may cross a plume, and a fitting anything. Repeats overlap
  by the Overlap slider. Like inks may brush while the scales move, the heart is lifted or the comb is
  held down.
- **A thin line of bare paper parts a heart from the stand's pink post.** It's taken from the post.
- **With Mirror on, a click mends the hole that it's in, and any that its reflection is in,** as they
  were seen at the click. Holes that were only ever punched and mended with Mirror on are symmetrical.
- **In a contrast theme, dark or light, the pictures show in their own inks.** The words and the
  controls take the theme's colors.
- **In any window of 320 × 320 or more, the scales are at least 170 px high,** and every figure is whole
  and uncovered. The page may scroll down, but not sideways.
- **Sliders show their numbers.**
- **The print keeps up with a drag.** After a drag of any slider in Print, however long, it shows the
  last value within the time of about three redraws. It may skip values on the way. A download always
  has the last value.
- **Every saved design goes on downloading exactly as it did.**
- **A PNG is the same size on paper as its SVG.** It records 10,000 pixels to the meter.
- **Only one design is kept, and Undo doesn't outlast a reload** or an edit in another tab. That's a
  limit: the pattern book replaces the design, choosing another form clears that plume's combing and
  all its sliders but Boldness, and taking down a beam drops its answer. Only Undo brings those back.

### Boldness

- **Each plume has its own Boldness,** a whole number from 0 to 100. A twin follows the side that it
  mirrors. It never changes the shape of a heart, or of any other plume.
- **Barbs and quills thicken steadily as it rises.** On the scales, a plume's line at 50 is one and a
  half times its line at 0, and at 100 it's twice that line, to within 20%. The plume keeps its form,
  its kind and number of feathers, and its combing, and can be combed at any Boldness.
- **A small, crowded plume may lose its feathers' shapes when it's bold,** and become loose dashes.
- **A wall may gain or lose rows as Boldness changes.**
- **With every Boldness at 0, every download is as it was before there was a Boldness.** Older designs,
  the pattern book's designs and a new beam's plume all start at 0.
- **It's saved with the design, and one drag is one Undo.** Choosing another form or feather leaves it
  alone, and so does Shake it out.

### On paper

- **The paper** is Picture only, which is 420 mm wide and the default, or A4, A3, Letter or Tabloid,
  upright or sideways. A page's room is its paper less 15 mm on every side.
- **The picture is scaled as a whole to a Width.** That's Fit, the most whole millimeters that fit one
  page's room, or a whole number from 50 to 2000. Anything else is refused. The height keeps its
  proportion, to the nearest 0.1 mm. Paper changes no weight or shape.
- **The paper and the Width are saved with the design,** and can be undone. The pattern book leaves
  them alone, and an older design opens on Picture only.
- **The picture is cut into the fewest columns and rows that fit the room.** Tiles are equal, and
  centered on their pages, to within 0.1 mm. Pages are named by row and column: A1, A2, B1.
- **There are 48 pages at most.** A Width that needs more is held at the widest that doesn't, with a
  notice. The typed number stays, and takes effect once it can.
- **Ink and the cream ground run 3 mm past every cut.** A border carries on past its ends, and a wall
  past all four sides. Outside that, each ink prints crop marks, a cross on each side, the page's name
  and its own. Marks take no grain and never slip, and no ink comes within 5 mm of a page's edge.
- **The screen shows one page,** and a map to choose another. If that page ceases to exist, it shows
  A1. Both downloads give the page that's shown, and "Print all pages" prints every page of the chosen
  sheet, in reading order and at true size.
- **"Print all pages" never opens a dialog on anything but all the pages of one sheet.** They're as they
  were when the button was pressed, whatever is changed during the wait. If it's pressed again, the
  later press counts.
- **Every press of "Print all pages" ends in one dialog or in a notice,** unless a later press takes its
  place. Once the dialog has closed, or the printing is called off, the browser's own Print never gives
  pages that the screen has moved on from.
- **Print shows the finest line of any plume in any copy,** rounded down to 0.01 mm. A plume's line is
  twice its area, divided by the length of its strokes' outlines. Under 0.2 mm there's a warning. On
  paper a button offers the least Width that ends it, or if the limits rule that out, the warning
  suggests fewer repeats or beams. On any paper or none, it also says "More Boldness may help.", unless
  every plume that hangs is at 100.
- **Above 12 pages, the map names only the chosen page and the one under the pointer.** A screen reader
  still gets every name.
- **On a phone, the zoom buttons keep off the page until it's zoomed.**

## Where the brief was open

- **Ink is area.** Only hearts and plumes are weighed. Pans, cords, beams and trim weigh nothing, and
  the grain isn't taken off.
- **A drop makes up the weight.** Whole barbs never add up to a heart exactly, so a small lozenge at
  the root holds the rest, which is under 1% of a grown plume. An answering heart has one too.
- **Within a plume, feathers pass behind each other,** and never overlap.
- **A bolder plume has the same ink, so it has fewer barbs.** At 100 it's also about a tenth smaller,
  so its beam and a print's proportions can change.
- **Bold feathers keep further apart, and further from the drop.** So one that barely showed can be
  hidden: if it's combed behind the others or into a knot, or in a small plume of seven or more whose
  Spread is under about 10.
- **Hearts and plumes are printed last,** over any fitting that they cross. Only the grain breaks them.
- **There are no tints,** so a stencil is all black or white. Anubis's halo is made of fine rings.
- **The stand holds four beams,** one above another, which is sixteen hearts' worth of ink.
- **A print always shows the settled ornament,** even if the heart is lifted or the plume is growing.
- **A print that takes over a second to draw waits for a pause** in the changes: a tenth of that time,
  and half a second at most.
- **A mirrored punch** makes one hole in the middle if that reaches the click, and otherwise a pair.
- **A heart whose tip is swept aside has no two sides alike,** so there each of a pair is fitted to its
  own edge. One may be smaller than the other or left out, and may be mended without it.
- **A hole that was cut small for want of room grows when its neighbor is mended.** That can squeeze
  out a hole that was punched after it.
- **The scales' 170 px is the height of their stage.** They're drawn whole and in proportion, so in a
  narrow window a wide ornament doesn't fill it. At 320 px, The long procession is about 120 px high.
- **Grain and slip are scaled with the picture.** A pendant's cord runs on through the bleed.
- **At Fit the Width field is empty,** and hints at the width. A typed Width may have its comma: 1,469.
- **Paper starts upright.** The chosen page isn't saved, and doesn't come back once it has gone.
- **A plume's drop counts as one of its strokes,** in working out its line.
- **On a strip under 10 mm high,** the side crosses lie beyond the crop marks, and not between them.
- **On a phone, the zoom buttons stay under the page when it's zoomed too.**
- **"Print all pages" is only offered on paper.** The print dialog has to be left at 100%, with no
  margins. Until the print changes or Print is left, the browser's own Print gives those pages too.
- **Leaving Print, or going back to Picture only, doesn't call off "Print all pages".** The dialog still
  opens, on the pages as they were at the press, and the screen stays where it was taken. A drag that's
  under way ends there, as if it had been let go.
- **Only the browser can call the printing off,** by failing to draw a page, or by opening no dialog
  within five seconds of being asked. A notice says which.
- **The browser's own Print doesn't wait for "Print all pages".** That's a limit: used while the button
  is still busy, it gets pages that aren't drawn yet, such as only 2 of 45.

## The rules, and how they're kept

The proofs cover the numbers behind a picture: weights, tilts, times, the spacing of repeats, and where
a page's cuts and marks go. That the screen and the files are drawn by those numbers is only tested.
No proof rules out a panic or a hang.

**An answer has exactly as much ink as its load.**
Proved: the areas of an answer's shapes, with its drop, add up to exactly the ink on the other side of
its beam. A twin weighs as much as the side that it mirrors.
Only tested: that the ink is in the barbs or the heart, and the drop is small, since one great drop
would satisfy the proof; that no shapes cross or overlap, so that they cover as much paper as they
weigh, for combed plumes from 50 to 45,000 mm² at any Boldness, and on the two lowest beams as they grow
or draw in; that each is hung on its own side, and all at one scale; and that a twin is a mirror image.
For the moment in which a growing heart is under about 2 mm², its holes are as fine as the 0.01 mm
grid, and their edges may cross.

**The hearts together cover as much paper as they weigh, and so do the plumes.**
Only tested, for generated ornaments and every choice of answers: that once the scales have settled,
no paper is inked twice by hearts, or twice by plumes. For generated ornaments, also that a beam is
only held longer than its Closeness asks when like inks are within 2 mm, and that the stops follow an
edit. For one crowded ornament, that every layout spaces its loads as the scales do.

**A beam is level exactly when its two sides carry equal ink.**
Proved: at every moment, a beam's tilt is zero just when its two weights are equal, the heavier side
is the lower, and each beam's load is the whole of the beam below. Once the heart is down, the first
beam carries its weight, and all that hangs adds up to the top beam's two weights. A print's tilts are
all zero.
Only tested: that a beam is drawn tipped the way of its tilt, with its heavier side hanging lower, and
that the figures are those weights.

**Every edit settles back into balance.**
Proved: every beam is level within four seconds of the last edit, or of lifting the heart or setting it
down, whatever that interrupted and at any frame rate. Each side then holds its full weight, or nothing
if the heart is lifted. The scales never come to rest until that's so.
Only tested: that the page gives the scales its design, which page tests check after every event, and
that it keeps the time passing until they're at rest.

**No fitting wipes out ink that was weighed.**
Proved: hearts and plumes all go in a layer apart from the fittings, and nothing in it clears an ink.
Only tested: that the scales draw that layer last, and, pixel by pixel for one crowded ornament, that
every layout prints it whole.

**The export matches the screen.**
The print on the screen is the SVG file that you download, and the PNG is drawn from that file.
Only tested, pixel by pixel on the built site, in every layout: that both downloads of the print, each
ink's sheet and each stencil equal the page's image, when they're asked for straight after a change;
that the two inks' sheets overprint to make the print; and that a stencil is its ink's sheet in black.
Each of those PNGs is also read for its size on paper, which has to be its SVG's.
PNGs are also tried with other changes and requests coming while they're being made. A page test checks
that the image is shown in the file's proportions.

**The print keeps up with a drag.**
Only tested: for every slider in Print, by mouse and by keys, that the browser is given one file at a
time, and that the last is the one that's downloaded. slow/drags.sh measures the wait and the memory
for a wall of three twins.

**Repeats join cleanly.**
Proved: the places for a row of repeats are evenly spaced, alternate, and fit the picture's width
exactly. They carry on past both edges for as far as a copy is taken to reach, and match there.
Only tested: that borders and walls are laid out from those places; for generated ornaments and
settings, that a copy's ink reaches no further than that, and that the same lines cross opposite edges
in the same order; in pixels, that those edges match for each design in the pattern book; and that a
collar is even and symmetrical.

**Cut at their crop marks, the pages make the whole picture.**
Proved: the cuts divide the picture with nothing lost or doubled, into the fewest tiles that fit the
room. Those are equal and centered to within 0.1 mm, and the height keeps its proportion. Fit is the
widest that needs one page. A typed Width is kept, or held at the widest that needs 48 pages at most.
Each page is listed once, in reading order, and every crop mark lies along a cut.
Only tested: that a page has its paper's size and its own name, and shows the picture at the chosen
Width; reading a typed Width; that each cut is marked at both ends; in pixels, for three walls, a border
and a collar, that what's inside a page's crop marks is that part of Picture only, and that its bleed is
what comes next, round the joining edges too; and for generated designs, that no copy which would reach
a page or its bleed is left out.

**The marks line up, and no ink comes within 5 mm of a page's edge.**
Proved: the picture's part of a page is its tile and 3 mm more on each side. The crop marks and crosses
lie outside that part, and it and they all keep 5 mm from the edge.
Only tested: that the marks line up, which is to say that both inks have the same ones, for generated
settings; their sizes, and that there's a cross on each side; and in pixels, on six pages, that grain
and slip don't touch them, that the sheets overprint to make the print, and that the names keep apart
and off the edge. The names are in the device's font.

**Every page, downloaded or printed, matches the screen.**
All three are the same SVG file.
Only tested: in pixels, that the downloads and the pages that are sent to print equal the page's image;
from Chromium's PDF, on every paper, that those pages alone are printed, in order and at true size; and
that one dialog gets the pages of the last press, with each of the controls worked during the wait, by
mouse, finger and keys. That dialog is a stand-in. Chromium's own is read for its count of pages, after
Comb, after Picture only and in the middle of a drag.
No real printer has been tried, and no phone's dialog.

**A press ends in a dialog or a notice, and leaves no old pages.**
Only tested: that there's a notice if the browser can't draw a page or ignores the call to print; and for
changes during the wait and after it, that any pages which are left are those on the screen. If a browser
doesn't say that its dialog has closed, old pages go at the next click, tap or key.

**The warning about barbs is true, and its button ends it.**
Proved: once the finest line has been found, the figure is that line at the printed width, rounded down,
and it counts as too fine just when it's under 0.2 mm. The button's Width is the least that ends the
warning within 2000 mm and 48 pages, and one is offered whenever there is one.
Only tested: finding the finest line, for generated designs, that the page shows these answers, and
when it suggests more Boldness.

**Boldness thickens one plume, and changes no other load.**
None of this is proved, except that a bold plume still has exactly its load's ink.
Only tested: for generated plumes, that the line is within 20% of what Boldness asks, and that the
quills lie where they were combed. For each form and feather, uncombed: that every step widens the
line, which is then within 2%, that barbs and quills both thicken, and that every feather shows. For
generated designs, that the hearts and the other plumes don't change. By checksums from before there
was a Boldness, that four downloads are the same at 0. In a tangled or tiny plume, one step up can
narrow the line by a few percent. A print's line can dip too, as the ornament is scaled to fit. For
garlands at Fit, one step up can add rows to the wall, and make the line as much as a third finer.

**Mirrored holes are symmetrical.**
Only tested, for generated runs of clicks: that they stay so on a heart whose tip is upright, and on any
heart, that a click mends just the holes that it and its reflection are in.

**Bare paper parts a heart from the post.**
Only tested: for generated ornaments, that each heart near the post clears a line round itself, before
anything else is printed; and in pixels for one, on the scales and in the Weighing.

**Nothing is cut off.**
Only tested, for generated ornaments and settings: that all the ink of a weighing, a pendant or a
collar is on the paper, and that none reaches the top or the bottom of a border. A pendant's cord
runs off the top edge, which it hangs from.

**The scales can be seen.**
Only tested: in pixels, with Chromium's emulated contrast themes, that every picture keeps its inks, and
that the comb shows; and for one to four beams in 35 sizes of window, that the stage has its height, and
no weight is covered or off the easel.

**The design is kept, and the keyboard can make all of it.**
Only tested: that an edit outlasts a reload, and a kill of the browser six seconds later; and that the
keys can work each comb, and reach any place for a bead or a punch.

## The code

Under site/src:

- rules/ measures ink, tips the beams, spaces the repeats, cuts the picture into pages, places their
  marks and judges the finest line.
- design/ has what a person chooses, and makes hearts and plumes from it.
- art/ hangs those from beams, draws Anubis, lays out sheets, writes the SVG file and gives a PNG its
  size. art/profile.stet finds where a beam stops, and the claims in art/weighing.stet tie the scales
  to the ornament.
- studio.stet, scene.stet, combing.stet and printing.stet hold the page's state, and views/ draws it.
- For tests, coverage.tests measures the paper that a path covers, art/tracing.tests finds where a
  piece's ink lies, and design/extremes.tests makes designs with their sliders at the ends.

svg_image.stet uses one opt-out, `URL.any_create_object_url`, which Stet requires for showing an SVG
file as an image. The file is built from a design's numbers, and package.stet allows it nowhere else.

The page uses Stet's look, tabs, menus, shortcuts, toasts, icons, extra/undo and extra/zoomable. The
scales aren't in a Zoomable, since a drag there is the comb's. extra/tree_view was left out because the
beams are a short chain with no branches to open, and tooltips because every button has its words.
The map has its own arrow keys, since widgets/list_keys moves along one row or one column.
