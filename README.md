# A Heart’s Worth of Feathers

This is a web page for designing two-ink ornaments on the scales of Anubis. Every solid pink heart is answered
by a blue plume that covers exactly as much paper. You shape and pierce the heart, comb the plume, and hang
the pair from larger beams. Then you print it with Anubis, alone, or as a border, a broad collar or a wall of
garlands. The print and each ink's own sheet come as SVG or PNG, or on real paper, up to 2 m wide.

The page is written in Stet, whose pages are experimental. It has only been tried in Chromium, and never with
a real printer or a phone's print dialog.

## Make a print

Run this in the project's folder, with Node 22.15 or later, and open http://127.0.0.1:8080.

    stet run --watch

1. A new browser opens on A fresh heart, which is also in the pattern book. The heart's pan drops, and the
   plume grows until the beam is level, with 1,688.61 mm² on each side. The tabs Shape, Pierce, Comb and Hang
   change the ornament, but leave it as it is for now.
2. Go to **Print**, which opens on Garlands, and choose **A3** and **Sideways**. The caption is
   "293 × 266.2 mm on A3 sideways, 1 page." The finest line is 0.12 mm, and a warning says that barbs may not
   print.
3. Press **Widen to 468 mm**. The caption becomes "468 × 425.2 mm on A3 sideways, 4 pages.", and the finest
   line 0.20 mm. A map beside the print shows the pages A1, A2, B1 and B2.
4. Choose **Pink sheet**, and press **Print all pages**. Leave the print dialog at 100%, with no margins, and
   print the four pages. **Download SVG** gives the one on the screen, as feathers-garlands-pink-A1.svg.
5. Choose **Blue sheet**, and print its four pages over the pink ones, so that the crosses meet. Its first
   page downloads as feathers-garlands-blue-A1.svg. Cut the pages at their crop marks, and join them.

For a press that takes stencils, turn on "Plain black, to make a stencil". That last file is then black and
white, and is called feathers-garlands-blue-stencil-A1.svg.

## What is proved, and what is only tested

The proofs cover the numbers behind a picture. That the screen and the files are drawn by those numbers is
only tested, and no proof rules out a panic or a hang.

- **Equal ink.** It's proved that the areas of an answer's shapes, with its drop, add up to exactly the ink on
  the other side of its beam, at any Boldness, and that a twin weighs as much as the side that it mirrors. One
  great drop would satisfy that proof, so it's only tested that the drop is small. It's also only tested that
  no shapes overlap, for plumes from 50 to 45,000 mm² and on the two lowest beams as they move, that each
  hangs on its own side at one scale, and that a twin is a mirror image.
- **Level beams.** It's proved that at every moment a beam's tilt is zero just when its weights are equal,
  that the heavier side is the lower, and that each beam's load is the whole of the beam below. Once the heart
  is down, the first beam carries its weight, and all that hangs adds up to the top beam's two weights. A
  print's tilts are all zero.
- **Settling.** It's proved that every beam is level within four seconds of the last edit, or of lifting the
  heart or setting it down, whatever that interrupted and at any frame rate. Each side then holds its full
  weight, or nothing if the heart is lifted, and the scales never rest before that. It's only tested that the
  page gives the scales its design, and keeps their time passing.
- **Weighed ink stays whole.** It's proved that hearts and plumes go in a layer apart from the fittings, in
  which nothing clears an ink. It's only tested that this layer is drawn last.
- **Repeats.** It's proved that the places for a row of repeats are evenly spaced, alternate, fit the width
  exactly, and match past both edges for as far as a copy is taken to reach. It's only tested that borders and
  walls use those places, that no copy reaches further, and that a collar is even and symmetrical.
- **Pages.** It's proved that the cuts divide the picture into the fewest tiles that fit the room, equal and
  centered to within 0.1 mm, with nothing lost or doubled, and that each page is listed once, in reading
  order. It's also proved that the height keeps its proportion, that Fit is the widest that needs one page,
  and that a typed Width is kept, or held at the widest that needs 48 at most. It's only tested that a typed
  Width is read rightly, and that a page has its paper's size, its own name, and its own part of the picture.
- **Marks.** It's proved that a page's part of the picture is its tile and 3 mm more, that every crop mark
  lies along a cut, that the marks lie outside that part, and that it and they keep 5 mm from the edge. It's
  only tested that no mark is missing, that both inks have the same ones, and that the names keep clear.
- **The warning.** It's proved that, once the finest line has been found, the figure is that line at the
  printed width, rounded down, and is too fine just when it's under 0.2 mm. A Width that ends the warning is
  offered whenever the limits allow one, and it's the least. Finding the line is only tested.

Every other rule is only tested. Crowding, combing, Boldness, Mirror and the edges of a print are tried on
generated designs. For a few designs, the downloads, seams, pages and emulated contrast themes are read pixel
by pixel in Chromium, and old downloads are checked by their checksums. The scales are measured in 35 sizes of
window, and the browser is killed six seconds after an edit. Printing is tried on a stand-in for the dialog
and read from Chromium's PDF, while Chromium's own dialog is only read for its count of pages.

## The rules

The rules in bold are the brief's or the owner's. The plain paragraphs give the choices that were made where
the brief was open, and the known limits.

### Ink and the scales

- **A beam is level exactly when its two sides carry equal ink,** and every edit settles back into balance.
- **Hearts keep off hearts, and plumes off plumes,** in a settled ornament and in each copy of it on a print.
  They may brush while the scales move, the heart is lifted or the comb is held down. A heart may cross a
  plume, a fitting may cross anything, and repeats overlap by the Overlap slider.
- **A beam shortens with its Closeness until like inks are about to meet,** and then says "As close as they’ll
  go." They stop 0.5 to 1.5 mm apart, in the millimeters of the figures under the scales, even if they would
  only have grazed past each other. The slider keeps its value, which takes effect again once there's room.
  The stop follows every edit, and never changes a heart, a plume or a weight.
- **A thin line of bare paper parts a heart from the stand's pink post.** It's taken from the post.

Ink is area, and only hearts and plumes are weighed. Pans, cords, beams and trim weigh nothing, and the grain
isn't taken off. Whole barbs never add up to a heart exactly, so a small drop at the root holds the rest,
which is under 1% of a grown plume. An answering heart has a drop too. Within a plume, feathers pass behind
each other, and never overlap. While a growing heart is under about 2 mm², its holes are as fine as the
0.01 mm grid, and their edges may cross. The stand holds four beams, which is sixteen hearts' worth of ink.

### Holes and Mirror

- **With Mirror on, a click mends the hole that it's in, and any that its reflection is in,** as they were
  seen at the click. Holes that were only ever punched and mended with Mirror on are symmetrical.

A mirrored punch makes one hole in the middle if that reaches the click, and otherwise a pair. A heart whose
tip is swept aside has no two sides alike, so each of a pair is fitted to its own edge. One may then be
smaller than the other or left out, and may be mended without it. A hole that was cut small for want of room
grows when its neighbor is mended, which can squeeze out a hole that was punched after it.

### Boldness

- **Each plume has its own Boldness,** a whole number from 0 to 100, which never changes a heart or another
  plume. A twin follows the side that it mirrors. Older designs, the pattern book's designs and a new beam's
  plume start at 0. Choosing another form or feather leaves it alone, and so does Shake it out.
- **Barbs and quills thicken steadily as it rises.** On the scales, a plume's line at 50 is one and a half
  times its line at 0, and at 100 it's twice that, to within 20%. The plume keeps its form, its kind and
  number of feathers, and its combing, and can be combed at any Boldness.
- **A small, crowded plume may lose its feathers' shapes when it's bold,** and become loose dashes.
- **A wall may gain or lose rows as Boldness changes.**

A bolder plume has the same ink, so it has fewer barbs. At 100 it's also about a tenth smaller, so its beam
and a print's proportions can change. Bold feathers keep further from each other and from the drop. So one
that barely showed can be hidden, if it's combed behind the others or into a knot, or is in a small plume of
seven or more whose Spread is under about 10. One step up can narrow a tangled or tiny plume's line by a few
percent. A print's line can dip too, as it's scaled to fit, and by as much as a third when garlands at Fit
gain rows.

### The print and its downloads

- **The export matches the screen.** The screen, the SVG download and a printed page are one file, and the PNG
  is drawn from it. The two inks' sheets overprint to make the print, and a stencil is its ink's sheet in
  black.
- **Repeats join cleanly.** A border joins end to end, and a wall on all four sides.
- **A PNG is the same size on paper as its SVG.** It records 10,000 pixels to the meter.
- **The print keeps up with a drag.** After a drag of any slider in Print, however long, it shows the last
  value within the time of about three redraws. It may skip values on the way, but a download always has the
  last.

A print always shows the settled ornament, even if the heart is lifted or the plume is growing. Nothing is cut
off at an edge that doesn't join, except a pendant's cord, which hangs from the top. Hearts and plumes are
printed over any fitting that they cross, and only the grain breaks them. There are no tints, so Anubis's halo
is made of fine rings. A print that takes over a second to draw waits for a pause in the changes, of a tenth
of that time and half a second at most. If the browser can't make a PNG, a notice says so.

### Paper and pages

- **The paper is Picture only, or else A4, A3, Letter or Tabloid,** upright or sideways. Picture only is
  420 mm wide, and is the default. A page's room is its paper less 15 mm on every side.
- **The picture is scaled as a whole to a Width.** That's Fit, the most whole millimeters that fit one page's
  room, or a whole number from 50 to 2000. Anything else is refused. The height keeps its proportion, to the
  nearest 0.1 mm, and no weight or shape changes.
- **It's cut into the fewest columns and rows that fit the room.** Tiles are equal, and centered on their
  pages, to within 0.1 mm. Pages are named by row and column, as in A1, A2 and B1.
- **There are 48 pages at most.** A Width that needs more is held at the widest that doesn't, with a notice.
  The typed number stays, and takes effect once it can.
- **Ink and the cream ground run 3 mm past every cut.** A border carries on past its ends, and a wall past all
  four sides. Outside that, each ink prints crop marks, a cross on each side, the page's name and its own.
  Marks take no grain and never slip, and no ink comes within 5 mm of a page's edge.
- **The screen shows one page, which both downloads give,** and a map to choose another. If that page ceases
  to exist, it shows A1. Above 12 pages, the map names only the chosen page and the one under the pointer,
  though a screen reader still gets every name.

Paper starts upright. At Fit the Width field is empty, and hints at the width. A typed Width may have its
comma, as in 1,469. A chosen page doesn't come back once it has gone. Grain and slip are scaled with the
picture, and a pendant's cord runs on through the bleed. On a strip under 10 mm high, the side crosses lie
beyond the crop marks, and not between them. The names in the margins are in the device's font.

### The finest line

- **Print shows the finest line of any plume in any copy,** rounded down to 0.01 mm. A plume's line is twice
  its area, divided by the length of its strokes' outlines.
- **Under 0.2 mm there's a warning.** On paper a button offers the least Width that ends it, or if the limits
  rule that out, the warning suggests fewer repeats or beams. On any paper or none, it also says "More
  Boldness may help.", unless every plume that hangs is at 100.

A plume's drop counts as one of its strokes.

### Print all pages

- **It prints every page of the chosen sheet, and nothing else,** in reading order and at true size.
- **The pages are as they were at the press,** whatever is changed during the wait. If the button is pressed
  again, the later press takes the place of the earlier.
- **A press ends in one dialog or in a notice.**
- **It leaves no old pages.** Once the dialog has closed, or the printing is called off, the browser's own
  Print never gives pages that the screen has moved on from.

The button is only offered on paper, and the dialog has to be left at 100%, with no margins. Leaving Print, or
going back to Picture only, doesn't call it off. The dialog still opens, the screen stays where it was taken,
and a drag that's under way ends as if it had been let go. Only the browser can call the printing off, by
failing to draw a page or by opening no dialog within five seconds of being asked, and the notice says which.

Until the print changes or Print is left, the browser's own Print gives those pages too. If a browser doesn't
say that its dialog has closed, old pages go at the next click, tap or key. The browser's own Print doesn't
wait for the button, which is a limit. Used while "Print all pages" is still busy, it gets pages that aren't
drawn yet, and in one try only 2 of 45 were.

### Saving and Undo

- **The design is kept in the browser, even through a crash.** That includes each Boldness, the paper and the
  Width. The pattern book leaves the paper and the Width alone, and an older design opens on Picture only.
- **Every saved design goes on downloading exactly as it did.**
- **Ctrl+Z undoes an edit, and one drag is one edit.** Escape cancels a drag.
- **Only one design is kept, and Undo doesn't outlast a reload** or an edit in another tab. That's a limit,
  since the pattern book replaces the design, choosing another form clears that plume's combing and all its
  sliders but Boldness, and taking down a beam drops its answer. Only Undo brings those back.

Mirror, Punch size and the chosen sheet and page are no part of the design, so they aren't saved or undone.

### Windows, themes and keys

- **In any window of 320 × 320 or more, the scales are at least 170 px high,** and every figure is whole and
  uncovered. The page may scroll down, but not sideways.
- **On a phone, the zoom buttons keep off the page.**
- **In a contrast theme, dark or light, the pictures show in their own inks.** The words and the controls take
  the theme's colors.
- **Sliders show their numbers.**

The 170 px is the height of the scales' stage. They're drawn whole and in proportion, so a wide ornament
doesn't fill it in a narrow window. At 320 px, The long procession is about 120 px high.

The keyboard can make all of a design. The arrow keys move a bead or the punch, in finer steps with Shift. On
the scales they move the comb, and with Shift they comb. On the map they choose a page.

## The code

    stet prove --thorough             # proves the claims
    stet test --thorough --scripts    # runs the tests, some of them in Chromium, in about twenty minutes
    slow/seams.sh                     # compares more seams in pixels, in about two minutes
    slow/drags.sh                     # times drags on a great wall, in about five minutes
    stet release                      # writes the site to site/dist

The program is in site/src.

- rules/ measures ink, tips the beams, spaces the repeats, cuts the picture into pages, places their marks and
  judges the finest line.
- design/ has what a person chooses, and makes hearts and plumes from it. `fit_in_turn` fits every hole.
- art/ hangs those from beams, draws Anubis, lays out sheets and gives a PNG its size. `Impression.file`
  writes every SVG file. art/profile.stet finds where a beam stops, and the claims in art/weighing.stet tie
  the scales to the ornament.
- studio.stet, steps.stet, scene.stet, combing.stet and printing.stet hold the state that the views share.
- views/ draws the page. Each step has a panel, and the panels share controls.stet, bench.stet and keys.stet.
  In Print, proof.stet shows the print, downloads.stet saves it, and printout.stet follows a press of "Print
  all pages".

A file's tests are beside it. support/ opens, works and reads the page for them, and old_downloads.tests has
the checksums. coverage.tests, helpers.tests and art/tracing.tests measure ink without the code that they
check, and design/extremes.tests makes designs with their sliders at the ends.

The scripts in test/ try the built site in Chromium. These ones check "Print all pages", and share
test/support/printing.mjs.

| Script | What it checks |
|-|-|
| print_pages.mjs | Every page is printed as it's shown, in order and at true size, on every paper. |
| print_last_press.mjs, print_last_press_wall.mjs | The pages are those of the last press, whichever control is worked in the wait. |
| print_leaving.mjs | Leaving Print or the paper doesn't call it off, and a drag ends when the dialog opens. |
| print_notices.mjs | A press ends in one dialog or in a notice. |
| print_old_pages.mjs | No old pages are left. |

svg_image.stet uses one opt-out, `URL.any_create_object_url`, which Stet requires for showing an SVG file as
an image. The file is built from a design's numbers, and package.stet allows it nowhere else.

The page uses Stet's look, tabs, menus, shortcuts, toasts, icons, extra/undo and extra/zoomable. The scales
aren't in a Zoomable, since a drag there is the comb's. extra/tree_view was left out because the beams are a
short chain with no branches to open, and tooltips because every button has its words. The map has its own
arrow keys, since widgets/list_keys moves along one row or one column.
