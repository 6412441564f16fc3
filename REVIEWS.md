# Reviews

All five bugs below have since been fixed, and the owner has settled the three questions. README.md says
what holds today.

## 2027-01-08, a second look, of 09ac58c

Four more bugs were found. The code is as it was in the review below, whose bug is still open. All of
this was in headless Chromium, with four cores, 24 GB and no GPU. Phones and contrast themes were
emulated.

### Bug 1: one drag of Grain on a wall of four beams freezes the tab for minutes

- **Input.** From A fresh heart, go to Hang. Three times, press "Hang it from a larger beam" and choose
  Twin. Go to Print, which opens on Garlands, and set Repeats to 5. Drag Grain from 70 to about 20, in
  one steady drag of three seconds, and let go.
- **The right answer.** The print shows its new grain within seconds. Drawing this wall once takes 5 s.
- **What it did.** The tab stopped answering, and still hadn't drawn the print six minutes later, when
  it was killed. It had gone from 1.3 GB of memory to 9.7 GB, and was keeping nearly four cores busy.
  It froze both times, and twice more with Size at 100 and a slower drag. The new Grain was saved.
- **Also seen** on smaller walls, with the same drag. A fresh heart keeps up, but 25 drags took its tab
  from 0.2 GB to 6.4 GB, which it gave back within a minute of being left alone.

  | Design | Repeats | One redraw | Wait after the drag | Memory |
  |-|-|-|-|-|
  | Three twins | 5 | 5 s | over 360 s | 9.7 GB |
  | Three twins | 3 | 4 s | over 90 s | 9.1 GB |
  | Three twins | 2, as it opens | 1.3 s | 24 s | 4.9 GB |
  | The long procession | 5 | 2.5 s | 23 s | 4.6 GB |

### Bug 2: mending a hole in the middle also mends another, and leaves a mirrored heart lopsided

- **Input.** From A fresh heart, go to Pierce, and leave Mirror on. Click the middle of the bench, which
  makes one hole. Click the pink just to the right of it, a tenth of the bench's width from the middle,
  which makes a small hole on each side. Now click inside the middle hole, near its right edge. By the
  keys, with the bench in focus, that's Enter, Right, Right, Enter, Left, Enter.
- **The right answer.** The middle hole goes, and the pair stays. The page says "click that hole to
  mend it", and the middle hole is its own mirror image.
- **What it did.** The left hole went too, though neither the click nor its reflection was in it. One
  hole was left, on the right. The saved punches' `across` went from 50, 58, 42 to 58 alone, by the keys.
  Undo brings them back.
- **Also seen** in 42 of 3,000 runs of 15 random mirrored clicks, in which a mend left the heart
  lopsided. No new punch ever did.

### Bug 3: in a dark contrast theme, the scales can't be seen at all

- **Input.** Open the page with `forced-colors: active` and a dark scheme, which is what the dark
  contrast themes of Windows give.
- **The right answer.** Anubis, the scales, the heart and the plume show, as they do in a light
  contrast theme and in ordinary dark mode.
- **What it did.** The whole stage is plain black, with only "Lift the heart" and the figures on it. So
  there's no plume to see or comb. The bench and the page in Print do show.

### Bug 4: on a large phone held sideways, the figures squeeze out the scales

- **Input.** In a window of 844 × 340, which is such a phone less its browser's bar, open The long
  procession.
- **The right answer.** The scales are large enough to see and comb. At 812 × 375 they're 263 px high.
- **What it did.** The scales are a smudge 21 px high, and the page doesn't scroll. The figures fill the
  easel, and "Lift the heart" covers the first plume's weight. The scales are 11 px high at 915 × 330,
  and 71 px at 844 × 390. With one beam they're usable, at 176 px or more.

### What else was tried, and held

- Coming back by the Back button, and waking a frozen tab, each took up another tab's edit. With the
  browser's storage full, the page said that it couldn't save.
- Ctrl+Z worked after its button had vanished or been disabled, with a menu open, and on a Cyrillic
  keyboard.
- 300 plumes that were combed at random with Mirror on kept their bends exactly symmetrical. A twin
  combs the right way from its mirrored side, and a finger that scrolls over the scales combs nothing.
- 150 extreme hearts, grown as answers through 64,000 tiny weights, never hung or panicked.
- By eye, 20 extreme designs printed whole, with Anubis's hand on the beam in each Weighing. One page's
  PDF, opened in Chromium's viewer, looked like the screen, with violet where the inks cross.
- The long procession at Repeats 5 made its PNG in 6 s. On 1, 8 and 45 pages of A4 it made a PDF of
  54 to 70 MB, in 25 to 30 s.
- Four beams fit upright phones from 360 px wide. At 320 px, their figures run 4 px off the side.

## 2027-01-08, of a079a8f

One bug was found. All of this was in Chromium, and no real printer was tried.

### The bug: a change while "Print all pages" is busy prints the controls, and none of the pages

- **Input.** From A fresh heart, go to Print. Choose A4, enter a Width of 2000 (45 pages), choose Pink
  sheet, and press "Print all pages". The dialog takes about 2.5 s to come. In that time, choose Blue
  sheet, as you would to print the second ink next.
- **The right answer.** The dialog gets all 45 pages of one sheet, at true size and with nothing else,
  as README.md says under "On paper". Opening no dialog, and saying why, would also be fair.
- **What it did.** The dialog opened with none of the 45 pages, and no warning. At the browser's
  `beforeprint` event the document had 0 pages to print, against 45 if nothing is touched. What prints
  is the studio itself, with its tabs, sliders and buttons, on two sheets of the browser's default paper.
- **Also seen** with Blue sheet chosen after 0.3 s or 1 s, with "Print all pages" pressed again after
  it, and on 12 pages (600 mm) after 0.2 s. If Comb is chosen during the wait, no dialog opens and
  nothing says why. Choosing a page on the map, or only pressing the button twice, does no harm.

### For the owner to decide

README.md names each of these gaps.

1. **One more step of Boldness can make a wall's line up to a third finer, at Fit.** From A fresh heart,
   choose Garlands with Repeats at 3, on A3 sideways. The wall gains and loses rows as Boldness rises,
   and the warning then asks for more Boldness just after more has brought it on. With Size 30, a Fan
   and Repeats at 2, going from 0 to 1 takes the line from 0.18 to 0.12 mm. The figure is true each
   time. Should a wall keep its rows as Boldness changes?

   | Boldness | Picture | Line | Warning |
   |-|-|-|-|
   | 79 | 390 × 243.7 mm | 0.20 mm | no |
   | 80 | 285 × 266.7 mm | 0.15 mm | yes |
   | 81 | 390 × 243.7 mm | 0.21 mm | no |

2. **A small, crowded plume loses its feathers' shapes when it's bold.** Take Size 0, a Net at Openness
   100, and a Fan of nine with Spread at 0 or 10. At Boldness 100, all but the middle feather are loose
   dashes and lozenges, and can't be counted. At Spread 50 there are nine quills with a few specks each.
   Is that near enough to "keeps its kind and number of feathers"?
3. **Opening the pattern book and then reloading loses your design for good,** with no question asked.
   This is already among the owner's rules, and is listed only because it loses work.

### What else was tried, and held

- 25 random designs, saved without a Boldness, download byte for byte as they did before it was added.
- For 50 random bold designs, in every layout and on every paper, the ink and the finest line were
  measured from the downloaded SVG. They agree with the page, though two of those pages had no plume to
  measure. The warning's button always ended it, and the sentence on Boldness came just when it should.
- Of 60,000 small plumes wound into knots, none hung, panicked or missed its line by over 9%. In 17,000
  knotted or tangled plumes, no ink lay on other ink.
- 2,300 random clicks, drags and keys, with Escape and Undo in mid-drag, raised no error. After every 40,
  the beams were level in 4.1 s, the pages' count and the first tile were right, and a reload gave the
  same download.
- One drag as one Undo, by mouse and by touch; a second tab's edit in mid-drag; Widths that are refused,
  undone or left half typed; and the zoom buttons at seven sizes of phone and tablet.
- A saved design that's cut short opens as A fresh heart, with no notice then. Its text is kept aside.
