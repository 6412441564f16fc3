# Reviews

## 2027-01-08, of a079a8f

One bug was found. All of this was in Chromium, and no real printer was tried.

### The bug: a change while "Print all pages" is busy prints the controls, and none of the pages

- **Input.** From A fresh heart, go to Print. Choose A4, enter a Width of 2000 (45 pages), choose Pink
  sheet, and press "Print all pages". The dialog takes about 2.5 s to come. In that time, choose Blue
  sheet, as you would to print the second ink next.
- **The right answer.** The dialog gets all 45 pages of one sheet, at true size and with nothing else,
  as README.md says under "On paper". Opening no dialog, and saying why, would also be fair.
- **What it did.** The dialog opened with none of the 45 pages, and no warning. At the browser's
  `beforeprint` event the document had 0 pages to print, against 45 if nothing is touched. What prints
  is the studio itself, with its tabs, sliders and buttons, on two sheets of the browser's default paper.
- **Also seen** with Blue sheet chosen after 0.3 s or 1 s, with "Print all pages" pressed again after
  it, and on 12 pages (600 mm) after 0.2 s. If Comb is chosen during the wait, no dialog opens and
  nothing says why. Choosing a page on the map, or only pressing the button twice, does no harm.

### For the owner to decide

README.md names each of these gaps.

1. **One more step of Boldness can make a wall's line up to a third finer, at Fit.** From A fresh heart,
   choose Garlands with Repeats at 3, on A3 sideways. The wall gains and loses rows as Boldness rises,
   and the warning then asks for more Boldness just after more has brought it on. With Size 30, a Fan
   and Repeats at 2, going from 0 to 1 takes the line from 0.18 to 0.12 mm. The figure is true each
   time. Should a wall keep its rows as Boldness changes?

   | Boldness | Picture | Line | Warning |
   |-|-|-|-|
   | 79 | 390 × 243.7 mm | 0.20 mm | no |
   | 80 | 285 × 266.7 mm | 0.15 mm | yes |
   | 81 | 390 × 243.7 mm | 0.21 mm | no |

2. **A small, crowded plume loses its feathers' shapes when it's bold.** Take Size 0, a Net at Openness
   100, and a Fan of nine with Spread at 0 or 10. At Boldness 100, all but the middle feather are loose
   dashes and lozenges, and can't be counted. At Spread 50 there are nine quills with a few specks each.
   Is that near enough to "keeps its kind and number of feathers"?
3. **Opening the pattern book and then reloading loses your design for good,** with no question asked.
   This is already among the owner's rules, and is listed only because it loses work.

### What else was tried, and held

- 25 random designs, saved without a Boldness, download byte for byte as they did before it was added.
- For 50 random bold designs, in every layout and on every paper, the ink and the finest line were
  measured from the downloaded SVG. They agree with the page, though two of those pages had no plume to
  measure. The warning's button always ended it, and the sentence on Boldness came just when it should.
- Of 60,000 small plumes wound into knots, none hung, panicked or missed its line by over 9%. In 17,000
  knotted or tangled plumes, no ink lay on other ink.
- 2,300 random clicks, drags and keys, with Escape and Undo in mid-drag, raised no error. After every 40,
  the beams were level in 4.1 s, the pages' count and the first tile were right, and a reload gave the
  same download.
- One drag as one Undo, by mouse and by touch; a second tab's edit in mid-drag; Widths that are refused,
  undone or left half typed; and the zoom buttons at seven sizes of phone and tablet.
- A saved design that's cut short opens as A fresh heart, with no notice then. Its text is kept aside.
