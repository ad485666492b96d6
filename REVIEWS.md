# Reviews

Nothing here is open. The refused length, the stray point, dashed lines, clear shapes and the quick pen
stroke have been fixed. The rest are settled as built, and README.md gives each as a known limit.

## 2027-01-09, at 181fc55

I ran the built page in Chromium and read back its files. All the bugs are in taking art in.

These turned up nothing:

- About 1,400 random drawings, as one motif and as a row, with mixed sizes, allowances, orders and
  stitches, dragged marks, and End where it began on and off. I checked stitch length, the area, cuts
  against the bars, third passes, panics, and lines that cleaning lost or invented.
- Sixteen common quilting patterns, and drawings near the limits, where the slowest change took 4 seconds.
- Two tabs, full storage, pasting the same art twice, odd numbers in fields, and printing on Letter and A4.

No real scan, photo, drawing program's file or quilting machine was tried.

### Bugs, worst first

Each starts from a fresh page. SVG is given as what goes inside
`<svg xmlns="http://www.w3.org/2000/svg" viewBox="0 0 100 100">`, and was compared with how Chromium
draws it. CIRCLE is `<circle cx="50" cy="50" r="20" fill="none" stroke="black"/>`, which alone gives no
cuts and 47.1 in sewn. In 1 to 6 there's no warning, just the usual "Found … strokes".

1. **Bold black lines on white paper are traced as the white gaps between them.**
   - Input: a white 900 × 900 PNG with ten black lines, 24 pixels wide, from x = 150 to 750, at
     y = 250, 290 … 610.
   - Right: ten separate lines, and 9 cuts. README.md says that a picture gives the middle of each line.
     The first five lines alone come out right.
   - Seen: the nine gaps, joined by a frame that isn't in the picture, with no cuts and 228 in sewn.
     Twenty lines that are 7 pixels wide and 12 apart, center to center, also come out as one piece. A grid
     of 11 by 11 of the 24-pixel lines, 40 apart, gives just one rounded square.
2. **Shapes that can't be seen are sewn, and shrink the real art.**
   - Input: CIRCLE and `<rect x="5" y="5" width="90" height="90" fill="rgba(0,0,0,0)"/>`.
   - Right: the circle alone, as with `fill="transparent"`. README.md leaves out a shape that's hidden or
     has neither fill nor stroke.
   - Seen: a 15 in square round a circle of under 7 in, with 1 cut and 80.9 in sewn. It's the same with
     `fill="#ffffff00"`, with `fill="none" stroke="black" stroke-width="0"`, and with `style="&st1;"` in a
     file that begins `<!DOCTYPE svg [<!ENTITY st1 "display:none">]>`.
3. **A filled shape loses a side if its path doesn't end in Z.**
   - Input: `<path d="M10 10H70V50" fill="black"/>`, which is drawn as a solid triangle.
   - Right: three sides and 51.6 in, as with a Z. README.md says that each shape gives its outline.
   - Seen: two sides and 30 in. A filled `<polyline>` does the same.
4. **A fill of pattern lines is dropped.**
   - Input: `<pattern id="p" width="10" height="10" patternUnits="userSpaceOnUse"><path d="M0 0L10 10M10 0L0 10" stroke="black"/></pattern><rect x="10" y="10" width="80" height="80" fill="url(#p)" stroke="black"/>`,
     which is a crosshatched block.
   - Right: the crosshatch, or a notice that it was left out, as there is for text, pictures and markers.
   - Seen: an empty square, with 60 in sewn.
5. **What a nested `<svg>` or a `<symbol>` clips away is sewn.**
   - Input: `<svg width="75" height="75">`CIRCLE`<path d="M80 0V100" stroke="black"/></svg>`, which shows
     only the circle.
   - Right: the circle alone, or else the notice that README.md promises when clipping is ignored.
   - Seen: the line too, with 1 cut, and the circle at 6 in where it would be 15. A symbol does the same.
6. **A copy is dropped if its link has another prefix than `xlink:`.**
   - Input: `<circle id="c" cx="30" cy="50" r="20" fill="none" stroke="black"/><use ns1:href="#c" x="40"/>`,
     with `xmlns:ns1="http://www.w3.org/1999/xlink"` on the outer tag.
   - Right: two circles, or a notice. README.md limits only the prefixes of tags.
   - Seen: one circle.
7. **An SVG file in UTF-16 is refused.**
   - Input: CIRCLE, saved as UTF-16 with a byte order mark and `<?xml version="1.0" encoding="UTF-16"?>`,
     and opened with Open line art.
   - Right: the circle, since it's a valid SVG that Chromium shows.
   - Seen: "That isn't line art. Paste or open a picture, or an SVG file or its text."

### For the owner to decide

These follow README.md, but could hurt a quilter.

- **A row can sew one line four times, with no warning.** Paste `M0 0V8H40V0M0 8L20 40L40 8`, and choose
  Edge to edge. At each of the four joins, 0.72 in is sewn four times through the same holes. Repeats are
  only refused if they run together for an inch.
- **One stray stroke on a sample can cost the kept drawing.** Draw something, choose Dahlia, drag the pen a
  tenth of an inch, choose Orange peel, and reload. Bring back gives the dahlia, and your drawing is gone.
- **A thread that can't go back is mentioned only at the Sew stage.** Paste
  `M0 0L24 18L0 36M24 18H36M60 0L36 18L60 36`, allow 4 in, and tick End where it began. Neither thread goes
  back, and the Export stage doesn't say so.
- **Lines behind a filled shape are sewn, with no notice.** With `<path d="M10 50H90" stroke="black"/>` and
  then CIRCLE filled with white, the needle goes straight across the circle, which the art shows as empty.
- **A long, fine border has its corners cut, whatever the cleaning sliders say.** A square wave with 0.3 in
  sides, sewn 96 in long, comes to 182 in where its lines are 192. With 1 in sides it's exact.

## 2027-01-09, at 32504a3

A second look at the same code, in Chromium, where the review above didn't look. Its bugs aren't repeated.

These turned up nothing:

- About 1,500 random drawings with the cleaning sliders from end to end: tiny lattices, symmetric
  scribbles, sharp stars, loops, and lines that go back over themselves. I checked for panics, as one motif
  and as a row, and for lines that cleaning lost or invented.
- Each sample's exported SVG pasted back in, as one motif and as a row. DXF and SVG against the CSV in
  millimeters, for One repeat too. The scrubbed needle against the CSV.
- Touch on a phone's screen, marks that are swapped or on one spot, marks through Undo and Redo, pasting
  with a slider or the checkbox in focus, damaged saves, and printing in dark mode and from a phone's screen.
- A zigzag of 17,600 corners, 5,776 dashes and a comb of 2,840 teeth. The slowest change took 5 seconds.

The pictures and SVGs were all made up. No real scan, drawing program's file or quilting machine was tried.

### Bugs, worst first

Each starts from a fresh page. SVG and CIRCLE are as in the review above, and pictures are white PNGs.

1. **A limit that's refused is dropped unseen if Next or a tab is clicked, so the file breaks it.**
   - Input: at the Size stage, type `10"` in Depth, and click Next: Sew without pressing Enter. Go on to
     Export, and download the CSV.
   - Right: a design within 10 in, as with `10`, or else a warning that stays long enough to be read.
     SPEC.md says that no stitch leaves the machine's working area.
   - Seen: the Sew stage opens with no warning, there or at any later stage, and the depth is still 15 in.
     The CSV reaches y = 13.58, and 777 of its 3,373 points are past 10. `11-1/2` and a click on the Export
     tab does the same. So does `1/12"` in Longest stitch and then Next: Export, which gives stitches of
     0.0997 in where 0.0833 was asked for.
2. **A stray point that can't be seen in an SVG costs half of the lines.**
   - Input: ten of `<circle cx="15" cy="15" r="R" fill="none" stroke="black"/>`, with R = 5.5, 6 … 10, and
     `<path d="M99 99z" fill="none" stroke="black"/>`.
   - Right: ten rings, 9 cuts and 365 in sewn, as without the point. README.md leaves out a shape that has
     no size.
   - Seen: "Found 10 strokes" and no warning, but five rings, joined by new lines, with no cuts and 194 in
     sewn. The design is still 15 in across.
3. **A bold dashed line in a picture vanishes.**
   - Input: 900 × 900, with two black lines, 8 pixels wide, from x = 150 to 750. The one at y = 200 is
     solid, and the one at y = 600 has dashes of 14 pixels and gaps of 4.
   - Right: both lines. README.md takes a mark for dust under about 1/100 of the side, which is 9 pixels,
     and the dashes are kept when they're 3 pixels wide.
   - Seen: the solid line alone, 18 in × 0 in, with no warning. Dashes of 16 by 10 pixels go too.
4. **A bold line with square ends gets a fork at each end.**
   - Input: 900 × 900, with one black line, 30 pixels wide, from (100, 300) to (800, 600).
   - Right: one straight line, as with round ends. README.md says that a picture gives the middle of each
     line.
   - Seen: five strokes, with two prongs at each end, which are sewn. That's 0.85 in retraced, or 2 cuts at
     an allowance of Never. A width of 20 pixels also gives forks.
5. **A simple SVG is refused if a large photo is embedded in it,** as when art was traced over one.
   - Input: CIRCLE and an `<image>` whose `data:` link is 5.2 MB long, even with `display:none`.
   - Right: the circle, as with a link of 4 MB. README.md says that embedded pictures are ignored with a
     notice, and gives no limit on a file's size.
   - Seen: "That has too much detail to quilt. Try a simpler drawing."
6. **Four rarer kinds of SVG lose a shape, with no notice.** Chromium draws the lost shape in each. LINE
   is `<path d="M0 90H99" stroke="black"/>`.
   - `<style>.a{r:20px}</style><circle class="a" cx="50" cy="50" fill="none" stroke="black"/>`LINE gives
     just the line.
   - `<style media="print">path{display:none}</style>`LINE CIRCLE gives just the circle. A rule inside
     `@media print` is ignored with a notice.
   - `<switch><g systemLanguage="en">`CIRCLE`</g>`LINE`</switch>` gives the line in place of the circle, in
     an English browser.
   - `<circle id="blüte" cx="30" cy="50" r="20" fill="none" stroke="black"/><use href="#bl%C3%BCte" x="40"/>`
     gives one circle, where `#blüte` gives both.
7. **A thin gray line at a large picture's very edge is lost.**
   - Input: 3,600 × 3,600, with a circle of radius 900 in the middle, and a square frame 3 pixels in from
     the edge. Both are 2 pixels wide, in #999.
   - Right: both, as when the frame is 6 pixels in. README.md says that such a line is traced whole.
   - Seen: the circle alone, with no warning.

### For the owner to decide

These follow README.md, or it doesn't say, but they could hurt a quilter.

- **A finely dashed pattern is taken for dust, with no notice.** On a Letter page at 300 dots to the inch,
  a circle in dashes of 1/12 in is left out altogether, though a solid one inside it is kept. With dashes
  of 1/8 in, parts of it are missing, and the two circles have 13 cuts where they would have 1.
- **A solid shape in a picture comes out misshapen, with no notice.** A black five-pointed star that fills
  the picture gives a blunt star with a spike on each point, and a heart gets a spur in its notch.
- **A quick pen stroke shrinks.** A circle that's drawn in 15 pointer moves, which is a quarter of a second
  at 60 a second, comes out up to 8% inside where the pointer went. In 30 moves it's 2%.
- **A retrace of just the allowance may be refused.** `M0 0H60M30 0V20` shows 6 in retraced at Any length,
  but has a cut at "Up to 6 in". Like ones of 3 and 4 in are accepted at 3 and 4.
- **A `<line>` with no stroke is sewn,** though it can't be seen. CIRCLE and
  `<line x1="0" y1="5" x2="100" y2="5"/>` give both, with no notice. It's akin to bug 2 of the review above.
