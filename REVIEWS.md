# Reviews

## 2027-01-09, at 181fc55

I ran the built page in Chromium and read back its files. All the bugs are in taking art in.

These turned up nothing:

- About 1,400 random drawings, as one motif and as a row, with mixed sizes, allowances, orders and
  stitches, dragged marks, and End where it began on and off. I checked stitch length, the area, cuts
  against the bars, third passes, panics, and lines that cleaning lost or invented.
- Sixteen common quilting patterns, and drawings near the limits, where the slowest change took 4 seconds.
- Two tabs, full storage, pasting the same art twice, odd numbers in fields, and printing on Letter and A4.

No real scan, photo, drawing program's file or quilting machine was tried.

### Bugs, worst first

Each starts from a fresh page. SVG is given as what goes inside
`<svg xmlns="http://www.w3.org/2000/svg" viewBox="0 0 100 100">`, and was compared with how Chromium
draws it. CIRCLE is `<circle cx="50" cy="50" r="20" fill="none" stroke="black"/>`, which alone gives no
cuts and 47.1 in sewn. In 1 to 6 there's no warning, just the usual "Found … strokes".

1. **Bold black lines on white paper are traced as the white gaps between them.**
   - Input: a white 900 × 900 PNG with ten black lines, 24 pixels wide, from x = 150 to 750, at
     y = 250, 290 … 610.
   - Right: ten separate lines, and 9 cuts. README.md says that a picture gives the middle of each line.
     The first five lines alone come out right.
   - Seen: the nine gaps, joined by a frame that isn't in the picture, with no cuts and 228 in sewn.
     Twenty lines that are 7 pixels wide and 12 apart, center to center, also come out as one piece. A grid
     of 11 by 11 of the 24-pixel lines, 40 apart, gives just one rounded square.
2. **Shapes that can't be seen are sewn, and shrink the real art.**
   - Input: CIRCLE and `<rect x="5" y="5" width="90" height="90" fill="rgba(0,0,0,0)"/>`.
   - Right: the circle alone, as with `fill="transparent"`. README.md leaves out a shape that's hidden or
     has neither fill nor stroke.
   - Seen: a 15 in square round a circle of under 7 in, with 1 cut and 80.9 in sewn. It's the same with
     `fill="#ffffff00"`, with `fill="none" stroke="black" stroke-width="0"`, and with `style="&st1;"` in a
     file that begins `<!DOCTYPE svg [<!ENTITY st1 "display:none">]>`.
3. **A filled shape loses a side if its path doesn't end in Z.**
   - Input: `<path d="M10 10H70V50" fill="black"/>`, which is drawn as a solid triangle.
   - Right: three sides and 51.6 in, as with a Z. README.md says that each shape gives its outline.
   - Seen: two sides and 30 in. A filled `<polyline>` does the same.
4. **A fill of pattern lines is dropped.**
   - Input: `<pattern id="p" width="10" height="10" patternUnits="userSpaceOnUse"><path d="M0 0L10 10M10 0L0 10" stroke="black"/></pattern><rect x="10" y="10" width="80" height="80" fill="url(#p)" stroke="black"/>`,
     which is a crosshatched block.
   - Right: the crosshatch, or a notice that it was left out, as there is for text, pictures and markers.
   - Seen: an empty square, with 60 in sewn.
5. **What a nested `<svg>` or a `<symbol>` clips away is sewn.**
   - Input: `<svg width="75" height="75">`CIRCLE`<path d="M80 0V100" stroke="black"/></svg>`, which shows
     only the circle.
   - Right: the circle alone, or else the notice that README.md promises when clipping is ignored.
   - Seen: the line too, with 1 cut, and the circle at 6 in where it would be 15. A symbol does the same.
6. **A copy is dropped if its link has another prefix than `xlink:`.**
   - Input: `<circle id="c" cx="30" cy="50" r="20" fill="none" stroke="black"/><use ns1:href="#c" x="40"/>`,
     with `xmlns:ns1="http://www.w3.org/1999/xlink"` on the outer tag.
   - Right: two circles, or a notice. README.md limits only the prefixes of tags.
   - Seen: one circle.
7. **An SVG file in UTF-16 is refused.**
   - Input: CIRCLE, saved as UTF-16 with a byte order mark and `<?xml version="1.0" encoding="UTF-16"?>`,
     and opened with Open line art.
   - Right: the circle, since it's a valid SVG that Chromium shows.
   - Seen: "That isn't line art. Paste or open a picture, or an SVG file or its text."

### For the owner to decide

These follow README.md, but could hurt a quilter.

- **A row can sew one line four times, with no warning.** Paste `M0 0V8H40V0M0 8L20 40L40 8`, and choose
  Edge to edge. At each of the four joins, 0.72 in is sewn four times through the same holes. Repeats are
  only refused if they run together for an inch.
- **One stray stroke on a sample can cost the kept drawing.** Draw something, choose Dahlia, drag the pen a
  tenth of an inch, choose Orange peel, and reload. Bring back gives the dahlia, and your drawing is gone.
- **A thread that can't go back is mentioned only at the Sew stage.** Paste
  `M0 0L24 18L0 36M24 18H36M60 0L36 18L60 36`, allow 4 in, and tick End where it began. Neither thread goes
  back, and the Export stage doesn't say so.
- **Lines behind a filled shape are sewn, with no notice.** With `<path d="M10 50H90" stroke="black"/>` and
  then CIRCLE filled with white, the needle goes straight across the circle, which the art shows as empty.
- **A long, fine border has its corners cut, whatever the cleaning sliders say.** A square wave with 0.3 in
  sides, sewn 96 in long, comes to 182 in where its lines are 192. With 1 in sides it's exact.
