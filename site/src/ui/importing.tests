import test_tabs { BrowserTab, css, wait, becomes_true }
import ../helpers/pages {
  circle, downloaded_files, drawable, figures, has_figures, open_at, open_with, tee,
}
import ../settings { Settings }

with test_tabs

// A square, and a line that doesn't touch it.
const two_shapes = `<svg><rect width="20" height="20"/><path d="M30 0l10 20"/></svg>`

test "pasted SVG replaces the drawing from any stage, and can be undone" {
  tab = open_at("Sew", tee())
  tab.paste(css(".app"), two_shapes)
  expect tab.is_visible("Found 2 strokes. Undo brings your last drawing back.")
  expect figures(tab).in_words() == "1 cut, 71 stitches, 20.5 in sewn, 0 in retraced, 8 in × 4 in"
  tab.click("Undo")
  expect figures(tab).stitches == "42"
}

test "a square that fills the page is kept if it's drawn, and is said to be left out if it isn't" {
  (paint, found, notices) =
    each(("fill='none' stroke='black'", "2 strokes", 1), ("", "1 stroke", 2))
  tab = open_with([])
  shapes = `<rect width="100" height="100"/><circle cx="50" cy="50" r="30"/>`
  tab.paste(css(".app"), "<svg viewBox='0 0 100 100'><g {paint}>{shapes}</g></svg>")
  expect tab.is_visible("Found {found}. Undo brings your last drawing back.")
  expect tab.count(css(".toast")) == notices
  expect tab.is_visible("A rectangle that only colors the page was left out.") == (notices == 2)
}

test "a notice says when the lines may not be what the file shows" {
  (before, attribute, is_warned) = each(
    ("<clipPath id='a'><rect width='5' height='5'/></clipPath>", "clip-path='url(#a)'", true),
    ("", "style='mask: url(#a)'", true),
    ("<style>path \{ marker-end: url(#a) }</style>", "", true),
    ("", "style='transform: rotate(45deg)'", true),
    ("", "transform='rotate(45)' transform-origin='5 5'", true),
    ("<style>svg > path \{ display: none }</style>", "", true),
    ("<style>@media print \{ path \{ display: none } }</style>", "", true),
    ("", "transform='rotate(45)' style='marker: none'", false),
    ("<style>g text \{ font-size: 9px }</style><defs><g mask='url(#a)'/></defs>", "", false),
  )

  tab = open_with([])
  tab.paste(css(".app"), "<svg>{before}<path d='M0 0h20v20' {attribute}/></svg>")
  expect tab.is_visible("Found 1 stroke. Undo brings your last drawing back.")
  expect tab.is_visible("Its clipping, markers or some styles were ignored, so check the lines.")
    == is_warned
}

const circle_figures = "0 cuts, 474 stitches, 47.1 in sewn, 0 in retraced, 15 in × 15 in"
const off_page_notice = "Something off the page was left out."

test "a scrap beside an SVG's page is left out with a notice, unless the file has no page" {
  scrap = `<circle cx="400" cy="50" r="10" fill="none" stroke="black"/>`
  both = circle.replace("</svg>", scrap + "</svg>")
  tab = open_with([], Settings {})
  tab.paste(css(".app"), both)
  expect figures(tab).in_words() == circle_figures and tab.is_visible(off_page_notice)
  tab.reload()
  tab.paste(css(".app"), both.replace(` viewBox="0 0 100 100"`, ""))
  expect figures(tab).cuts == "1" and figures(tab).size == "18 in × 3.6 in"
  expect not tab.is_visible(off_page_notice)
}

test "a circle that's half off its page is sewn whole, and one that's wholly off gives no lines" {
  tab = open_with([], Settings {})
  tab.paste(css(".app"), circle.replace(`cx="50"`, `cx="100"`))
  expect figures(tab).in_words() == circle_figures and not tab.is_visible(off_page_notice)
  tab.click("Night sky")
  sky = figures(tab)
  tab.paste(css(".app"), circle.replace(`cx="50"`, `cx="400"`))
  expect figures(tab) == sky
  expect tab.is_visible(Problem.no_lines.message) and tab.is_visible(off_page_notice)
}

// Pastes these shapes on a page of 100 by 100, and gives the cuts and the length that's sewn.
fn paste_shapes(tab: BrowserTab, shapes: Str, doctype: Str = "") -> Text {
  root = `<svg xmlns="http://www.w3.org/2000/svg" viewBox="0 0 100 100">`
  tab.paste(css(".app"), "{doctype}{root}{shapes}</svg>")
  "{figures(tab).cuts} | {figures(tab).sewn}"
}

test "a stray point far from ten close rings changes none of the files" {
  set_time_limit(120s)
  rings = List
    .filled_by(
      10,
      i => "<circle cx='15' cy='15' r='{5.5 + F64(i) / 2.0}' fill='none' stroke='black'/>",
    )
    .join("")
  tab = open_with([], Settings {})
  expect paste_shapes(tab, rings) == "9 | 365 in" and figures(tab).stitches == "3,672"
  files = downloaded_files(tab)
  for stray in [
    `<path d="M99 99z" fill="none" stroke="black"/>`,
    `<line x1="99" y1="99" x2="99" y2="99" stroke="black"/>`,
  ] {
    expect paste_shapes(tab, rings + stray) == "9 | 365 in" and downloaded_files(tab) == files
  }

  for data in ["M5 15H25", "M5 15H25M99 99z"] {
    expect paste_shapes(tab, "{rings}<path d='{data}' fill='none' stroke='black'/>") == "0 | 380 in"
  }
}

const small_ring = `<circle cx="50" cy="50" r="20" fill="none" stroke="black"/>`

fn ring_and_square(paint: Str) -> Text {
  "{small_ring}<rect x='5' y='5' width='90' height='90' {paint}/>"
}

test "a square that can't be seen changes none of the files, and one that can is sewn" {
  set_time_limit(120s)
  tab = open_with([], Settings {})
  expect paste_shapes(tab, ring_and_square("fill='none'")) == "0 | 47.1 in"
  files = downloaded_files(tab)
  for paint in [
    `fill="rgba(0,0,0,0)"`,
    `style="fill:#ffffff00"`,
    `fill="none" stroke="rgba(0,0,0,0)"`,
    `fill="none" stroke="black" stroke-width="0"`,
  ] {
    expect paste_shapes(tab, ring_and_square(paint)) == "0 | 47.1 in"
    expect downloaded_files(tab) == files
  }

  for paint in [
    `fill="rgba(0,0,0,0.5)"`,
    `fill="#ffffff00" stroke="black"`,
    `fill="red" stroke="black" stroke-width="0"`,
  ] {
    expect paste_shapes(tab, ring_and_square(paint)) == "1 | 80.9 in"
  }
}

test "a square that's hidden by an entity isn't sewn" {
  doctype = `<!DOCTYPE svg [<!ENTITY st1 "display:none">]>`
  tab = open_with([], Settings {})
  expect paste_shapes(tab, ring_and_square(`style="&st1;"`), doctype) == "0 | 47.1 in"
}

test "a background, text and a scrap each get a notice, and the newest is on top" {
  others = `<rect width="100" height="100" fill="white"/><text>A</text>`
    + `<path d="M400 0h9" stroke="black"/>`
  tab = open_with([], Settings {})
  expect paste_shapes(tab, others + small_ring) == "0 | 47.1 in"
  wait(1s)
  expect notices_from_top(tab) == [
    "A rectangle that only colors the page was left out.",
    "Its text and embedded pictures were left out.",
    "Found 1 stroke. Undo brings your last drawing back.",
    off_page_notice,
  ]
}

// Each notice's words, without the cross that closes it.
fn notices_from_top(tab: BrowserTab) -> List<Text> {
  (notices, boxes) = (tab.texts(css(".toast")), tab.bounding_boxes(css(".toast")))
  order = List.filled_by(notices.size, i => i).sorted_by(i => boxes[i].y)
  order.map(i => notices[i].replace(" ×", ""))
}

test "a clear square is sewn, with a notice, if a rule that isn't read might paint it" {
  rule = `<style>g > path{stroke:red}</style>`
  tab = open_with([], Settings {})
  expect paste_shapes(tab, rule + ring_and_square(`fill="#0000"`)) == "1 | 80.9 in"
  expect tab.is_visible("Its clipping, markers or some styles were ignored, so check the lines.")
}

test "a skewed rectangle is sewn as it's shown" {
  shape =
    `<rect x="10" y="10" width="40" height="30" transform="skewX(45)" fill="none" stroke="black"/>`
  tab = open_with([], Settings {})
  _ = paste_shapes(tab, shape)
  expect figures(tab).in_words()
    == "0 cuts, 428 stitches, 42.4 in sewn, 0 in retraced, 18 in × 7.71 in"
}

test "an SVG whose tags begin with svg: is sewn as it is without" {
  tab = open_with([], Settings {})
  root = `<svg:svg xmlns:svg="http://www.w3.org/2000/svg" viewBox="0 0 100 100">`
  ring = `<svg:circle cx="50" cy="50" r="40" fill="none" stroke="black"/>`
  tab.paste(css(".app"), root + ring + "</svg:svg>")
  expect figures(tab).in_words() == circle_figures
}

test "a file can be opened or dropped" {
  tab = open_with([])
  tab.add_file("shapes.svg", "image/svg+xml", two_shapes.bytes)
  tab.drop_files(css(".app"), ["shapes.svg"])
  expect figures(tab).size == "8 in × 4 in"
  tab.click("Blank sheet")
  tab.type(css("input[type=file]"), "shapes.svg")
  expect figures(tab).size == "8 in × 4 in"
}

test "what can't be used is explained, and the drawing is left alone" {
  mistakes = [
    ("Dear Ann", Problem.not_line_art),
    ("<svg><text>Ann</text></svg>", Problem.no_lines),
    (`<svg><path d="M0 0` + "h9v1h-9v-1".repeat(200) + `"/></svg>`, Problem.too_detailed),
  ]

  for (text, problem) in mistakes {
    tab = open_with(tee())
    tab.paste(css(".app"), text)
    expect tab.is_visible(problem.message)
      and figures(tab).stitches == "42"
      and tab.is_disabled("Undo")
    tab.close()
  }
}

test "a paste into a field is only that" {
  tab = open_at("Sew", tee())
  tab.paste("Longest stitch", "5")
  expect tab.is_visible("Longest stitch") and tab.count(css(".toast")) == 0
}

test "a paste replaces the drawing while a list has the focus" {
  (stage, list, choice) =
    each(("Draw", "Symmetry", "Mirror"), ("Sew", "Sewing order", "Left to right"))
  tab = open_at(stage, tee(), Settings {})
  tab.type(list, choice)
  expect tab.is_focused(list)
  tab.paste(list, circle)
  expect figures(tab).in_words() == circle_figures and tab.is_visible(drawable)
}

test "a paste is taken from every kind of control, except one that can be typed in" {
  (stage, control, is_typed_in) = each(
    ("Draw", "Pen", false),
    ("Draw", "Symmetry", false),
    ("Clean", "Close gaps", false),
    ("Size", "Design size", false),
    ("Size", "Width", true),
    ("Sew", "Sewing order", false),
    ("Sew", "Needle position", false),
    ("Sew", "Longest stitch", true),
    ("Export", "Download CSV", false),
  )

  tab = open_at(stage, tee())
  tab.focus(control)
  tab.paste(control, two_shapes)
  expect figures(tab).stitches == if is_typed_in { "42" } else { "71" }
  if is_typed_in { expect tab.value(control).contains(two_shapes) }
}

// A bitmap file is the simplest picture to write out. This one has 3 bytes a pixel, bottom row
// first.
fn picture_of_tee() -> List<u8> {
  var file: List<u8> = copy "BM".bytes
  for word in [54 + 100 * 60 * 3, 0, 54, 40, 100, 60, 1 + (24 << 16), 0, 0, 0, 0, 0, 0] {
    file.put_le32(u32(word))
  }

  for y in 0..60 {
    for x in 0..100 {
      is_ink = (40 <= y < 42 and 9 <= x < 91) or (49 <= x < 51 and 20 <= y < 42)
      file.extend(List.filled(3, if is_ink { u8(0) } else { 255 }))
    }
  }

  file
}

test "a picture is traced, and a file that isn't one is refused" {
  tab = open_with([])
  tab.add_file("tee.bmp", "image/bmp", picture_of_tee())
  tab.drop_files(css(".app"), ["tee.bmp"])
  expect becomes_true(20s, () => has_figures(tab))
  expect figures(tab).cuts == "0"
    and figures(tab).stitches == "42"
    and figures(tab).size == "8 in × 2 in"
  tab.add_file("notes.txt", "text/plain", "Buy batting".bytes)
  tab.drop_files(css(".app"), ["notes.txt"])
  expect becomes_true(20s, () => tab.is_visible(Problem.not_line_art.message))
}

test "the notice after a paste covers none of the figures, and leaves Undo clear" {
  tab = open_with(tee(), Settings {})
  tab.resize(1280, 800)
  tab.paste(css(".app"), `<svg><rect width="20" height="20"/><path d="M30 0l10 23"/></svg>`)
  wait(1s)
  expect figures(tab).size == "18 in × 10.4 in"
  expect_notices_clear(tab, 1)
}

fn expect_notices_clear(tab: BrowserTab, count: Int) {
  notices = tab.bounding_boxes(css(".toast"))
  needed = tab.bounding_boxes(css(".figures > div")) + [tab.bounding_box("Undo")]
  expect notices.size == count and needed.size >= 5
  expect needed.filter(box => notices.any(notice => notice.overlaps(box))) == []
}

test "so do two notices at once, with long figures, in any window" {
  (width, height) =
    each((1920, 1080), (1280, 800), (1280, 600), (900, 700), (820, 1100), (390, 800))
  tab = open_with(tee(), Settings { units: :millimeters })
  tab.resize(width, height)
  tab.paste(css(".app"), `<svg><text>Ann</text><path d="M0 0h20v20h-20zM30 0l10 23"/></svg>`)
  wait(1s)
  expect_notices_clear(tab, 2)
}
