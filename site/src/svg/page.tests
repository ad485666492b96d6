// What's on an SVG's page, and what's off it.
import ./svg { read_svg }

fn count_kept(root: Str, body: Str) -> Int {
  read_svg("<svg {root}><g fill='none' stroke='black'>{body}</g></svg>").outlines.size
}

// Each has a page that's 4 by 3, with its corner at (left, top).
table Page  | root: Str                                         | left: Int                     | top: Int {
  plain     | "viewBox='0 0 4 3'"                               | 0                             | 0
  panned    | "viewBox='-2,1,4,3' width='100%' height='100%'"   | -2                            | 1
  sized     | "width='3pt' height='3'"                          | 0                             | 0
  enlarged  | "viewBox='1 -1 4 3' width='280mm' height='210mm'" | 1                             | -1
  stretched | "viewBox='0 0 4 3' width='7' height='90' preserveAspectRatio='none'" | 0          | 0
  margined  | "viewBox='0 0 2 3' width='40' height='30'"        | -1                            | 0
  aligned   | "viewBox='0 0 4 1' width='8' height='6' preserveAspectRatio='xMinYMax'" | 0       | -2
  sliced    | "viewBox='0 0 4 3' width='9' height='1' preserveAspectRatio='xMidYMid slice'" | 0 | 0
  turned    | "viewBox='0 0 4 3' transform='translate(50) rotate(30)'" | 0                      | 0
}

// Each puts its contents back where they were, apart from rounding.
table Detour | before: Str | after: Str {
  direct     | ""          | ""
  twisted    | "<g transform='rotate(37 1 2)'><g transform='rotate(-37 1 2)'>" | "</g></g>"
  nested     | "<svg x='90' width='3' height='3' viewBox='90 0 3 3'>" | "</svg>"
  used       | "<use href='#a' x='.3'/><defs><g id='a' transform='translate(-.3)'>" | "</g></defs>"
}

type Place = Int where -5 <= it <= 8
type Bar = (Place, Place, Place, Place)

// A bar that meets the page does so at an end or on an edge, and so at one of these steps.
fn meets(bar: Bar, page: Page) -> Bool {
  (x, y, dx, dy) = (bar.0 - page.left, bar.1 - page.top, bar.2 - bar.0, bar.3 - bar.1)
  steps = max(dx.abs(), 1) * max(dy.abs(), 1)
  List
    .filled_by(steps + 1, i => i)
    .any(i => 0 <= x * steps + dx * i <= 4 * steps and 0 <= y * steps + dy * i <= 3 * steps)
}

test "a shape is kept whole if any of it meets the page, and is left out if none does" (
  page: Page,
  detour: Detour,
  bars: [Bar],
) {
  for count in 1..=min(bars.size, 4) {
    data = bars[..count].map(bar => "M{bar.0} {bar.1}L{bar.2} {bar.3}").join("")
    drawn = bars[..count].filter(bar => (bar.0, bar.1) != (bar.2, bar.3))
    expected = if drawn.any(bar => meets(bar, page)) { drawn.size } else { 0 }
    expect count_kept(page.root, "{detour.before}<path d='{data}'/>{detour.after}") == expected
  }
}

test "each edge and corner of each page is on it, and a hair further out isn't" {
  (page, detour) = (each(Page.all), each(Detour.all))
  for (x, y) in [(-1, -1), (0, -1), (1, -1), (1, 0), (1, 1), (0, 1), (-1, 1), (-1, 0)] {
    for (gap, kept) in [(0.0, 1), (0.001, 0)] {
      from_x = F64(page.left) + 2.0 + F64(x) * (2.0 + gap)
      from_y = F64(page.top) + 1.5 + F64(y) * (1.5 + gap)
      ray = "<path d='M{from_x} {from_y}l{900 * x} {900 * y}'/>"
      expect count_kept(page.root, detour.before + ray + detour.after) == kept
    }
  }
}

// A curve is sewn as straight parts, which fall a little short of it. Each of these passes through
// (0, 0) between two of its points, and is otherwise above it.
test "a curve that only touches the page is kept, at any size and angle" {
  curve = each(
    "<circle cy='-5' r='5' transform='rotate(1.5 0 -5)'/>",
    "<ellipse cy='-5' rx='5' ry='5' transform='matrix(9 0 0 1 0 0) rotate(40 0 -5)'/>",
    "<rect x='-5' y='-10' width='10' height='10' rx='5' transform='rotate(31 0 -5)'/>",
    "<path d='M-3-1A5 5 0 0 0 4-2'/>",
    "<path d='M-19.99-.2A999.10025 999.10025 0 0 0 19.99-.2'/>",
    "<path d='M-3-9Q.5 12 4-16'/>",
    "<path d='M-1-1C1.33333333 3.66666667 3.66666667-8 6-36'/>",
  )

  for scale in [0.01, 1.0, 300.0] {
    for degrees in 0..=90 by 15 {
      turned = "rotate({-degrees}) scale({scale})"
      expect count_kept("viewBox='0 0 9 9'", "<g transform='{turned}'>{curve}</g>") == 1
      moved = "{turned} translate(0 -.3)"
      expect count_kept("viewBox='0 0 9 9'", "<g transform='{moved}'>{curve}</g>") == 0
    }
  }
}

test "an outline that goes round the page is off it" {
  for shape in ["circle cx='2' cy='2' r='3'", "rect x='-.1' y='-.1' width='4.2' height='3.2'"] {
    expect count_kept(Page.plain.root, "<{shape}/>") == 0
  }
}

test "a file with no viewBox, and no fixed width and height, keeps everything" {
  root = each(
    "",
    "width='9'",
    "height='9'",
    "width='100%' height='100%'",
    "width='9' height='50%'",
    "width='auto' height='9'",
    "width='0' height='0'",
    "viewBox='0 0 0 0'",
    "viewBox='0 0 9'",
  )

  expect count_kept(root, "<path d='M-900-900h9'/><path d='M900 900h9'/>") == 2
}

test "a shape is kept if a style that's ignored may have moved it onto the page" {
  (before, after, kept) = each(
    ("<g style='transform: translate(-90px)'><g>", "</g></g>", 1),
    ("<style>path \{ transform: translate(-90px) }</style>", "", 1),
    ("<style>g > path \{ transform: translate(-90px) }</style>", "", 1),
    ("<g transform='rotate(180)' transform-origin='46 1'><svg>", "</svg></g>", 1),
    ("<style>g > path \{ stroke: red }</style><g style='transform: scale(2)'/>", "", 0),
    ("<g clip-path='url(#a)'>", "</g>", 0),
  )

  expect count_kept(Page.plain.root, "{before}<path d='M90 1h2'/>{after}") == kept
}
