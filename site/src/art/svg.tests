// The box round each outline, as left, top, right and bottom.
fn boxes(body: Str) -> List<List<Int>> {
  art = read_svg(`<?xml version="1.0"?><svg viewBox="0 0 100 80">` + body + "</svg>")
  art.outlines.map(outline => {
    (xs, ys) = (outline.map(it => it.x), outline.map(it => it.y))
    [xs.min(), ys.min(), xs.max(), ys.max()].map(it => (it else 0.0).round().to_int_clamped())
  })
}

test "each kind of shape gives its outline" {
  expect boxes(`<line x1="1" y1="2" x2="3" y2="4"/><circle cx="10" cy="20" r="5"></circle>`)
    == [[1, 2, 3, 4], [5, 15, 15, 25]]
  expect boxes(`<ellipse rx="4" ry="2"/><rect x="1" y="2" width="30" height="20" rx="4"/>`)
    == [[-4, -2, 4, 2], [1, 2, 31, 22]]
  art = read_svg(`<svg><polyline points="0,0 4,0 4,4"/><polygon points="0,0 4,0 4,4"/></svg>`)
  expect art.outlines.map(outline => outline.size) == [3, 4]
}

test "transforms apply from the inside out, and end with their group" {
  bar = `<path d="M0 0h10"/>`
  expect boxes(
    `<g transform="translate(5) scale(2)"><g transform="rotate(90)">` + bar + "</g></g>" + bar
  ) == [[5, 0, 5, 20], [0, 0, 10, 0]]
  expect boxes(`<path transform="rotate(180 10 5)" d="M0 0h10"/>`) == [[10, 10, 20, 10]]
  expect boxes(`<path transform="matrix(1 2 3 4 5 6)" d="M0 1h10"/>`) == [[8, 10, 18, 30]]
}

test "a definition is drawn only where it's used" {
  leaf = `<defs><path id="leaf" d="M0 0h10"/></defs><clipPath><path d="M0 0v9"/></clipPath>`
  expect boxes(leaf + `<use href="#leaf" y="7"/><use xlink:href="#leaf" x="1"/><use href="#no"/>`)
    == [[0, 7, 10, 7], [1, 0, 11, 0]]
}

test "hidden layers and the page's background are left out, but a frame isn't" {
  expect boxes(`<g style="display: none"><path d="M0 0h9"/></g><rect width="100" height="80"/>`)
    == []
  expect boxes(`<rect width="100" height="80" stroke="red"/>`) == [[0, 0, 100, 80]]
}

test "a frame is kept however it gets its outline" {
  frame = `width="100" height="80"`
  for body in [
    "<g fill='none' stroke='black'><rect {frame}/></g>",
    "<g style='fill: none; stroke: #000'><g><rect {frame} stroke='inherit'/></g></g>",
    "<rect {frame} stroke='none' style='STROKE:red !important'/>",
    "<defs><rect id='a' {frame}/></defs><use href='#a' stroke='red'/>",
    "<style>.a \{ stroke: red }</style><rect class='a' {frame}/>",
    "<style><![CDATA[ rect \{ stroke: red } ]]></style><rect {frame}/>",
  ] {
    expect boxes(body) == [[0, 0, 100, 80]]
  }

  expect boxes("<g stroke='red'><rect {frame} style='stroke-width: 2; stroke: none'/></g>") == []
}

test "a rectangle is only the background if it's where the page is" {
  expect boxes(`<rect x="30" width="100" height="80"/>`) == [[30, 0, 130, 80]]
  expect boxes(`<rect transform="scale(.5)" width="100" height="80"/>`) == [[0, 0, 50, 40]]
  expect boxes(`<rect transform="scale(2 -2)" y="-40" width="50" height="40"/>`) == []
  expect boxes(`<rect width="100%" height="10"/>`) == [[0, 0, 100, 10]]
  expect boxes(`<rect width="100%" height="100%"/>`) == []
}

test "what can't be seen is left out, though a shape may show itself in a hidden group" {
  (bar, shown) = (`<path d="M0 0h9"/>`, `<path d="M0 0v5" visibility="visible"/>`)
  expect boxes(`<path d="M0 0h9" visibility="hidden"/><path d="M0 0h9" opacity="0.0"/>`) == []
  expect boxes("<g style='visibility: collapse'><g>{bar}{shown}</g></g>") == [[0, 0, 0, 5]]
  expect boxes("<g display='none'>{shown}</g>") == []
  expect boxes("<g display='none' opacity='.5' style='display: inline'>{bar}</g>") == [[0, 0, 9, 0]]
  expect boxes("<switch><g requiredExtensions='x'>{bar}</g>{shown}{bar}</switch>") == [[0, 0, 0, 5]]
  expect read_svg("<svg visibility='hidden'><text>Hello</text></svg>") == LineArt {}
}

test "text is noticed, though it can't be sewn" {
  expect read_svg("<svg><text>Hello</text></svg>") == LineArt { has_more: true }
  expect read_svg("Hello") == LineArt {}
}

test "a file that repeats itself without end is refused" {
  expect read_svg(`<svg><g id="a"><use href="#a"/></g></svg>`) fails TooDetailed {}
}
