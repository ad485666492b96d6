// The box round each outline, as left, top, right and bottom.
fn boxes_in(file: Str) -> List<List<Int>> {
  read_svg(file).outlines.map(outline => {
    (xs, ys) = (outline.map(it => it.x), outline.map(it => it.y))
    [xs.min(), ys.min(), xs.max(), ys.max()].map(it => (it else 0.0).round().to_int_clamped())
  })
}

fn boxes(body: Str) -> List<List<Int>> {
  boxes_in(`<?xml version="1.0"?><svg viewBox="0 0 100 80">` + body + "</svg>")
}

// There's as much room, but no page to fall off.
fn boxes_anywhere(body: Str) -> List<List<Int>> {
  boxes_in("<svg><svg width='100' height='80'>{body}</svg></svg>")
}

test "each kind of shape gives its outline" {
  expect boxes(`<line x1="1" y1="2" x2="3" y2="4"/><circle cx="10" cy="20" r="5"></circle>`)
    == [[1, 2, 3, 4], [5, 15, 15, 25]]
  expect boxes(`<ellipse rx="4" ry="2"/><rect x="1" y="2" width="30" height="20" rx="4"/>`)
    == [[-4, -2, 4, 2], [1, 2, 31, 22]]
  art = read_svg(`<svg><polyline points="0,0 4,0 4,4"/><polygon points="0,0 4,0 4,4"/></svg>`)
  expect art.outlines.map(outline => outline.size) == [3, 4]
}

test "transforms apply from the inside out, and end with their group" {
  bar = `<path d="M0 0h10"/>`
  expect boxes(
    `<g transform="translate(5) scale(2)"><g transform="rotate(90)">` + bar + "</g></g>" + bar
  ) == [[5, 0, 5, 20], [0, 0, 10, 0]]
  expect boxes(`<path transform="rotate(180 10 5)" d="M0 0h10"/>`) == [[10, 10, 20, 10]]
  expect boxes(`<path transform="matrix(1 2 3 4 5 6)" d="M0 1h10"/>`) == [[8, 10, 18, 30]]
}

test "a definition is drawn only where it's used" {
  leaf = `<defs><path id="leaf" d="M0 0h10"/></defs><clipPath><path d="M0 0v9"/></clipPath>`
  expect boxes(leaf + `<use href="#leaf" y="7"/><use xlink:href="#leaf" x="1"/><use href="#no"/>`)
    == [[0, 7, 10, 7], [1, 0, 11, 0]]
}

test "hidden layers and the page's background are left out, but a frame isn't" {
  expect boxes(`<g style="display: none"><path d="M0 0h9"/></g><rect width="100" height="80"/>`)
    == []
  expect boxes(`<rect width="100" height="80" stroke="red"/>`) == [[0, 0, 100, 80]]
}

test "a frame is kept however it gets its outline" {
  frame = `width="100" height="80"`
  for body in [
    "<g fill='none' stroke='black'><rect {frame}/></g>",
    "<g style='fill: none; stroke: #000'><g><rect {frame} stroke='inherit'/></g></g>",
    "<rect {frame} stroke='none' style='STROKE:red !important'/>",
    "<defs><rect id='a' {frame}/></defs><use href='#a' stroke='red'/>",
    "<style>.a \{ stroke: red }</style><rect class='a' {frame}/>",
    "<style><![CDATA[ rect \{ stroke: red } ]]></style><rect {frame}/>",
  ] {
    expect boxes(body) == [[0, 0, 100, 80]]
  }

  expect boxes("<g stroke='red'><rect {frame} style='stroke-width: 2; stroke: none'/></g>") == []
}

test "a rectangle is only the background if it's where the page is" {
  expect boxes(`<rect x="30" width="100" height="80"/>`) == [[30, 0, 130, 80]]
  expect boxes(`<rect transform="scale(.5)" width="100" height="80"/>`) == [[0, 0, 50, 40]]
  expect boxes(`<rect transform="scale(2 -2)" y="-40" width="50" height="40"/>`) == []
  expect boxes(`<rect width="100%" height="10"/>`) == [[0, 0, 100, 10]]
  expect boxes(`<rect width="100%" height="100%"/>`) == []
}

test "what can't be seen is left out, though a shape may show itself in a hidden group" {
  (bar, shown) = (`<path d="M0 0h9"/>`, `<path d="M0 0v5" visibility="visible"/>`)
  expect boxes(`<path d="M0 0h9" visibility="hidden"/><path d="M0 0h9" opacity="0.0"/>`) == []
  expect boxes("<g style='visibility: collapse'><g>{bar}{shown}</g></g>") == [[0, 0, 0, 5]]
  expect boxes("<g display='none'>{shown}</g>") == []
  expect boxes("<g display='none' opacity='.5' style='display: inline'>{bar}</g>") == [[0, 0, 9, 0]]
  expect boxes("<switch><g requiredExtensions='x'>{bar}</g>{shown}{bar}</switch>") == [[0, 0, 0, 5]]
  expect read_svg("<svg visibility='hidden'><text>Hello</text></svg>") == LineArt {}
}

test "a layer that's hidden by its class is left out, as Illustrator writes it" {
  sheet = `<style type="text/css">.st0{display:none;} .st1{fill:none;stroke:#000000;}</style>`
  layers = `<g class="st0"><path class="st1" d="M0 0v5"/></g><path class="st1" d="M0 0h9"/>`
  expect boxes(sheet + layers) == [[0, 0, 9, 0]]
}

test "an icon's unpainted box is left out, and so is a background that's written as a path" {
  box = each(`<path d="M4 4h24v24H4z" fill="none"/>`, `<path fill="#fff" d="M0 0h100v80H0z"/>`)
  expect boxes(box + `<path d="M0 0h9" stroke="red"/>`) == [[0, 0, 9, 0]]
}

// With `off`, a black square with no stroke can't be seen, and with `on` it can.
table Hiding  | property: Str  | off: Str      | on: Str {
  undisplayed | "display"      | "none"        | "inline"
  invisible   | "visibility"   | "hidden"      | "visible"
  faded       | "opacity"      | "0%"          | ".5"
  unfilled    | "fill"         | "none"        | "red"
  clear       | "fill"         | "transparent" | "#000"
  thinned     | "fill-opacity" | "0.0"         | "1"
}

// The ways to set a property, with the weakest first. SET is the property and its value.
table Setter | rule: Str                  | style: Str {
  attribute  | ""                         | ""
  everything | `*{SET}`                   | ""
  element    | `rect, path { SET; }`      | ""
  class      | `/* .b{} */ .a{SET}`       | ""
  both       | `rect.b{SET}`              | ""
  id         | `#c{font: 9px 'a;}'; SET}` | ""
  inline     | ""                         | "SET"
  insistent  | `.b{SET !important}`       | ""
}

// Chromium draws the square in just the same cases.
test "a shape is left out just when the strongest of its styles hides it" {
  (hiding, hider, shower) = (each(Hiding.all), each(Setter.all), each(Setter.all))
  var attribute = "", sheet = "", style = ""
  for (setter, value) in [(hider, hiding.off), (shower, hiding.on)] {
    if setter is :attribute { attribute = "{hiding.property}='{value}'" }
    sheet.add(setter.rule.replace("SET", "{hiding.property}: {value}"))
    style.add(setter.style.replace("SET", "{hiding.property}: {value};"))
  }

  // The file itself has to be shown, whatever is said of everything in it.
  styles = "<style>svg \{ display: block; opacity: 1 } {sheet}</style>"
  square = "<rect id='c' class='a b' width='9' height='9' {attribute} style='{style}'/>"
  expect boxes(styles + square).size == if Int(hider) > Int(shower) { 0 } else { 1 }
}

test "a shape that covers the page and has no stroke is a background, whatever its tag" {
  stroke = each("none", "red")
  for shape in [
    `rect width="100" height="80" rx="20"`,
    `polygon points="0,80 0,0 50,0 100,0 100,80"`,
    `path d="m0 0l100 0l0 80l-100 0z"`,
    `path d="M0 0h80v100H0z" transform="matrix(0 1 1 0 0 0)"`,
  ] {
    expect boxes("<{shape} stroke='{stroke}'/>").size == if stroke == "none" { 0 } else { 1 }
  }

  // These only span the page.
  for data in ["M0 0h100L0 80h100z", "M0 0h100v80z", "M0 0h100v80H0zM1 1v78h98V1z"] {
    expect boxes("<path d='{data}' stroke='{stroke}'/>")[0] == [0, 0, 100, 80]
  }
}

// The boxes in these two tests are the ones that Chromium gives.
test "lengths are read in their units" {
  (body, box) = each(
    ("<rect x='1in' y='2.54cm' width='25.4mm' height='36pt'/>", [96, 96, 192, 144]),
    ("<line x1='2pc' y1='1.5em' x2='1e1px' y2='4IN'/>", [10, 24, 32, 384]),
    ("<ellipse cx='50%' cy='50%' rx='10%' ry='25%'/>", [40, 20, 60, 60]),
    ("<circle cx='50' cy='40' r='20%'/>", [32, 22, 68, 58]),
    ("<ellipse cx='50' cy='40' ry='7'/>", [43, 33, 57, 47]),
  )

  expect boxes_anywhere(body) == [box]
  expect boxes(body) == if box[1] > 80 { [] } else { [box] }
}

test "a nested svg or a symbol is fitted into its place" {
  (bar, shown, fit) = (`<path d="M0 0L10 20"/>`, `viewBox="0 0 10 20"`, "preserveAspectRatio")
  for (body, box) in [
    ("<svg x='30' y='10%'>{bar}</svg>", [30, 8, 40, 28]),
    ("<svg x='30' width='60' height='40' {shown}>{bar}</svg>", [50, 0, 70, 40]),
    (
      "<svg width='60' height='40' viewBox='-10 5 10 20' {fit}='xMaxYMin'>{bar}</svg>",
      [60, -10, 80, 30],
    ),
    ("<svg width='60' height='40' {shown} {fit}='xMinYMax slice'>{bar}</svg>", [0, -80, 60, 40]),
    ("<svg width='60' height='40' {shown} {fit}='none'>{bar}</svg>", [0, 0, 60, 40]),
    (
      "<g transform='scale(2)'><svg x='5' width='20' height='10'><line x2='50%' y2='100%'/></svg></g>",
      [10, 0, 30, 20],
    ),
    (
      "<symbol id='a' {shown}>{bar}</symbol><use href='#a' x='5' width='20' height='60'/>",
      [5, 10, 25, 50],
    ),
    ("<symbol id='a' {shown}>{bar}</symbol><use href='#a'/>", [30, 0, 70, 80]),
    (
      "<symbol id='a' {shown} width='5' height='10'>{bar}</symbol><use href='#a' y='1in'/>",
      [0, 96, 5, 106],
    ),
    ("<symbol id='a'>{bar}</symbol><use href='#a' x='7' width='50' height='50'/>", [7, 0, 17, 20]),
    (
      "<defs><svg id='a' x='3' width='10' height='9' {shown}>{bar}</svg></defs><use href='#a' height='20'/>",
      [3, 0, 13, 20],
    ),
  ] {
    expect boxes_anywhere(body) == [box]
    expect boxes(body) == if box[1] > 80 { [] } else { [box] }
  }
}

test "a file may stretch itself" {
  size = `width="1in" height="2in" viewBox="0 0 9 9"`
  for (rule, end) in [("none", vec2(9.0, 18.0)), ("xMidYMid", vec2(9.0, 9.0))] {
    art = read_svg("<svg {size} preserveAspectRatio='{rule}'><path d='M0 0L9 9'/></svg>")
    expect (art.outlines[0][1] - end).length() < 0.001
  }
}

test "what has no size isn't drawn, and nor is a symbol that isn't used" {
  expect boxes(`<rect width="9"/><rect width="-9" height="9"/><circle r="9 furlongs"/>`) == []
  expect boxes(`<svg width="0"><path d="M0 0h9"/></svg><symbol><path d="M0 0h9"/></symbol>`) == []
}

// Each comes after a move to X Y, and goes nowhere. The last seems to, by rounding.
table Standstill | data: Str {
  moved          | ""
  closed         | "z"
  lined          | "LX Y h0 v0"
  curved         | "c0 0 0 0 0 0 SX Y X Y z"
  bent           | "QX Y X Y t0 0"
  arced          | "A5 5 0 1 1 X Y"
  rounded        | "m.1 .7 m.2 .1 m-.3 -.8 LX Y"
}

table Dot  | markup: Str {
  line     | "<line x1='X' y1='Y' x2='X' y2='Y'/>"
  polyline | "<polyline points='X,Y X,Y X,Y'/>"
  polygon  | "<polygon points='X,Y'/>"
  circle   | "<circle cx='X' cy='Y' r='0'/>"
  shrunk   | "<circle r='9' transform='translate(X Y) scale(0)'/>"
}

// Each is treated in its own way: kept, off the page, or the page's background.
table Host | data: Str {
  kept     | "M10 10h9v9"
  parked   | "M400 10h9v9"
  backdrop | "M0 0h100v80H0z"
}

fn put_at(markup: Str, x: i8, y: i8) -> Text { markup.replace("X", "{x}").replace("Y", "{y}") }

test "a shape or a part of a path that has no length changes nothing, wherever it is" (
  host: Host,
  parts: [(Standstill, i8, i8)],
  dots: [(Dot, i8, i8)],
) {
  still = parts.map(((part, x, y)) => put_at("MX Y{part.data}", x, y)).join("")
  others = dots.map(((dot, x, y)) => put_at(dot.markup, x, y)).join("")
  page = "<svg viewBox='0 0 100 80'><circle cx='50' cy='40' r='9'/>"
  plain = read_svg("{page}<path d='{host.data}'/></svg>")
  expect read_svg("{page}<path d='{still}'/>{others}<path d='{host.data}'/></svg>") == plain
  expect read_svg("{page}<path d='{still}{host.data}{still}'/></svg>") == plain
}

// A long line is simplified by counting its points, so a repeated one could change the files.
test "nor does a pause in the middle of a line" {
  pause = each("l0 0", "h0v0", "c0 0 0 0 0 0", "a5 5 0 1 1 0 0")
  expect read_svg("<svg><path d='M1 2{pause}h9{pause}q5 5 0 9{pause}'/></svg>")
    == read_svg("<svg><path d='M1 2h9q5 5 0 9'/></svg>")
}

// Each goes round the box from (0, 0) to (100, 80), which is the whole page.
table ShapeKind | markup: Str {
  rect          | `<rect width="100%" height="60pt"/>`
  oval          | `<ellipse cx="50" cy="40" rx="50%" ry="40"/>`
  line          | `<line x2="100" y2="5pc"/>`
  polygon       | `<polygon points="0,0 100,0 50,80"/>`
  polyline      | `<polyline points="0,80 50,0 100,80"/>`
  path          | `<path d="M0 0H100v80"/>`
}

// Each moves what's in it 8 to the right, and leaves its size and its percentages as they are.
table Wrapper | before: Str                                 | after: Str {
  group       | `<g transform="translate(8)">`              | "</g>"
  link        | `<a transform="matrix(1 0 0 1 8 0)">`       | "</a>"
  nested      | `<svg x="6pt">`                             | "</svg>"
  panned      | `<svg viewBox="-8 0 100 80">`               | "</svg>"
  used        | `<use href="#ID" x="8%"/><defs><g id="ID">` | "</g></defs>"
  symbol      | `<symbol id="ID" viewBox="-8 0 100 80">`    | `</symbol><use href="#ID"/>`
}

type Wrappers = List<Wrapper> where it.size <= 5

test "each shape that's drawn gives its outline, whatever it's inside" (
  drawn: [(ShapeKind, Wrappers)],
) {
  var body = ""
  for i, (shape, wrappers) in drawn {
    var markup: Text = shape.markup
    for depth, wrapper in wrappers {
      markup = "{wrapper.before}{markup}{wrapper.after}".replace("ID", "n{i}-{depth}")
    }

    body.add(markup)
  }

  expect boxes("<g stroke='black'>{body}</g>") == drawn.map(
    ((_, wrappers)) => [8 * wrappers.size, 0, 100 + 8 * wrappers.size, 80].map(it => it)
  )
}

test "text is noticed, though it can't be sewn" {
  expect read_svg("<svg><text>Hello</text></svg>") == LineArt { has_text_or_pictures: true }
  expect read_svg("Hello") == LineArt {}
}

test "a file that repeats itself without end is refused" {
  expect read_svg(`<svg><g id="a"><use href="#a"/></g></svg>`) fails TooDetailed {}
}

// Each has P at the start of its tags' names. An HTML tokenizer treats some of these specially.
table Part | markup: Str {
  bar      | `<Ppath class="a" d="M0 0h9"/>`
  grouped  | `<Pg transform="scale(2)"><Pline x2="5" stroke="red"></Pline></Pg>`
  reused   | `<Psymbol id="s"><Pcircle r="4"/></Psymbol><Puse href="#s" x="7"/>`
  nested   | `<Psvg x="9"><Prect width="3" height="4"/></Psvg>`
  styled   | `<Pstyle><![CDATA[ /* > */ rect, .a { display: none } ]]></Pstyle>`
  titled   | `<Ptitle/><Pdesc>A leaf</Pdesc>`
  scripted | `<Pscript><![CDATA[ a > b; "<path d='M0 0v7'/>" ]]></Pscript>`
  lettered | `<Ptext>Ann</Ptext><Pimage href="a.png"/>`
  backed   | `<Prect width="100" height="80"/>`
  parked   | `<Pswitch><Pa><Ppath d="M400 0h9"/></Pa></Pswitch>`
}

test "the prefix svg: changes nothing, whichever tags have it" (
  parts: [(Part, Bool)],
  is_root_prefixed: Bool,
) {
  (opening, closing) = (`<Psvg viewBox="0 0 100 80">`, "</Psvg>")
  pieces: List<(Str, Bool)> = [(opening, is_root_prefixed)]
    + parts.map(((part, is_prefixed)) => (part.markup, is_prefixed))
    + [(closing, is_root_prefixed)]
  bare = pieces.map(((markup, _)) => markup.replace("P", ""))
  mixed = pieces.map(
    ((markup, is_prefixed)) => markup.replace("P", if is_prefixed { "svg:" } else { "" })
  )
  expect read_svg(mixed.join("")) == read_svg(bare.join(""))
}
