// Paint that can't be seen, however it's written or set.
import ./svg { LineArt, read_svg }

const ring = `<circle cx="50" cy="50" r="20" fill="none" stroke="black"/>`
const square = `rect x="5" y="5" width="90" height="90"`

fn with_ring(shapes: Str, doctype: Str = "") -> LineArt {
  read_svg("{doctype}<svg viewBox='0 0 100 100'>{ring}{shapes}</svg>")
}

// Each is a wholly clear color, and one like it that can be seen.
const spellings: List<(Text, Text)> = [
  ("transparent", "black"),
  ("#0000", "#000"),
  ("#FFFFFF00", "#FFFF00"),
  ("#ffffff00", "#ffffff01"),
  ("rgba(0,0,0,0)", "rgb(0,0,0)"),
  ("RGBA( 9, 9, 9, 0.0 )", "RGBA( 9, 9, 9, 0.01 )"),
  ("rgb(0 0 0 / 0%)", "rgb(0 0 0 / 10%)"),
  ("hsla(120,50%,50%,-1)", "hsl(120,50%,0%)"),
  ("oklch(0.5 0.1 20 / 0)", "oklch(0.5 0.1 0)"),
  ("color(srgb 1 0 0 / 0)", "color(srgb 1 0 0)"),
  ("rgb(from red r g b / 0)", "rgb(from red r g b / 0.5)"),
  ("light-dark(#0000, red)", "light-dark(red, #0000)"),
  ("color-mix(in srgb, red 0%, transparent)", "color-mix(in srgb, red 10%, transparent)"),
]

// Each gives a SHAPE's PAINT, which is its fill or its stroke, a COLOR.
const settings: List<Text> = [
  "<SHAPE PAINT='COLOR'/>",
  "<SHAPE PAINT='red' style='PAINT: COLOR'/>",
  "<style>.a \{ PAINT: COLOR !important }</style><SHAPE class='a' style='PAINT: red'/>",
  "<g PAINT='COLOR'><g><SHAPE style='PAINT: unset'/></g></g>",
  "<defs><SHAPE id='a'/></defs><use href='#a' PAINT='COLOR'/>",
  "<g color='COLOR'><SHAPE PAINT='currentColor' color='currentColor'/></g>",
  "<g color='red' PAINT='currentColor'><SHAPE style='color: COLOR'/></g>",
  "<style>:root \{ --Ink: COLOR; --ink: red }</style><SHAPE PAINT='var(--Ink)'/>",
  "<g style='--a: var(--b, COLOR)'><SHAPE style='PAINT: var(--a, red)'/></g>",
  "<SHAPE PAINT='url(#lost) COLOR'/>",
  "<linearGradient id='A'><stop stop-opacity='0'/><stop stop-color='COLOR'/></linearGradient>"
    + "<linearGradient id='a'><stop/></linearGradient><SHAPE PAINT='url(#A)'/>",
  "<defs color='COLOR'><linearGradient id='a'><stop style='stop-color: currentColor'/>"
    + "</linearGradient></defs><radialGradient id='b' href='#a'/><SHAPE PAINT='url(\"#b\")'/>",
]

test "a shape is left out just when its paint is wholly clear, however that's written or set" {
  (paint, setting) = (each("fill", "stroke"), each(settings))
  shape = "<g fill='none'>{setting}</g>".replace("SHAPE", square).replace("PAINT", paint)
  for (clear, seen) in spellings {
    expect with_ring(shape.replace("COLOR", clear)) == with_ring("")
    expect with_ring(shape.replace("COLOR", seen)).outlines.size == 2
  }
}

test "a stroke of no width counts as none, in any units and wherever that's set" {
  setting = each(
    "<SHAPE stroke-width='WIDTH'/>",
    "<g stroke-width='0'><SHAPE style='stroke-width: WIDTH'/></g>",
    "<g stroke-width='WIDTH'><SHAPE stroke-width='-1'/></g>",
    "<style>rect \{ stroke-width: var(--w) }</style><SHAPE style='--w: WIDTH'/>",
  )

  shape = "<g fill='none' stroke='black'>{setting}</g>".replace("SHAPE", square)
  for (nothing, something) in [
    ("0", "0.01"), ("0.0px", "10px"), ("0%", ".5%"), ("0e3mm", "1e-3mm"),
  ] {
    expect with_ring(shape.replace("WIDTH", nothing)) == with_ring("")
    expect with_ring(shape.replace("WIDTH", something)).outlines.size == 2
  }
}

test "a straight line has no inside to fill, so it goes with its stroke" {
  shape = each("line x2='90' y2='5'", "path d='M0 0H90M0 5H90'", "polyline points='0,0 9,9'")
  for stroke in [
    "stroke='#0000'",
    "stroke='red' stroke-width='0'",
    "stroke='red' stroke-opacity='0'",
  ] {
    expect with_ring("<{shape} {stroke}/>") == with_ring("")
  }
}

test "a background with a clear stroke is still a background" {
  art = with_ring("<rect width='100' height='100' fill='white' stroke='#0000'/>")
  expect art == LineArt { ..with_ring(""), has_backdrop: true }
}

test "paint that can't be worked out is kept, with a notice" {
  shape = each(
    "<SHAPE fill='rgb(0 0 0 / calc(1 - 1))'/>",
    "<SHAPE fill='var(--a)' style='--a: var(--a) var(--a)'/>",
    "<SHAPE fill='none' stroke='red' stroke-width='calc(1px - 1px)'/>",
    "<style>svg > rect \{ color: #0000 }</style><SHAPE fill='currentColor'/>",
    "<SHAPE style='&undeclared;'/>",
  )

  art = with_ring(shape.replace("SHAPE", square))
  expect art.outlines.size == 2 and art.is_approximate
}

test "a pattern, or a gradient whose stops aren't found, is taken to be seen" {
  server = each("<pattern id='a'/>", "<linearGradient id='a' href='#a'/>")
  expect with_ring("{server}<{square} fill='url(#a) none'/>").outlines.size == 2
}

test "a rule that isn't read, and sets a color that nothing uses, changes nothing" {
  expect with_ring("<style>g text \{ color: red }</style><{square} fill='none'/>") == with_ring("")
}

test "a file is read the same with any part of it given by an entity" {
  part =
    each("fill:none;font-family:'A B'", "#0000", "hidden", "display: none", "<path d='M0 0v9'/>")
  shapes = "<style>.hidden \{ display: none }</style><{square} class='hidden'/><path d='M0 0v9'/>"
    + "<{square} style=\"fill:none;font-family:'A B'\"/><{square} fill='#0000'/><desc>&amp; &#65;</desc>"
  name = each("st1", "star")
  doctype = "<!DOCTYPE svg [\n<!ENTITY {name} '&inner;'>\n<!ENTITY  inner\t\"{part}\" >\n]>"
  expect with_ring(shapes.replace(part, "&{name};"), doctype) == with_ring(shapes)
}

test "entities that repeat each other without end are given up, with a notice" {
  doctype = "<!DOCTYPE svg [<!ENTITY a '{"&a;".repeat(50)}'>]>"
  art = with_ring("<{square} style='&a;'/>", doctype)
  expect art.outlines.size == 2 and art.is_approximate
}
