import test_tabs { BrowserTab, css, wait }
import ../helpers/pages {
  circle, downloaded_threads, enter, figures, go_to, open_at, tee, warnings,
}
import ../settings { Arrangement, Settings }
import ../sheet/samples { Sample }

with test_tabs

fn open_dahlia_at(stage: Str) -> BrowserTab {
  open_at(stage, Sample.dahlia.sketch().strokes, Settings {})
}

test "a depth with an inch mark is used, and the file keeps within it" {
  tab = open_dahlia_at("Size")
  tab.type("Depth", each(`10"`, "10”"))
  tab.click("Next: Sew")
  expect figures(tab).stitches == "2,776" and figures(tab).size == "14.8 in × 10 in"
  expect warnings(tab) == []
  expect downloaded_threads(tab).all(thread => thread.all(((_, y)) => y <= 10.0))
}

test "so is one with a hyphen before its fraction" {
  tab = open_dahlia_at("Size")
  tab.type("Depth", "11-1/2")
  go_to(tab, "Export")
  expect figures(tab).stitches == "3,173" and figures(tab).size == "17 in × 11.5 in"
}

test "so is a stitch of a twelfth of an inch" {
  tab = open_dahlia_at("Sew")
  tab.type("Longest stitch", `1/12"`)
  tab.click("Next: Export")
  expect figures(tab).stitches == "4,024" and warnings(tab) == []
}

test "a depth that's refused is warned of at the later stages, until one is accepted" {
  warning = "“ten” wasn't used for Depth, which is still 15 in. Enter 1 in to 200 in."
  tab = open_dahlia_at("Size")
  tab.type("Depth", "ten")
  tab.click("Next: Sew")
  expect warnings(tab) == [warning]
  tab.click("Next: Export")
  wait(30s)
  expect warnings(tab) == [warning] and downloaded_threads(tab).size == 1
  go_to(tab, "Size")
  enter(tab, "Depth", "10")
  expect warnings(tab) == []
}

test "so are a stitch and a size, and each warning can be dismissed" {
  size = "“ten” wasn't used for Design's longer side, which is still 18 in. Enter 1 in to 200 in."
  stitch = "“12” wasn't used for Longest stitch, which is still 0.1 in. Enter 0.02 in to 1 in."
  tab = open_dahlia_at("Size")
  tab.type("Design's longer side", "ten")
  tab.click("Edge to edge")
  expect warnings(tab) == [size]
  go_to(tab, "Sew")
  tab.type("Longest stitch", "12")
  tab.click("Next: Export")
  expect warnings(tab) == [size, stitch]
  tab.click("Dismiss the warning about Design's longer side")
  expect warnings(tab) == [stitch]
  tab.click("Dismiss the warning about Longest stitch")
  expect warnings(tab) == []
}

test "an inch mark is refused in millimeters, and a reload ends the warning" {
  tab = open_dahlia_at("Size")
  tab.click("Millimeters")
  tab.type("Depth", `10"`)
  tab.click("Next: Sew")
  expect warnings(tab)
    == [`“10"” wasn't used for Depth, which is still 381 mm. Enter 25.4 mm to 5080 mm.`]
  tab.reload()
  expect warnings(tab) == []
}

// Each has its length at first, and another that it accepts.
table Typed  | label: Str             | stage: Str | is_in_row: Bool | first: Str | other: Str {
  size       | "Design's longer side" | "Size"     | false           | "18"       | "7"
  width      | "Width"                | "Size"     | false           | "20"       | "7"
  depth      | "Depth"                | "Size"     | true            | "15"       | "7"
  row_length | "Row length"           | "Size"     | true            | "18"       | "7"
  row_height | "Row height"           | "Size"     | true            | "4"        | "7"
  stitch     | "Longest stitch"       | "Sew"      | false           | "0.1"      | "0.25"
}

type Leaving = by_enter | by_tab_key | by_next | by_stage_tab | by_units | by_dropping_art

fn open_for(field: Typed) -> BrowserTab {
  arrangement: Arrangement = if field.is_in_row { :edge_to_edge } else { :one_motif }
  open_at(field.stage, tee(), Settings { arrangement })
}

fn leave(tab: BrowserTab, how: Leaving) {
  match how {
    :by_enter => tab.press("enter")
    :by_tab_key => tab.press("tab")
    :by_next => tab.click(css(".next"))
    :by_stage_tab => go_to(tab, "Clean")
    :by_units => for units in ["Millimeters", "Inches"] { tab.click(units) }
    :by_dropping_art => {
      tab.add_file("ring.svg", "image/svg+xml", circle.bytes)
      tab.drop_files(css(".app"), ["ring.svg"])
    }
  }
}

test "whichever field is typed in, and however it's left, the length is used or warned of" {
  set_time_limit(120s)
  field = each(Typed.all)
  tab = open_for(field)
  var in_use = field.first
  for how in Leaving.all {
    tab.type(field.label, "999")
    leave(tab, how)
    warning = "“999” wasn't used for {field.label}, which is still {in_use} in."
    for stage in ["Draw", "Clean", "Size", "Sew", "Export", field.stage] {
      expect warnings(tab).map(it => it.starts_with(warning)) == [true]
      go_to(tab, stage)
    }

    expect tab.value(field.label) == in_use
    in_use = if in_use == field.first { field.other } else { field.first }
    tab.type(field.label, in_use)
    leave(tab, how)
    go_to(tab, field.stage)
    expect tab.value(field.label) == in_use and warnings(tab) == []
  }
}

test "typing the length that's in use ends its own field's warning, and no other" {
  tab = open_for(:width)
  for field in ["Width", "Depth"] { enter(tab, field, "ten") }
  tab.type("Width", "20")
  leave(tab, each(Leaving.by_enter, :by_tab_key))
  expect warnings(tab).map(it => it.contains("Depth")) == [true]
}

// A field is left as the button goes down, so a control that then moved would miss its click.
test "a warning is in sight in any window, and neither moves nor covers the way on" {
  (width, height) = each((1920, 1080), (1280, 720), (900, 600), (820, 1100), (360, 740))
  tab = open_for(:depth)
  tab.resize(width, height)
  tab.type("Depth", each("ten", "0".repeat(300)))
  controls = [css(".next"), "Edge to edge", css("[role=tablist]")]
  before = controls.map(it => tab.bounding_box(it))
  tab.press("enter")
  expect controls.map(it => tab.bounding_box(it)) == before
  for next in ["Next: Sew", "Next: Export", "Download CSV"] {
    box = tab.bounding_box(css(".refusals"))
    expect box.y >= 0.0 and box.y + box.height <= F64(height) / 2.0
    expect not tab.overflows_horizontally(css("html"))
    tab.click(next)
  }

  expect tab.downloads().size == 1
}
