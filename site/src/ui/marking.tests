import test_tabs { BrowserTab, css, open_tab }
import ../helpers/lines { line }
import ../helpers/pages {
  bring_back, draw, for_rows, go_to, open_at, open_row, path_of, peak_path, row_figures, tee_path,
}
import ../row/motif { Mark }
import ../settings { Settings }

with test_tabs

const picture = css(".motif")

// On the sheet, the pasted T's bar runs from (2500, 6667) to (117_500, 6667), and its foot is at
// (60_000, 83_333).
const as_pasted = "10 repeats | 0 | 140 in | 40 in | 60 in × 4 in"
const from_the_foot = "14 repeats | 0 | 156 in | 36 in | 60 in × 4.11 in"

fn place_of(tab: BrowserTab, mark: Mark) -> (Int, Int) {
  go_to(tab, "Size")
  numbers =
    ["cx", "cy"].filter_map(name => tab.attribute(css(".{mark.name} .spot"), name)?.to_int())
  (numbers[0], numbers[1])
}

fn hold(tab: BrowserTab, mark: Mark, x: Int, y: Int) {
  (from_x, from_y) = place_of(tab, mark)
  tab.point_at(picture, F64(from_x), F64(from_y))
  tab.pointer_down()
  tab.point_at(picture, F64(x), F64(y))
}

fn drag(tab: BrowserTab, mark: Mark, x: Int, y: Int) {
  hold(tab, mark, x, y)
  tab.pointer_up()
}

fn press(tab: BrowserTab, buttons: [Str]) {
  go_to(tab, "Draw")
  for button in buttons { tab.click(button) }
}

// The pointer is only placed to about a pixel.
fn is_near(place: (Int, Int), x: Int, y: Int) -> Bool {
  (place.0 - x).abs() + (place.1 - y).abs() < 400
}

test "the T's entry snaps to its foot, and stays there until the drawing is replaced" {
  set_time_limit(120s)
  tab = open_row(tee_path)
  expect Mark.all.map(mark => place_of(tab, mark)) == [(2500, 6667), (117_500, 6667)]
  drag(tab, :entry, 61_000, 82_000)
  expect place_of(tab, :entry) == (60_000, 83_333) and row_figures(tab) == from_the_foot
  expect tab.is_visible("The motif is turned by 53 degrees, so that its marks are level.")
  tab.reload()
  expect row_figures(tab) == from_the_foot and row_figures(open_tab("/")) == from_the_foot
  press(tab, ["Fern", bring_back])
  expect row_figures(tab) == as_pasted
}

test "marks that are too close have no plan, and can still be moved" {
  tab = open_row(tee_path)
  for x in [106_000, 117_500] {
    drag(tab, :entry, x, 6667)
    expect tab.has_text(css(".obstacle"), "The entry and the exit are too close")
  }

  go_to(tab, "Export")
  expect tab.is_disabled("Download CSV") and tab.is_disabled("Print the pattern")
  drag(tab, :exit, 2500, 6667)
  expect tab.is_visible("The motif is turned by 180 degrees, so that its marks are level.")
  expect row_figures(tab) == as_pasted
}

test "marks that no lines connect have no plan" {
  tab = open_row(peak_path + "M24 36H36L30 28Z")
  drag(tab, :exit, 60_000, 75_000)
  expect tab.has_text(css(".obstacle"), "No lines connect the entry and the exit")
  drag(tab, :exit, 117_500, 83_333)
  expect row_figures(tab) == "10 repeats | 10 | 132 in | 0 in | 60 in × 4 in"
}

test "marks that are both unconnected and too close are said to be unconnected" {
  tab = open_row("M0 0H60M0 10H60", Settings { arrangement: :edge_to_edge })
  drag(tab, :exit, 2500, 35_417)
  expect Mark.all.map(mark => place_of(tab, mark)) == [(2500, 54_583), (2500, 35_417)]
  expect tab.texts(css(".obstacle"))[0].starts_with("No lines connect the entry and the exit.")
}

test "a mark in the middle of a line splits it, and follows the pointer until it's let go" {
  tab = open_row(tee_path)
  hold(tab, :exit, 60_000, 45_000)
  expect tab.texts(css(".repeats b")) == ["10 repeats"] and tab.count(css(".exit.held")) == 1
  tab.press("escape")
  tab.pointer_up()
  expect place_of(tab, :exit).0 == 117_500
  drag(tab, :exit, 65_000, 45_000)
  (x, y) = place_of(tab, :exit)
  expect x == 60_000 and is_near((x, y), 60_000, 45_000)
  expect path_of(tab, ".motif .lines").contains("L{x} {y}M{x} {y}L")
}

test "a moved mark goes to the nearest line after each edit, and the other is chosen afresh" {
  tab = open_row(tee_path)
  drag(tab, :entry, 60_000, 83_333)
  press(tab, ["Eraser"])
  draw(tab, [(5.0, 5.0), (7.0, 5.0)])
  expect place_of(tab, :entry) == (60_000, 6667)
  press(tab, ["Undo"])
  expect row_figures(tab) == from_the_foot
  press(tab, ["Redo"])

  // This passes right by where the foot was.
  press(tab, ["Line"])
  draw(tab, [(0.1, 8.0), (11.9, 8.0)])
  expect place_of(tab, :entry) == (60_000, 6667) and is_near(place_of(tab, :exit), 119_000, 80_000)
}

test "so it does after a change in cleaning" {
  strokes = [line([(10_000, 10_000), (90_000, 10_000)]), line([(50_000, 9000), (50_000, 50_000)])]
  tab = open_at("Clean", strokes, for_rows)
  tab.type("Close gaps", "50")
  drag(tab, :entry, 50_000, 7000)
  expect place_of(tab, :entry) == (50_000, 9000)
  for gap in ["1200", "50"] {
    go_to(tab, "Clean")
    tab.type("Close gaps", gap)
    expect place_of(tab, :entry) == (50_000, 10_000)
  }
}

test "undoing a replacement brings the marks back, and undoing a stroke leaves them be" {
  tab = open_row(tee_path)
  press(tab, ["Line"])
  draw(tab, [(1.0, 5.0), (2.0, 5.0)])
  drag(tab, :entry, 60_000, 83_333)
  press(tab, ["Undo"])
  expect row_figures(tab) == from_the_foot
  press(tab, ["Blank sheet", "Undo"])
  expect row_figures(tab) == from_the_foot
  press(tab, ["Redo", bring_back])
  expect row_figures(tab) == as_pasted
}

test "the square's marks are at its lower corners, and the sides that would pile up are marked" {
  tab = open_row("M0 0H40V40H0Z")
  expect Mark.all.map(mark => place_of(tab, mark)) == [(17_500, 87_500), (102_500, 87_500)]
  piled = path_of(tab, ".motif .piled")
  for x in [17_500, 102_500] {
    expect piled.contains("M{x} 2500L{x} 87500") or piled.contains("M{x} 87500L{x} 2500")
  }

  in_row = path_of(tab, ".cloth .piled")
  for join in 0..=15 {
    expect in_row.contains("L{50_000 + join * 40_000} 55000") == (0 < join < 15)
  }

  expect path_of(tab, ".cloth .lines").contains("650000 55000")
}

test "a finger can drag a mark, and the pictures fit on a phone" {
  tab = open_row(tee_path)
  tab.resize(360, 740)
  expect not tab.overflows_horizontally(css("html"))
  tab.finger_down(picture, 2500.0, 6667.0)
  tab.finger_move(picture, 60_000.0, 83_333.0)
  tab.finger_up()

  // A phone leaves out one of the figures.
  tab.resize(1280, 720)
  expect row_figures(tab) == from_the_foot
}

test "nothing that's pressed or typed breaks a row" {
  set_time_limit(120s)
  open_row(tee_path).run_random_steps(100)
}

test "moving a mark keeps the one that another tab has just moved" {
  tab = open_row(tee_path)
  before = tab.stored(:local, "onethread.sketch")
  drag(tab, :entry, 60_000, 83_333)
  moved = tab.stored(:local, "onethread.sketch")
  tab.store(:local, "onethread.sketch", before)
  expect place_of(tab, :entry) == (2500, 6667)
  tab.store(:local, "onethread.sketch", moved, is_heard: false)
  drag(tab, :exit, 60_000, 6667)
  expect Mark.all.map(mark => place_of(tab, mark)) == [(60_000, 83_333), (60_000, 6667)]
}
