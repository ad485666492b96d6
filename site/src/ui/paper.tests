import json
import math { tau }
import test_tabs { BrowserTab, css, open_tab }
import vectors { vec2 }
import ../geometry/bounds
import ../geometry/segment { segments_of }
import ../geometry/vector { nearest_point }
import ../helpers/lines { line }
import ../helpers/pages {
  an_inch, begin_drawing, bring_back, circle, draw, drawable, figures, has_figures, on_sheet,
  open_with, tee,
}
import ../settings { Settings }

with test_tabs

// The box round each saved stroke, to the nearest inch, as left, top, right and bottom.
fn saved(tab: BrowserTab) -> List<List<Int>> {
  drawing = json.try_decode<Sketch>(tab.stored(:local, "onethread.sketch") else "")
  (drawing?.strokes else []).map(stroke => {
    box = bounds.of([stroke])
    [box.left, box.top, box.right, box.bottom].map(it => (it + 5000) / 10_000)
  })
}

test "each tool draws its shape, and the figures follow" {
  tab = open_with([])
  expect tab.is_visible("Draw here, or paste a picture")
  draw(tab, [(1.0, 1.0), (2.0, 1.0), (3.0, 2.0)])
  expect figures(tab).cuts == "0" and not tab.is_visible("Draw here, or paste a picture")
  tab.click("Line")
  draw(tab, [(1.0, 4.0), (11.0, 1.0), (3.0, 5.0)])
  tab.press("c")
  draw(tab, [(8.0, 5.0), (10.0, 5.0)])
  expect saved(tab) == [[1, 1, 3, 2], [1, 4, 3, 5], [6, 3, 10, 7]] and figures(tab).cuts == "2"
}

test "the sheet shows every stroke, once" {
  tab = open_with(List.filled_by(8, i => line([(0, i * 5000), (9000, i * 5000)])))
  drawn = on_sheet(tab).join("")
  expect drawn.split('M').list()[1..].map(it => copy it).sorted()
    == List.filled_by(8, i => "0 {i * 5000}L9000 {i * 5000}").sorted()
}

test "a click draws nothing, and leaves nothing to undo" {
  tab = open_with([])
  for tool in ["Pen", "Line", "Circle", "Eraser"] {
    tab.click(tool)
    draw(tab, [(5.0, 5.0)])
  }

  expect saved(tab).is_empty() and tab.is_disabled("Undo")
}

test "a mirrored stroke is drawn, undone and erased along with its reflection" {
  tab = open_with([])
  tab.type("Symmetry", "Mirror")
  draw(tab, [(1.0, 1.0), (2.0, 3.0)])
  expect saved(tab) == [[1, 1, 2, 3], [10, 1, 11, 3]]
  tab.click("Undo")
  expect saved(tab).is_empty()
  tab.click("Redo")
  tab.click("Eraser")
  expect saved(tab).size == 2
  draw(tab, [(0.5, 2.0), (3.0, 2.0)])
  expect saved(tab).is_empty()
}

test "Escape gives up a stroke, and an undo gives up an erasure" {
  tab = open_with(tee())
  begin_drawing(tab, [(1.0, 7.0), (5.0, 7.0)])
  expect tab.count(css(".wet")) == 1
  tab.press("escape")
  tab.pointer_up()
  expect saved(tab).size == 2 and tab.count(css(".wet")) == 0

  draw(tab, [(1.0, 7.0), (5.0, 7.0)])
  tab.click("Eraser")
  begin_drawing(tab, [(5.0, 4.0), (7.0, 4.0)])
  tab.press("ctrl+z")
  tab.pointer_up()
  expect saved(tab) == [[2, 3, 10, 3], [6, 3, 6, 5]]
}

test "a second finger doesn't draw, and a touch that's taken away leaves nothing" {
  tab = open_with([])
  tab.finger_down(drawable, an_inch, an_inch)
  tab.finger_down(drawable, 9.0 * an_inch, 8.0 * an_inch, finger: 2)
  tab.finger_move(drawable, 8.0 * an_inch, 7.0 * an_inch, finger: 2)
  tab.finger_up(finger: 2)
  tab.finger_move(drawable, 3.0 * an_inch, 2.0 * an_inch)
  tab.finger_up()
  expect saved(tab) == [[1, 1, 3, 2]]

  tab.finger_down(drawable, an_inch, 5.0 * an_inch)
  tab.finger_move(drawable, 3.0 * an_inch, 5.0 * an_inch)
  tab.cancel_touch()
  expect saved(tab).size == 1 and tab.count(css(".wet")) == 0
}

test "a full sheet says so" {
  tab = open_with(List.filled(200, line([(0, 0), (100_000, 0)])))
  draw(tab, [(1.0, 7.0), (5.0, 7.0)])
  expect tab.is_visible("The sheet is full. Erase something to make room.")
    and saved(tab).size == 200
}

test "a sample or a blank sheet replaces the drawing, and can be undone" {
  tab = open_with(tee())
  tab.click("Night sky")
  expect figures(tab).cuts == "6"
  tab.click("Blank sheet")
  expect not has_figures(tab) and tab.is_disabled("Blank sheet")
  tab.click("Undo")
  tab.click("Undo")
  expect figures(tab).stitches == "42" and tab.is_disabled("Undo")
}

test "undo can't take back what another tab drew" {
  first = open_with(tee())
  first.click("Fern")
  open_tab("/").click("Night sky")
  expect figures(first).cuts == "6" and first.is_disabled("Undo")
}

fn draw_tee(tab: BrowserTab) -> List<Text> {
  draw(tab, [(2.0, 3.0), (10.0, 3.0)])
  draw(tab, [(6.0, 3.0), (6.0, 5.0)])
  on_sheet(tab)
}

test "a drawing can be brought back after samples, a blank sheet and a reload" {
  tab = open_tab("/")
  for button in ["Fern", "Blank sheet"] { tab.click(button) }
  expect not tab.is_visible(bring_back)
  mine = draw_tee(tab)
  for button in ["Fern", "Clamshells", "Blank sheet"] { tab.click(button) }
  tab.reload()
  tab.click(bring_back)
  expect on_sheet(tab) == mine and saved(tab).size == 2 and not tab.is_visible(bring_back)
  tab.click("Undo")
  expect saved(tab).is_empty() and tab.is_visible(bring_back)
}

test "two drawings of mine change places, and a paste that's refused changes neither" {
  tab = open_with([])
  drawn = draw_tee(tab)
  tab.paste(css(".app"), circle)
  pasted = on_sheet(tab)
  tab.reload()
  tab.click(bring_back)
  expect on_sheet(tab) == drawn and drawn != pasted
  tab.reload()
  tab.click(bring_back)
  expect on_sheet(tab) == pasted
  tab.paste(css(".app"), "hello")
  tab.click(bring_back)
  expect on_sheet(tab) == drawn
}

test "a sample becomes mine once I draw on it, and drawing replaces nothing" {
  tab = open_with(tee())
  first = on_sheet(tab)
  tab.click("Night sky")
  changed = draw_tee(tab)
  tab.click(bring_back)
  expect on_sheet(tab) == first
  tab.click(bring_back)
  expect on_sheet(tab) == changed
}

// In a window of 1280 by 800, the sheet is 757 pixels wide, and its corner is at (437, 135).
fn from_pixels(places: [(F64, F64)]) -> List<(F64, F64)> {
  places.map(((x, y)) => ((x - 437.0) * 12.0 / 757.0, (y - 135.0) * 12.0 / 757.0))
}

fn inches_sewn(tab: BrowserTab) -> F64 {
  figures(tab).sewn.cut(' ').0.to_float() else panic("it begins with a number")
}

test "a brisk V keeps its tip, so a stem from there costs no cut" {
  tab = open_with([], Settings {})
  vee = List.filled_by(31, i => (620.0 + 12.0 * F64(i), 500.0 - 16.0 * F64((i - 15).abs())))
  draw(tab, from_pixels(vee))
  draw(tab, from_pixels(List.filled_by(11, i => (800.0, 503.0 + 15.0 * F64(i)))))
  expect figures(tab).cuts == "0" and inches_sewn(tab).is_near(35.0, 1.0)
}

test "a quick circle passes within 3 pixels of each place" {
  tab = open_with([])
  places = from_pixels(List.filled_by(16, i => {
    angle = F64(i) * tau / 15.0
    (800.0 + 200.0 * angle.cos(), 420.0 + 200.0 * angle.sin())
  }))

  draw(tab, places)
  parts =
    segments_of(json.decode<Sketch>(tab.stored(:local, "onethread.sketch") else "").strokes[0])
  for (x, y) in places {
    place = nearest_point(vec2(x, y) * an_inch)
    expect parts.any(part => part.distance_to(place) <= 3.0 * 12.0 / 757.0 * an_inch)
  }
}

test "a shaky line is still smoothed" {
  tab = open_with([], Settings {})
  draw(tab, from_pixels(List.filled_by(101, i => (650.0 + 3.0 * F64(i), 400.0 + F64(i % 2)))))
  expect 18.0 <= inches_sewn(tab) < 18.2
}
