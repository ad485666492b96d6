// Helpers for the page tests.
import json
import test_tabs { BrowserTab, css, open_blank_tab, role, wait }
import ../allowances { offered }
import ../geometry/stroke { Stroke }
import ../rules/design { Area }
import ../settings { Settings }
import ../sheet/sketch { Sketch }
import ../units { Units }
import ./lines { line }

// A T, with a bar of 8 inches and a stem of 2.
pub fn tee() -> List<Stroke> {
  [line([(20_000, 30_000), (100_000, 30_000)]), line([(60_000, 30_000), (60_000, 50_000)])]
}

// With these the T keeps its size. Its bar runs from (1, 2) to (9, 2) inches, with 14 stitches in
// each half, and its stem has 7.
pub const for_tee = Settings {
  area: Area { width: 100_000, height: 60_000 },
  size: 80_000,
  stitch: 3000,
}

pub const circle =
  `<svg viewBox="0 0 100 100"><circle cx="50" cy="50" r="40" fill="none" stroke="black"/></svg>`

pub const bring_back = "Bring back my last drawing"

pub fn open_with(strokes: [Stroke], settings: Settings = for_tee) -> BrowserTab {
  tab = open_blank_tab()
  tab.visit("/")
  sketch = Sketch.blank().adding(strokes) else panic("the strokes fit on the sheet")
  tab.store(:local, "onethread.sketch", json.encode(sketch))
  tab.store(:local, "onethread.settings", json.encode(settings))
  tab.reload()
  tab
}

pub fn open_at(stage: Str, strokes: [Stroke], settings: Settings = for_tee) -> BrowserTab {
  tab = open_with(strokes, settings)
  go_to(tab, stage)
  tab
}

pub fn go_to(tab: BrowserTab, stage: Str) { tab.click(role(:tab, stage)) }

pub fn enter(tab: BrowserTab, field: Str, text: Str) {
  tab.type(field, text)
  tab.press("enter")
}

// Each is as the page shows it.
pub data Figures { cuts: Text, stitches: Text, sewn: Text, retraced: Text, size: Text }

pub fn has_figures(tab: BrowserTab) -> Bool { not tab.texts(css(".figures dd")).is_empty() }

pub fn figures(tab: BrowserTab) -> Figures {
  [cuts, stitches, sewn, retraced, size] =
    tab.texts(css(".figures dd")) else panic("the page isn't showing its five figures")
  Figures { cuts, stitches, sewn, retraced, size }
}

pub fn Figures.in_words(self) -> Text {
  cuts = if @cuts == "1" { "1 cut" } else { "{@cuts} cuts" }
  "{cuts}, {@stitches} stitches, {@sewn} sewn, {@retraced} retraced, {@size}"
}

// The warnings about lengths that weren't used.
pub fn warnings(tab: BrowserTab) -> List<Text> { tab.texts(css(".refusals p")) }

pub fn path_of(tab: BrowserTab, selector: Str) -> Text {
  tab.attribute(css(selector), "d") else panic("there's no such path")
}

pub const drawable = css(".drawable")
pub const an_inch = 10_000.0

// Presses at the first place, and moves through the rest. They're given in inches on the sheet.
pub fn begin_drawing(tab: BrowserTab, places: [(F64, F64)]) {
  for i, (x, y) in places {
    tab.point_at(drawable, x * an_inch, y * an_inch)
    if i == 0 { tab.pointer_down() }
  }
}

pub fn draw(tab: BrowserTab, places: [(F64, F64)]) {
  begin_drawing(tab, places)
  tab.pointer_up()
}

// Every point of every stroke that the Draw stage shows.
pub fn on_sheet(tab: BrowserTab) -> List<Text> {
  List.filled_by(6, i => path_of(tab, ".pencil-{i}"))
}

pub const for_rows = Settings {
  arrangement: :edge_to_edge,
  area: Area { width: 700_000, height: 150_000 },
  row_length: 600_000,
  row_height: 42_000,
}

pub const peak_path = "M0 40L30 0L60 40"
pub const tee_path = "M0 0H60M30 0V40"

// Pastes a path, and goes to a stage.
pub fn open_path_at(stage: Str, path: Str, settings: Settings = Settings {}) -> BrowserTab {
  tab = open_with([], settings)
  tab.paste(css(".app"), `<svg><path d="` + path + `" fill="none" stroke="black"/></svg>`)
  go_to(tab, stage)
  tab
}

pub fn open_row(path: Str, settings: Settings = for_rows) -> BrowserTab {
  require settings.arrangement is :edge_to_edge

  open_path_at("Size", path, settings)
}

// The repeats, the cuts, the length sewn, the length retraced and the size.
pub fn row_figures(tab: BrowserTab) -> Text {
  go_to(tab, "Size")
  Figures { cuts, sewn, retraced, size, .. } = figures(tab)
  (tab.texts(css(".repeats b")) + [cuts, sewn, retraced, size]).join(" | ")
}

// The CSV, the DXF and the SVG, as they're downloaded now.
pub fn downloaded_files(tab: BrowserTab) -> List<Text> {
  // Chromium allows ten downloads in a second, and a test's clock only moves while it waits.
  wait(2s)
  go_to(tab, "Export")
  before = tab.downloads().size
  for format in ["CSV", "DXF", "SVG"] { tab.click("Download {format}") }
  tab.downloads()[before..].map(file => file.text())
}

// Each thread's points in a CSV that's downloaded now, to a hundredth of an inch.
pub fn downloaded_threads(tab: BrowserTab) -> List<List<(F64, F64)>> {
  go_to(tab, "Export")
  tab.click("Download CSV")
  file = tab.downloads().last() else panic("a file was downloaded")
  var threads = List<List<(F64, F64)>>()
  for row in file.text().lines()[1..] {
    numbers = row.split(',').list().filter_map(cell => cell.to_float()?.round_to(2))
    if row.ends_with("jump") { threads.push([]) }
    threads[threads.size - 1].push((numbers[0], numbers[1]))
  }

  threads
}

pub fn ends_of(thread: [(F64, F64)]) -> List<(F64, F64)> { [thread[0], thread[thread.size - 1]] }

pub fn allow(tab: BrowserTab, inches: F64) {
  go_to(tab, "Sew")
  position =
    offered(:inches, none).find(Size(Units.inches.length(inches))) else panic("it's offered")
  tab.type("Retrace to save a cut", "{position}")
}
