import test_tabs { BrowserTab, css, wait }
import ../art/samples { Sample }
import ../settings { Settings }
import ./pages { downloaded_threads, enter, figures, go_to, open_at }

with test_tabs

fn open_dahlia_at(stage: Str) -> BrowserTab {
  open_at(stage, Sample.dahlia.sketch().strokes, Settings {})
}

fn warnings(tab: BrowserTab) -> List<Text> { tab.texts(css(".refusals p")) }

test "a depth with an inch mark is used, and the file keeps within it" {
  tab = open_dahlia_at("Size")
  tab.type("Depth", each(`10"`, "10”"))
  tab.click("Next: Sew")
  expect figures(tab)[1] == "2,776" and figures(tab)[4] == "14.8 in × 10 in"
  expect warnings(tab) == []
  expect downloaded_threads(tab).all(thread => thread.all(((_, y)) => y <= 10.0))
}

test "so is one with a hyphen before its fraction" {
  tab = open_dahlia_at("Size")
  tab.type("Depth", "11-1/2")
  go_to(tab, "Export")
  expect figures(tab)[1] == "3,173" and figures(tab)[4] == "17 in × 11.5 in"
}

test "so is a stitch of a twelfth of an inch" {
  tab = open_dahlia_at("Sew")
  tab.type("Longest stitch", `1/12"`)
  tab.click("Next: Export")
  expect figures(tab)[1] == "4,024" and warnings(tab) == []
}

test "a depth that's refused is warned of at the later stages, until one is accepted" {
  warning = "“ten” wasn't used for Depth, which is still 15 in. Enter 1 in to 200 in."
  tab = open_dahlia_at("Size")
  tab.type("Depth", "ten")
  tab.click("Next: Sew")
  expect warnings(tab) == [warning]
  tab.click("Next: Export")
  wait(30s)
  expect warnings(tab) == [warning] and downloaded_threads(tab).size == 1
  go_to(tab, "Size")
  enter(tab, "Depth", "10")
  expect warnings(tab) == []
}

test "so are a stitch and a size, and each warning can be dismissed" {
  size = "“ten” wasn't used for Design's longer side, which is still 18 in. Enter 1 in to 200 in."
  stitch = "“12” wasn't used for Longest stitch, which is still 0.1 in. Enter 0.02 in to 1 in."
  tab = open_dahlia_at("Size")
  tab.type("Design's longer side", "ten")
  tab.click("Edge to edge")
  expect warnings(tab) == [size]
  go_to(tab, "Sew")
  tab.type("Longest stitch", "12")
  tab.click("Next: Export")
  expect warnings(tab) == [size, stitch]
  tab.click("Dismiss the warning about Design's longer side")
  expect warnings(tab) == [stitch]
  tab.click("Dismiss the warning about Longest stitch")
  expect warnings(tab) == []
}
