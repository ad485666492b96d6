import test_tabs { BrowserTab, css, wait }
import ../helpers/pages { for_tee, go_to, open_at, path_of, tee }
import ../settings { Settings }

with test_tabs

// With stitches of nearly an inch, the bar has five in each half and the stem has three.
const coarse = Settings { ..for_tee, stitch: 9000 }

fn needle(tab: BrowserTab) -> List<Text?> {
  [tab.attribute(css(".needle"), "cx"), tab.attribute(css(".needle"), "cy")]
}

fn caption(tab: BrowserTab) -> Text { tab.texts(css(".progress"))[0] }

test "scrubbing shows just what has been sewn so far" {
  tab = open_at("Sew", tee(), coarse)
  expect caption(tab) == "Stitch 16 of 16" and needle(tab) == ["90000", "20000"]
  tab.type("Needle position", "2")
  expect path_of(tab, ".cloth .stitches") == "M10000 20000L18000 20000L26000 20000"
  expect path_of(tab, ".cloth .retraces") == "" and needle(tab) == ["26000", "20000"]
  expect path_of(tab, ".cloth .holes") == "M10000 20000h0M18000 20000h0M26000 20000h0"
  tab.type("Needle position", "9")
  expect path_of(tab, ".cloth .retraces") == "M50000 40000L50000 33333"
  expect caption(tab) == "Stitch 9 of 16"
}

test "a jump is drawn as a jump, and isn't counted as a stitch" {
  tab = open_at("Sew", tee(), Settings { ..coarse, allowance: 0, order: :left_to_right })
  tab.type("Needle position", "11")
  expect caption(tab) == "Jump 1 of 1"
  expect path_of(tab, ".cloth .jumps") == "M90000 20000L50000 20000"
  expect path_of(tab, ".cloth .starts") == "M10000 20000h0M50000 20000h0"
  tab.type("Needle position", "12")
  expect caption(tab) == "Stitch 11 of 13"
}

test "it plays, pauses, carries on and stops at the end" {
  tab = open_at("Sew", tee(), Settings { ..for_tee, stitch: 500 })
  tab.click("Play")
  expect caption(tab) == "At the start"
  wait(1s)
  tab.click("Pause")
  paused = tab.value("Needle position")
  expect 100 <= (paused.to_int() else 0) <= 120
  wait(1s)
  expect tab.value("Needle position") == paused
  tab.click("Play")
  wait(1.3s)
  expect caption(tab) == "Stitch 244 of 244" and tab.is_visible("Play")
}

test "a new plan is shown whole, even if the old one was playing" {
  tab = open_at("Sew", tee(), Settings { ..for_tee, stitch: 500 })
  tab.click("Play")
  wait(1s)
  tab.type("Longest stitch", "0.9")
  tab.press("enter")
  expect caption(tab) == "Stitch 16 of 16" and tab.is_visible("Play")
  tab.type("Longest stitch", "0.3")
  tab.press("enter")
  expect tab.value("Needle position") == "42"
}

test "Watch it sewn goes to the preview and plays it, and leaving it stops it" {
  tab = open_at("Draw", tee(), Settings { ..for_tee, stitch: 500 })
  tab.click("Watch it sewn")
  wait(1s)
  expect tab.is_visible("Pause") and caption(tab) != "Stitch 244 of 244"
  go_to(tab, "Draw")
  go_to(tab, "Sew")
  expect tab.is_visible("Play") and caption(tab) == "Stitch 244 of 244"
}
