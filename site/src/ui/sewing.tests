import test_tabs { css }
import ../helpers/lines { line }
import ../helpers/pages { enter, figures, go_to, open_at, path_of, tee, warnings }

with test_tabs

const slider = "Retrace to save a cut"

test "the T's cut is saved from an allowance of 2 inches, as the bars foretell" {
  tab = open_at("Sew", tee())
  expect tab.texts(css(".bars span")).join(",") == "1,,,,,,0,,,,,,,,,0"
  tab.type(slider, "5")
  expect tab.is_visible("Up to 1.5 in") and tab.is_visible("This saves 0 of 1 cut.")
  expect figures(tab).in_words() == "1 cut, 35 stitches, 10 in sewn, 0 in retraced, 8 in × 2 in"
  tab.type(slider, "6")
  expect tab.is_visible("Up to 2 in") and tab.is_visible("This saves 1 of 1 cut.")
  expect figures(tab).in_words() == "0 cuts, 42 stitches, 12 in sewn, 2 in retraced, 8 in × 2 in"
}

test "it explains cuts that no retracing can save, and the order decides where to begin" {
  tab = open_at("Sew", [line([(0, 20_000), (30_000, 20_000)]), line([(50_000, 0), (80_000, 0)])])
  expect tab.has_text(css(".trade"), "can't save any cuts here. The drawing has 2 parts")
  tab.type("Sewing order", "Left to right")
  expect path_of(tab, ".cloth .jumps") == "M40000 40000L60000 20000"
  tab.type("Sewing order", "Top to bottom")
  expect path_of(tab, ".cloth .jumps") == "M90000 20000L40000 40000"
}

test "a stitch length that makes no sense is refused, and the old one stands" {
  tab = open_at("Sew", tee())
  expect tab.is_visible("That's at least 3 to the inch.")
  for mistake in ["0", "5", "fine", ""] {
    enter(tab, "Longest stitch", mistake)
    expect warnings(tab) == [
      "“{mistake}” wasn't used for Longest stitch, which is still 0.3 in. Enter 0.02 in to 1 in.",
    ]
    expect tab.value("Longest stitch") == "0.3" and figures(tab).stitches == "42"
  }

  enter(tab, "Longest stitch", "3/4")
  expect figures(tab).stitches == "18" and warnings(tab) == []
}

test "changing units changes no length, and is remembered" {
  tab = open_at("Sew", tee())
  tab.type(slider, "6")
  tab.click("Millimeters")
  tab.reload()
  go_to(tab, "Sew")
  expect figures(tab).in_words()
    == "0 cuts, 42 stitches, 305 mm sewn, 50.8 mm retraced, 203 mm × 50.8 mm"
  expect tab.value("Longest stitch") == "7.62" and tab.is_visible("Up to 50.8 mm")
}
