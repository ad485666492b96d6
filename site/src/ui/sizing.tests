import test_tabs { css }
import ../helpers/pages { enter, figures, open_at, path_of, tee, warnings }

with test_tabs

test "the design takes the size that's typed or slid to, in either units" {
  tab = open_at("Size", tee())
  enter(tab, "Design's longer side", "6 1/2")
  expect figures(tab).size == "6.5 in × 1.63 in"
  expect path_of(tab, ".cloth .stitches").starts_with("M17500 21875L")
  tab.type("Design size", "16")
  expect figures(tab).size == "4 in × 1 in" and tab.value("Design's longer side") == "4"
  tab.type("Design size", "40")
  tab.click("Millimeters")
  expect tab.value("Design size") == "50"
  tab.type("Design size", "40")
  expect figures(tab).size == "200 mm × 50 mm" and tab.value("Design size") == "40"
}

test "a design that doesn't fit is shrunk with a warning, and grows back when there's room" {
  tab = open_at("Size", tee())
  expect tab.count(css(".alert")) == 0
  enter(tab, "Depth", "1")
  expect tab.texts(css(".alert")) == ["That doesn't fit, so it will be sewn at 4 in."]
  expect figures(tab).size == "4 in × 1 in" and tab.is_visible("Working area: 10 in × 1 in")
  enter(tab, "Width", "3")
  expect figures(tab).size == "3 in × 0.75 in"
  expect [tab.attribute(css(".reach"), "width"), tab.attribute(css(".reach"), "height")]
    == ["30000", "10000"]
  enter(tab, "Width", "8")
  enter(tab, "Depth", "2")
  expect figures(tab).size == "8 in × 2 in" and tab.count(css(".alert")) == 0
}

test "an area that no machine has is refused" {
  tab = open_at("Size", tee())
  enter(tab, "Width", "201")
  expect warnings(tab)
    == ["“201” wasn't used for Width, which is still 10 in. Enter 1 in to 200 in."]
  expect tab.value("Width") == "10"
}

test "a refusal stays when the units or the length are changed, and gives the length in use" {
  tab = open_at("Size", tee())
  enter(tab, "Design's longer side", "400")
  warning = "“400” wasn't used for Design's longer side, which is still"
  expect warnings(tab) == ["{warning} 8 in. Enter 1 in to 200 in."]
  tab.type("Design size", "17")
  expect warnings(tab) == ["{warning} 4.25 in. Enter 1 in to 200 in."]
  tab.click("Millimeters")
  expect warnings(tab) == ["{warning} 107.95 mm. Enter 25.4 mm to 5080 mm."]
}
