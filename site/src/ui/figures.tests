import test_tabs { css }
import ../helpers/pages { enter, figures, go_to, open_path_at }

with test_tabs

test "a mesh is too dense, as one motif and as a row" {
  set_time_limit(120s)
  tab = open_path_at("Size", List.filled_by(80, i => "M0 {i}H79M{i} 0V79").join(""))
  for arrangement in ["One motif", "Edge to edge"] {
    go_to(tab, "Size")
    tab.click(arrangement)
    go_to(tab, "Export")
    expect tab.texts(css(".figures"))
      == ["These lines are too dense to quilt. Erase some, or start from a simpler drawing."]
    expect tab.is_disabled("Download CSV")
  }
}

test "a motif that takes too many stitches says so, until the stitch is longer" {
  tab = open_path_at("Size", List.filled_by(11, i => "M0 {i * 3}H60").join(""))
  for field in ["Width", "Depth", "Design's longer side"] { enter(tab, field, "200") }
  go_to(tab, "Sew")
  enter(tab, "Longest stitch", "0.02")
  expect tab.texts(css(".figures"))
    == ["That would take too many stitches. Choose a smaller size or a longer stitch."]
  enter(tab, "Longest stitch", "1")
  expect figures(tab).in_words()
    == "10 cuts, 2,211 stitches, 2200 in sewn, 0 in retraced, 200 in × 100 in"
}
