import test_tabs { css }
import ../helpers/lines { line }
import ../helpers/pages { figures, open_at, path_of }

with test_tabs

// A bar of 4 inches, which is sewn at 8. One stem stops short of it, one runs past, and it has a
// twin.
const untidy = [
  line([(10_000, 10_000), (50_000, 10_000)]),
  line([(20_000, 11_000), (20_000, 20_000)]),
  line([(40_000, 9500), (40_000, 20_000)]),
  line([(22_000, 9600), (38_000, 9600)]),
]

test "each repair is counted, and marked where it was made" {
  tab = open_at("Clean", untidy)
  expect tab.texts(css(".slider small"))
    == ["1 gap closed, and 1 overshoot trimmed.", "1 doubled line removed."]
  expect path_of(tab, ".repairs .gaps") == "M20000 10000h0"
  expect path_of(tab, ".repairs .added") == "M20000 11000L20000 10000"
  expect path_of(tab, ".repairs .removed") == "M22000 9600L38000 9600M40000 10000L40000 9500"
  expect path_of(tab, ".repairs .overshoots") == "M40000 10000h0"
  kept = path_of(tab, ".repairs .kept")
  expect kept.contains("20000 10000") and not kept.contains(" 9500") and not kept.contains(" 9600")
  expect figures(tab).in_words() == "0 cuts, 56 stitches, 16 in sewn, 4 in retraced, 8 in × 2 in"
}

test "tolerances are shown as lengths on the quilt, and a repair beyond them isn't made" {
  tab = open_at("Clean", untidy)
  expect tab.texts(css("output")) == ["Within 0.24 in", "Within 0.12 in"]
  tab.type("Close gaps", "950")
  expect tab.is_visible("0 gaps closed, and 1 overshoot trimmed.") and figures(tab).cuts == "1"
  tab.type("Close gaps", "50")
  tab.type("Remove doubled lines", "350")
  expect tab.is_visible("0 doubled lines removed.") and figures(tab).cuts == "2"
}

test "an empty sheet has no repairs" {
  expect open_at("Clean", []).is_visible("0 gaps closed, and 0 overshoots trimmed.")
}
