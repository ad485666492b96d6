fn corners(data: Str) -> List<List<(F64, F64)>> {
  read_path(data).map(outline => outline.map(point => (point.x, point.y)))
}

fn passes_through(data: Str, x: F64, y: F64) -> Bool {
  read_path(data)[0].any(point => (point - vec2(x, y)).length() < 0.3)
}

test "numbers are read however tightly they're packed" {
  expect numbers_in("1.5.5-2,+3e1 .25E-1px 7") == [1.5, 0.5, -2.0, 30.0, 0.025]
}

test "lines can be absolute or relative, and a closed shape goes on from where it began" {
  expect corners("m1 1 2 0v3H0z l0-1M9 9")
    == [[(1.0, 1.0), (3.0, 1.0), (3.0, 4.0), (0.0, 4.0), (1.0, 1.0)], [(1.0, 1.0), (1.0, 0.0)]]
}

test "a smooth curve mirrors the one before, if that's of its own kind" {
  expect passes_through("M0 0C0 8 10 8 10 0s10-8 10 0", 5.0, 6.0)
  expect passes_through("M0 0C0 8 10 8 10 0s10-8 10 0", 15.0, -6.0)
  expect passes_through("M0 0Q5 8 10 0t10 0", 15.0, -4.0)
  expect passes_through("M0 0C0 8 10 8 10 0T20 0", 12.5, 0.0)
}

test "an arc goes the way that its flags say" {
  expect passes_through("M0 0A5 5 0 0 1 8 0", 4.0, -2.0)
  expect passes_through("M0 0A5 5 0 1 1 8 0", 4.0, -8.0)
  expect passes_through("M0 0A5 5 0 0 0 8 0", 4.0, 2.0)
  expect passes_through("M0 0a5 5 0 108 0", 4.0, 8.0)
  expect passes_through("M0 0A1 1 0 0 1 8 0", 4.0, -4.0)
  expect passes_through("M0 0A8 4 90 0 1 8 0", 4.0, -8.0)
}

test "what comes before a mistake is kept" {
  expect corners("M0 0L1 1L2 oops L3 3") == [[(0.0, 0.0), (1.0, 1.0)]]
  expect corners("L1 1 2 2").is_empty() and corners("M0 0z 1 1").size == 1
}

test "no text makes it panic" (text: Text) { _ = read_path("M0 0{text}") }
