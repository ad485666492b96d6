// Lengths as the quilter reads and types them.
import json { Json }
import ./geometry/point { inch }

pub table Units | label: Str    | symbol: Str | to_an_inch: F64 {
  inches        | "Inches"      | "in"        | 1.0
  millimeters   | "Millimeters" | "mm"        | 25.4
}

pub Units is Json

pub fn Units.amount(self, length: Int) -> F64 { F64(length) / F64(inch) * @to_an_inch }

// It's rounded down, so that a limit is never looser than the one that was asked for.
pub fn Units.length(self, amount: F64) -> Int {
  (amount / @to_an_inch * F64(inch) + 0.000001).floor().to_int_clamped()
}

// As it's shown in a field.
pub fn Units.number(self, length: Int) -> Text {
  trimmed(@amount(length), if self is :inches { 4 } else { 2 })
}

// As it's shown in a sentence, to about three figures.
pub fn Units.show(self, length: Int) -> Text {
  amount = @amount(length)
  if self is :millimeters and amount >= 10_000.0 { return "{trimmed(amount / 1000.0, 1)} m" }
  places = if amount < 1.0 { 3 } else if amount < 10.0 { 2 } else if amount < 100.0 { 1 } else { 0 }
  "{trimmed(amount, places)} {@symbol}"
}

fn trimmed(amount: F64, places: Int) -> Text { amount.round_to(places).without_exponent() }

// A keyboard may curl the mark either way.
const inch_marks: List<Text> = [`"`, "”", "“", "\u{2033}"]

// Reads "12.5", "12,5", "1/8" or "12 1/2", with or without these units' symbol after it. Inches may
// have an inch mark in its place, and may be written "12-1/2".
pub fn Units.read(self, text: Str) -> Int? {
  endings = [Text(@symbol)] + if self is :inches { inch_marks } else { [] }
  bare = endings.filter_map(ending => text.trim().strip_suffix(ending)).first() else text
  match bare.replace(",", ".").words().list() {
    [amount]
      if self is :inches
        and amount.cut('-') is (whole, some(fraction))
        and whole.parse_digits(10) is not none => @length(try read_mixed(whole, fraction))
    [amount] => @length(try read_amount(amount))
    [whole, fraction] => @length(try read_mixed(whole, fraction))
    else => none
  }
}

fn read_mixed(whole: Str, fraction: Str) -> F64? {
  if not fraction.has('/') { return none }
  F64(try whole.parse_digits(10)) + try read_amount(fraction)
}

fn read_amount(text: Str) -> F64? {
  (above, below) = text.cut('/')
  amount = (try above.to_float()) / try (below else "1").to_float()
  if amount.is_finite() and amount >= 0.0 { amount } else { none }
}

test "lengths are read as a quilter writes them" {
  expect ["12.5", " 12,5 in", "12 1/2", "25/2"].all(text => Units.inches.read(text) == 125_000)
  expect ["", "two", "1/0", "-3", "1 2", "5 mm"].all(text => Units.inches.read(text) is none)
  expect Units.millimeters.read("25.4") == 10_000 and Units.millimeters.read("2.5") == 984
}

test "inches are read with any mark, and with a space or a hyphen before a fraction" (
  whole: u8,
  sixteenths: u8,
) {
  for mark in ["", " in", `"`, "”", " “", "\u{2033}"] {
    expect Units.inches.read("{whole}{mark}") == Int(whole) * inch
    expect Units.millimeters.read("{whole}{mark}") is none or mark == ""
    for between in [" ", "-"] {
      expect Units.inches.read("{whole}{between}{sixteenths}/16{mark}")
        == Int(whole) * inch + Int(sixteenths) * 625
    }
  }
}

test "what only looks like that is refused" {
  for text in [`"`, `10""`, `1"1/2`, "10'", "10-12", "-1/2", "1--1/2", "1.5-1/2", "1-1-1/2"] {
    expect Units.inches.read(text) is none
  }
}

test "lengths are shown without false precision" {
  expect [833, 15_000, 123_456, 4_567_890].map(it => Units.inches.show(it))
    == ["0.083 in", "1.5 in", "12.3 in", "457 in"]
  expect [984, 200_000, 4_567_890].map(it => Units.millimeters.show(it))
    == ["2.5 mm", "508 mm", "11.6 m"]
}
