import ./tests/helpers { expect_shown, printed_size }

fn reprinted(text: Str) -> Text {
  if Area.read(text) is some(area) { "{area}" } else { "refused" }
}

test reprinted {
  "2.5 ha"                                => "2.5 ha"
  " 2.50HA "                              => "2.5 ha"
  ".5 hectares"                           => "0.5 ha"
  "1.0 acres"                             => "1 acre"
  "100 ac"                                => "100 acres"
  "0 m2"                                  => "0 m²"
  "4,046.8564224 square metres"           => "4,046.8564224 m²"
  "999999999999999.999999999999 ha"       => "999,999,999,999,999.999999999999 ha"
  "0.000000000001000000000000000000 acre" => "0.000000000001 acres"
}

test "any kind of space will do around a number and between a unit's words" {
  space = each("\u{a0}", "\u{202f}", "\u{2009}", "\u{3000}", "\t", "  ")
  expect reprinted("2.5{space}ha") == "2.5 ha"
  expect reprinted("{space}500 square{space}metres{space}") == "500 m²"
  expect reprinted("1{space}000 m²") == "refused"
}

test "what isn't plainly an area is refused" {
  text = each("", "ha", ". ha", "5", "5. ha", "-1 ha", "1e3 ha", "1.2.3 ha", "5 roods", "1 000 m²")
  expect Area.read(text) is none
}

test "a comma that may be a decimal one is refused" {
  expect Area.read(each("1,5 ha", "0,500 ha", "1.000,5 ha", "1,0000 ha", ",5 ha")) is none
}

test "digits that don't fit are refused, and not rounded" {
  expect Area.read("0.0000000000001 ha") is none
  expect Area.read("1000000000000000 m²") is none
  expect Area.read("99999999999999999999999999 m²") is none
}

test "an area reads back as it was printed" (area: Area) { expect Area.read("{area}") == area }

fn is_same_size(a: Area, b: Area) -> Bool { not a.is_smaller_than(b) and not b.is_smaller_than(a) }

test "areas in different units are compared exactly" {
  acre: Area = "1 acre"
  expect is_same_size(acre, "4046.8564224 m²") and is_same_size(acre, "0.40468564224 ha")
  expect acre.is_smaller_than("4046.856422400001 m²")
  expect not acre.is_smaller_than("4046.856422399999 m²")
  expect is_same_size("640 acres", "2,589,988.110336 m²")
}

fn converted(area: Area, unit: Unit) -> Text { area.text_in(unit) }

test converted {
  "1 acre", :square_metres          => "4,046.8564224 m²"
  "1 acre", :hectares               => "0.40468564224 ha"
  "2.5 ha", :square_metres          => "25,000 m²"
  "0.000000000001 acres", :hectares => "0.00000000000040468564224 ha"
  "4046.8564224 m²", :acres         => "1 acre"
  "1011.7141056 m²", :acres         => "0.25 acres"
  "0.000158080329 m²", :acres       => "0.0000000390625 acres"
  "0 ha", :acres                    => "0 acres"
  "1 ha", :acres                    => "2.4711 acres (rounded; exactly 1 ha)"
  "500 m²", :acres                  => "0.1236 acres (rounded; exactly 500 m²)"
  "0.1 m²", :acres                  => "0.0000 acres (rounded; exactly 0.1 m²)"
  "4046.856422399999 m²", :acres    => "1.0000 acres (rounded; exactly 4,046.856422399999 m²)"
}

test "the largest area converts without overflow" {
  largest: Area = "999999999999999.999999999999 ha"
  expect largest.text_in(:square_metres) == "9,999,999,999,999,999,999.99999999 m²"
  expect largest.text_in(:acres) == "2,471,053,814,671,653.4225 acres (rounded; exactly {largest})"
}

test "a printed area is exact, or is close and has the exact one beside it" (
  area: Area,
  unit: Unit,
) {
  expect_shown(area.text_in(unit), printed_size("{area}"), unit)
}

fn to_places(area: Area, unit: Unit, places: Places) -> Text { area.text_in(unit, places) }

test to_places {
  "1 acre", :hectares, 12                 => "0.404685642240 ha"
  "0 ha", :square_metres, 3               => "0.000 m²"
  "0 ha", :acres, 0                       => "0 acres"
  "123.45678 ha", :square_metres, 2       => "1,234,567.80 m²"
  "100 ha", :square_metres, 0             => "1,000,000 m²"
  "0.000000000001 ha", :hectares, 12      => "0.000000000001 ha"
  "1 acre", :hectares, 4                  => "0.4047 ha (rounded; exactly 1 acre)"
  "2.88338520096 ha", :hectares, 4        => "2.8834 ha (rounded; exactly 2.88338520096 ha)"
  "1 ha", :acres, 12                      => "2.471053814672 acres (rounded; exactly 1 ha)"
  "999.995 m²", :square_metres, 2         => "1,000.00 m² (rounded; exactly 999.995 m²)"
  "0.1 m²", :hectares, 4                  => "0.0000 ha (rounded; exactly 0.1 m²)"
  "10,000.000000000001 m²", :hectares, 12 =>
    "1.000000000000 ha (rounded; exactly 10,000.000000000001 m²)"
}

fn figure(area: Area, unit: Unit, places: Places) -> Text {
  area.text_in(unit, places).cut_text(" (rounded; exactly ").0
}

test "a half goes up, and anything less goes down" {
  expect figure("0.5 m²", :square_metres, 0) == "1 m²"
  expect figure("2.5 m²", :square_metres, 0) == "3 m²"
  expect figure("2.499999999999 m²", :square_metres, 0) == "2 m²"
  expect figure("0.000000005 m²", :hectares, 12) == "0.000000000001 ha"
  expect figure("0.000000004999 m²", :hectares, 12) == "0.000000000000 ha"
  expect figure("2,023.4282112 m²", :acres, 0) == "1 acre"

  // To four places this is 0.5000 acres, so rounding twice would take it up.
  expect figure("2,023.428211199999 m²", :acres, 0) == "0 acres"
}

test "only a figure that's shown as a bare 1 takes the singular" {
  expect to_places("1 acre", :acres, 0) == "1 acre"
  expect to_places("1 acre", :acres, 1) == "1.0 acres"
  expect to_places("0.1 acres", :acres, 1) == "0.1 acres"
  expect to_places("1.2 acres", :acres, 0) == "1 acre (rounded; exactly 1.2 acres)"
}

test "the largest area converts to any number of places" {
  largest: Area = "999999999999999.999999999999 ha"
  expect to_places(largest, :square_metres, 12) == "9,999,999,999,999,999,999.999999990000 m²"
  expect figure(largest, :hectares, 0) == "1,000,000,000,000,000 ha"

  unit = each(Unit.all)
  places = each(0..13)
  expect_shown(largest.text_in(unit, places), printed_size("{largest}"), unit, places)
}

test "an area has just the places that were set, and the exact one beside it if it's rounded" (
  area: Area,
  unit: Unit,
  places: Places,
) {
  text = area.text_in(unit, places)
  expect_shown(text, printed_size("{area}"), unit, places)
  expect not text.contains("(") or text.ends_with(" (rounded; exactly {area})")
}

type Digit = Int where 0 <= it <= 9

fn written(digits: [Digit], most: Size) -> Text {
  digits.first_items(most).map(digit => "{digit}").join("")
}

test "an area is read as exactly what was written, or is refused for having too many digits" (
  before_point: List<Digit>,
  after_point: List<Digit>,
  unit: Unit,
) {
  whole = "0" + written(before_point, 22)
  fraction = written(after_point, 22) + "0"
  text = "{whole}.{fraction} {unit.plural}"
  fits = whole.trim_start_chars("0").size <= 15 and fraction.trim_end_chars("0").size <= 12

  area = Area.read(text)
  expect (area is not none) == fits
  if area is some(read) { expect printed_size("{read}") == printed_size(text) }
}
