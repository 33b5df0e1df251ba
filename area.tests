import ./tests/helpers { printed_size }

fn reprinted(text: Str) -> Text {
  if Area.read(text) is some(area) { "{area}" } else { "refused" }
}

test reprinted {
  "2.5 ha"                                => "2.5 ha"
  " 2.50HA "                              => "2.5 ha"
  ".5 hectares"                           => "0.5 ha"
  "1.0 acres"                             => "1 acre"
  "100 ac"                                => "100 acres"
  "0 m2"                                  => "0 m²"
  "4,046.8564224 square metres"           => "4,046.8564224 m²"
  "999999999999999.999999999999 ha"       => "999,999,999,999,999.999999999999 ha"
  "0.000000000001000000000000000000 acre" => "0.000000000001 acres"
}

test "any kind of space will do around a number and between a unit's words" {
  space = each("\u{a0}", "\u{202f}", "\u{2009}", "\u{3000}", "\t", "  ")
  expect reprinted("2.5{space}ha") == "2.5 ha"
  expect reprinted("{space}500 square{space}metres{space}") == "500 m²"
  expect reprinted("1{space}000 m²") == "refused"
}

test "what isn't plainly an area is refused" {
  text = each("", "ha", ". ha", "5", "5. ha", "-1 ha", "1e3 ha", "1.2.3 ha", "5 roods", "1 000 m²")
  expect Area.read(text) is none
}

test "a comma that may be a decimal one is refused" {
  expect Area.read(each("1,5 ha", "0,500 ha", "1.000,5 ha", "1,0000 ha", ",5 ha")) is none
}

test "digits that don't fit are refused, and not rounded" {
  expect Area.read("0.0000000000001 ha") is none
  expect Area.read("1000000000000000 m²") is none
  expect Area.read("99999999999999999999999999 m²") is none
}

test "an area reads back as it was printed" (area: Area) { expect Area.read("{area}") == area }

fn is_same_size(a: Area, b: Area) -> Bool { not a.is_smaller_than(b) and not b.is_smaller_than(a) }

test "areas in different units are compared exactly" {
  acre: Area = "1 acre"
  expect is_same_size(acre, "4046.8564224 m²") and is_same_size(acre, "0.40468564224 ha")
  expect acre.is_smaller_than("4046.856422400001 m²")
  expect not acre.is_smaller_than("4046.856422399999 m²")
  expect is_same_size("640 acres", "2,589,988.110336 m²")
}

fn converted(area: Area, unit: Unit) -> Text { area.text_in(unit) }

test converted {
  "1 acre", :square_metres          => "4,046.8564224 m²"
  "1 acre", :hectares               => "0.40468564224 ha"
  "2.5 ha", :square_metres          => "25,000 m²"
  "0.000000000001 acres", :hectares => "0.00000000000040468564224 ha"
  "4046.8564224 m²", :acres         => "1 acre"
  "1011.7141056 m²", :acres         => "0.25 acres"
  "0.000158080329 m²", :acres       => "0.0000000390625 acres"
  "0 ha", :acres                    => "0 acres"
  "1 ha", :acres                    => "2.4711 acres (rounded; exactly 1 ha)"
  "500 m²", :acres                  => "0.1236 acres (rounded; exactly 500 m²)"
  "0.1 m²", :acres                  => "0.0000 acres (rounded; exactly 0.1 m²)"
  "4046.856422399999 m²", :acres    => "1.0000 acres (rounded; exactly 4,046.856422399999 m²)"
}

test "the largest area converts without overflow" {
  largest: Area = "999999999999999.999999999999 ha"
  expect largest.text_in(:square_metres) == "9,999,999,999,999,999,999.99999999 m²"
  expect largest.text_in(:acres) == "2,471,053,814,671,653.4225 acres (rounded; exactly {largest})"
}

test "a printed area is exact, or is close and has the exact one beside it" (
  area: Area,
  unit: Unit,
) {
  size = printed_size("{area}")
  text = area.text_in(unit)
  (figure, exact) = text.cut_text(" (rounded; exactly ")
  expect figure.ends_with(unit.singular) or figure.ends_with(unit.plural)
  if exact is some(words) {
    margin = printed_size("0.00005 acres")
    expect printed_size(try words.strip_suffix(")")) == size
    expect printed_size(figure) != size
    expect printed_size(figure).compare(size.add(margin)) <= 0
    expect printed_size(figure).add(margin).compare(size) > 0
  } else {
    expect printed_size(figure) == size
  }
}

type Digit = Int where 0 <= it <= 9

fn written(digits: [Digit], most: Size) -> Text {
  digits.first_items(most).map(digit => "{digit}").join("")
}

test "an area is read as exactly what was written, or is refused for having too many digits" (
  before_point: List<Digit>,
  after_point: List<Digit>,
  unit: Unit,
) {
  whole = "0" + written(before_point, 22)
  fraction = written(after_point, 22) + "0"
  text = "{whole}.{fraction} {unit.plural}"
  fits = whole.trim_start_chars("0").size <= 15 and fraction.trim_end_chars("0").size <= 12

  area = Area.read(text)
  expect (area is not none) == fits
  if area is some(read) { expect printed_size("{read}") == printed_size(text) }
}
