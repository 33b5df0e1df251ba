fn reprinted(text: Str) -> Text {
  if Area.read(text) is some(area) { "{area}" } else { "refused" }
}

test reprinted {
  "2.5 ha"                                => "2.5 ha"
  " 2.50HA "                              => "2.5 ha"
  ".5 hectares"                           => "0.5 ha"
  "1.0 acres"                             => "1 acre"
  "100 ac"                                => "100 acres"
  "0 m2"                                  => "0 m²"
  "4,046.8564224 square metres"           => "4,046.8564224 m²"
  "999999999999999.999999999999 ha"       => "999,999,999,999,999.999999999999 ha"
  "0.000000000001000000000000000000 acre" => "0.000000000001 acres"
}

test "what isn't plainly an area is refused" {
  text = each("", "ha", ". ha", "5", "5. ha", "-1 ha", "1e3 ha", "1.2.3 ha", "5 roods", "1 000 m²")
  expect Area.read(text) is none
}

test "a comma that may be a decimal one is refused" {
  expect Area.read(each("1,5 ha", "0,500 ha", "1.000,5 ha", "1,0000 ha", ",5 ha")) is none
}

test "digits that don't fit are refused, and not rounded" {
  expect Area.read("0.0000000000001 ha") is none
  expect Area.read("1000000000000000 m²") is none
  expect Area.read("99999999999999999999999999 m²") is none
}

test "an area reads back as it was printed" (area: Area) { expect Area.read("{area}") == area }

fn is_same_size(a: Area, b: Area) -> Bool { not a.is_smaller_than(b) and not b.is_smaller_than(a) }

test "areas in different units are compared exactly" {
  acre: Area = "1 acre"
  expect is_same_size(acre, "4046.8564224 m²") and is_same_size(acre, "0.40468564224 ha")
  expect acre.is_smaller_than("4046.856422400001 m²")
  expect not acre.is_smaller_than("4046.856422399999 m²")
  expect is_same_size("640 acres", "2,589,988.110336 m²")
}
