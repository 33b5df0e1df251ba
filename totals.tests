import ./area { Unit }
import ./figures { Places }
import ./tests/helpers { expect_shown, printed_size }

fn total_of(areas: [Area]) -> Total {
  var total = Total.zero()
  for area in areas { total = total.plus(area) }
  total
}

fn added(first: Area, second: Area, unit: Unit) -> Text {
  total_of([first, second]).text_in(Style { unit })
}

test added {
  "0 ha", "0 acres", :acres                           => "0 acres"
  "0.5 acres", "2023.4282112 m²", :acres              => "1 acre"
  "1 ha", "1 acre", :hectares                         => "1.40468564224 ha"
  "1 ha", "0.000000000001 acres", :hectares           => "1.00000000000040468564224 ha"
  "1 ha", "1 acre", :acres                            => "3.4711 acres (rounded; exactly 14,046.8564224 m²)"
  "1 ha", "1 ha", :acres                              => "4.9421 acres (rounded; exactly 20,000 m²)"
  "0.000000000001 m²", "0.000000000001 acres", :acres =>
    "0.0000 acres (rounded; exactly 0.0000000040478564224 m²)"
}

test "a total is rounded to the nearer figure, however near the middle it is" {
  expect added("0.20234282112 m²", "0.000000000001 m²", :acres).starts_with("0.0001 acres (")
  expect added("0.202342821118 m²", "0.000000000001 m²", :acres).starts_with("0.0000 acres (")
}

test "a total can be past 128 bits" {
  largest: Area = "999999999999999.999999999999 ha"
  expect total_of(List.filled(1_000, largest)).text_in(Style { unit: :square_metres })
    == "9,999,999,999,999,999,999,999.99999 m²"
  expect total_of(List.filled(1_000, largest)).text_in(Style { unit: :square_metres, places: 12 })
    == "9,999,999,999,999,999,999,999.999990000000 m²"
}

test "a total of one area has the figure that the area has" (
  area: Area,
  unit: Unit,
  places: Places,
) {
  setting: Places? = each(none, some(places))
  expect Total.of(area).text_in(Style { unit, places: setting }).cut_text("; exactly").0
    == area.text_in(unit, setting).cut_text("; exactly").0
}

fn to_places(first: Area, second: Area, unit: Unit, places: Places) -> Text {
  total_of([first, second]).text_in(Style { unit, places })
}

test to_places {
  "1.5 ha", "14,000 m²", :hectares, 4            => "2.9000 ha"
  "0 ha", "0 acres", :square_metres, 3           => "0.000 m²"
  "0.5 acres", "2023.4282112 m²", :acres, 0      => "1 acre"
  "0.5 acres", "2023.4282112 m²", :acres, 2      => "1.00 acres"
  "1 ha", "1 acre", :hectares, 4                 => "1.4047 ha (rounded; exactly 14,046.8564224 m²)"
  "2 m²", "0.5 m²", :square_metres, 0            => "3 m² (rounded; exactly 2.5 m²)"
  "2 m²", "0.499999999999 m²", :square_metres, 0 => "2 m² (rounded; exactly 2.499999999999 m²)"
  "999 m²", "0.95 m²", :square_metres, 1         => "1,000.0 m² (rounded; exactly 999.95 m²)"
}

test "a total has just the places that were set, and the exact one beside it if it's rounded" (
  parts: List<Area>,
  unit: Unit,
  places: Places,
) {
  var sum = Nat.zero()
  for part in parts { sum = sum.add(printed_size("{part}")) }
  text = total_of(parts).text_in(Style { unit, places })
  expect_shown(text, sum, unit, places)
  expect not text.contains("(") or text.ends_with(" m²)")
}

test "a printed difference is exact, or is close and has the exact one beside it" (
  parts: List<Area>,
  whole: Area,
  unit: Unit,
) {
  var sum = Nat.zero()
  for part in parts { sum = sum.add(printed_size("{part}")) }
  size = sum.to_integer().sub(printed_size("{whole}").to_integer()).magnitude
  expect total_of(parts).exceeds(whole) == (sum.compare(printed_size("{whole}")) > 0)

  text = total_of(parts).distance_from(whole).text_in(Style { unit })
  expect_shown(text, size, unit)
  expect not text.contains("(") or text.ends_with(" m²)")
}
