// Notices that give areas to a set number of decimal places.

import requisitions { Area, AreaUnit, Checked, examine }
import time { Date }
import requisitions/rules { area_range, areas_add_up, count, date_range, length, shares_add_up }
import ./helpers { day, details }

data Parcels { large: Area? = none, small: Area? = none, farm: Area? = none }

Parcels is Checked {
  may read
  large as [area_range("Too small.", at_least: "1 ha")]
  small as [area_range("Too large.", at_most: "1 ha")]
  farm as [area_range("Not a farm.", at_least: "2 acres")]
}

test "a lodged area and its limit are filled out with zeros" {
  half = Parcels { large: "5,000 m²" }
  expect details(half, :hectares, 4) == ["large: Lodged: 0.5000 ha. Minimum: 1.0000 ha."]
  expect details(half, :hectares) == ["large: Lodged: 0.5 ha. Minimum: 1 ha."]
  expect details(Parcels { small: "123.45678 ha" }, :square_metres, 2)
    == ["small: Lodged: 1,234,567.80 m². Maximum: 10,000.00 m²."]
}

test "one acre is singular only with no places" {
  acre = Parcels { farm: "4,046.8564224 m²" }
  expect details(acre, :acres, 0) == ["farm: Lodged: 1 acre. Minimum: 2 acres."]
  expect details(acre, :acres, 2) == ["farm: Lodged: 1.00 acres. Minimum: 2.00 acres."]
}

test "a rounded area or limit has the exact one beside it, even in the notice's own unit" {
  expect details(Parcels { farm: "0.12345 ha" }, :hectares, 4) == [
    "farm: Lodged: 0.1235 ha (rounded; exactly 0.12345 ha)."
      + " Minimum: 0.8094 ha (rounded; exactly 2 acres).",
  ]
}

test "an area that rounds to its limit still breaks it, and the notice shows why" {
  expect details(Parcels { large: "9,999.9 m²", small: "10,000.1 m²" }, :hectares, 4) == [
    "large: Lodged: 1.0000 ha (rounded; exactly 9,999.9 m²). Minimum: 1.0000 ha.",
    "small: Lodged: 1.0000 ha (rounded; exactly 10,000.1 m²). Maximum: 1.0000 ha.",
  ]
}

data Plan { whole: Area, lots: List<Area> }

Plan is Checked {
  may read
  lots as [areas_add_up("Resurvey.", whole: "whole", tolerance: "1 m²")]
}

fn with_second_lot(area: Area) -> Plan { Plan { whole: "3 ha", lots: ["1.5 ha", area] } }

test "a total, a whole, a difference and a tolerance all have the places" {
  expect details(with_second_lot("14,000 m²"), :hectares, 4)
    == ["lots: Total: 2.9000 ha. Whole: 3.0000 ha. Short by: 0.1000 ha. Tolerance: 0.0001 ha."]
  expect details(with_second_lot("14,000 m²"), :square_metres, 1)
    == ["lots: Total: 29,000.0 m². Whole: 30,000.0 m². Short by: 1,000.0 m². Tolerance: 1.0 m²."]

  expect details(with_second_lot("14,999 m²"), :hectares, 4).is_empty()
}

test "a difference that rounds to nothing still breaks the rule, and the notice shows it" {
  expect details(with_second_lot("15,001.5 m²"), :hectares, 2) == [
    "lots: Total: 3.00 ha (rounded; exactly 30,001.5 m²). Whole: 3.00 ha."
      + " Over by: 0.00 ha (rounded; exactly 1.5 m²). Tolerance: 0.00 ha (rounded; exactly 1 m²).",
  ]
}

data Deed { shares: List<Text>, witnesses: List<Text>, purpose: Text, signed: Date }

Deed is Checked {
  may read
  shares as [shares_add_up("Restate the shares.")]
  witnesses as [count("Add a witness.", at_least: 2)]
  purpose as [length("Say more.", at_least: 5)]
  signed as [date_range("Sign again.", earliest: day("2027-01-01"))]
}

test "shares, counts, lengths and dates have no places" {
  deed = Deed {
    shares: ["1/2", "1/4", "1/6"],
    witnesses: ["Ann"],
    purpose: "Way",
    signed: day("2026-12-31"),
  }

  expect details(deed, :hectares, 4) == [
    "shares: Total: 11/12. Short by: 1/12.",
    "witnesses: Lodged: 1. Minimum: 2.",
    "purpose: Lodged: 3 characters. Minimum: 5 characters.",
    "signed: Lodged: 2026-12-31. Earliest: 2027-01-01.",
  ]
}

type Places = Int where 0 <= it <= 12

data Survey { parcels: Parcels, plan: Plan }

fn without_particulars(survey: Survey, unit: AreaUnit, places: Places?) -> List<Text> {
  notice = examine(survey, unit, _ => false, places)
  notice.requisitions.map(found => "{found.number}. {found.path}: {found.wording}")
}

test "the number of places changes only the particulars" (
  survey: Survey,
  unit: AreaUnit,
  places: Places,
) {
  expect without_particulars(survey, unit, places) == without_particulars(survey, unit, none)
}

test "an area by itself is shown as a notice shows it" (
  area: Area,
  unit: AreaUnit,
  places: Places,
) {
  // Every area but 1 ha breaks one of these rules.
  found = details(Parcels { small: area, large: area }, unit, places)
  expect found.all(line => line.contains(": Lodged: {area.text_in(unit, places)}. M"))
  expect not found.is_empty() or area.text_in(:hectares) == "1 ha"
}

fn shown_by(show: fn(Area, AreaUnit) -> Text) -> Text { show("1 acre", :hectares) }

test "a conversion can still be passed as a function of an area and a unit" {
  expect shown_by(Area.text_in) == "0.40468564224 ha"
}
