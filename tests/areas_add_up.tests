// The rule that areas add up.

import requisitions { Area, AreaUnit, Checked }
import requisitions/rules { area_range, areas_add_up, each_item }
import ./helpers { details, faults }

data Exact { whole: Area?, parts: List<Area?>? = none, options: List<List<Area?>> = [] }

Exact is Checked {
  may read
  parts as [areas_add_up("Resurvey.", whole: "whole")]
  options as [each_item(areas_add_up("Resurvey.", whole: "whole"))]
}

test "parts in mixed units that make up the whole pass, in any notice" {
  plan = Exact { whole: "2 ha", parts: ["1 ha", "1 acre", "5,953.1435776 m²"] }
  expect details(plan, each(AreaUnit.all)).is_empty()
}

test "a rounded total or difference is exact in square metres, and a whole as it was written" {
  expect details(Exact { whole: "3 acres", parts: ["1 ha", "1 acre"] }, :acres) == [
    "parts: Total: 3.4711 acres (rounded; exactly 14,046.8564224 m²). Whole: 3 acres."
      + " Over by: 0.4711 acres (rounded; exactly 1,906.2871552 m²).",
  ]

  expect details(Exact { whole: "1 ha", parts: ["1 acre", "1 acre"] }, :acres) == [
    "parts: Total: 2 acres. Whole: 2.4711 acres (rounded; exactly 1 ha)."
      + " Short by: 0.4711 acres (rounded; exactly 1,906.2871552 m²).",
  ]
}

test "a total and a difference are each rounded by themselves" {
  expect details(Exact { whole: "2 acres", parts: ["0.5 acres"] }, :acres, places: 0) == [
    "parts: Total: 1 acre (rounded; exactly 2,023.4282112 m²). Whole: 2 acres."
      + " Short by: 2 acres (rounded; exactly 6,070.2846336 m²).",
  ]
}

test "a total may be larger and finer than any one area" {
  huge: Area = "999,999,999,999,999 ha"
  plan = Exact { whole: "0.000000000001 acres", parts: [huge, huge, huge, huge] }
  expect details(plan, :square_metres) == [
    "parts: Total: 39,999,999,999,999,960,000 m². Whole: 0.0000000040468564224 m²."
      + " Over by: 39,999,999,999,999,959,999.9999999959531435776 m².",
  ]
}

test "a difference that's finer than any one area breaks the rule" {
  expect details(
    Exact { whole: "0.000000004047 m²", parts: ["0.000000000001 acres"] },
    :square_metres,
  )[0].ends_with(" Short by: 0.0000000000001435776 m².")
}

test "no total is judged if the list is empty, or if it or the whole is left out" {
  expect details(Exact { whole: "1 ha", parts: [] }).is_empty()
  expect details(Exact { whole: "1 ha", parts: none }).is_empty()
  expect details(Exact { whole: none, parts: ["2 ha"] }).is_empty()
}

test "parts that are already over the whole break the rule, though another is left out" {
  parts: List<Area?> = ["1.5 ha", "1.5 ha", none]
  expect details(Exact { whole: "2 ha", parts })
    == ["parts: Total: 3 ha. Whole: 2 ha. Over by: 1 ha. Parts that are left out aren't counted."]
  expect details(Exact { whole: none, parts }).is_empty()
  expect faults(Exact { whole: "1 ha", parts: ["2 ha", none] }) == ["parts: Resurvey."]
}

test "in a list of lists with parts left out, only one that's already over breaks the rule" {
  plan = Exact { whole: "1 ha", options: [["1 acre", none], [none, "3 acres"], [none]] }
  expect details(plan, :acres) == [
    "options[2]: Total: 3 acres. Whole: 2.4711 acres (rounded; exactly 1 ha)."
      + " Over by: 0.5289 acres (rounded; exactly 2,140.5692672 m²)."
      + " Parts that are left out aren't counted.",
  ]
}

data Lot { area: Area?, frontage: Area = "9 ha" }
data Plan { lots: List<Lot?>, whole: Area = "3 ha" }

Lot is Checked {
  may read
  area as [area_range("Too large.", at_most: "2 ha")]
}

Plan is Checked {
  may read
  lots as [areas_add_up("Resurvey.", whole: "whole", field: "area", tolerance: "1 m²")]
}

fn plan_of(areas: [Area?], whole: Area = "3 ha") -> Plan {
  Plan { lots: areas.map(area => some(Lot { area })), whole }
}

test "a declared tolerance is in the particulars" {
  expect details(plan_of(["1.5 ha", "14,000 m²"]))
    == ["lots: Total: 2.9 ha. Whole: 3 ha. Short by: 0.1 ha. Tolerance: 0.0001 ha."]
  expect details(plan_of(["1.5 ha", "14,000 m²"]), :acres)[0]
    .ends_with(" Tolerance: 0.0002 acres (rounded; exactly 1 m²).")
}

test "a total may be out by the tolerance, and no more" {
  expect faults(plan_of(["1.5 ha", "14,999 m²"])).is_empty()
  expect faults(plan_of(["1.5 ha", "15,001 m²"])).is_empty()
  expect faults(plan_of(["1.5 ha", "14,998.999999999999 m²"])) == ["lots: Resurvey."]
  expect faults(plan_of(["1.5 ha", "15,001.000000000001 m²"])) == ["lots: Resurvey."]
}

test "no shortfall is judged if a lot or its area is left out" {
  expect faults(plan_of(["1.5 ha", none])).is_empty()
  expect faults(Plan { lots: [none, Lot { area: "1 ha" }] }).is_empty()
}

test "with a lot left out, only an excess beyond the tolerance breaks the rule" {
  expect details(plan_of([none, "1.5 ha", "0.5001 ha"], whole: "2 ha")).is_empty()
  expect details(plan_of([none, "1 ha"], whole: "2 ha")).is_empty()
  expect details(plan_of([none, "1.5 ha", "0.5002 ha"], whole: "2 ha"), :hectares, places: 2) == [
    "lots: Total: 2.00 ha (rounded; exactly 20,002 m²). Whole: 2.00 ha."
      + " Over by: 0.00 ha (rounded; exactly 2 m²). Tolerance: 0.00 ha (rounded; exactly 1 m²)."
      + " Parts that are left out aren't counted.",
  ]
}

// A lot may be left out, or only its area. Small numbers make a total fall on a limit often.
type Few = Int where 0 <= it <= 4
type Draft = no_lot | no_area | given(square_metres: Few)

fn square_metres(count: Int) -> Area { Area.read("{count} m²") else panic("it's an area") }

test "a list passes exactly when some areas for the lots that lack one would make it add up" (
  drafts: List<Draft>,
) {
  lots: List<Lot?> = drafts.map(draft => match draft {
    :no_lot => none
    :no_area => some(Lot { area: none })
    :given(count) => some(Lot { area: square_metres(count) })
  })

  given = drafts.sum(draft => if draft is :given(count) { count } else { 0 })
  has_gap = drafts.any(draft => draft is not :given(_))
  for whole in max(given - 3, 0)..=given + 3 {
    most_added = if has_gap { whole } else { 0 }
    can_add_up = List
      .filled_by(most_added + 1, added => given + added)
      .any(total => whole - 1 <= total <= whole + 1)
    expect faults(Plan { lots, whole: square_metres(whole) }).is_empty()
      == (can_add_up or lots.is_empty())
  }
}

test "a lot that breaks another rule still counts" {
  expect faults(plan_of(["0.5 ha", "2.5 ha"])) == ["lots[2].area: Too large."]
  expect faults(plan_of(["1.5 ha", "3 ha"])) == ["lots: Resurvey.", "lots[2].area: Too large."]
}

data Scheme { whole: Area, options: List<List<Area>>, stages: List<Scheme> = [] }

Scheme is Checked {
  may read
  options as [each_item(areas_add_up("Resurvey.", whole: "whole", tolerance: "0 acres"))]
}

test "each list in a list of lists is compared with the whole in its own record" {
  stage = Scheme { whole: "1 ha", options: [["1 ha"], ["2 ha"]] }
  scheme = Scheme { whole: "2 ha", options: [["1 ha", "1 ha"], [], ["1 ha"]], stages: [stage] }
  expect details(scheme) == [
    "options[3]: Total: 1 ha. Whole: 2 ha. Short by: 1 ha. Tolerance: 0 ha.",
    "stages[1].options[2]: Total: 2 ha. Whole: 1 ha. Over by: 1 ha. Tolerance: 0 ha.",
  ]
}
