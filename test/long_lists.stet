// Examines lists of 100,000 lots, titles and shares, to catch work that grows faster than they do.

import requisitions { Area, Checked, examine }
import requisitions/rules

const lot_count = 100_000

data Lot { title: Text, area: Area?, share: Text? }
data Plan { whole: Area, lots: List<Lot> }

Plan is Checked {
  lots as [
    rules.areas_add_up("Resurvey.", whole: "whole", field: "area"),
    rules.shares_add_up("Restate the shares.", field: "share"),
    rules.no_repeats("List each title once.", field: "title"),
  ]
}

fn particulars(whole: Area, lot_at: fn(Int) -> Lot, places: Int? = none) -> List<Text> {
  plan = Plan { whole, lots: List.filled_by(lot_count, lot_at) }
  notice = examine(plan, :hectares, _ => true, places)
  notice.requisitions.map(requisition => requisition.particulars else "")
}

fn sentences(count: Size, separator: Str, sentence: fn(Int) -> Text) -> Text {
  List.filled_by(count, at => sentence(at + 1)).join(separator)
}

fn require_same(found: List<Text>, expected: List<Text>) {
  if found != expected {
    panic("the notice has {found.map(text => text.first_bytes(200))}")
  }
}

fn main() {
  sound = particulars("40,468.564224 ha", at => {
    Lot { title: "T{at}", area: "1 acre", share: "1/100000" }
  })

  require_same(sound, [])

  all_alike = particulars("1 ha", _ => Lot { title: "T", area: "1 acre", share: "1/999999999" })
  require_same(all_alike, [
    "Total: 40,468.564224 ha. Whole: 1 ha. Over by: 40,467.564224 ha.",
    "Total: 100000/999999999. Short by: 999899999/999999999.",
    "Repeated: \"T\" at {sentences(lot_count, ", ", n => "lots[{n}].title")}.",
  ])

  first_left_out = particulars("1 ha", at => match at {
    0 => Lot { title: "T\u{101}", area: none, share: none }
    else => Lot { title: " T\u{200b}a\u{304} ", area: "1 m²", share: "1/3" }
  })

  require_same(first_left_out, [
    "Total: 9.9999 ha. Whole: 1 ha. Over by: 8.9999 ha. Parts that are left out aren't counted.",
    "Total: 33333. Over by: 33332. Parts that are left out aren't counted.",
    "Repeated: \"T\u{101}\" at {sentences(lot_count, ", ", n => "lots[{n}].title")}.",
  ])

  largest: Area = "999,999,999,999,999.999999999999 ha"
  to_places =
    particulars(largest, at => Lot { title: "T{at}", area: largest, share: "1/100000" }, places: 7)
  require_same(to_places, [
    "Total: 99,999,999,999,999,999,999.9999999 ha."
      + " Whole: 1,000,000,000,000,000.0000000 ha (rounded; exactly {largest})."
      + " Over by: 99,998,999,999,999,999,999.9999999 ha"
      + " (rounded; exactly 999,989,999,999,999,999,999,999.99900001 m²).",
  ])

  in_pairs = particulars("10 ha", at => Lot { title: "T{at / 2 + 1}", area: "1 m²", share: "half" })
  require_same(in_pairs, [
    sentences(lot_count, " ", n => "Unreadable: \"half\" at lots[{n}].share."),
    sentences(lot_count / 2, " ", n => {
      "Repeated: \"T{n}\" at lots[{2 * n - 1}].title, lots[{2 * n}].title."
    }),
  ])
}
