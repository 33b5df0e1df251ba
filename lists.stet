// Measures a list's parts, for `areas_add_up`, `shares_add_up` and `no_repeats`. Each function
// takes the items and any field that the rule names, and returns the finding. `measure` has already
// decided that the rule applies.

import ./area { Area }
import ./findings { Finding, Repeat, Unreadable }
import ./meaning {
  exceed_one, has_every_area, has_every_share, has_no_repeats, has_unreadable_share, is_repeat,
  key_in, make_one, part_in, share_in, shares_in, text_in, total_size,
}
import ./shares { Fraction, Share }
import ./totals { Total }
import ./values { Value, value_named }
import ./visibility { likeness_key }

// Adds up the areas that are given.
internal fn measure_areas(items: [Value], field: Str?, whole: Area, tolerance: Area?) -> Finding {
  claim result is :area_total(total, its_whole, its_tolerance, is_partial)
    and total.true_size() == total_size(items, field)
    and is_partial == not has_every_area(items, field)
    and identical((its_whole, its_tolerance), (whole, tolerance))

  var total = Total.zero(), is_partial = false
  for at, item in items {
    invariant total.true_size() == total_size(items[..at], field)

    if part_of(item, field) is :area(area) { total = total.plus(area) } else { is_partial = true }
  }

  :area_total(total, whole, tolerance, is_partial)
}

// Adds up the shares that are given, or lists the unreadable ones if there are any.
internal fn measure_shares(items: [Value], field: Str?) -> Finding {
  claim match result {
    :unreadable(_, _) => has_unreadable_share(items, field)
    :share_total(total, is_partial) => not has_unreadable_share(items, field)
      and is_partial == not has_every_share(items, field)
      and total.is_one() == make_one(shares_in(items, field))
      and total.is_over_one() == exceed_one(shares_in(items, field))
    else => false
  }

  var shares = List<Share>(), unreadable = List<Unreadable>()
  for position, item in items {
    invariant shares == shares_in(items[..position], field)
    invariant (shares.size == position)
      == every done in items[..position] { share_in(done, field) is not none }
    invariant (unreadable.size > 0) == has_unreadable_share(items[..position], field)

    text = text_of(item, field) else continue
    match Share.read(text) {
      some(share) => shares.push(share)
      none => unreadable.push(Unreadable { text, position })
    }
  }

  if not unreadable.is_empty() { return :unreadable(unreadable, field) }
  :share_total(Fraction.total_of(shares), is_partial: shares.size < items.size)
}

// Lists the texts that several items have, in order of first appearance, as each was first lodged.
internal fn measure_repeats(items: [Value], field: Str?) -> Finding {
  claim result is :repeats(repeats, _) and repeats.is_empty() == has_no_repeats(items, field)

  var positions = Map<Text, List<Size>>()
  for at, item in items {
    invariant every key, found in positions {
      found.size > 0 and every i, position in found {
        position < at
          and key_in(items[position], field) == key
          and (i == 0 or found[i - 1] < position)
      }
    }

    invariant every done in 0..at {
      if key_in(items[done], field) is some(key) {
        positions.get(key) is some(found) and found.has(done)
      }
    }

    if text_of(item, field) is some(text) {
      positions.get_or_insert(likeness_key(text), []).push(at)
    }
  }

  prove every second in 0..items.size {
    every first in 0..second {
      if key_in(items[first], field) is some(key) and key_in(items[second], field) == key {
        positions.get(key) is some(found) and found.size > 1
      }
    }
  }

  var repeats = List<Repeat>()
  for key, found in positions {
    invariant every done, its in positions {
      if repeats.is_empty() and not _rest.has(done) and its.size > 1 { done.size == 0 }
    }

    invariant repeats.is_empty() or not has_no_repeats(items, field)

    if found.size > 1 and not key.is_empty() {
      prove is_repeat(items[found[0]], items[found[1]], field)
      text = text_of(items[found[0]], field) else panic("an item with a key has a text")
      repeats.push(Repeat { text, positions: found })
    }
  }

  prove every second in 0..items.size {
    every first in 0..second {
      if repeats.is_empty() { not is_repeat(items[first], items[second], field) }
    }
  }

  :repeats(repeats, field)
}

// Returns none if the item or its text was left out.
fn text_of(item: Value, field: Str?) -> Str? {
  from item
  claim result == text_in(item, field)

  match part_of(item, field) {
    :text(text) => text
    :absent => none
    else => panic("the build refuses a rule whose parts aren't text")
  }
}

// What a list's rule is about in one item: the field that it names, or else the item itself.
fn part_of(item: Value, field: Str?) -> read Value {
  from item
  claim identical(result, part_in(item, field))

  if item is :record(fields) and field is some(name) { value_named(fields, name) } else { item }
}
