// Totals of areas, and the differences between them. One may be larger or finer than an Area can
// be, so its digits have no limit.

import big { Nat }
import u128 { U128 }
import ./area {
  Area, Places, Unit, default_places, is_exact, is_nearest, last_place, last_place_size,
  with_places, with_point, with_unit,
}
import ./division { divide }

// A square metre, as a size.
const square_metre: u64 = 10_000_000_000_000_000_000

// The size is in 10^-19 m², as an Area's is.
internal type Total { size: Nat }

internal spec fn Total.true_size(self) -> Int { @size.value() }

// A size in square metres, with every digit but the zeros that end its fraction.
spec fn total_in_full(size: Int) -> [u8] {
  ten_to_19 = 1_000_000_000_000 * 10_000_000
  fraction = zero_padded(size % ten_to_19, 19).trim_end_chars("0")
  decimal_with_commas(size / ten_to_19)
    + (if fraction.size == 0 { [] } else { "." + fraction })
    + " m²"
}

// What has to follow a total or a difference that's rounded.
internal spec fn total_rounding_note(size: Int) -> [u8] {
  " (rounded; exactly " + total_in_full(size) + ")"
}

internal fn Total.of(area: Area) -> Total {
  claim result.true_size() == area.true_size()

  Total { size: widened(area.size()) }
}

fn widened(size: U128) -> Nat { Nat.from_limbs([size.low, size.high]) }

internal fn Total.zero() -> Total { Total { size: Nat.zero() } }

internal fn Total.plus(self, area: Area) -> Total {
  claim result.true_size() == @true_size() + area.true_size()

  Total { size: @size.add(Total.of(area).size) }
}

internal fn Total.exceeds(self, area: Area) -> Bool {
  claim result == (@true_size() > area.true_size())

  @size.compare(Total.of(area).size) > 0
}

// How far the total is from `whole`, on either side.
internal fn Total.distance_from(self, whole: Area) -> Total {
  claim result.true_size() == (@true_size() - whole.true_size()).abs()

  Total { size: @size.to_integer().sub(Total.of(whole).size.to_integer()).magnitude }
}

// Shows the total in `unit`, as an Area is shown. It wasn't written in any one unit, so the exact
// value beside a rounded one is in square metres.
internal fn Total.text_in(self, unit: Unit, places: Places? = none) -> Text {
  // A total that can't be shown exactly has its exact value beside it, and no other has a note.
  claim is_exact(@true_size(), unit, places) or result.ends_with(total_rounding_note(@true_size()))
  claim is_exact(@true_size(), unit, places) == not result.ends_with(")")

  if places is none {
    // No decimal that ends has more than 23 places. These are the figure's digits to that many.
    (digits, left_over) = divide(@size.mul(Nat.from_u64(100_000_000_000)), unit.ten_millionths)
    if left_over == 0 {
      number = with_point(digits.decimal(), 23)
      return with_unit(number.without_trailing_zeros().with_commas(), unit)
    }
  }

  shown = places else default_places
  (count, is_rounded) = @nearest(unit, shown)
  figure = with_places(count.decimal(), shown, unit)
  if is_rounded { "{figure} (rounded; exactly {@in_square_metres()})" } else { figure }
}

// Returns the nearest figure, as a count of its last place, and whether that's rounded.
fn Total.nearest(self, unit: Unit, places: Places) -> (Nat, Bool) {
  claim is_nearest(result.0.value(), last_place(unit, places), @true_size())
  claim result.1 == not is_exact(@true_size(), unit, places)

  last = widened(last_place_size(unit, places))
  found = @size.div_rem(last) else panic("the divisor isn't 0")
  goes_up = found.remainder.add(found.remainder).compare(last) >= 0
  count = if goes_up { found.quotient.add(Nat.from_u64(1)) } else { found.quotient }
  (count, not found.remainder.is_zero())
}

fn Total.in_square_metres(self) -> Text {
  claim result == total_in_full(@true_size())

  (metres, rest) = divide(@size, square_metre)
  whole = metres.decimal().with_commas()
  places = "{rest}".pad_start(19, '0')
  prove metres.value() == @true_size() / square_metre and rest == @true_size() % square_metre
  prove whole == decimal_with_commas(metres.value())
  prove places == zero_padded(rest, 19)

  fraction = places.trim_end_chars("0")
  if fraction.is_empty() { "{whole} m²" } else { "{whole}.{fraction} m²" }
}
