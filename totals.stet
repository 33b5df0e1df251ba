// Totals of areas, and the differences between them. One may be larger or finer than an Area can
// be, so its digits have no limit.

import big { Nat }
import ./area { Area, Unit, with_point, with_unit }
import ./division { divide }

// A square metre, as a size.
const square_metre: u64 = 10_000_000_000_000_000_000

// The size is in 10^-19 m², as an Area's is.
internal type Total { size: Nat }

internal spec fn Total.true_size(self) -> Int { @size.value() }

internal fn Total.of(area: Area) -> Total {
  claim result.true_size() == area.true_size()

  size = area.size()
  Total { size: Nat.from_limbs([size.low, size.high]) }
}

internal fn Total.zero() -> Total { Total { size: Nat.zero() } }

internal fn Total.plus(self, area: Area) -> Total {
  claim result.true_size() == @true_size() + area.true_size()

  Total { size: @size.add(Total.of(area).size) }
}

internal fn Total.exceeds(self, area: Area) -> Bool {
  claim result == (@true_size() > area.true_size())

  @size.compare(Total.of(area).size) > 0
}

// How far the total is from `whole`, on either side.
internal fn Total.distance_from(self, whole: Area) -> Total {
  claim result.true_size() == (@true_size() - whole.true_size()).abs()

  Total { size: @size.to_integer().sub(Total.of(whole).size.to_integer()).magnitude }
}

// Shows the total in `unit`, as an Area is shown. It wasn't written in any one unit, so the exact
// value beside a rounded one is in square metres.
internal fn Total.text_in(self, unit: Unit) -> Text {
  // No decimal that ends has more than 23 places. These are the figure's digits to that many.
  (digits, left_over) = divide(@size.mul(Nat.from_u64(100_000_000_000)), unit.ten_millionths)
  if left_over == 0 {
    return with_unit(with_point(digits.decimal(), 23).without_trailing_zeros().with_commas(), unit)
  }

  half_up = digits.add(Nat.from_u64(5_000_000_000_000_000_000))
  number = with_point(divide(half_up, 10_000_000_000_000_000_000).0.decimal(), 4).with_commas()
  "{with_unit(number, unit)} (rounded; exactly {@in_square_metres()})"
}

fn Total.in_square_metres(self) -> Text {
  (metres, rest) = divide(@size, square_metre)
  whole = metres.decimal().with_commas()
  places = "{rest}".pad_start(19, '0')
  fraction = places.trim_end_chars("0")
  if fraction.is_empty() { "{whole} m²" } else { "{whole}.{fraction} m²" }
}
