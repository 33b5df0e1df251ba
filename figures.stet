// How an area or a total is shown: whether its figure is exact, filled out with zeros or rounded,
// and how that's written.

import u128 { U128 }
import ./area { Unit, defined_size }
import ./wide { Wide }

const max_places = 12

// For a figure whose digits never end, when no number is set.
const default_places = 4

// How many decimal places a figure is shown to. Callers can't name this type, since `Places.of(13)`
// is none, and passing that on would quietly ask for no set number.
internal type Places = Int where 0 <= it <= max_places

// A caller's choice of how to show areas.
internal data Style { unit: Unit, places: Places? = none }

// Whether a size, in 10^-19 m², can be shown exactly. With no number of places, that's to 23, since
// no decimal that ends has more.
internal spec fn is_exact(size: Int, style: Style) -> Bool {
  match style.places {
    some(count) => size % last_place(style.unit, count) == 0
    none => size * 100_000_000_000 % defined_size(style.unit) == 0
  }
}

// The size of 1 in a figure's last place.
spec fn last_place(unit: Unit, places: Places) -> Int { defined_size(unit) * pow10(12 - places) }

// Whether `count` steps is off by at most half a step, and only by that much if it's over.
spec fn is_nearest(count: Int, step: Int, size: Int) -> Bool {
  -step < 2 * (count * step - size) <= step
}

// A size as a number of some unit. A figure with set places is a count of its last one.
internal type Figure<N: Wide> = exact(trillionths: N, next_11_digits: u64) | filled(N) | rounded(N)

// The size is in 10^-19 m².
internal fn figure_of<N: Wide>(size: N, style: Style) -> Figure<N> {
  spec unit_size = defined_size(style.unit) * 1_000_000_000_000
  spec ten_to_23 = 1_000_000_000_000 * 100_000_000_000
  spec step = last_place(style.unit, style.places else 4)

  // An exact figure is the same area, and so is one that's filled out with zeros.
  claim if result is :exact(trillionths, rest) {
    style.places is none
      and rest < 100_000_000_000
      and (trillionths.number() * 100_000_000_000 + rest) * unit_size == size.number() * ten_to_23
  }

  claim if result is :filled(count) {
    style.places is not none and count.number() * step == size.number()
  }

  // A rounded one is the nearest, and a half goes up.
  claim if result is :rounded(count) { is_nearest(count.number(), step, size.number()) }

  // Nothing is rounded that can be shown exactly.
  claim (result is :rounded(_)) == not is_exact(size.number(), style)

  if style.places is none {
    // This is long division, in two steps so that neither overflows.
    trillionth = U128 { low: style.unit.ten_millionths }
    (trillionths, remainder) = size.divide(trillionth)
    (rest, left_over) = u128.mul_wide(remainder.low, 100_000_000_000).divide(trillionth)
    prove size.number() * ten_to_23 % unit_size == left_over.value() * 1_000_000_000_000 by {
      prove size.number() * ten_to_23
        == (trillionths.number() * 100_000_000_000 + rest.value()) * unit_size
          + left_over.value() * 1_000_000_000_000
    }

    if left_over == u128.zero { return :exact(trillionths, rest.low) }
    prove not is_exact(size.number(), style)
    proof endless_digits_need_rounding(size.number(), style.unit)
  }

  last = last_place_size(style.unit, style.places else default_places)
  (count, dropped) = size.divide(last)
  prove dropped.value() == size.number() % step  // So the figure is exact just if this is 0.
  if dropped == u128.zero { return :filled(count) }

  twice = dropped.checked_add(dropped) else panic("it's under 10^24")
  if twice.less(last) { :rounded(count) } else { :rounded(count.plus_one()) }
}

// A figure with no set number of places is never filled out.
proof fn endless_digits_need_rounding(size: Int, unit: Unit) {
  require not is_exact(size, Style { unit })
  claim size % last_place(unit, 4) != 0
}

// The size of 1 in a figure's last place, in 10^-19 m².
fn last_place_size(unit: Unit, places: Places) -> U128 {
  claim result.value() == last_place(unit, places)
  claim never panics

  u128.mul_wide(unit.ten_millionths, u64(Int(10).pow(max_places - places)))
}

// Writes a figure that was worked out in `style`. If it's rounded, `original` goes beside it.
internal fn Figure.text_in(self, style: Style, original: any Shown) -> Text {
  match self {
    :exact(trillionths, rest) => {
      number = with_point(trillionths.digits(), max_places) + rest.zero_pad(11)
      with_unit(number.without_trailing_zeros().with_commas(), style.unit)
    }
    :filled(count) => with_places(count, style)
    :rounded(count) => "{with_places(count, style)} (rounded; exactly {original})"
  }
}

// Writes the digits before and after a point, but not the zeros that end the fraction.
internal fn with_every_digit(whole: Str, fraction: Str, unit: Unit) -> Text {
  grouped = whole.with_commas()
  kept = fraction.trim_end_chars("0")
  with_unit(if kept.is_empty() { grouped } else { "{grouped}.{kept}" }, unit)
}

// Writes a count of the style's last place.
fn with_places(count: any Wide, style: Style) -> Text {
  with_unit(with_point(count.digits(), style.places else default_places).with_commas(), style.unit)
}

// Puts a decimal point before the last `places` digits, if there are any.
fn with_point(digits: Str, places: Size) -> Text {
  if places == 0 { return digits }
  var number = digits.pad_start(places + 1, '0')
  number.insert(number.size - places, ".")
  number
}

fn with_unit(number: Str, unit: Unit) -> Text {
  "{number} {if number == "1" { unit.singular } else { unit.plural }}"
}
