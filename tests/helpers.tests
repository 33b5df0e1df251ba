import big { Nat }
import requisitions { AreaUnit, Checked, Notice }
import time { Date }
import unicode

pub fn notice_for(instrument: any Checked) -> Notice {
  requisitions.examine(instrument, :hectares, _ => false)
}

// The paths in the instrument's notice.
pub fn faulted(instrument: any Checked) -> List<Text> {
  notice_for(instrument).requisitions.map(requisition => requisition.path)
}

// Each requisition as "path: wording", which tells one rule from another at the same path.
pub fn faults(instrument: any Checked) -> List<Text> {
  notice_for(instrument).requisitions.map(found => "{found.path}: {found.wording}")
}

// Each requisition as "path: particulars".
pub fn details(
  instrument: any Checked,
  unit: AreaUnit = :hectares,
  places: Int? = none,
) -> List<Text> {
  notice = requisitions.examine(instrument, unit, _ => false, places)
  notice.requisitions.map(found => "{found.path}: {found.particulars else ""}")
}

pub fn day(text: Str) -> Date { Date.read(text) else panic("{text} isn't a date") }

// Every character that has a Unicode property, or is in a category.
pub fn characters_with(property: Str) -> List<Char> {
  ranges = unicode.property_ranges(property) else panic("{property} isn't a property")
  var characters = List<Char>()
  for range in ranges.chunks(2) {
    for code in range[0]..=range[1] {
      characters.push(Char.of(u32(code)) else panic("{property} has a surrogate"))
    }
  }

  characters
}

// The characters that take up no room on the page.
pub fn hidden_characters() -> List<Char> {
  spaces = characters_with("White_Space")
  characters_with("Control").filter(c => not spaces.has(c))
    + characters_with("Default_Ignorable_Code_Point")
}

// The characters that put no ink on the page. U+2800 is the braille cell that has no dots.
pub fn blank_characters() -> List<Char> {
  hidden_characters() + characters_with("White_Space") + ['\u{2800}']
}

fn nat(digits: Str) -> Nat {
  Nat.parse_decimal(digits) else panic("{digits} isn't a number")
}

// The size, in 10^-40 m², of words such as "1,000.5 ha". It uses unlimited integers, and shares no
// code with Area.
pub fn printed_size(words: Str) -> Nat {
  (number, unit) = words.replace(",", "").cut(' ')
  (whole, fraction) = number.cut('.')
  ten_millionths = match unit else "" {
    "m²" => "10000000"
    "ha" => "100000000000"
    "acre" | "acres" => "40468564224"
    else => panic("{words} has no unit")
  }

  nat("{whole}{(fraction else "").pad_end(33, '0')}").mul(nat(ten_millionths))
}

// Expects `text` to show `size`, a `printed_size`, in `unit`. It has to be exact, or else to be the
// nearest figure, with a half going up, and to have the exact value beside it.
pub fn expect_shown(text: Str, size: Nat, unit: AreaUnit, places: Int? = none) {
  (figure, exact) = text.cut_text(" (rounded; exactly ")
  (number, name) = figure.cut(' ')
  (whole, fraction) = number.cut('.')
  expect name == if number == "1" { unit.singular } else { unit.plural }
  expect whole == nat(whole.replace(",", "")).decimal().with_commas()
  expect (exact is none) == (printed_size(figure) == size)
  if exact is some(words) {
    expect words.ends_with(")") and printed_size(words.trim_suffix(")")) == size
  }

  // With no number of places, only acres are ever rounded, and then it's to four.
  if places is none {
    if exact is none { return }
    expect unit == :acres
  }

  shown = places else 4
  expect fraction?.size == if shown == 0 { none } else { shown }

  half = printed_size("0.{"0".repeat(shown)}5 {unit.plural}")
  expect printed_size(figure).compare(size.add(half)) <= 0
  expect printed_size(figure).add(half).compare(size) > 0
}
