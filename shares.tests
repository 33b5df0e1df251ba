fn reprinted(text: Str) -> Text {
  if Share.read(text) is some(share) { "{share.numerator}/{share.denominator}" } else { "refused" }
}

test reprinted {
  "1"                           => "1/1"
  "2/6"                         => "2/6"
  "3/2"                         => "3/2"
  "999999999/999999999"         => "999999999/999999999"
  "01/000000000000000000000002" => "1/2"
}

test "any kind of space may go at a share's ends and around its slash, but not inside a number" {
  space = each(" ", "   ", "\t", "\u{a0}", "\u{202f}", "\u{3000}")
  expect reprinted("{space}1{space}") == "1/1"
  expect reprinted("{space}2{space}/{space}3{space}") == "2/3"
  expect reprinted("1/1{space}000") == "refused"
  expect reprinted("1{space}1/2") == "refused"
}

test "only 1 can go without a slash" {
  expect Share.read(each("", " ", "0", "2", "01", "+1", "1.0", "0.5", "50%", "½", "one")) is none
}

test "each term has to be from 1 to 999999999, in plain digits" {
  term = each(
    "",
    " ",
    "0",
    "00",
    "1000000000",
    "18446744073709551617",
    "-1",
    "+1",
    "1,000",
    "1_0",
    "1.0",
    "1e3",
    "0x1",
    "２",
    "٢",
    "1\u{200b}",
    "1/2",
    "/",
    "2nd",
  )

  expect Share.read("{term}/3") is none
  expect Share.read("3/{term}") is none
}

test "a share reads back as it was written" (share: Share) {
  expect Share.read("{share.numerator}/{share.denominator}") == share
}

// Adds over the product of the denominators, and only reduces at the end.
fn expect_plain_total(shares: [Share]) {
  var top = Nat.zero(), bottom = Nat.from_u64(1)
  for share in shares {
    (above, below) = (Nat.from_u64(u64(share.numerator)), Nat.from_u64(u64(share.denominator)))
    top = top.mul(below).add(above.mul(bottom))
    bottom = bottom.mul(below)
  }

  total = Fraction.total_of(shares)
  expect "{total}" == in_lowest_terms(top, bottom)
  expect total.compare_with_one() == top.compare(bottom)
  gap = top.checked_sub(bottom) else bottom.checked_sub(top) else panic("one is the larger")
  expect "{total.distance_from_one()}" == in_lowest_terms(gap, bottom)
}

fn in_lowest_terms(top: Nat, bottom: Nat) -> Text {
  common = top.gcd(bottom)
  terms = [top, bottom].map(term => (term.div_rem(common) else panic("it isn't 0")).quotient)
  "{terms[0]}/{terms[1]}".trim_suffix("/1")
}

test "a total is exact and in lowest terms" (shares: List<Share>) { expect_plain_total(shares) }

type Small = Int where 1 <= it <= 36

test "so is a total of shares with many common factors" (terms: List<(Small, Small)>) {
  expect_plain_total(terms.map(((numerator, denominator)) => Share { numerator, denominator }))
}
