// The rule that shares add up to one.

import requisitions { Checked }
import requisitions/rules { each_item, length, no_repeats, shares_add_up }
import ./helpers { details, faults, notice_for }

data Holding { shares: List<Text?>? }

Holding is Checked {
  may read
  shares as [shares_add_up("Restate the shares.")]
}

fn judged(take shares: List<Text?>?) -> Text { details(Holding { shares }).join("\n") }

test judged {
  ["1"]                   => ""
  ["1/3", "1 / 3", "2/6"] => ""
  ["1/2", "1/4", "1/6"]   => "shares: Total: 11/12. Short by: 1/12."
  ["2/4"]                 => "shares: Total: 1/2. Short by: 1/2."
  ["1", "1"]              => "shares: Total: 2. Over by: 1."
  ["2/3", "1/2"]          => "shares: Total: 7/6. Over by: 1/6."
  ["3000/2"]              => "shares: Total: 1500. Over by: 1499."
  ["1", ""]               => `shares: Unreadable: "" at shares[2].`
  []                      => ""
  none                    => ""
}

test "the smallest excess breaks the rule" {
  expect judged(["999999998/999999999", "1/999999998"])
    == "shares: Total: 999999997000000003/999999997000000002. Over by: 1/999999997000000002."
}

test "shares make one, however large their common denominator grows on the way" {
  // Each pair makes 1/100, but the first hundred shares have a denominator of over 500 digits.
  firsts = List.filled_by(100, at => some("1/{100 * (9_999_999 - at)}"))
  seconds = List.filled_by(100, at => some("{9_999_998 - at}/{100 * (9_999_999 - at)}"))
  expect judged(firsts).size > 1_500
  expect judged(firsts + seconds) == ""
  expect judged(firsts + ["1/999999937"] + seconds)
    == "shares: Total: 999999938/999999937. Over by: 1/999999937."
}

test "shares that are already over one break the rule, though another is left out" {
  expect judged(["2/3", none, "1/2"])
    == "shares: Total: 7/6. Over by: 1/6. Parts that are left out aren't counted."
  expect judged(["2/3", none, "1/2", "half"]) == `shares: Unreadable: "half" at shares[4].`
  expect judged(["1/2", "1/2", none]) == ""
}

test "an unreadable share can't forge a requisition, or hide a character" {
  expect judged(["1\"\n2. fee", " 1/\u{200b}2"])
    == `shares: Unreadable: "1\"\u{a}2. fee" at shares[1]. Unreadable: " 1/\u{200b}2" at shares[2].`
}

test "any text is either a share or unreadable, on one line" (share: Text) {
  expect "{notice_for(Holding { shares: ["1", share] })}".lines().size == 2
}

data Owner { name: Text = "1", share: Text? }
data Transfer { owners: List<Owner?> }

Owner is Checked {
  may read
  share as [length("Shorten it.", at_most: 8)]
}

Transfer is Checked {
  may read
  owners as [shares_add_up("Restate the shares.", field: "share")]
}

fn transfer_of(shares: [Text?]) -> Transfer {
  Transfer { owners: shares.map(share => some(Owner { share })) }
}

test "each unreadable share has a sentence, even if another is left out" {
  expect details(transfer_of(["1/2", "one half", none, "1/0"]))
    == [`owners: Unreadable: "one half" at owners[2].share. Unreadable: "1/0" at owners[4].share.`]
}

test "only an excess is judged if an owner or a share is left out" {
  expect details(transfer_of(["1/2", none])).is_empty()
  expect details(transfer_of(["1", none, "1"]))
    == ["owners: Total: 2. Over by: 1. Parts that are left out aren't counted."]
  expect details(Transfer { owners: [none, Owner { share: "1/2" }] }).is_empty()
}

type Sixths = Int where 1 <= it <= 4

test "with a share left out anywhere, the rest pass exactly when they're at most one" (
  before: List<Sixths?>,
  after: List<Sixths?>,
) {
  drafts: List<Sixths?> = before + [none] + after
  transfer = transfer_of(drafts.map(draft => draft.map(count => "{count}/6")))
  expect faults(transfer).is_empty() == (drafts.filter_map(draft => draft).sum() <= 6)
}

test "a share that breaks another rule still counts" {
  expect faults(transfer_of(["1/2", "1000/2000"])) == ["owners[2].share: Shorten it."]
  expect faults(transfer_of(["1", "1000/2000"]))
    == ["owners: Restate the shares.", "owners[2].share: Shorten it."]
}

data Unequal { shares: List<Text?> }

Unequal is Checked {
  may read
  shares as [shares_add_up("Restate the shares."), no_repeats("Make each share different.")]
}

test "spaces around a slash don't change a share, though they tell two texts apart" {
  expect details(Unequal { shares: ["2/3 ", none, "2/3", "2 / 3"] }) == [
    "shares: Total: 2. Over by: 1. Parts that are left out aren't counted.",
    `shares: Repeated: "2/3 " at shares[1], shares[3].`,
  ]
}

data Partition { lots: List<List<Text>> }

Partition is Checked {
  may read
  lots as [each_item(shares_add_up("Restate the shares."))]
}

test "each list in a list of lists has to make one" {
  expect details(Partition { lots: [["1"], ["1/2"], [], ["1/2", "half"], ["1/2", "1/2"]] })
    == ["lots[2]: Total: 1/2. Short by: 1/2.", `lots[4]: Unreadable: "half" at lots[4][2].`]
}
