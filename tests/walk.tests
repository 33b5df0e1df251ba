// How a record is walked: which rules are found, under what path, and in what order.

import requisitions { Area, Checked }
import time
import requisitions/rules { count, each_item, length, not_before, required }
import ./helpers { day, faulted, faults, notice_for }

data Party { name: Text, address: Text? }

Party is Checked {
  may read
  name as [required("Name the party.")]
  address as [required("Give the party's address.")]
}

data Transfer { reference: Text, parties: List<Party>, witness: Party?, fee: Int? }

// These are declared in another order than the fields, on purpose.
Transfer is Checked {
  may read
  fee as [required("Pay the fee.")]
  parties as [required("List the parties.")]
  reference as [required("Give a reference."), required("Quote it on the cover sheet.")]
}

const ann = Party { name: "Ann", address: "1 High Street" }
const sound = Transfer { reference: "T1", parties: [ann], witness: none, fee: 0 }

test "a record that breaks no rule yields an empty notice" { expect notice_for(sound).is_empty() }

test "each broken rule is one requisition, in the order of the fields" {
  transfer = Transfer {
    reference: "",
    parties: [ann, Party { name: "", address: none }],
    witness: Party { ..ann, address: "" },
    fee: none,
  }

  expect "{notice_for(transfer)}" == """
    1. reference: Give a reference.
    2. reference: Quote it on the cover sheet.
    3. parties[2].name: Name the party.
    4. parties[2].address: Give the party's address.
    5. witness.address: Give the party's address.
    6. fee: Pay the fee.

    """
}

test "an empty list isn't given" {
  expect faulted(Transfer { ..sound, parties: [] }) == ["parties"]
}

test "text that can't be seen isn't given" {
  name = each(" ", "\t\n", "\u{a0}", "\u{3000}", "\u{200b} \u{feff}", "\u{0}", "\u{2800}")
  expect faulted(Party { ..ann, name }) == ["name"]
}

data Exchange { both: (Party, Party) }

test "a tuple's values are numbered, and so are the items of a list that's the whole instrument" {
  nobody = Party { ..ann, name: "" }
  expect faulted(Exchange { both: (ann, nobody) }) == ["both[2].name"]
  expect faulted([ann, nobody].list()) == ["[2].name"]
}

type Holder = person(Party) | couple(Party, Party) | trust(trustee: Party, years: Int) | crown
data Grant { holders: List<Holder> }

test "a case's values are found by name or position, and its only value needs neither" {
  nobody = Party { ..ann, name: "" }
  grant = Grant { holders: [:crown, :person(nobody), :couple(ann, nobody), :trust(nobody, 9)] }
  expect faulted(grant) == ["holders[2].name", "holders[3][2].name", "holders[4].trustee.name"]
}

type Land = described(Text) | unsurveyed

Land is Checked {
  may read
  described as [required("Describe the land.")]
}

type Instrument = transfer(Transfer) | caveat(land: Land)

test "an instrument can be one of several kinds, and a case can have rules" {
  expect faulted(Instrument.transfer(Transfer { ..sound, fee: none })) == ["fee"]
  expect faulted(Instrument.caveat(:described(""))) == ["land"]
  expect notice_for(Instrument.caveat(:unsurveyed)).is_empty()
  expect faulted(Land.described("")) == ["described"]
}

type PlanNumber = distinct Text
type ShortText = Text where it.size <= 8
type Money = Decimal(2)

type Survey {
  plan: PlanNumber,
  lot: ShortText,
  borrowed: Str,
  surveyors: [Party; 1],
  checked_by: Box<Party>,
  size: Area?,
  made: time.Date?,
  cost: Money?,
  is_final: Bool?,
  remarks: Map<Text, Party> = Map(),
}

Survey is Checked {
  may read
  plan as [required("Plan?")], lot as [required("Lot?")], borrowed as [required("Text?")]
  size as [required("Size?")], made as [required("Date?")]
  cost as [required("Cost?")], is_final as [required("Final?")]
  skip remarks
}

test "rules reach through wrappers and arrays, and a zero or a false is given" {
  nobody = Party { ..ann, name: "" }
  survey = Survey {
    plan: "",
    lot: "",
    borrowed: "",
    surveyors: [nobody],
    checked_by: Box.of(nobody),
    size: "0 ha",
    made: none,
    cost: 0,
    is_final: false,
    remarks: Map.of_pairs([("skipped", nobody)]),
  }

  expect faulted(survey)
    == ["plan", "lot", "borrowed", "surveyors[1].name", "checked_by.name", "made"]
}

data Lot { name: Text, parts: List<Lot> = [] }

Lot is Checked {
  may read
  name as [required("Name the lot.")]
}

test "a record can hold others of its own type" {
  lot = Lot { name: "A", parts: [Lot { name: "", parts: [Lot { name: "B" }, Lot { name: "" }] }] }
  expect faulted(lot) == ["parts[1].name", "parts[1].parts[2].name"]
}

data Schedule { witnesses: List<Party?>, pages: List<List<Text>> }

Schedule is Checked {
  may read
  witnesses as [each_item(required("Name the witness.")), count("Two witnesses.", at_most: 2)]
  pages as [each_item(each_item(required("Fill in the line."))), each_item(required("Drop it."))]
}

test "a list's own rules come first, and then each item's with what's inside it" {
  schedule = Schedule {
    witnesses: [Party { ..ann, name: "" }, none, ann],
    pages: [["a", ""], [], [""]],
  }

  expect faults(schedule) == [
    "witnesses: Two witnesses.",
    "witnesses[1].name: Name the party.",
    "witnesses[2]: Name the witness.",
    "pages[1][2]: Fill in the line.",
    "pages[2]: Drop it.",
    "pages[3][1]: Fill in the line.",
  ]
}

data Register { volumes: List<List<List<Text>>> }

Register is Checked {
  may read
  volumes as [
    each_item(each_item(each_item(required("line")))),
    each_item(each_item(count("page", at_most: 1))),
    each_item(count("volume", at_most: 2)),
    count("register", at_most: 3),
  ]
}

test "each rule is judged at its own depth in nested lists, and no other" (
  volumes: List<List<List<Bool>>>,
) {
  var expected = List<Text>()
  if volumes.size > 3 { expected.push("volumes: register") }
  for v, volume in volumes {
    if volume.size > 2 { expected.push("volumes[{v + 1}]: volume") }
    for p, page in volume {
      if page.size > 1 { expected.push("volumes[{v + 1}][{p + 1}]: page") }
      for l, is_blank in page {
        if is_blank { expected.push("volumes[{v + 1}][{p + 1}][{l + 1}]: line") }
      }
    }
  }

  register = Register { volumes: volumes.map(volume => volume.map(page => lines_of(page))) }
  expect faults(register) == expected
}

fn lines_of(blanks: [Bool]) -> List<Text> {
  blanks.map(is_blank => if is_blank { "" } else { "x" })
}

data Caveat<Name, Parties> { name: Name, parties: Parties }

Caveat<Name: Checked, Parties: Checked> is Checked {
  may read
  name as [required("Name it."), length("Shorten it.", at_most: 3)]
  parties as [required("List them."), count("Too many.", at_most: 2)]
}

test "borrowed text, slices and arrays are judged as Text and List are" {
  nobody = Party { ..ann, name: "" }
  three = [nobody, ann, nobody]
  expected: List<Text> = [
    "name: Shorten it.",
    "parties: Too many.",
    "parties[1].name: Name the party.",
    "parties[3].name: Name the party.",
  ]

  expect faults(Caveat<Text, List<Party>> { name: "Long", parties: three.list() }) == expected
  expect faults(Caveat<Str, [Party]> { name: "Long", parties: three }) == expected
  expect faults(Caveat<Str, [Party; 3]> { name: "Long", parties: three }) == expected
  expect faults(Caveat<Str, [Party]> { name: "Bo", parties: three[1..2] }).is_empty()
  expect faults(Caveat<Str, [Party]> { name: "", parties: three[..0] })
    == ["name: Name it.", "parties: List them."]
}

data Term { starts: time.Date, ends: time.Date, renewals: List<Term> = [] }

Term is Checked {
  may read
  ends as [not_before("It ends first.", field: "starts")]
}

test "a date is compared with the one in its own record, and not in the record around it" {
  renewals: List<Term> = [
    Term { starts: day("2001-01-01"), ends: day("2002-01-01") },
    Term { starts: day("2031-01-01"), ends: day("2030-01-01") },
  ]

  term = Term { starts: day("2010-01-01"), ends: day("2020-01-01"), renewals }
  expect faulted(term) == ["renewals[2].ends"]
}
