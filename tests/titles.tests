// Asking the caller's register about title numbers.

import requisitions { Area, Checked, Notice, examine, title_numbers }
import requisitions/rules { areas_add_up, each_item, no_repeats, registered_title }
import ./helpers { faulted }

port Register {
  has_title(number: Str) readonly within 5s -> Bool
}

type FakeRegister { titles: Set<Text> }

FakeRegister is Register {
  fn has_title(self, number: Str) -> Register.has_title { :ok(@titles.has(number)) }
}

with Register = FakeRegister { titles: Set.of(["A1", "B2"]) }

data Easement { burdened: Text?, benefited: List<Text> = [], reference: Text = "Z9" }

Easement is Checked {
  may read
  burdened as [registered_title("The burdened land isn't registered.")]
  benefited as [each_item(registered_title("The benefited land isn't registered."))]
}

fn examined(instrument: any Checked) -> Notice {
  examine(instrument, :hectares, number => {
    :ok(exists) = Register.has_title(number) else fail NoAnswer {}
    exists
  })
}

test "an unknown title is faulted wherever it's named, and each is asked about once" {
  notice = examined(Easement { burdened: "X7", benefited: ["A1", "X7", "A1", "b2", ""] })
  expect "{notice}" == """
    1. burdened: The burdened land isn't registered.
       Lodged: "X7".
    2. benefited[2]: The benefited land isn't registered.
       Lodged: "X7".
    3. benefited[4]: The benefited land isn't registered.
       Lodged: "b2".
    4. benefited[5]: The benefited land isn't registered.
       Lodged: "".

    """
  expect Register.has_title.calls.map(call => call.args.number) == ["X7", "A1", "b2", ""]
}

test "a title that's nearly a registered one doesn't pass" {
  number = each(" A1", "A1 ", "A1\n", "\u{a0}A1", "A\u{200b}1", "a1", "A01", "Ａ１")
  expect examined(Easement { burdened: number, benefited: ["A1"] }).requisitions
      .map(requisition => requisition.path)
    == ["burdened"]
  expect Register.has_title.calls.map(call => call.args.number) == [number, "A1"]
}

test "the register is asked about a title exactly as it was lodged" (number: Text) {
  expect examined(Easement { burdened: number }).is_empty() == (number is "A1" | "B2")
  expect Register.has_title.calls.map(call => call.args.number) == [number]
}

test "the register isn't asked if no title is named" {
  expect examined(Easement { burdened: none }).is_empty()
  expect Register.has_title never called
}

test "there's no notice if the register doesn't answer" {
  Register.has_title.answer_next(:timed_out)
  expect examined(Easement { burdened: "A1" }) fails NoAnswer {}
}

test "there's no notice if the register stops answering partway through" {
  answered = each(0..4)
  benefited: List<Text> = ["A1", "X7", "B2", "Y8"]
  expect examine(Easement { burdened: none, benefited }, :hectares, number => {
    if number == benefited[answered] { fail NoAnswer {} }
    number is "A1" | "B2"
  }) fails NoAnswer {}
}

test "a lodged title can't forge a requisition, or hide a character" {
  notice = examined(Easement { burdened: "A1\"\\\n2. fee: Pay\u{a0}me\u{200b}\u{1b}\u{202e}" })
  expect notice.requisitions[0].particulars
    == `Lodged: "A1\"\\\u{a}2. fee: Pay\u{a0}me\u{200b}\u{1b}\u{202e}".`
}

test "a blank that isn't a plain space is shown in a title" {
  notice = examined(Easement { burdened: "A1\u{2800}" })
  expect notice.requisitions[0].particulars == `Lodged: "A1\u{2800}".`
}

test "no title takes more than its own line" (number: Text) {
  expect "{examine(Easement { burdened: number }, :acres, _ => false)}".lines().size == 2
}

test "title numbers are listed once each, in the order of the fields" {
  expect title_numbers(Easement { burdened: "B2", benefited: ["A1", "B2"] }) == ["B2", "A1"]
  expect title_numbers(Easement { burdened: none }).is_empty()
}

// A few spellings, so that a drawn record often names one twice, or two that look alike.
table Spelling | number: Str {
  plain        | "A1"
  padded       | "A1 "
  lower        | "a1"
  composed     | "\u{100}1"
  decomposed   | "A\u{304}1"
  other        | "B2"
  blank        | ""
}

data EasementDraft { burdened: Spelling?, benefited: List<Spelling> }

type Dealing = easement(Easement) | note(Text)

fn dealing_from(draft: EasementDraft?) -> Dealing {
  easement = draft else return :note("Z8")
  :easement(Easement {
    burdened: easement.burdened.map(spelling => "{spelling.number}"),
    benefited: easement.benefited.map(spelling => "{spelling.number}"),
  })
}

test "fetching the titles first gives the notice that looking each one up does" (
  drafts: List<EasementDraft?>,
  registered: List<Spelling>,
) {
  dealings = drafts.map(dealing_from)
  Register.titles = Set.of(registered.map(spelling => "{spelling.number}"))
  numbers = title_numbers(dealings)
  fetched = Set.of(numbers.filter(number => Register.titles.has(number)))
  expect examine(dealings, :hectares, number => fetched.has(number)) == examined(dealings)
  expect Register.has_title.calls.map(call => call.args.number) == numbers

  var named = List<Text>()
  for draft in drafts.filter_map(draft => draft) {
    if draft.burdened is some(spelling) { named.push_unique(spelling.number) }
    for spelling in draft.benefited { named.push_unique(spelling.number) }
  }

  expect numbers == named
}

data Lot { title: Text, area: Area }
data Plan { whole: Area, lots: List<Lot> }

Lot is Checked {
  may read
  title as [registered_title("No such title.")]
}

Plan is Checked {
  may read
  lots as [no_repeats("List it once.", "title"), areas_add_up("Resurvey.", "whole", "area")]
}

test "the register is asked about each spelling of a repeated title" {
  lots = ["A1 ", "A1"].map(title => Lot { title, area: "1 ha" })
  expect examined(Plan { whole: "2 ha", lots }).requisitions.map(found => found.path)
    == ["lots", "lots[1].title"]
  expect Register.has_title.calls.map(call => call.args.number) == ["A1 ", "A1"]
}

test "a list's rules come in their declared order, and lots with unknown titles still count" {
  lot = Lot { title: "WK9", area: "1 ha" }
  expect "{examined(Plan { whole: "3 ha", lots: [lot, lot] })}" == """
    1. lots: List it once.
       Repeated: "WK9" at lots[1].title, lots[2].title.
    2. lots: Resurvey.
       Total: 2 ha. Whole: 3 ha. Short by: 1 ha.
    3. lots[1].title: No such title.
       Lodged: "WK9".
    4. lots[2].title: No such title.
       Lodged: "WK9".

    """
  expect Register.has_title.calls.map(call => call.args.number) == ["WK9"]
}

type Land = titles(List<Text>) | unregistered

Land is Checked {
  may read
  titles as [no_repeats("List it once."), each_item(registered_title("No such title."))]
}

test "in a case's list too, a title can be a repeat of a registered one and still be unknown" {
  land = Land.titles(["A1", "A1\u{a0}"])
  expect "{examine(land, :hectares, number => number == "A1")}".lines() == [
    "1. titles: List it once.",
    `   Repeated: "A1" at titles[1], titles[2].`,
    "2. titles[2]: No such title.",
    `   Lodged: "A1\u{a0}".`,
  ]

  expect title_numbers(land) == ["A1", "A1\u{a0}"]
}

data Renumbering { old: Lot, current: Lot }

Renumbering is Checked {
  may read
  skip old
}

test "a title in a skipped field is neither faulted nor listed" {
  renumbering = Renumbering {
    old: Lot { title: "X9", area: "1 ha" },
    current: Lot { title: "B2", area: "1 ha" },
  }

  expect faulted(renumbering) == ["current.title"]
  expect title_numbers(renumbering) == ["B2"]
}
