// Compares the package with an examiner written by hand for one kind of instrument.

import json { Json }
import requisitions { Area, AreaUnit, Checked, examine }
import time { Date }
import requisitions/rules
import ./helpers { day, faulted }

type Role = lessor | lessee | guarantor

data Party { role: Role, address: Text?, titles: List<Text> }
data Lease { parties: List<Party>, starts: Date?, ends: Date, area: Area? }

Lease is Json

Party is Checked {
  may read
  address as [rules.required("no address"), rules.length("bad length", at_least: 2, at_most: 3)]
  titles as [rules.each_item(rules.registered_title("no title")), rules.count("many", at_most: 2)]
}

Lease is Checked {
  may read
  parties as [rules.required("no parties"), rules.includes("no lessor", "role", "lessor")]
  starts as [rules.date_range("too early", earliest: day("2027-01-02"))]
  ends as [rules.not_before("ends first", "starts")]
  area as [rules.required("no area"), rules.area_range("bad area", "1 acre", "1 ha")]
}

// A lease is drawn from small numbers, so that its values often fall on a limit.
type Few = Int where 0 <= it <= 4

data PartyDraft { role: Role, letters: Few?, titles: List<Few> }
data LeaseDraft { parties: List<PartyDraft>, starts: Few?, ends: Few, area: Few? }

const square_metres = [0, 4_046, 4_047, 10_000, 10_001]

fn lease_from(draft: LeaseDraft) -> Lease {
  Lease {
    parties: draft.parties.map(party => Party {
      role: party.role,
      address: party.letters.map(size => "x".repeat(size)),
      titles: party.titles.map(number => "{number}"),
    }),
    starts: draft.starts.map(days => day("2027-01-0{days + 1}")),
    ends: day("2027-01-0{draft.ends + 1}"),
    area: if draft.area is some(at) { Area.read("{square_metres[at]} m²") } else { none },
  }
}

// The register has the titles 0 and 1.
fn faults_by_hand(draft: LeaseDraft) -> List<Text> {
  var faults = List<Text>()
  if draft.parties.is_empty() { faults.push("parties: no parties") }
  if draft.parties.all(party => party.role != :lessor) { faults.push("parties: no lessor") }
  for at, party in draft.parties {
    path = "parties[{at + 1}]"
    if party.letters is none | some(0) { faults.push("{path}.address: no address") }
    if party.letters is some(0 | 1 | 4) { faults.push("{path}.address: bad length") }
    if party.titles.size > 2 { faults.push("{path}.titles: many") }
    for title_at, number in party.titles {
      if number > 1 { faults.push("{path}.titles[{title_at + 1}]: no title") }
    }
  }

  if draft.starts == 0 { faults.push("starts: too early") }
  if draft.starts is some(starts) and draft.ends < starts { faults.push("ends: ends first") }
  if draft.area is none { faults.push("area: no area") }
  if draft.area is some(0 | 1 | 4) { faults.push("area: bad area") }
  faults
}

test "a notice agrees with an examiner written by hand" (draft: LeaseDraft, unit: AreaUnit) {
  notice = examine(lease_from(draft), unit, number => number is "0" | "1")
  expected = faults_by_hand(draft)
  expect "{notice}".lines().filter(line => not line.starts_with(" ")).join("\n")
    == List.filled_by(expected.size, at => "{at + 1}. {expected[at]}").join("\n")
}

test "a faulty instrument can be read from JSON and then examined" {
  lease = json.decode<Lease>(`{"parties": [], "ends": "2027-01-01", "area": "0.4 ha"}`)
  expect faulted(lease) == ["parties", "parties", "area"]
}
