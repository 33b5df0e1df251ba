// Proves, as a caller could, that five instruments each pass exactly when they're in order.
//
// `examine`'s own claims start from the values and rules that were read from a record. These start
// from a record's own fields, so they also cover reading it, and the functions that make its rules.

import requisitions { Area, Checked, examine }
import time { Date }
import requisitions/rules {
  area_range, count, date_range, each_item, includes, not_after, not_before, registered_title,
  required,
}

data Caveat { title: Str, plans: [List<Text>] }

Caveat is Checked {
  may read
  title as [registered_title("No such title.")]
  plans as [each_item(each_item(registered_title("No such plan.")))]
}

pub fn caveat_passes(caveat: Caveat, register: Set<Text>) -> Bool {
  claim result
    == (register.has(caveat.title) and every plan in caveat.plans {
      every number in plan { register.has(number) }
    })

  examine(caveat, :acres, number => register.has(number)).is_empty()
}

type Role = transferor | transferee

data Party { role: Role? }
data Transfer { parties: List<Party> }

Transfer is Checked {
  may read
  parties as [includes("Name a transferor.", "role", "transferor"), count("Too few.", at_least: 2)]
}

pub fn transfer_passes(transfer: Transfer) -> Bool {
  spec has_transferor = any party in transfer.parties { party.role == :transferor }

  claim if result { has_transferor and transfer.parties.size >= 2 }
  claim if has_transferor and transfer.parties.size >= 2 { result }

  examine(transfer, :acres, _ => false).is_empty()
}

data Lease { signed: Date?, starts: Date, ends: Date? }

const opened = Date { year: 1990, month: 1, day: 1 }
const closes = Date { year: 2090, month: 1, day: 1 }

Lease is Checked {
  may read
  signed as [required("Date it."), not_after("Sign it first.", "starts")]
  starts as [date_range("Too early.", earliest: opened)]
  ends as [not_before("It ends first.", "starts"), date_range("Too late.", latest: closes)]
}

pub fn lease_passes(lease: Lease) -> Bool {
  spec is_signed = lease.signed is some(signed) and signed <= lease.starts
  spec can_end = if lease.ends is some(ends) { lease.starts <= ends <= closes } else { true }

  claim result == (is_signed and opened <= lease.starts and can_end)

  examine(lease, :acres, _ => false).is_empty()
}

type Land = whole | part(Area)

const acre: Area = "1 acre"

Land is Checked {
  may read
  part as [area_range("Too large.", at_most: acre)]
}

pub fn land_passes(land: Land) -> Bool {
  claim result == not (land is :part(area) and acre.is_smaller_than(area))

  examine(land, :acres, _ => false).is_empty()
}

data Plan { scan: List<u8> }

Plan is Checked {
  may read
  scan as [required("Attach it."), count("Too large.", at_most: 10_000_000)]
}

pub fn plan_passes(plan: Plan) -> Bool {
  claim result == (1 <= plan.scan.size <= 10_000_000)

  examine(plan, :acres, _ => false).is_empty()
}
