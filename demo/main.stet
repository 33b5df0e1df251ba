// Examines a lease, prints its notice of requisitions, and examines it again once it's mended.

import requisitions { Area, Checked, examine }
import time { Date }
import requisitions/rules

type Role = lessor | lessee | guarantor

data Party { role: Role, name: Text, address: Text? }

Party is Checked {
  may read
  name as [rules.required("State the party's full name.")]
  address as [rules.required("State an address for service.")]
}

data Premises { titles: List<Text>, description: Text, area: Area }

Premises is Checked {
  may read

  titles as [
    rules.required("Quote the title that the lease affects."),
    rules.each_item(rules.registered_title("Quote a title that is on the register.")),
  ]

  description as [rules.length("Describe the premises briefly.", at_least: 10, at_most: 200)]
  area as [rules.area_range("A farm lease must cover at least one acre.", at_least: "1 acre")]
}

data Lease { parties: List<Party>, premises: Premises, starts: Date, ends: Date }

const register_opened = Date { year: 1990, month: 1, day: 1 }

Lease is Checked {
  may read

  parties as [
    rules.includes("A lessor must be a party.", field: "role", value: "lessor"),
    rules.includes("A lessee must be a party.", field: "role", value: "lessee"),
  ]

  starts as [rules.date_range("The term can't predate the register.", earliest: register_opened)]
  ends as [rules.not_before("The term can't end before it starts.", field: "starts")]
}

// A lookup can search memory or read a file, but can't ask a database. A registry with one would
// first fetch the titles that `title_numbers` lists, as README.md shows, and search those here.
fn title_exists(number: Str) -> Bool { number is "WK1041" | "WK1042" }

fn report(lease: Lease) {
  notice = examine(lease, :acres, title_exists)
  Console.print(if notice.is_empty() { "No requisitions." } else { "{notice}" })
}

fn main() {
  var lease = Lease {
    parties: [
      Party { role: :lessor, name: "Mere Tane", address: "4 Mill Lane, Warwick" },
      Party { role: :guarantor, name: "Owen Price", address: none },
    ],
    premises: Premises { titles: ["WK1041", "WK1402"], description: "Top field", area: "0.4 ha" },
    starts: Date { year: 2027, month: 3, day: 25 },
    ends: Date { year: 2027, month: 3, day: 24 },
  }

  report(lease)

  lease.parties[1] = Party { role: :lessee, name: "Owen Price", address: "Glebe Farm, Warwick" }
  lease.premises = Premises {
    titles: ["WK1041", "WK1042"],
    description: "Top field, north of Mill Lane",
    area: "4,046.8564224 m²",
  }

  lease.ends = Date { year: 2037, month: 3, day: 24 }
  report(lease)
}
