// Examines an instrument far larger than any real one, to catch work that grows faster than it
// does.

import requisitions { Area, Checked, examine, title_numbers }
import requisitions/rules

const party_count = 100_000

data Party { role: Text, address: Text, title: Text, share: Area }
data Transfer { parties: List<Party>, description: Text }

Party is Checked {
  address as [rules.required("Give the address."), rules.length("Shorten it.", at_most: 200)]
  title as [rules.registered_title("No such title.")]
  share as [rules.area_range("Too small.", at_least: "100 acres")]
}

Transfer is Checked {
  parties as [rules.includes("Name a transferor.", field: "role", value: "transferor")]
  description as [rules.length("Shorten it.", at_most: 500)]
}

fn main() {
  parties = List.filled_by(party_count, at => {
    Party { role: "transferee", address: "", title: "T{at}", share: "1 ha" }
  })

  transfer = Transfer { parties, description: "é".repeat(1_000_000) }
  text = "{examine(transfer, :acres, number => number == "T0")}"
  last = "\n{3 * party_count + 1}. description: Shorten it.\n        Lodged: 1,000,000 characters."
  if not text.contains(last) { panic("the notice ends with {text.last_bytes(200)}") }

  to_places = "{examine(transfer, :acres, number => number == "T0", places: 12)}"
  share = "Lodged: 2.471053814672 acres (rounded; exactly 1 ha). Minimum: 100.000000000000 acres."
  if to_places.count(share) != party_count {
    panic("the notice starts {to_places.first_bytes(400)}")
  }

  if title_numbers(transfer) != parties.map(party => party.title) {
    panic("the title numbers aren't the parties' titles")
  }
}
