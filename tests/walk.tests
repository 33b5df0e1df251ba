// How a record is walked: which rules are found, under what path, and in what order.

import requisitions { Checked, Notice, examine }
import requisitions/rules { required }

fn paths(notice: Notice) -> List<Text> { notice.requisitions.map(requisition => requisition.path) }

data Party { name: Text, address: Text? }

Party is Checked {
  may read
  name as [required("Name the party.")]
  address as [required("Give the party's address.")]
}

data Transfer { reference: Text, parties: List<Party>, witness: Party?, fee: Int? }

// These are declared in another order than the fields, on purpose.
Transfer is Checked {
  may read
  fee as [required("Pay the fee.")]
  parties as [required("List the parties.")]
  reference as [required("Give a reference."), required("Quote it on the cover sheet.")]
}

const ann = Party { name: "Ann", address: "1 High Street" }
const sound = Transfer { reference: "T1", parties: [ann], witness: none, fee: 0 }

test "a record that breaks no rule yields an empty notice" { expect examine(sound).is_empty() }

test "each broken rule is one requisition, in the order of the fields" {
  transfer = Transfer {
    reference: "",
    parties: [ann, Party { name: "", address: none }],
    witness: Party { ..ann, address: "" },
    fee: none,
  }

  expect "{examine(transfer)}" == """
    1. reference: Give a reference.
    2. reference: Quote it on the cover sheet.
    3. parties[2].name: Name the party.
    4. parties[2].address: Give the party's address.
    5. witness.address: Give the party's address.
    6. fee: Pay the fee.

    """
}

test "an empty list isn't given" {
  expect paths(examine(Transfer { ..sound, parties: [] })) == ["parties"]
}

test "text that can't be seen isn't given" {
  name = each(" ", "\t\n", "\u{a0}", "\u{3000}", "\u{200b} \u{feff}")
  expect paths(examine(Party { ..ann, name })) == ["name"]
}
