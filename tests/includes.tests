// The rule that a list includes a party in some role.

import requisitions { Checked }
import requisitions/rules { includes }
import ./helpers { notice_for }

type Role = lessor | lessee | guarantor

data Party { name: Text = "lessee", role: Role?, capacity: Text = "solicitor" }
data Lease { parties: List<Party?>? }

Lease is Checked {
  may read
  parties as [
    includes("lessor", field: "role", value: "lessor"),
    includes("lessee", field: "role", value: "lessee"),
    includes("solicitor", field: "capacity", value: "solicitor"),
  ]
}

fn missing(take parties: List<Party?>?) -> List<Text> {
  notice_for(Lease { parties }).requisitions.map(requisition => requisition.wording)
}

test "each missing party is one requisition, whoever else is listed" (roles: List<Role?>) {
  var expected = List<Text>()
  if not roles.has(:lessor) { expected.push("lessor") }
  if not roles.has(:lessee) { expected.push("lessee") }
  if roles.is_empty() { expected.push("solicitor") }
  expect missing(roles.map(role => some(Party { role }))) == expected
}

test "a text has to match exactly" {
  capacity = each("", "Solicitor", " solicitor", "solicitor ", "solicitor's clerk")
  expect missing([Party { role: :lessor, capacity }]) == ["lessee", "solicitor"]
}

test "leaving out the list or an item doesn't excuse a required party" {
  expect missing(none) == ["lessor", "lessee", "solicitor"]
  expect missing([none]) == ["lessor", "lessee", "solicitor"]
}
