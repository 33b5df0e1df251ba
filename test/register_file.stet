// Looks titles up in a file, which README.md says that a lookup may read.

import io
import requisitions { Checked, examine }
import requisitions/rules

data Caveat { titles: List<Text> }

Caveat is Checked {
  titles as [rules.each_item(rules.registered_title("No such title."))]
}

fn main() {
  io.make_folders("tmp")
  io.save("tmp/register.txt", "A1\n")
  notice = examine(Caveat { titles: ["A1", "B2"] }, :acres, number => {
    io.read("tmp/register.txt").split('\n').has(number)
  })

  io.remove("tmp/register.txt")
  if notice.requisitions.map(found => found.path) != ["titles[2]"] {
    panic("the notice is {notice}")
  }
}
