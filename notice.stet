// The numbered notice that goes to the lodging party.

// One thing to fix.
pub data Requisition {
  number: Int,

  // The field at fault, such as "parties[2].address". A list's items count from one.
  path: Text,

  // The broken rule's own words.
  wording: Text,

  // What was lodged and the limit that it's past, if there's anything to show.
  particulars: Text?,
}

pub type Notice { pub readonly requisitions: List<Requisition> }
  // Requisitions are numbered from one with no gaps.
  claim every at, requisition in @requisitions { requisition.number == at + 1 }

Notice is Equal

internal fn Notice.new() -> Notice { Notice { requisitions: [] } }

internal fn Notice.add(edit self, path: Str, wording: Str, take particulars: Text?) {
  @requisitions.push(Requisition { number: @requisitions.size + 1, path, wording, particulars })
}

pub fn Notice.is_empty(self) -> Bool uses nothing { @requisitions.is_empty() }

// Each requisition starts a line, and the rest of its lines are indented past its number. An empty
// notice has no text at all.
Notice is Shown {
  fn text(self) -> Text {
    // Every requisition is printed whole, once and in order.
    claim result == @requisitions.flat_map(requisition => printed(requisition))

    var text = ""
    for requisition in @requisitions {
      label = "{requisition.number}. "
      var entry = "{requisition.path}: {requisition.wording}"
      if requisition.particulars is some(particulars) { entry.add("\n{particulars}") }
      text.add("{label}{entry.replace("\n", "\n" + " ".repeat(label.size))}\n")
    }

    text
  }
}

spec fn printed(requisition: Requisition) -> [u8] {
  label = signed_decimal(requisition.number) + ". "
  below = if requisition.particulars is some(particulars) { "\n" + particulars } else { [] }
  lines = requisition.path + ": " + requisition.wording + below
  label + lines.replace("\n", "\n" + " ".repeat(label.size)) + "\n"
}
