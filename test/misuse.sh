#!/bin/sh
# Builds programs that misuse the package, and expects each to be refused for the right reason.
set -e
mkdir -p tmp

refuses() {
  {
    echo 'import requisitions { Area, Checked, examine }'
    echo 'import requisitions/rules'
    cat
  } > tmp/misuse.stet

  if stet build tmp/misuse.stet --dev -o tmp/misuse > tmp/misuse.log 2>&1; then
    echo "built, but should have been refused with: $1"
    exit 1
  fi

  grep -qF "$1" tmp/misuse.log || { cat tmp/misuse.log; exit 1; }
}

# The record is nested, and its list is empty, so no value of it is ever examined.
refuses 'Rule 1 on `area` is only for text.' <<'END'
data Lot { area: Area }
Lot is Checked { area as [rules.length("Shorten it.", at_most: 9)] }
data Plan { lots: List<Lot> }
fn main() { _ = examine(Plan { lots: [] }, :acres, _ => true) }
END

refuses 'Rule 1 on `lot` is only for a list.' <<'END'
type Land = lot(Text) | whole
Land is Checked { lot as [rules.count("Add one.", at_least: 1)] }
fn main() { _ = examine(Land.whole, :acres, _ => true) }
END

refuses "names \`whole\` as its whole, which isn't an area" <<'END'
data Lot { area: Area }
data Plan { whole: Text, lots: List<Lot> }
Plan is Checked { lots as [rules.areas_add_up("Resurvey.", whole: "whole", field: "area")] }
fn main() { _ = examine(Plan { whole: "3 ha", lots: [] }, :acres, _ => true) }
END

# A type that can't be looked into stops the build, so that no rule on it or inside it is lost.
for type in 'Map<Text, Party>' 'Set<Party>' 'Deque<Party>' 'Heap<Party>' json.Value 'fn() -> Party'
do
  for holder in "data Holder { it: List<($type)?> }" "type Holder = held(it: $type) | nothing"; do
    refuses 'unmet-trait: This needs `Checked`' <<END
import json
data Party { name: Text }
Party is Checked { name as [rules.required("Name the party.")] }
$holder
fn main() { _ = examine(List<Holder>(), :acres, _ => true) }
END
  done
done

# Nor can a rule be lost by skipping its field.
refuses 'has no field or case called `notes`' <<'END'
data Caveat { notes: Map<Text, Text>? }
Caveat is Checked { notes as [rules.required("Add a note.")]; skip notes }
fn main() { _ = examine(Caveat { notes: none }, :acres, _ => true) }
END

refuses "\"1,5 ha\" isn't an area" <<'END'
fn main() { _ = rules.area_range("Resurvey.", at_least: "1,5 ha") }
END

for places in 13 -1; do
  refuses 'clause of `Places`' <<END
const acre: Area = "1 acre"
fn main() { _ = acre.text_in(:hectares, places: $places) }
END

  refuses 'clause of `Places`' <<END
data Caveat { title: Text }
fn main() { _ = examine(Caveat { title: "A1" }, :acres, _ => true, places: $places) }
END
done

# The lookup may check, but never change anything.
refuses 'readonly' <<'END'
import io
data Caveat { title: Text }
Caveat is Checked { title as [rules.registered_title("No such title.")] }
fn main() {
  _ = examine(Caveat { title: "A1" }, :acres, number => {
    io.save("titles.txt", number)
    true
  })
}
END

rm tmp/misuse.stet tmp/misuse.log
