#!/bin/sh
# Makes a registry's own project, with the code that README.md shows for a register in a SQL
# database, and tests that against Postgres.
set -e
command -v psql > /dev/null || { echo "Postgres isn't installed." > "$SKIP_FILE"; exit 0; }

package=$PWD
project=$(mktemp -d)
trap 'rm -rf "$project"' EXIT

cd "$project"
mkdir src
head -1 "$package/package.stet" > package.stet

sed -n "/^## A register that's kept elsewhere/,/^\`\`\`\$/p" "$package/README.md" |
  sed '1,/^```stet$/d;$d' > src/main.stet

cat >> src/main.stet <<'STET'

data Easement { burdened: Text, benefited: List<Text> }

Easement is Checked {
  may read
  burdened as [rules.registered_title("No such title.")]
  benefited as [rules.each_item(rules.registered_title("No such title."))]
}

type Register {}

Register is db.Schema {
  steps = [db.step("titles", "create table title (number text); insert into title values ('A1')")]
}

fn main() {
  var opened = db.open_from_settings(db.all_serializable())
  opened.migrate<Register>()
  with db.Db = opened {
    Console.print("{examine_with_database(Easement { burdened: "B2", benefited: [] })}")
  }
}
STET

sed -i '1a import registry/requisitions/rules' src/main.stet

cat > src/main.tests <<'STET'
import fake_net
import server/test_db

with fake_net.Network = test_db.network(), Net = fake_net.FakeNet {}
with test_db.TestDb = test_db.new(Register.steps)

fn unknown_titles(burdened: Str, take benefited: List<Text>) -> List<Text> {
  test_db.connect(connection => with db.Pool = db.new_pool(), db.Db = connection {
    examine_with_database(Easement { burdened, benefited }).requisitions.map(found => found.path)
  })
}

test "each title that the table lacks is faulted, wherever it's named" {
  expect unknown_titles("B2", ["A1", "B2"]) == ["burdened", "benefited[2]"]
  expect unknown_titles("A1", []).is_empty()
}

test "an odd title is only unknown, and doesn't upset the query" {
  odd: List<Text> = ["A1 ", "a1", "", "NULL", "A1\u{0}", `A1","'\`]
  expect unknown_titles("A1", odd) == List.filled_by(odd.size, at => "benefited[{at + 1}]")
}
STET

{ stet add "$package" registry/requisitions && stet test; } > log 2>&1 || { cat log; exit 1; }
