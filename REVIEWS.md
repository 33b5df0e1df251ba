# Reviews

## 2027-01-07, at 42253c8
One bug: a title lookup can't read a SQL database. I found no wrong notice or conversion.

### What I tried
All of it was from separate programs that added the package with `stet add`.
- 100,000 random plans read from JSON, with every kind of rule but `date_range`, in each unit and with each number of places or none. They had halves, carries, the largest areas, left-out values, and totals built to be on or just past the tolerance. Every notice matched a model in exact fractions, byte for byte.
- Rules reached through distinct and refined types, Box, Frozen, tuples and variants, and declarations that could lose a rule, such as one on a skipped field or a field named twice.
- Odd areas and shares, and lengths of emoji, flags, combining marks and invisible characters.
- Texts of a million such characters, 200,000 titles, 100,000 shares and 5,000 levels of nesting.
- Building lookups that read a file, Stet's store, a SQL database and a web service.

### Bugs
**1. A lookup that only reads a SQL database doesn't build.**

Input: in a project from `stet new DIR server sql`, with the package added, run `stet build` on this.
```stet
import registry/requisitions { Checked, examine }
import registry/requisitions/rules
import server/db { Db }

data Caveat { title: Text }

Caveat is Checked {
  may read
  title as [rules.registered_title("No such title.")]
}

fn main() {
  with Db = db.open_from_settings(db.all_serializable()) {
    notice = examine(Caveat { title: "A1" }, :acres, number => db.one<Int>("select 1 where {number} = {"B"}") is not none)
    Console.print("{notice}")
  }
}
```
Right answer: it builds, and gives one requisition for `title`. README.md says "The lookup may read a database or a file", and SPEC.md that it "may check but never change anything". `db.one` runs in a read-only transaction, and the same query passes `stet check` outside the lookup.

What it did: the build stops at the call of `examine`, with ``effect-not-allowed: `main` passes a function that calls `Db.allows_names` through `one`, but that function is only allowed to read``. It's refused too with `tx.one` in a `db.snapshot`, inside `db.outside_transaction`, and behind the caller's own `readonly` port. So a registry whose titles are in Postgres can't ask for them from the lookup. Lookups that read a file or Stet's store pass `stet check`.

### Gaps for the owner to decide
README.md or NOTES.md allows each of these, and I saw each one.
1. **A lookup can't make an HTTP GET either.** With bug 1, that rules out both of the usual ways to reach a register that's kept elsewhere.
2. **One value that's left out turns off a total, even one that's already over.** Lots of 9 ha and none in a whole of 2 ha give an empty notice, and so do shares of `1`, `1` and none, or no lots at all. Only a separate `required` catches those.
3. **`no_repeats` passes `"WK1"` beside `"WK1 "`.** If the lookup trims what it's asked, a title that's listed twice gets no requisition.
4. **`includes` with `"lessor"` faults a list whose party's role is `"Lessor"`,** and the requisition has no particulars to show why.
5. **`1,500 ha` is read as fifteen hundred hectares.** Someone who writes a decimal comma meant 1.5 ha. `1,5 ha` and `0,500 ha` are refused.
6. **A bad number of places that's only known at run time panics,** so a caller can't catch it. And `places: setting.to_int()` with a setting of `"four"` passes none, which quietly means no set number.
7. **`length` with `at_most: 200` passes a letter followed by a million zero-width spaces,** which is 3 MB.
8. **A lodging party can keep `examine` busy.** 100,000 shares with different nine-digit denominators took 33 s, and gave a 1.9 MB notice. A `count` rule on the list wouldn't stop that, since every rule is judged. 5,000 levels of nesting, with a fault at each, took 585 MB.

Neither file mentions this one. A `List<u8>` with no rules, such as a scanned plan, takes about 40 times its size in memory unless it's skipped: 780 MB for 20 MB, in 0.7 s.

## 2027-01-07, second review, at 5330d89
Two bugs, both records that README.md allows and that don't build. I found no wrong notice or conversion. The code hasn't changed since the review above, so its bug and gaps are still open.

### What I tried
I looked where that review didn't, from separate programs that added the package with `stet add`.
- `required` on fields of 18 types, most from Stet's own libraries. Rules on types from another module, with private fields, and on tables, nested optionals and types that hold each other. No rule was lost silently.
- A record of 300 fields and 600 long rules, which built and ran in about a second.
- `date_range`, `not_before` and `not_after` together, on lists, and in the years 0 and 9999.
- Areas written and read back as JSON and bytes, and read from CSV.
- A running server that examined plans inside a change to Stet's store, with the lookup reading that store. Twenty callers at once got the same notice, and it was the same after a restart.
- Running a lookup that reads a file, and one whose file is missing. Lookups that change a local, a shared value, or a file behind a `readonly` port were all refused.
- Lengths in Thai, Devanagari and Hangul, texts of a million joining marks, and lists of a million repeats, unknown titles and unreadable shares. Time grew in step with size.
- The package's tests built as JavaScript, and `stet release`. Both passed.

### Bugs
**1. `required` can't be put on a `time.Timestamp`, a `Url` or a `Path`.**

Input: `stet build` on this.
```stet
import registry/requisitions { Checked, examine }
import registry/requisitions/rules
import time

data Transfer { lodged_at: time.Timestamp? }

Transfer is Checked {
  may read
  lodged_at as [rules.required("State when it was lodged.")]
}

fn main() { Console.print("{examine(Transfer { lodged_at: none }, :acres, _ => true)}") }
```
Right answer: `1. lodged_at: State when it was lodged.`, which is what it prints if the field is a `Moment?`. SPEC.md says that the package checks "any registry instrument record". README.md says that `required` is for "any field", and names only a Map and a Set as types that can't be checked.

What it did: the build stops with ``unmet-trait: This needs `Checked`, and the part `lodged_at` is a `time.Timestamp`, which doesn't meet it``. So it does for a `Url` or a `Path`, such as a link to the deposited plan, and for a `Deque` or a `json.Value`. Neither thing that the error suggests keeps the rule. `pub time.Timestamp is Checked` is refused as `not-yours`, and a skipped field can't have rules. A distinct type is refused too. The caller has to change the field's type, or wrap it in a record that skips it.

**2. A Map in a variant's case can't be left out with `skip`.** This one is small.

Input: the same two imports of the package, and then this.
```stet
type Instrument = caveat(title: Text) | general(details: Map<Text, Text>)

Instrument is Checked {
  may read
  caveat as [rules.required("Quote the title.")]
  skip details
}

fn main() { Console.print("{examine(Instrument.caveat(""), :acres, _ => true)}") }
```
Right answer: `1. title: Quote the title.` README.md says that records and variants "can nest freely", and of a Map, to "leave such a field out with `skip`".

What it did: the build stops with ``unknown-member: `Instrument` has no field or case called `details` ``. Skipping the whole case is refused in the same words. So no case of that instrument can be examined until the Map is moved into a record of its own.

### Gaps for the owner to decide
README.md or NOTES.md allows the first three, and I saw each one.
1. **An unreadable area gets no notice at all.** A plan in JSON with a lot of `"1 sq m"`, or a blank whole, is refused as it's read. The lodging party hears of that one field and none of the other faults, though an unreadable share gets a requisition.
2. **An optional title that's sent as `""` is faulted as unknown.** A form that sends blanks for unused boxes gets a requisition for a title that it never had to give. `required` and `no_repeats` treat a blank as not given.
3. **`no_repeats` passes `"Tāne"` twice** if one has its macron as a separate character, though they print the same.
4. **A list type that holds only itself, as `type Tree = distinct List<Tree>` does, doesn't build as a field.** The error is about the evaluator's limit of 10,000 nested calls. It's unlikely in an instrument.
