# requisitions
Before a land registry registers an instrument, such as a transfer, a lease or an easement, an examiner checks it and sends the lodging party a notice of *requisitions*, which are the things to fix. This Stet package writes that notice. You declare rules on the fields of your own records, and it gives one numbered requisition for each rule that's broken, with the field's path and the rule's own wording. Areas are converted exactly, and are never rounded silently.

## Examining a record
Add the package to a program with `stet add DIR registry/requisitions`, where DIR is this folder. Then list each record's rules in a line for `Checked`, and call `examine`. In that line, `may read` lets the package read the record's fields.

```stet
import registry/requisitions { Area, Checked, examine }
import registry/requisitions/rules

data Party { name: Text, address: Text? }
data Transfer { title: Text, parties: List<Party>, area: Area }

Party is Checked {
  may read
  address as [rules.required("State an address for service.")]
}

Transfer is Checked {
  may read
  title as [rules.registered_title("Quote a title that is on the register.")]
  area as [rules.area_range("A new lot must be at least one acre.", at_least: "1 acre")]
}

fn main() {
  transfer = Transfer {
    title: "WK1402",
    parties: [Party { name: "Ann", address: "4 Mill Lane" }, Party { name: "Bo", address: none }],
    area: "0.4 ha",
  }

  notice = examine(transfer, :acres, number => number == "WK1041")
  Console.print("{notice}")
}
```
That program prints this notice:
```
1. title: Quote a title that is on the register.
   Lodged: "WK1402".
2. parties[2].address: State an address for service.
3. area: A new lot must be at least one acre.
   Lodged: 0.9884 acres (rounded; exactly 0.4 ha). Minimum: 1 acre.
```

`examine` takes the record and three more things:
- **The unit** that the notice shows areas in is `:square_metres`, `:hectares` or `:acres`.
- **The title lookup** is your function that says whether a title number exists.
- **The number of [decimal places](#decimal-places)** for areas comes last, and may be left out.

The lookup may search what's in memory or read a file, but it can't change anything. That rules out every SQL query and HTTP request, even one that only reads, so for those, [fetch the titles first](#a-register-thats-kept-elsewhere). If the lookup fails, `examine` fails with it.

If no rule is broken, `notice.is_empty()` is true. To lay a notice out yourself, use `notice.requisitions`, each of which has a `number`, `path`, `wording` and `particulars`. The particulars, if there are any, are the line below the wording that says what was lodged.

There's a longer example in demo/main.stet.

## Rules
Each rule takes its wording first. A range includes its limits, and either one may be left out.

| Rule | For | What it asks |
|-|-|-|
| `required(wording)` | any field that [can be checked](#types-that-can-be-checked) | It isn't none, blank text or an empty list. |
| `includes(wording, field, value)` | a list of records | Some item's `field` is `value`, such as a party whose `"role"` is `"lessor"`. |
| `count(wording, at_least, at_most)` | a list | It has that many items. |
| `length(wording, at_least, at_most)` | text | It has that many characters. |
| `date_range(wording, earliest, latest)` | a `time.Date` | It's in that range. |
| `not_before(wording, field)`, `not_after(wording, field)` | a `time.Date` | It isn't before, or after, another date in the same record. |
| `area_range(wording, at_least, at_most)` | an `Area` | It's in that range, whatever the units. |
| `registered_title(wording)` | text | Your lookup says that the title exists. |
| `areas_add_up(wording, whole, field, tolerance)` | a list | Its items' areas total the `whole`, another `Area` in the same record, give or take any `tolerance`. |
| `shares_add_up(wording, field)` | a list | Its items' shares, which are text, total exactly one. |
| `no_repeats(wording, field)` | a list | No two of its items have the same text. |
| `each_item(rule)` | a list | Every item meets the rule. |

A rule that doesn't fit its field, such as `length` on a date, stops your build at that field. Don't write these rules as a type's `where`, since a faulty instrument then couldn't be held in order to be examined.

## Parts and wholes
`areas_add_up`, `shares_add_up` and `no_repeats` each name a `field` of the list's items, or none if the items are themselves the values. A missing field, or one of the wrong kind, stops your build. A broken rule gives one requisition, at the list's path.

```stet
data Lot { title: Text, area: Area }
data Plan { whole: Area, lots: List<Lot>, shares: List<Text> }

Plan is Checked {
  may read

  lots as [
    rules.no_repeats("List each title once.", field: "title"),
    rules.areas_add_up("Account for all the land.", whole: "whole", field: "area", tolerance: "1 m²"),
  ]

  shares as [rules.shares_add_up("The shares must total one.")]
}

fn main() {
  plan = Plan {
    whole: "3 ha",
    lots: [Lot { title: "WK1", area: "1.5 ha" }, Lot { title: "WK1", area: "14,000 m²" }],
    shares: ["2/3", "1/2"],
  }

  Console.print("{examine(plan, :hectares, _ => true)}")
}
```
With the first example's imports, that prints:
```
1. lots: List each title once.
   Repeated: "WK1" at lots[1].title, lots[2].title.
2. lots: Account for all the land.
   Total: 2.9 ha. Whole: 3 ha. Short by: 0.1 ha. Tolerance: 0.0001 ha.
3. shares: The shares must total one.
   Total: 7/6. Over by: 1/6.
```

- **Areas** may be in any units, and their total may be larger or finer than an `Area` can be. With no tolerance, any difference breaks the rule. A rounded total or difference has its exact value beside it, in square metres.
- **A share** is `1`, or a fraction such as `2/3` of two whole numbers from 1 to 999999999, with spaces allowed at its ends and around the slash. Any other text, even blank, breaks the rule. Then there's no total, and each such share has a sentence: `Unreadable: "one half" at owners[2].share.`
- **A repeat** is a text that differs from another only in blanks at its ends, in invisible characters anywhere, or in spellings that Unicode calls canonically equivalent, such as `ā` as one character or two. Capitals, accents and inner spaces still tell texts apart, so `WK1`, `wk1` and `WK 1` aren't repeats. Nor are letters of different alphabets that look alike. The particulars quote the first as it was lodged, and the register is still asked about each as it was lodged. Blank and left-out texts never count.

An empty or left-out list breaks none of these rules. No total is judged if the whole is left out. If some items' areas or shares are left out, those that are given are judged for an excess only, and the particulars end with `Parts that are left out aren't counted.` So to catch every shortfall, declare `required` on the whole and the parts too. An unreadable share breaks its rule whatever is left out. A part that breaks some other rule still counts.

A list of 100,000 lots, titles or equal shares takes under a second. Shares with many different denominators take time that grows with the square of their number: 10,000 of nine digits take 0.6 s, and 100,000 take 40 s.

## Areas
An `Area` is written as `"2.5 ha"`, `"1 acre"` or `"4,046.8564224 m²"`, in a literal, in JSON or for `Area.read(text)`. It holds 15 digits before the point and 12 after, and more are refused, never rounded. `area.text_in(unit)` converts it, and gives every digit if the decimal ends. If it doesn't, it gives four places with the exact value beside them. A notice shows areas in the same way.

## Decimal places
To match a registry's plans and forms, give `places`, from 0 to 12, for a notice or for one area.

```stet
notice = examine(transfer, :hectares, number => number == "WK1041", places: 4)
text = transfer.area.text_in(:hectares, places: 4)  // "0.4000 ha"
```
The first example's third requisition then reads:
```
3. area: A new lot must be at least one acre.
   Lodged: 0.4000 ha. Minimum: 0.4047 ha (rounded; exactly 1 acre).
```

Each lodged area, limit, total, whole, difference and tolerance then has exactly that many places. A figure with fewer is filled out with zeros. One with more goes to the nearest, and a half goes up. With 0 places there's no decimal point. Shares, counts, lengths and dates don't change, and areas are still judged exactly.

A rounded figure still has the exact value beside it, with all of its digits, even in the notice's own unit: `2.8834 ha (rounded; exactly 2.88338520096 ha)`.

Any other number is refused. A literal such as `places: 13` stops your build. A number that's only known at run time makes the call panic, even if the notice would have no area, so check one from outside before you pass it.

## Types that can be checked
A field can be text, an `Area` or a `time.Date`. It can also be a number, a Bool, a Char, a `time.Timestamp`, a `Moment`, a `Duration`, a `Url` or a `Path`. Those take only `required`, and meet it whenever they're given.

Records, tuples, variants, optionals, lists, distinct types, `Box` and `Frozen` can nest freely, and a variant's case that holds one value can have rules too. Time and memory grow with the square of the depth of nesting, which matters from a few thousand levels. JSON stops at 100 by default.

A list of bytes, such as a scanned plan, takes no memory or time for each byte, and has the rules that any list has. So does a list of numbers, or of the other types above that take only `required`, unless its items are optional.

A `Map`, a `Set`, a `Deque`, a `Heap`, a `json.Value` and a stored function can't be checked. Nor can any other type that keeps its fields private, unless its own module has a line for `Checked`. Such a field stops your build, so no rule on it or inside it is passed over. Do one of these instead:
- **To check what's in it,** hold that in a list, such as a list of records in place of a Map.
- **To leave it unchecked,** name it after `skip` in its record's line. A skipped field can't have rules, and none inside it is judged.
- **To require it, or to have it in a variant's case,** where `skip` doesn't work, put it in a record of its own that skips it. That record meets `required` whenever it's given, even if its Map is empty.

```stet
data Details { entries: Map<Text, Text> }
type Instrument = caveat(title: Text) | general(details: Details?)

Details is Checked {
  may read
  skip entries
}

Instrument is Checked {
  may read
  general as [rules.required("Give the details.")]
}
```

## A register that's kept elsewhere
`title_numbers` gives the numbers that `examine` will ask about, each once, as it was lodged, in the order of the fields. Ask your database or web service about those, and let the lookup search its answers.

```stet
import registry/requisitions { Checked, Notice, examine, title_numbers }
import server/db

fn examine_with_database(instrument: any Checked) -> Notice {
  // Postgres refuses a text with a NUL in it, so no title that it holds has one.
  numbers = title_numbers(instrument).filter(number => not number.contains("\u{0}"))
  registered = Set.of(db.all<Text>("""
    select lodged.number from unnest({numbers}::text[]) as lodged (number)
    where exists (select 1 from title where title.number = lodged.number)
    """))

  examine(instrument, :hectares, number => registered.has(number))
}
```

Keep each number as it was lodged, as this query does, since that's what the lookup is asked. The notice is then the one that looking each up would give. `title_numbers` goes through the whole record, so it can take as long as `examine` does.

## What's proved
A proof covers every input, where a test covers only those that it tries. `examine` first reads your record's values and the rules on its fields, and that step is only tested. The following are proved for whatever it reads, in any unit and with any number of places or none:
- Each broken rule gives exactly one requisition, with its field's path and its own wording, in the order of the fields. Nothing else gives one. meaning.stet says what breaks each rule, and how a path is written.
- The notice is empty exactly when every field, however deeply nested, keeps every rule on it.
- A title passes exactly when the lookup says that it exists, spelled as it was lodged.
- `title_numbers` leaves out no title that matters: a lookup that knows the register's answers for just those numbers finds the same broken rules as one that knows the whole register.
- Areas are compared exactly, with an acre of 4,046.8564224 m².
- `areas_add_up` is broken exactly when the total is further from the whole than any tolerance allows. `shares_add_up` is broken exactly when a share is unreadable or the total isn't one. If some parts are left out, the total is of those that are given, and only an excess breaks either rule. So parts that are already too much never pass. No total is judged if the list is empty or the whole is left out.
- `no_repeats` is broken exactly when any two items have texts that count as the same, and aren't blank. Which texts count as the same, or as blank, is only tested.
- No area is rounded silently. If one can't be shown exactly, the requisition also has its exact value. That goes for a lodged area, a limit, a total, a whole, a difference and a tolerance.

Those proofs are for a lookup that only computes and can't fail, such as a search of a Set. One that reads a file, or can fail, is only tested. They also say only what's in a notice, and not that `examine` always returns one without a panic.

These are proved too:
- Requisitions are numbered from one with no gaps, and a notice's text has each one whole, once and in order.
- `text_in` ends with the exact area, in the unit that it was written in, when it can't show that area exactly, and only then.
- The arithmetic that converts an area never overflows. Its answer is exact, or else the nearest in its last place, with a half going up. With no number of places, it only rounds into acres from another unit. Printing that answer is only tested.
- Each of the five sample instruments in demo/proved.stet gets an empty notice exactly when it's in order, whatever its fields hold. Those proofs include reading the record.

## What's only tested
The proofs don't cover the jobs below, so those are only tested.

**Reading the input**
- Apart from those five samples, reading a record is only tested. That includes its values, its fields' names and order, and the rules declared on them.
- Reading an area or a share from text is only tested, and so is which ones are refused or unreadable.
- Which characters are invisible is only tested, and that decides whether a text is blank and how long it is. The tests try each one in Unicode's tables.
- Tests alone show which texts count as the same for `no_repeats`.
- They also show that a list of bytes takes no memory for each byte, and gets the notice that it would if each were looked at.

**Writing the particulars**
- Every printed figure is only tested, apart from the exact value beside a rounded one. That covers its digits, its unit and its number of places, and that a fraction is in lowest terms. The tests compare figures with ones worked out in integers of any size.
- The rest of the particulars are only tested too. That covers what was lodged, how a title is quoted, whether a total is called over or short or is said to leave parts out, and which repeats and unreadable shares are listed, and where.

**Asking the register**
- Tests show that the lookup is asked about each title only once, and that `title_numbers` gives just those titles, in order.
- A test runs the code above for a SQL database against Postgres.

**Refusing mistakes**
- Tests show that a number of places outside 0 to 12 is refused, and so is a field whose type can't be checked.
- They also show that a rule is refused if it doesn't fit its field. `examine` may panic if such a rule ever got past the build.

The compiler checks that a lookup changes nothing, though it may log or print. It can't check code in another language, so if your lookup calls some through a port that's marked `readonly`, it trusts the mark.
