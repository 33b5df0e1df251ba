# Notes

## Open questions about the spec
None.

## Rules that must always hold
1. Every broken rule gives exactly one requisition, under its field's path and in the rule's own
   wording. Nothing else gives one, so a record that breaks no rule yields an empty notice.
2. Requisitions are numbered from one with no gaps, in the order of the record's fields.
3. No declared rule is ever passed over silently, whatever type of field it's on or inside. A type
   that can't be checked stops the build, unless the caller skips its field.
4. A title number passes only if the register said that it exists, and asking changes nothing. A
   caller who fetches the titles first gets the same notice as one who looks each up.
5. An area is judged and converted exactly, with an acre of 4,046.8564224 square metres.
6. Totals are exact: parts that make up the whole always pass, and a shortfall or excess beyond the
   tolerance never does, however small. If some parts are left out, no shortfall is judged, but
   given parts that already exceed the whole beyond the tolerance never pass.
7. No area, total or difference is rounded silently: a rounded figure always has the exact one
   beside it, with all its digits, even in the notice's own unit.
8. A figure has exactly the number of places that's set, from 0 to 12. Any other number is refused,
   and never quietly replaced. With none set, it has every digit if its decimal ends, and four
   places if not. It's always the nearest such figure to the exact area, and a half goes up.
9. The number of places never changes which rules are broken, or a requisition's number, path or
   wording.

## Other rules that a user would notice
- A field's rules are reported in the order that they're declared, before anything inside the field.
- A path counts a list's items from one, and those that are left out keep their numbers. It leaves
  out a variant's case, unless the case is the whole instrument and has rules on a value with no
  name. Several values with no names are numbered, as a list's are.
- An optional field that's left out breaks only `required` and `includes`, and the rules inside it
  don't apply. A date that's left out puts no limit on another. If a list's item is left out, so is
  its area, share or text.
- A web address or a file path meets `required` even if it's invalid or leads nowhere.
- Text is blank if it has only spaces, blank braille cells, and control or other invisible
  characters. It's still judged by every rule on it, so it can break both `required` and `length`.
- A length counts the characters that a reader sees, and each space or line break between them.
  Invisible ones never count, so `at_most` puts no limit on a text's bytes.
- Inside a text, one kind of space isn't the same as another, so `WK 1` with a no-break space isn't
  a repeat of it with a plain one. A joiner or a variation selector is invisible, even in an emoji.
- `includes` matches a text exactly, with no regard for other spellings or capitals.
- An unknown title gives a requisition at each place that names it, with invisible and control
  characters escaped.
- A comma in an area has to separate thousands, so "1,5 ha" is refused.
- Any kind of space may go before an area's unit, or where a share may have one, but none inside a
  number. An invisible character makes a share unreadable.
- A fraction's numbers may have leading zeros, so `01/02` is a half, though `01` is unreadable.
- Only a figure that's shown as a bare `1` takes "acre", even if it was rounded to that.
- Each figure is rounded by itself, so a printed total, whole and difference may not agree in their
  last place, and an area may look equal to the limit that it's past.
- On a list of lists, `each_item` judges each inner list by itself. Each one's areas are compared
  with the same whole, and a text in two of them isn't a repeat.
- A variant's case can't declare that areas add up, since there's no whole beside its one value.
