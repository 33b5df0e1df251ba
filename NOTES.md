# Notes

## Open questions about the spec
None.

## Rules that must always hold
1. Every broken rule gives exactly one requisition, under its field's path and in the rule's own
   wording.
2. Nobody is asked to fix what isn't wrong: a record that breaks no rule yields an empty notice.
3. Requisitions are numbered from one with no gaps, in the order of the record's fields.
4. An area is judged and converted exactly, with an acre of 4,046.8564224 square metres.
5. No area is rounded silently: a rounded figure always has the exact one beside it, with all its
   digits, even in the notice's own unit.
6. A title number passes only if the register said that it exists, and asking changes nothing. A
   caller who fetches the titles first gets the same notice as one who looks each up.
7. Totals are exact: parts that make up the whole always pass, and a shortfall or excess beyond the
   tolerance never does, however small. If some parts are left out, no shortfall is judged, but
   given parts that already exceed the whole beyond the tolerance never pass.
8. No total or difference is rounded silently.
9. The number of places never changes which rules are broken, or a requisition's number, path or
   wording.
10. A number of places is from 0 to 12. Any other is refused, and never quietly replaced.
11. With a number of places, each area's figure has exactly that many. It's the nearest such figure
    to the exact area, and a half goes up.
12. With no number of places, a figure has every digit if its decimal ends, and four places if not.
13. No declared rule is ever passed over silently, whatever type of field it's on or inside. A type
    that can't be checked stops the build, unless the caller skips its field.

## Other rules that a user would notice
- A path counts a list's items from one, so `parties[2]` is the second party.
- A field's rules are reported in the order that they're declared, before anything inside the field.
- An optional field that's left out breaks only `required` and `includes`, and the rules inside it
  don't apply. A date that's left out puts no limit on another.
- A web address or a file path meets `required` even if it's invalid or leads nowhere.
- Blank text is judged by every rule on it, so it can break both `required` and `length`.
- Text is blank if it has only spaces, blank braille cells, and control or other invisible characters.
- A length counts the characters that a reader sees, and each space or line break between them.
  Invisible ones never count, so `at_most` puts no limit on a text's bytes.
- The lookup is asked once for each title number, exactly as it was lodged. An unknown title gives a
  requisition at each place that names it, with invisible and control characters escaped.
- `includes` matches a text exactly, with no regard for other spellings or capitals.
- A path leaves out a variant's case, unless the case is the whole instrument and has rules on a
  value with no name. Several values with no names are numbered, as a list's are.
- A comma in an area has to separate thousands, so "1,5 ha" is refused. Any kind of space may go
  before its unit, but none inside its number.
- Only a figure that's shown as a bare `1` takes "acre", even if it was rounded to that.
- Each figure is rounded by itself, so a printed total, whole and difference may not agree in their
  last place, and an area may look equal to the limit that it's past. The exact values tell them apart.
- Any kind of space may go at a share's ends and around its slash, as in an area. An invisible
  character makes it unreadable.
- A share's numbers may have leading zeros, so `01/02` is a half. A share with no slash has to be
  just `1`, so `01` is unreadable, as `2` is.
- A share may be more than one, as `3/2` is. It's readable, and counts toward the total.
- If a list's item is left out, so is its area, share or text. It keeps its number in a path.
- On a list of lists, `each_item` judges each inner list by itself. Each one's areas are compared
  with the same whole, and a text in two of them isn't a repeat.
- Inside a text, one kind of space isn't the same as another, so `WK 1` with a no-break space isn't
  a repeat of it with a plain one. A joiner or a variation selector is invisible, even in an emoji.
- A variant's case can't declare that areas add up, since there's no whole beside its one value.
