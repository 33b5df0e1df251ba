# Notes

## Open questions about the spec
- **Is `parties[2]` the second party or the third?** It's the second here. People read a notice, and
  its requisitions count from one too.
- **When can't an area be shown exactly?** Here, only when its decimal in the notice's unit never
  ends, which only happens in acres. So one acre is shown as 0.40468564224 ha, and not cut to a
  fixed number of places. The exact value beside a rounded one is in the unit that it was written in.
- **Is any title register only reachable over HTTP?** A lookup can't make a request, even a GET,
  since the compiler can't tell that it changes nothing. Such a caller has to fetch its titles
  first. Allowing requests would give up the check that asking changes nothing.
- **Can an instrument nest thousands of levels deep?** It's assumed not, and there's no limit.
  Each level holds its whole path, so 4,000 levels take 0.1 s, and 16,000 take 3 s and nearly 4 GB.
  The alternative is to refuse an instrument past a depth that the caller chooses.

## Rules that must always hold
1. Every broken rule gives exactly one requisition, under its field's path and in the rule's own
   wording.
2. Nobody is asked to fix what isn't wrong: a record that breaks no rule yields an empty notice.
3. Requisitions are numbered from one with no gaps, in the order of the record's fields.
4. An area is judged and converted exactly, with an acre of 4,046.8564224 square metres.
5. No area is rounded silently: a rounded figure always has the exact one beside it.
6. A title number passes only if the register said that it exists, and asking changes nothing.

## Other rules that a user would notice
- A field's rules are reported in the order that they're declared, before anything inside the field.
- An optional field that's left out breaks only `required` and `includes`, and the rules inside it
  don't apply. A date that's left out puts no limit on another.
- Blank text is judged by every rule on it, so it can break both `required` and `length`.
- Text is blank if it has only spaces, blank braille cells, and control or other invisible characters.
- A length counts the characters that a reader sees, and each space or line break between them.
  Invisible ones never count, so `at_most` puts no limit on a text's bytes.
- The lookup is asked once for each title number, exactly as it was lodged. An unknown title gives a
  requisition at each place that names it, with invisible and control characters escaped.
- `includes` matches a text exactly, with no regard for other spellings or capitals.
- A path leaves out a variant's case, unless the case is the whole instrument and has rules on a
  value with no name. Several values with no names are numbered, as a list's are.
- A comma in an area has to separate thousands, so "1,5 ha" is refused. Any kind of space may go
  before its unit, but none inside its number.
