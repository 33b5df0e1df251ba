// Says which characters a reader can see. Everything that asks whether text is blank asks here.

import unicode

// The braille cell with no dots. Unicode calls it a symbol, but it prints as a space.
const blank_cell: Char = '\u{2800}'

// Whether the character takes up no room on the page.
fn is_hidden(c: Char) -> Bool {
  unicode.is_default_ignorable(c) or (unicode.category(c) is :control and not c.is_space())
}

// Whether the character puts no ink on the page.
internal fn is_blank(c: Char) -> Bool { c.is_space() or c == blank_cell or is_hidden(c) }

// Drops the blanks at both ends and whatever is hidden in between, so that padding can't meet a
// rule. A hidden character that's part of a visible one, such as the joiner in an emoji, stays.
internal fn visible_part(text: Str) -> Text {
  var visible = ""
  for grapheme in unicode.graphemes(unicode.trim_where(text, is_blank)) {
    if not grapheme.chars.all(is_hidden) { visible.add(grapheme) }
  }

  visible
}

// Two texts have the same key just if they differ only in blanks at their ends, in hidden
// characters, or in canonically equivalent spellings. A blank text's key is empty.
internal fn likeness_key(text: Str) -> Text {
  // Hidden characters go first, since one between two accents would keep them from being sorted.
  var visible = ""
  for c in unicode.trim_where(text, is_blank).chars {
    if not is_hidden(c) { visible.push_char(c) }
  }

  unicode.nfd(visible)
}
