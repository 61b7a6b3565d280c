import unicode

// The name of a judge, a surfer or a heat.
pub type Name = Text
  where it.char_count() <= 80 and not unicode.trim(it).is_empty(), "must have 1 to 80 characters"

const dot_above = '\u{307}'

// Two names that have the same key are one surfer's. It's `unicode.name_key`, but I, İ, ı and i are
// one letter, and default-ignorable characters don't count.
pub fn surfer_key(name: Str) -> Text {
  // These go first, since one could keep a space from the end or an accent from its letter.
  var visible = ""
  for c in name.chars {
    if not unicode.is_default_ignorable(c) { visible.push_char(c) }
  }

  // In NFD, an İ that has been folded is an i with a dot among its accents.
  var key = "", is_on_i = false
  for c in unicode.nfd(unicode.name_key(visible)).chars {
    if unicode.category(c) is not :nonspacing_mark { is_on_i = c is 'i' | 'ı' }
    if not (is_on_i and c == dot_above) {
      key.push_char(if c == 'ı' { 'i' } else { c })
    }
  }

  key
}
