// Normalizes names, so that the ways in which clerks type one name come out the same.
import unicode

// Returns the name's words in lower case, with one space between them, and without accents or
// apostrophes.
pub fn normalize(name: Str) -> Text {
  claim simplify(result) == result
  claim if simplify(name) == name { result == name }

  // One pass isn't always enough: decomposing "ℌ" gives a capital, and dropping a character can
  // leave two marks out of their standard order.
  var current: Text = copy name
  loop {
    next = simplify(current)
    if next == current { return current }
    current = next
  }
}

pub proof fn normalizing_is_idempotent(name: Str) {
  claim normalize(normalize(name)) == normalize(name)
}

pub fn has_letter_or_digit(name: Str) -> Bool {
  claim result == any c in name.chars { unicode.is_letter(c) or unicode.is_digit(c) }

  name.chars.any(c => unicode.is_letter(c) or unicode.is_digit(c))
}

fn simplify(name: Str) -> Text {
  // "´" is often typed for an apostrophe, and would decompose into a space and an accent.
  decomposed = unicode.nfkd(unicode.fold_full(name.replace("´", "'")))
  var spaced = ""
  for c in decomposed.chars {
    if is_ignored(c) { continue }
    if is_part_of_word(c) { spaced.push_char(without_stroke(c)) } else { spaced.push(' ') }
  }

  spaced.words().list().join(" ")
}

// Accents, apostrophes and invisible characters. Other marks are kept, since they're the vowels of
// scripts such as Devanagari.
fn is_ignored(c: Char) -> Bool {
  c is '\u{300}'..='\u{36f}' | '\'' | '‘' | '’' | 'ʼ' | 'ʻ' | '`' or unicode.is_default_ignorable(c)
}

fn is_part_of_word(c: Char) -> Bool {
  unicode.is_letter(c)
    or unicode.is_digit(c)
    or unicode.category(c) is :nonspacing_mark | :spacing_mark
}

// Unicode doesn't split these into a letter and an accent.
table without_stroke(c: Char) -> Char {
  'ø'  => 'o'
  'ł'  => 'l'
  'đ'  => 'd'
  'ı'  => 'i'
  else => c
}
