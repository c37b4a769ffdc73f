// Normalizes names, so that the ways in which clerks type one name come out the same.
import text_search
import unicode

// Returns the name's words in lower case, with one space between them, and without accents or
// apostrophes.
pub fn normalize(name: Str) -> Text {
  claim simplify(result) == result
  claim if simplify(name) == name { result == name }

  // One pass isn't always enough: decomposing can give a capital, and dropping a character can
  // leave two marks out of their standard order.
  var current: Text = copy name
  loop {
    next = simplify(current)
    if next == current { return current }
    current = next
  }
}

pub proof fn normalizing_is_idempotent(name: Str) {
  claim normalize(normalize(name)) == normalize(name)
}

pub fn has_letter_or_digit(name: Str) -> Bool {
  claim result == any c in name.chars { unicode.is_letter(c) or unicode.is_digit(c) }

  name.chars.any(c => unicode.is_letter(c) or unicode.is_digit(c))
}

fn simplify(name: Str) -> Text {
  var spaced = ""
  for word in unicode.words(name) {
    // An accent that's typed by itself, such as "´", decomposes into a space and a mark.
    decomposed = unicode.nfkd(unicode.fold_full(word)).replace(" ", "")
    for c in decomposed.chars {
      if is_apostrophe(c) or is_accent(c) or is_invisible(c) { continue }
      if unicode.is_punctuation_or_symbol(c) { spaced.push(' ') } else { spaced.push_char(c) }
    }

    spaced.push(' ')
  }

  // This folds the letters that don't decompose, such as "ø", and drops optional vowel points. It
  // doesn't know "þ".
  text_search.fold(spaced).replace("þ", "th").words().list().join(" ")
}

// Unicode counts some of these as letters, but a clerk may type any of them as "'".
fn is_apostrophe(c: Char) -> Bool {
  c is '\'' | '‘' | '’' | '‛' | '\u{2032}'
    or c is '\u{2b9}'..='\u{2bf}' | '\u{a78c}'  // The ʻokina, the saltillo and the like.
    or c is '\u{55a}' | '\u{5f3}'               // Armenian's and Hebrew's.
}

// Marks that belong to one script are kept, since they're the vowels of scripts such as Devanagari.
// So are the voicing marks that the two Japanese kana share.
fn is_accent(c: Char) -> Bool {
  (unicode.script(c) is :inherited and c is not '\u{3099}' | '\u{309a}')
    or unicode.category(c) is :modifier_symbol
    or c is '\u{2c6}'..='\u{2cf}'  // Accents such as "ˇ", which Unicode counts as letters.
}

fn is_invisible(c: Char) -> Bool {
  unicode.category(c) is :control | :format or unicode.is_default_ignorable(c)
}
