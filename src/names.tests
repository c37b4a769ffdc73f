test normalize {
  "Ann Lee"                  => "ann lee"
  "  ANN \t LEE\n"           => "ann lee"
  "José Núñez"               => "jose nunez"
  "Jose\u{301} Nun\u{303}ez" => "jose nunez"
  "Mary-Jane O'Brien"        => "mary jane obrien"
  "Mary Jane O’Brien"        => "mary jane obrien"
  "Mary Jane O´Brien"        => "mary jane obrien"
  "J.R. Strauß, 3rd"         => "j r strauss 3rd"
  "Søren Łukasz Đặng"        => "soren lukasz dang"
  "IŞIK"                     => "isik"
  "Işık"                     => "isik"
  "Ａｎｎ\u{a0}Le\u{ad}e"    => "ann lee"
  "ℌans"                     => "hans"
  "王 芳"                    => "王 芳"
  " -'. "                    => ""
  ""                         => ""
}

test "any apostrophe is ignored" {
  greek = "\u{1ffd}\u{384}\u{1fbd}"
  letters = "\u{2b9}\u{2bd}\u{2be}\u{2bf}\u{a78b}\u{a78c}"
  punctuation = "\u{201b}\u{2032}\u{55a}\u{5f3}"
  mark = each("{greek}{letters}{punctuation}".char_list())
  expect normalize("O{mark}Brien") == "obrien"
}

test "a name matches itself without its accents, or without characters that can't be seen" {
  (typed, plain) = each(
    ("Ħili", "Hili"),
    ("\u{d0}ặng", "\u{110}ặng"),  // These two capitals look the same.
    ("Guðrún Sæmundsdóttir", "Gudrun Saemundsdottir"),
    ("Mu¨ller", "Müller"),
    ("Dvorˇák", "Dvořák"),
    ("I\u{fe20}u\u{fe21}rii", "Iurii"),
    ("مُحَمَّد", "محمد"),
    ("שָׂרָה", "שרה"),
    ("カ\u{309b}トウ", "ガトウ"),
    ("Андрей Фёдоров", "Андреи Федоров"),
    ("Le\u{7f}e", "Lee"),
  )

  expect normalize(typed) == normalize(plain)
}

test "different names stay different" {
  expect normalize("Ann Aly") != normalize("Anna Ly")
  expect normalize("Ann Lee") != normalize("Lee Ann")
  expect normalize("राम") != normalize("रमा")
}

test "matching is exact, as README.md warns" {
  expect normalize("Müller") != normalize("Mueller")
  expect normalize("O'Brien") != normalize("O Brien")
  expect normalize("Hùng") == normalize("Hưng")
}

test "names that differ in a rare character stay different" {
  // Registries give private-use codes to the Chinese characters that Unicode lacks.
  expect normalize("王\u{e000}") != normalize("王\u{e001}")
  expect normalize("林〇子") != normalize("林 子")
}

test "normalizing any text comes to an end, and is idempotent" (name: Text) {
  expect normalize(normalize(name)) == normalize(name)
}

// Every character that has a Unicode property.
fn characters(property: Str) -> List<Char> {
  ranges = unicode.property_ranges(property) else panic("Unicode has that property")
  var found = List<Char>()
  for range in ranges.chunks(2) {
    for code in range[0]..=range[1] { found.push(Char.of(u32(code)) else continue) }
  }

  found
}

fn is_ignored_in_name(c: Char) -> Bool { normalize("a{c}b") == "ab" }

test "neither case nor the way that a character is encoded changes a name" {
  set_time_limit(120s)
  for c in characters("Assigned") {
    one = "{c}"
    for other in [unicode.nfc(one), unicode.nfd(one), unicode.upper(one), unicode.lower(one)] {
      if other != one { expect normalize("a{other}b") == normalize("a{one}b") }
    }
  }
}

test "every accent is ignored, whether it's on a letter or typed by itself" {
  accents = characters("Diacritic").filter(c => {
    unicode.category(c) is :nonspacing_mark | :modifier_symbol
      and unicode.script(c) is :inherited | :common | :latin | :greek
  })

  // The Greek iota that's written below a vowel is a letter in capitals, and the voicing marks of
  // Japanese make different syllables.
  kept = accents.filter(c => not is_ignored_in_name(c))
  expect kept == "\u{345}\u{3099}\u{309a}\u{309b}\u{309c}".char_list()
}

test "every letter of Latin-1 and Latin Extended-A matches one or more plain letters" {
  letters = characters("Letter").filter(c => c is 'À'..='ſ')
  plain = ascii_set_where(c => c is 'a'..='z')
  unmatched = letters.filter(c => {
    typed = normalize("{c}")
    typed.is_empty() or not typed.bytes.all(byte => plain.has(byte))
  })

  expect letters.size == 190
  expect unmatched == []
}

test "every control or formatting character is ignored, unless it's white space" {
  invisible = characters(each("Control", "Format", "Default_Ignorable_Code_Point"))
  expect invisible.filter(c => not c.is_space() and not is_ignored_in_name(c)) == []
}

test "only white space, punctuation and symbols turn into a space" {
  set_time_limit(120s)
  for c in characters("Assigned") {
    // A few letters, such as "ŀ", are another way to write a letter and punctuation.
    parts = unicode.nfkd("{c}")
    if c.is_space() or parts.chars.any(part => unicode.is_punctuation_or_symbol(part)) { continue }
    expect not normalize("a{c}b").contains(" ")
  }
}

test "a Chinese character, or one that Unicode gives no meaning, is kept as it is" {
  set_time_limit(120s)
  for chunk in characters(each("Unified_Ideograph", "Private_Use", "Unassigned")).chunks(1000) {
    var name = ""
    for c in chunk {
      // text_search lowers the Georgian capitals as one range, with the two gaps that it has.
      if unicode.is_default_ignorable(c) or c is '\u{1cbb}' | '\u{1cbc}' { continue }
      name.push_char(c)
    }

    expect normalize(name) == name
  }
}

test "normalizing comes to an end for every character" {
  set_time_limit(120s)
  for code in 0..=0x10ffff {
    c = Char.of(u32(code)) else continue
    if unicode.category(c) is :unassigned | :private_use { continue }
    expect simplify(simplify(simplify("{c}"))) == simplify(simplify("{c}"))
  }
}
