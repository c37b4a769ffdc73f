import ./samples { address, march, person }

fn record(name: Str, born: Str = "1980-05-17") -> Record {
  Record { person: person(name, born), registered: march(1), addresses: [] }
}

test "records match by normalized name and birth date" {
  expect matches(record("José O'Neil"), record(" JOSE  ONEIL"))
  expect not matches(record("José O'Neil"), record("Josef O'Neil"))
  expect not matches(record("José O'Neil"), record("José O'Neil", "1980-05-18"))
}

test "a name needs a letter or a digit" {
  expect Person.of(each("", "  ", "-'."), march(1)) is none
}

test "combining marks alone aren't a name" {
  expect Person.of(each("\u{93e}", "\u{5b0}", "\u{93e} \u{5b0}-"), march(1)) is none
}

test "a name is refused if normalizing makes its only letters, or removes them" {
  expect Person.of(each("™", "\u{345}"), march(1)) is none
  expect Person.of(each("ʼ", "\u{3164}", "ʼ\u{93e}", "\u{ff9e}"), march(1)) is none
}

test "one letter or digit is enough, in any script" {
  expect Person.of(each("O", "7", "-x-", "रा", "ב\u{5b0}", "王", "٣"), march(1)) is not none
}

test "a merge keeps the earlier registration and each address once" {
  first = Record {
    person: person("Ann Lee"),
    registered: march(2),
    addresses: [address(1, 1), address(2, 1)],
  }

  second = Record {
    person: person("ANN LEE"),
    registered: march(9),
    addresses: [address(2, 1), address(3, 1)],
  }

  expect merge(first, second)
    == Record { ..first, addresses: [address(1, 1), address(2, 1), address(3, 1)] }
  expect merge(second, first)
    == Record { ..first, addresses: [address(2, 1), address(3, 1), address(1, 1)] }
  expect merge(first, first) == first
}

test "on the same date, a merge keeps the spelling that's on file" {
  expect merge(record("Ann Lee"), record("ANN LEE")).person.name == "Ann Lee"
}
