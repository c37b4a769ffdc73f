import ./samples { for_ann, march, move, on, register }

fn bad_lines(contents: [u8]) -> List<BadLine> {
  _ = parse(contents, 4) catch bad { return bad.lines }
  []
}

fn problem(line: Str) -> Problem? { bad_lines(line).first()?.problem }

test "forms go by time and then as written, and skipped lines still count" {
  text = "\u{feff}# Ann's forms\r\n"
    + " 2027-03-02 09:00 | 4 | retire | Ann Lee\u{a0} | 1970-01-01 \r\n"
    + " \t\r\n"
    + "2027-03-02 09:00|1|move|Ann Lee|1970-01-01|3|3 Elm St\n"
    + "  # A comment may have\ta tab.\n"
    + "2027-03-01 09:00|2|register|Ann Lee|1970-01-01|1|1 Elm St"

  expect parse(text, 4).lines == [
    Line {
      number: LineNumber(6),
      time: on(1),
      county: County(2),
      event: :form(for_ann(register(1), 1)),
    },
    Line {
      number: LineNumber(2),
      time: on(2),
      county: County(4),
      event: :form(for_ann(:retire, 2)),
    },
    Line {
      number: LineNumber(4),
      time: on(2),
      county: County(1),
      event: :form(for_ann(move(3), 2)),
    },
  ]
}

test "a script may have nothing to play" { expect parse(each("", "\n", "# Soon"), 4).lines == [] }

table Content | text: Str {
  form        | "2027-03-01 09:00|1|move|Ann|1970-01-01|1|x"
  empty       | ""
  blank       | " \t"
  comment     | " #\tÅ…"
  old_comment | "#"  // The test adds Windows-1252's "…", which is the byte 0x85.
}

table Ending | text: Str {
  lf         | "\n"
  cr         | "\r"
  cr_lf      | "\r\n"
}

table OtherBreak      | text: Str {
  vertical_tab        | "\u{b}"
  form_feed           | "\u{c}"
  next_line           | "\u{85}"
  line_separator      | "\u{2028}"
  paragraph_separator | "\u{2029}"
}

test "every line is read under its own number, however the lines end" (
  lines: List<(Content, Ending)>,
) {
  var contents = List<u8>(), number = 0, forms = List<Int>()
  for (content, ending) in lines {
    // A line feed right after a carriage return is part of the same ending.
    if (content, ending) is not (:empty, :lf) or not contents.ends_with("\r") { number += 1 }
    if content is :form { forms.push(number) }
    contents.extend(content.bytes())
    contents.extend(ending.text)
  }

  expect parse(contents, 4).lines.map(line => Int(line.number)) == forms
}

fn Content.bytes(self) -> List<u8> {
  ellipsis: List<u8> = if self is :old_comment { [0x85] } else { [] }
  concat([@text, ellipsis])
}

test "any line with another kind of line break is bad, wherever that is in it" {
  written = each(Content.all).bytes()
  at = each(0..=written.size)
  ending = each(Ending.all).text
  contents = concat(["#", ending, written[..at], each(OtherBreak.all).text, written[at..], ending])
  expect bad_lines(contents).map(line => Int(line.number)) == [2]
}

test "every bad line is named, even one that isn't UTF-8" {
  latin_1: List<u8> = [0xe9]
  contents = concat(["x\n2027-03-01 09:00|1|retire|Ann|1970-01-01\n#", latin_1, "\n", latin_1])
  expect bad_lines(contents) == [
    BadLine { number: LineNumber(1), problem: :unknown_kind },
    BadLine { number: LineNumber(4), problem: :not_utf8 },
  ]
}

test problem {
  "2000-01-01 00:00|1|move|A|2000-01-01|1|#"     => none
  "2099-12-31 23:59|4|move|7|0001-01-01|9999|x"  => none
  "2027-03-01 09:00|1|retire|A\u{200d}n|1970-01-01" => none
  "1999-12-31 23:59|1|retire|Ann|1970-01-01"     => :bad_time
  "2100-01-01 00:00|1|retire|Ann|1970-01-01"     => :bad_time
  "2027-02-29 09:00|1|retire|Ann|1970-01-01"     => :bad_time
  "2027-03-01 09:00|0|retire|Ann|1970-01-01"     => :bad_county
  "2027-03-01 09:00|5|retire|Ann|1970-01-01"     => :bad_county
  "2027-03-01 09:00|+1|retire|Ann|1970-01-01"    => :bad_county
  "2027-03-01 09:00|1"                           => :unknown_kind
  "2027-03-01 09:00|1|look"                      => none
  "2027-03-01 09:00|1|look|Ann"                  => :look_fields
  "2027-03-01 09:00|1|down|2027-03-01 09:01"     => none
  "2027-03-01 09:00|1|down|2027-03-01 09:00"     => :until_too_early
  "2027-03-01 09:00|1|down|2027-02-28 23:00"     => :until_too_early
  "2027-03-01 09:00|1|down|2100-01-01 00:00"     => :bad_until
  "2027-03-01 09:00|1|down"                      => :outage_fields
  "2027-03-01 09:00|1|cut|2099-12-31 23:59"      => none
  "2027-03-01 09:00|1|cut|2027-03-01 09:00"      => :until_too_early
  "2027-03-01 09:00|1|cut|2027-03-02 09:00|x"    => :outage_fields
  "2027-03-01 09:00|1|Retire|Ann|1970-01-01"     => :unknown_kind
  "2027-03-01 09:00|1|retire|Ann"                => :retire_fields
  "2027-03-01 09:00|1|retire|Ann|1970-01-01|1|x" => :retire_fields
  "2027-03-01 09:00|1|move|Ann|1970-01-01|1"     => :address_fields
  "2027-03-01 09:00|1|register|Ann|1970-01-01|1|x|y" => :address_fields
  "2027-03-01 09:00|1|retire|Ann|1970-01-01|"    => :empty_field
  "2027-03-01 09:00|1|move|Ann|1970-01-01|1|  "  => :empty_field
  "2027-03-01 09:00|1|retire|™|1970-01-01"       => :bad_name
  "2027-03-01 09:00|1|retire|Ann|1970-02-30"     => :bad_birth_date
  "2027-03-01 23:59|1|retire|Ann|2027-03-02"     => :not_yet_born
  "2027-03-01 09:00|1|move|Ann|1970-01-01|0|x"   => :bad_precinct
  "2027-03-01 09:00|1|move|Ann|1970-01-01|10000|x" => :bad_precinct
  "2027-03-01 09:00|1|retire|\tAnn|1970-01-01"   => :control_character
  "2027-03-01 09:00|1|retire|A\rnn|1970-01-01"   => :retire_fields
  "2027-03-01 09:00|1|move|Ann|1970-01-01|1|x\u{7f}" => :control_character
  "2027-03-01 09:00|1|move|Ann|1970-01-01|1|x\u{85}" => :control_character
  "2027-03-01 09:00|1|look\u{2029}"              => :other_line_break
  "2027-03-01 09:00|5|look\u{2029}"              => :bad_county
  "#\u{85}"                                      => :other_line_break
  "\u{c}"                                        => :other_line_break
  "#\u{0}\u{1e}"                                 => none
}

test "the reason for an unknown kind of line lists just the kinds that there are" {
  listed = Problem.unknown_kind.explanation.cut_text(" and then ").1?.replace(" or ", ", ")
  expect listed == Kind.all.map(kind => kind.name).join(", ")
}

// The problem with a line that comes above a move, a registration, a bad move and a withdrawal.
fn problem_above_others(line: Str) -> Problem? {
  text = """
    {line}
    2027-03-01 09:00|1|move|Ann|1970-01-01|1|x
    2027-03-01 09:00|1|register|Ann|1970-01-01|1|x
    2027-03-01 09:00|1|move|Ann|1970-01-01|0|x
    # A comment
    2027-03-01 09:00|1|move|Ann|1970-01-01|1|x
    2027-03-01 09:01|1|withdraw|6
    """

  bad_lines(text).first_where(bad => Int(bad.number) == 1)?.problem
}

test problem_above_others {
  "2027-03-01 09:01|1|withdraw|2"                    => none
  "2027-03-01 09:01|1|withdraw| 006 "                => none
  "2027-03-01 09:01|1|withdraw"                      => :withdraw_fields
  "2027-03-01 09:01|1|withdraw|2|6"                  => :withdraw_fields
  "2027-03-01 09:01|1|withdraw|+2"                   => :not_a_move
  "2027-03-01 09:01|1|withdraw|0"                    => :not_a_move
  "2027-03-01 09:01|1|withdraw|1"                    => :not_a_move
  "2027-03-01 09:01|1|withdraw|3"                    => :not_a_move
  "2027-03-01 09:01|1|withdraw|4"                    => :not_a_move
  "2027-03-01 09:01|1|withdraw|5"                    => :not_a_move
  "2027-03-01 09:02|1|withdraw|7"                    => :not_a_move
  "2027-03-01 09:01|1|withdraw|8"                    => :not_a_move
  "2027-03-01 09:01|1|withdraw|18446744073709551618" => :not_a_move
  "2027-03-01 09:01|2|withdraw|2"                    => :other_county
  "2027-03-01 09:00|1|withdraw|2"                    => :move_too_late
  "2027-02-28 09:01|1|withdraw|2"                    => :move_too_late
}

test "a bad move and its withdrawal are both named, in the script's order" {
  text = "2027-03-01 09:01|1|withdraw|2\n2027-03-01 09:00|1|move|Ann|1970-01-01|0|x"
  expect bad_lines(text) == [
    BadLine { number: LineNumber(1), problem: :not_a_move },
    BadLine { number: LineNumber(2), problem: :bad_precinct },
  ]
}

test "a run lasts through the day of the latest UNTIL, even one at midnight on an early line" {
  kind = each("down", "cut")
  text = "2027-03-03 09:00|1|look\n2027-03-02 23:59|1|{kind}|2027-03-09 00:00"
  expect parse(text, 4).span() == (march(2), march(9))
}
