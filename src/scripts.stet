// Reads a script, which says what happens at the offices and when. README.md gives its format.
import time { Date }
import unicode
import ./forms { Action, LocalAddress, Request }
import ./minutes { Minute }
import ./places { County, CountyCount }
import ./records { Person }

const first_year = 2000
const last_year = 2099
const last_precinct = 9999

// The word after COUNTY.
type Kind = register | move | retire | withdraw | down | cut | look

// The first line is 1, and those that are skipped count.
pub type LineNumber = distinct Int

pub type Event =
  | form(Request)
  | withdraw(move_line: LineNumber)
  | down(until: Minute)
  | cut(until: Minute)
  | look

pub data Line { number: LineNumber, time: Minute, county: County, event: Event }

// The latest time that the line gives.
fn Line.end(self) -> Minute {
  match @event {
    :down(until) | :cut(until) => until
    :form(_) | :withdraw(_) | :look => @time
  }
}

// The lines are in order of time, and those with one time are in the order that they were written.
pub type Script { pub readonly lines: List<Line> }
  claim every later in 0..@lines.size {
    every earlier in 0..later {
      (@lines[earlier].time, @lines[earlier].number) <= (@lines[later].time, @lines[later].number)
    }
  }

// The first and last days of the script's run, unless it has nothing to play.
pub fn Script.span(self) -> (Date, Date)? {
  ((try @lines.first()).time.date, (try @lines.map(line => line.end()).max()).date)
}

pub table Problem   | explanation: Str {
  not_utf8          | "it isn't UTF-8"
  control_character | "it has a control character, such as a tab"
  other_line_break  | "it has a vertical tab, a form feed, U+0085, U+2028 or U+2029"
  empty_field       | "it has an empty field"
  unknown_kind      | "expected TIME|COUNTY| and then register, move, retire, withdraw, down, cut or look"
  address_fields    | "expected NAME|BORN|PRECINCT|STREET after register or move"
  retire_fields     | "expected NAME|BORN after retire"
  outage_fields     | "expected UNTIL after down or cut"
  withdraw_fields   | "expected LINE after withdraw"
  look_fields       | "expected nothing after look"
  bad_time          | "TIME must be a real time like 2027-03-01 09:41, from 2000 through 2099"
  bad_county        | "COUNTY must be a number from 1 to --counties"
  bad_name          | "NAME must have a letter or a digit"
  bad_birth_date    | "BORN must be a real date like 1990-08-06"
  not_yet_born      | "BORN is after TIME"
  bad_precinct      | "PRECINCT must be a number from 1 to 9999"
  bad_until         | "UNTIL must be a real time like 2027-03-01 09:41, from 2000 through 2099"
  until_too_early   | "UNTIL isn't after TIME"
  not_a_move        | "LINE must be the number of a good move line"
  other_county      | "the move on LINE has another COUNTY"
  move_too_late     | "the move on LINE isn't before TIME"
}

pub data BadLine { number: LineNumber, problem: Problem }
pub data BadScript { lines: List<BadLine> }

// Fails with every bad line, if there are any.
pub fn parse(contents: [u8], counties: CountyCount) -> Script fails BadScript {
  // A script has each line once, apart from blank ones and comments, which are skipped.
  claim if succeeds {
    every index, written in split_lines(contents) {
      result.lines.count(line => Int(line.number) == index + 1)
        == if is_blank_or_comment(written) { 0 } else { 1 }
    }
  }

  // No line, even one that's skipped, has another hidden in it.
  claim if succeeds {
    every written in split_lines(contents) { is_one_line(written) }
  }

  claim if succeeds {
    every line in result.lines { is_in_limits(line, counties) }
  }

  claim if succeeds { withdraws_only_own_moves(result.lines) }

  var lines = List<Line>(), bad = List<BadLine>()
  for index, written in split_lines(contents) {
    invariant every line in lines { Int(line.number) <= index }
    invariant if bad.is_empty() {
      every done in 0..index {
        lines.count(line => Int(line.number) == done + 1)
          == if is_blank_or_comment(split_lines(contents)[done]) { 0 } else { 1 }
      }
    }

    invariant if bad.is_empty() {
      every done in 0..index { is_one_line(split_lines(contents)[done]) }
    }

    number = LineNumber(index + 1)
    parsed = read_line(number, written, counties) catch problem {
      bad.push(BadLine { number, problem })
      continue
    }

    if parsed is some(line) { lines.push(line) }
  }

  bad += bad_withdrawals(lines)
  if not bad.is_empty() { fail BadScript { lines: bad.sorted_by(line => line.number) } }
  lines.sort_by(line => (line.time, line.number))
  Script { lines }
}

// `lines` are all those that could be read, in the order that they were written.
fn bad_withdrawals(lines: [Line]) -> List<BadLine> {
  claim if result.is_empty() { withdraws_only_own_moves(lines) }

  var bad = List<BadLine>()
  for line in lines {
    :withdraw(move_line) = line.event else continue
    if withdrawal_problem(line, move_line, lines) is some(problem) {
      bad.push(BadLine { number: line.number, problem })
    }
  }

  bad
}

fn withdrawal_problem(withdrawal: Line, move_line: LineNumber, lines: [Line]) -> Problem? {
  named = lines.get(lines.partition_point(line => line.number < move_line)) else return :not_a_move
  is_move = named.event is :form(request) and request.action is :move(_)
  if named.number != move_line or not is_move { return :not_a_move }
  if named.county != withdrawal.county { return :other_county }
  if named.time >= withdrawal.time { return :move_too_late }
  none
}

// Each withdrawal names a move with the same county and an earlier time.
spec fn withdraws_only_own_moves(lines: [Line]) -> Bool {
  every line in lines {
    if line.event is :withdraw(move_line) {
      any named in lines {
        named.number == move_line
          and named.county == line.county
          and named.time < line.time
          and named.event is :form(request)
          and request.action is :move(_)
      }
    }
  }
}

// It has none of the characters at which Unicode breaks a line.
spec fn is_one_line(written: [u8]) -> Bool {
  not written.has('\n')
    and not written.has('\r')
    and not written.contains("\u{b}")
    and not written.contains("\u{c}")
    and not written.contains("\u{85}")
    and not written.contains("\u{2028}")
    and not written.contains("\u{2029}")
}

spec fn is_in_limits(line: Line, counties: Int) -> Bool {
  1 <= Int(line.county) <= counties and 2000 <= line.time.date.year <= 2099 and match line.event {
    :form(request) => request.filled_in == line.time
      and request.person.key.born <= line.time.date
      and match request.action {
        :register(address) | :move(address) => 1 <= address.precinct <= 9999
        :retire => true
      }
    :down(until) | :cut(until) => line.time < until and until.date.year <= 2099
    :withdraw(_) | :look => true
  }
}

// A line ends at LF, CR or CR LF.
fn split_lines(contents: [u8]) -> List<[u8]> {
  claim every line in result { not line.has('\n') and not line.has('\r') }

  var lines = List<[u8]>()
  for part in (contents.strip_prefix("\u{feff}") else contents).split('\n') {
    for line in (part.strip_suffix("\r") else part).split('\r') { lines.push(line) }
  }

  lines
}

// Some editors end a line at these, so what follows one could be meant as a line of its own.
fn has_other_break(written: [u8]) -> Bool {
  claim result or written.has('\n') or written.has('\r') or is_one_line(written)

  ["\u{b}", "\u{c}", "\u{85}", "\u{2028}", "\u{2029}"].any(other => written.contains(other))
}

fn is_blank_or_comment(written: [u8]) -> Bool { written.trim().first() is none | some('#') }

// Returns none for a line that's skipped.
fn read_line(number: LineNumber, written: [u8], counties: CountyCount) -> Line? fails Problem {
  claim if succeeds { (result is none) == is_blank_or_comment(written) }
  claim if succeeds { not has_other_break(written) }

  line: Line? = if is_blank_or_comment(written) {
    none
  } else {
    parse_line(number, written, counties)
  }

  // This comes last, so that a line which is bad anyway gets its other reason.
  if has_other_break(written) { fail Problem.other_line_break }
  line
}

fn parse_line(number: LineNumber, written: [u8], counties: CountyCount) -> Line fails Problem {
  claim if succeeds { result.number == number and is_in_limits(result, counties) }

  text = written.utf8() else fail Problem.not_utf8
  if text.chars.any(c => unicode.category(c) is :control) { fail Problem.control_character }
  fields = text.split('|').map(field => unicode.trim(field))
  if fields.any(field => field.is_empty()) { fail Problem.empty_field }

  [when, office, kind, ..] = fields else fail Problem.unknown_kind
  time = parse_time(when) else fail Problem.bad_time
  county = parse_number(office, counties) else fail Problem.bad_county
  event = parse_event(kind, fields[3..], time)
  Line { number, time, county: County(county), event }
}

fn parse_event(word: Str, details: [Str], time: Minute) -> Event fails Problem {
  kind = Kind.from_name(word) else fail Problem.unknown_kind
  match kind {
    :register | :move => {
      [name, born, precinct, street] = details else fail Problem.address_fields
      number = parse_number(precinct, last_precinct) else fail Problem.bad_precinct
      address = LocalAddress { precinct: number, street }
      action: Action = if kind is :register { :register(address) } else { :move(address) }
      :form(parse_request(name, born, action, time))
    }
    :retire => {
      [name, born] = details else fail Problem.retire_fields
      :form(parse_request(name, born, :retire, time))
    }
    :withdraw => {
      [move_line] = details else fail Problem.withdraw_fields
      number = parse_number(move_line, Int.max_value()) else fail Problem.not_a_move
      :withdraw(LineNumber(number))
    }
    :down => :down(parse_until(details, time))
    :cut => :cut(parse_until(details, time))
    :look => if details.is_empty() { :look } else { fail Problem.look_fields }
  }
}

fn parse_request(name: Str, born: Str, action: Action, now: Minute) -> Request fails Problem {
  birth_date = Date.parse(born) else fail Problem.bad_birth_date
  if birth_date > now.date { fail Problem.not_yet_born }
  person = Person.of(name, birth_date) else fail Problem.bad_name
  Request { person, action, filled_in: now }
}

fn parse_until(details: [Str], now: Minute) -> Minute fails Problem {
  [text] = details else fail Problem.outage_fields
  until = parse_time(text) else fail Problem.bad_until
  if until <= now { fail Problem.until_too_early }
  until
}

fn parse_time(text: Str) -> Minute? {
  minute = try Minute.parse(text)
  if first_year <= minute.date.year <= last_year { minute } else { none }
}

fn parse_number(text: Str, highest: Int) -> Int? {
  number = try text.parse_digits(10)
  if 1 <= number <= highest { number } else { none }
}
