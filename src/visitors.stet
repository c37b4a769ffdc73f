// Makes up the people who come to the offices, and the forms that clerks fill in for them.
import random { Rng }
import time { Date }
import ./forms { Action, LocalAddress, Request }
import ./minutes { Minute }
import ./places { County, CountyCount }
import ./records { Person, VoterKey }
import ./scripts { LineNumber }

const precincts_per_county = 3
const first_birthday = Date.of(1930, 1, 1) else panic("it's a date")
const birthday_count = 75 * 365
const streets: List<Text> = ["Elm St", "Mill Rd", "Oak Ave", "River Way", "School Ln"]

// Each name, and another way that a clerk might type it.
const first_names: List<(Text, Text)> = [
  ("Ann", "ANN"),
  ("José", "Jose"),
  ("Mary-Jane", "Mary Jane"),
  ("Zoë", "Zoe\u{308}"),
  ("D'Arcy", "Darcy"),
  ("Søren", "Soren"),
  ("Wei", " wei "),
  ("Priya", "priya"),
]

const last_names: List<(Text, Text)> = [
  ("Lee", "LEE"),
  ("Núñez", "Nunez"),
  ("O'Brien", "O’Brien"),
  ("Strauß", "STRAUSS"),
  ("St. John", "St John"),
  ("Nguyễn", "Nguyen"),
  ("Okafor", "okafor"),
  ("Ruiz-Díaz", "Ruiz  Diaz"),
]

// Who someone really is, however their name gets typed. The offices never see this.
pub type Citizen { first_name: Size, last_name: Size, born: Date }

// A script only tells people apart by their names and birth dates.
pub type Identity = made_up(Citizen) | scripted(VoterKey)

// `line` is the form's line number, if it comes from a script.
pub data Visit { identity: Identity, county: County, request: Request, line: LineNumber? = none }

pub type Visitors { rng: Rng, county_count: CountyCount, earlier: List<Citizen> = [] }

pub fn Visitors.new(take rng: Rng, county_count: CountyCount) -> Visitors {
  Visitors { rng, county_count }
}

// 40% of visits are a newcomer's registration, 15% a duplicate, 38% a move and 7% a retirement.
pub fn Visitors.next(edit self, now: Minute) -> Visit {
  draw = if @earlier.is_empty() { 0 } else { @rng.below(100) }
  citizen = if draw < 40 { @newcomer() } else { @returning() }
  @earlier.push(citizen)
  action: Action = match draw {
    0..=54 => :register(@address())
    55..=92 => :move(@address())
    else => :retire
  }

  request = Request { person: @as_typed(citizen), action, filled_in: now }
  Visit { identity: :made_up(citizen), county: County(@rng.between(1, @county_count)), request }
}

fn Visitors.newcomer(edit self) -> Citizen {
  Citizen {
    first_name: @rng.below(first_names.size),
    last_name: @rng.below(last_names.size),
    born: first_birthday.plus_days(@rng.below(birthday_count)) else panic("it's before 2005"),
  }
}

// A third of these are among the last few visitors, so that one voter's forms often race.
fn Visitors.returning(edit self) -> Citizen {
  among = if @rng.below(3) == 0 { @earlier.last_items(4) } else { @earlier[..] }
  @rng.choice(among) else panic("the first visitor is a newcomer")
}

fn Visitors.address(edit self) -> LocalAddress {
  street = streets[@rng.below(streets.size)]
  LocalAddress {
    precinct: @rng.between(1, precincts_per_county),
    street: "{@rng.between(1, 999)} {street}",
  }
}

fn Visitors.as_typed(edit self, citizen: Citizen) -> Person {
  first = @spelling(first_names[citizen.first_name])
  last = @spelling(last_names[citizen.last_name])
  Person.of("{first} {last}", citizen.born) else panic("every name has letters")
}

fn Visitors.spelling(edit self, spellings: (Text, Text)) -> Text {
  if @rng.below(4) == 0 { spellings.1 } else { spellings.0 }
}
