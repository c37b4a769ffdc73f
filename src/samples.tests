// Short ways for tests to write delays, dates, people and places.
import time { Date }
import ./forms { Action, FormId, LocalAddress, Request, Withdrawal }
import ./minutes { Minute }
import ./places { Address, County, Precinct }
import ./records { Person }

// A network's longest delay, in minutes. A run plays every one of them, so more would be slow.
pub type Delay = u16 where it <= 3000

// A day in March 2027.
pub fn march(day: Int) -> Date { Date.of(2027, 3, day) else panic("March has that day") }

// So many minutes after 9:00 on that day.
pub fn on(day: Int, minute: Int = 0) -> Minute { Minute { date: march(day), of_day: 540 + minute } }

pub fn person(name: Str, born: Str = "1980-05-17") -> Person {
  Person.of(name, Date.parse(born) else panic("it's a date")) else panic("it's a name")
}

pub fn precinct(county: Int, number: Int) -> Precinct {
  Precinct { county: County(county), number }
}

pub fn address(county: Int, number: Int) -> Address {
  Address { precinct: precinct(county, number), street: "{number} Elm St" }
}

pub fn register(precinct: Int) -> Action {
  :register(LocalAddress { precinct, street: "{precinct} Elm St" })
}

pub fn move(precinct: Int) -> Action {
  :move(LocalAddress { precinct, street: "{precinct} Elm St" })
}

// Her home county is 1 in a state of two or three counties.
pub fn ann() -> Person { person("Ann Lee", "1970-01-01") }

pub fn for_ann(action: Action, day: Int) -> Request {
  Request { person: ann(), action, filled_in: on(day) }
}

// Takes back Ann's form with this number in this county.
pub fn withdrawal(county: Int, serial: Int) -> Withdrawal {
  Withdrawal { voter: ann().key, move: FormId { county: County(county), serial } }
}
