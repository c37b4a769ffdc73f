// Where voters live. Each county has one election office, and numbers its own precincts.

pub type County = distinct Int
pub data Precinct { county: County, number: Int }
pub data Address { precinct: Precinct, street: Text }

pub fn Precinct.label(self) -> Text { "precinct {Int(@county)}-{@number}" }

pub fn Address.label(self) -> Text { "{@street}, {@precinct.label()}" }

// A state's counties are numbered from 1.
pub type CountyCount = Int where 1 <= it <= 1000

pub fn counties(count: CountyCount) -> List<County> {
  claim every county: County { result.has(county) == (1 <= Int(county) <= count) }

  List.filled_by(count, i => County(i + 1))
}
