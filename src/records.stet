// Voters' records, and how duplicates are matched and merged.
import time { Date }
import ./names
import ./places { Address }

// The matching key. Everyone with the same key counts as one registrant.
pub type VoterKey { pub readonly name: Text, pub readonly born: Date }

// By the name's code points, and then by birth date.
pub VoterKey is Ordered

pub fn VoterKey.label(self) -> Text { "{@name} ({@born})" }

// Someone as a clerk wrote them down.
pub type Person { pub readonly name: Text, pub readonly key: VoterKey }

pub fn Person.label(self) -> Text { "{@name} ({@key.born})" }

// Returns none if the name has no letter or digit, either as it's typed or once it's normalized.
// Those can differ: "™" normalizes to "tm", and the letter "ʼ" to nothing.
pub fn Person.of(name: Str, born: Date) -> Person? {
  claim (result is not none)
    == (names.has_letter_or_digit(name) and names.has_letter_or_digit(names.normalize(name)))
  claim if result is some(person) {
    person.name == name and person.key.name == names.normalize(name) and person.key.born == born
  }

  normalized = names.normalize(name)
  if not names.has_letter_or_digit(name) or not names.has_letter_or_digit(normalized) {
    return none
  }

  Person { name, key: VoterKey { name: normalized, born } }
}

pub data Record {
  person: Person,
  registered: Date,
  addresses: List<Address>,  // Every address that has been recorded, in no particular order.
}

pub fn matches(a: Record, b: Record) -> Bool {
  claim result
    == (a.person.key.name == b.person.key.name and a.person.key.born == b.person.key.born)

  a.person.key == b.person.key
}

pub proof fn matching_is_symmetric(a: Record, b: Record) { claim matches(a, b) == matches(b, a) }

// Keeps the name as the earlier registration spells it, or as `a` does if they have the same date.
pub fn merge(a: Record, b: Record) -> Record {
  require matches(a, b)
  claim matches(result, a)
  claim result.registered == a.registered or result.registered == b.registered
  claim result.registered <= a.registered and result.registered <= b.registered
  claim every address: Address {
    result.addresses.has(address) == (a.addresses.has(address) or b.addresses.has(address))
  }

  var addresses = copy a.addresses
  for address in b.addresses { addresses.push_unique(address) }
  earlier = if b.registered < a.registered { b } else { a }
  Record { person: earlier.person, registered: earlier.registered, addresses }
}
