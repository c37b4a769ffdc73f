// What clerks ask for, and what can come of it.
import ./minutes { Minute }
import ./places { Address, County, Precinct }
import ./records { Person, VoterKey }

// An address in the county of the office that takes the form.
pub data LocalAddress { precinct: Int, street: Text }

pub type Action = register(LocalAddress) | move(LocalAddress) | retire

pub fn Action.label(self) -> Str {
  match self {
    :register(_) => "registration"
    :move(_) => "move"
    :retire => "retirement"
  }
}

// A form that's filled in, but that the office hasn't numbered yet. The minute comes from the
// office's clock, and stays with the form however long that waits to be taken.
pub data Request { person: Person, action: Action, filled_in: Minute }

// The office that took the form, and the number that it gave it.
pub data FormId { county: County, serial: Int }

pub data Form { id: FormId, person: Person, action: Action, filled_in: Minute }

// The order in which a voter's forms take effect.
pub fn Form.is_before(self, other: Form) -> Bool {
  claim result
    == if @filled_in != other.filled_in {
      @filled_in < other.filled_in
    } else if @id.county != other.id.county {
      @id.county < other.id.county
    } else {
      @id.serial < other.id.serial
    }

  (@filled_in, @id.county, @id.serial) < (other.filled_in, other.id.county, other.id.serial)
}

// Where the form says that the voter lives now. A retirement has no address.
pub fn Form.address(self) -> Address? {
  claim match @action {
    :register(local) | :move(local) => result is some(address)
      and address.precinct.county == @id.county
      and address.precinct.number == local.precinct
      and address.street == local.street
    :retire => result is none
  }

  match @action {
    :register(local) | :move(local) => Address {
      precinct: Precinct { county: @id.county, number: local.precinct },
      street: local.street,
    }
    :retire => none
  }
}

// Takes back a move, at the office that took it. It has no number, minute or outcome of its own, so
// two withdrawals of one move are the same.
pub data Withdrawal { voter: VoterKey, move: FormId }

pub fn Form.withdrawal(self) -> Withdrawal { Withdrawal { voter: @person.key, move: @id } }

// What an office takes, and asks the keeper to add to a voter's file.
pub type Filing = form(Form) | withdrawal(Withdrawal)

// This tells the filings in one file apart.
pub type FilingId = form(FormId) | withdrawal(move: FormId)

pub fn Filing.id(self) -> FilingId {
  match self {
    :form(form) => :form(form.id)
    :withdrawal(withdrawal) => :withdrawal(withdrawal.move)
  }
}

pub fn Filing.voter(self) -> read VoterKey {
  match self {
    :form(form) => form.person.key
    :withdrawal(withdrawal) => withdrawal.voter
  }
}

// The office that took it.
pub fn Filing.county(self) -> County {
  match self {
    :form(form) => form.id.county
    :withdrawal(withdrawal) => withdrawal.move.county
  }
}

pub spec fn forms_among(filings: [Filing]) -> [Form] {
  claim every form: Form { result.has(form) == filings.has(:form(form)) }

  last = filings.last() else return []
  earlier = forms_among(filings[..filings.size - 1])
  if last is :form(form) { earlier + [form] } else { earlier }
}

// One of `filings` is a withdrawal of the form with this id.
pub spec fn withdraws(filings: [Filing], id: FormId) -> Bool {
  any filing in filings { filing is :withdrawal(withdrawal) and withdrawal.move == id }
}

// The moves that the withdrawals among `filings` name.
pub fn withdrawn_ids(filings: [Filing]) -> Set<FormId> {
  claim every id: FormId { result.has(id) == withdraws(filings, id) }

  var ids = Set<FormId>()
  for filing in filings {
    if filing is :withdrawal(withdrawal) { ids.add(withdrawal.move) }
  }

  ids
}

pub type Outcome = completed | cancelled(Refusal)

pub fn Outcome.label(self) -> Text {
  match self {
    :completed => "completed"
    :cancelled(reason) => "cancelled, as {reason.explanation}"
  }
}

pub table Refusal | explanation: Str {
  not_registered  | "the voter isn't registered"
  retired         | "the record has been retired"
  withdrawn       | "it was withdrawn"
}

pub data Decision { form: read Form, outcome: Outcome }
