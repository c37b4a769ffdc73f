// What clerks ask for, and what can come of it.
import ./minutes { Minute }
import ./places { Address, County, Precinct }
import ./records { Person }

// An address in the county of the office that takes the form.
pub data LocalAddress { precinct: Int, street: Text }

// A withdrawal names a move that the same office took. It reaches the voter's file as a form does,
// but only cancels that move, and has no place of its own in the voter's history.
pub type Action = register(LocalAddress) | move(LocalAddress) | retire | withdraw(serial: Int)

pub fn Action.label(self) -> Str {
  match self {
    :register(_) => "registration"
    :move(_) => "move"
    :retire => "retirement"
    :withdraw(_) => "withdrawal"
  }
}

// A form that's filled in, but that the office hasn't numbered yet. The minute comes from the
// office's clock, and stays with the form however long that waits to be taken.
pub data Request { person: Person, action: Action, filled_in: Minute }

// The office that took the form, and the number that it gave it. Withdrawals count down from -1, so
// that they don't change the numbers of other forms.
pub data FormId { county: County, serial: Int }

pub data Form { id: FormId, person: Person, action: Action, filled_in: Minute }

// The order in which a voter's forms take effect.
pub fn Form.is_before(self, other: Form) -> Bool {
  claim result
    == if @filled_in != other.filled_in {
      @filled_in < other.filled_in
    } else if @id.county != other.id.county {
      @id.county < other.id.county
    } else {
      @id.serial < other.id.serial
    }

  (@filled_in, @id.county, @id.serial) < (other.filled_in, other.id.county, other.id.serial)
}

// Where the form says that the voter lives now. A retirement or a withdrawal has no address.
pub fn Form.address(self) -> Address? {
  claim match @action {
    :register(local) | :move(local) => result is some(address)
      and address.precinct.county == @id.county
      and address.precinct.number == local.precinct
      and address.street == local.street
    :retire | :withdraw(_) => result is none
  }

  match @action {
    :register(local) | :move(local) => Address {
      precinct: Precinct { county: @id.county, number: local.precinct },
      street: local.street,
    }
    :retire | :withdraw(_) => none
  }
}

pub fn Form.is_withdrawal(self) -> Bool { @action is :withdraw(_) }

// `withdrawal` names the form with this id.
pub spec fn withdraws(withdrawal: Form, id: FormId) -> Bool {
  withdrawal.action is :withdraw(serial)
    and serial == id.serial
    and withdrawal.id.county == id.county
}

// The moves that the withdrawals among `forms` name.
pub fn withdrawn_ids(forms: [Form]) -> Set<FormId> {
  claim every id: FormId {
    result.has(id) == any form in forms { withdraws(form, id) }
  }

  var ids = Set<FormId>()
  for form in forms {
    if form.action is :withdraw(serial) { ids.add(FormId { county: form.id.county, serial }) }
  }

  ids
}

pub type Outcome = completed | cancelled(Refusal)

pub fn Outcome.label(self) -> Text {
  match self {
    :completed => "completed"
    :cancelled(reason) => "cancelled, as {reason.explanation}"
  }
}

pub table Refusal | explanation: Str {
  not_registered  | "the voter isn't registered"
  retired         | "the record has been retired"
  withdrawn       | "it was withdrawn"
}

pub data Decision { form: read Form, outcome: Outcome }
