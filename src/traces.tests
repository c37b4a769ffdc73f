import ./forms { Action }
import ./offices { Envelope, Input }
import ./places { County }
import ./samples { ann, for_ann, move, register, withdrawal }

// Steps the office, and returns what a trace would say of that.
fn traced(edit office: Office, input: Input) -> List<Text> {
  view = View.of(office, ann().key)
  _ = office.step(input)
  view.changes(office)
}

fn asked_by_county_2(action: Action, day: Int) -> Input {
  form = Office.new(County(2), 2).next_form(for_ann(action, day))
  :mail(Envelope { from: County(2), to: County(1), message: :ask(:form(form)) })
}

test "a new outcome and a new reason are both revisions, and a repeated message isn't" {
  var home = Office.new(County(1), 2)
  _ = home.step(:request(for_ann(:retire, 2)))
  _ = home.step(:request(for_ann(move(1), 3)))
  expect traced(edit home, asked_by_county_2(register(1), 1))
    == ["revises form 0: completed", "revises form 1: cancelled, as the record has been retired"]

  expect traced(edit home, asked_by_county_2(register(1), 1)) == []
}

test "a step's changes to the roll come first, and then its forms by number" {
  var home = Office.new(County(1), 2), away = Office.new(County(2), 2)
  asks = away.step(:request(for_ann(move(1), 2)))
  refusals = home.step(:mail(asks[0]))
  _ = away.step(:mail(refusals[0]))

  // County 1's registration is earlier, and hands the file to county 2, where two forms are
  // waiting.
  _ = home.step(:request(for_ann(register(1), 1)))
  _ = away.step(:request(for_ann(move(2), 3)))
  _ = away.step(:request(for_ann(move(3), 4)))
  expect traced(edit away, :mail(home.step(:sync)[0])) == [
    "activates ann lee (1970-01-01) in precinct 2-3",
    "revises form 0: completed",
    "closes form 1: completed",
    "closes form 2: completed",
  ]
}

test "a withdrawal closes its move at once, and a file that hasn't heard of it says no more" {
  var home = Office.new(County(1), 2), away = Office.new(County(2), 2)
  refusals = home.step(:mail(away.step(:request(for_ann(move(1), 2)))[0]))
  expect traced(edit away, :withdrawal(withdrawal(2, 0)))
    == ["closes form 0: cancelled, as it was withdrawn"]

  expect traced(edit away, :mail(refusals[0])) == []
  replies = home.step(:mail(away.step(:sync)[0]))
  expect traced(edit away, :mail(replies[0])) == [] and away.pending.is_empty()
}
