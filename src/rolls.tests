import ./samples { for_ann, move, withdrawal }

test "a withdrawn move isn't open, before or after its withdrawal reaches the file" {
  var home = Office.new(County(1), 2), away = Office.new(County(2), 2)
  _ = away.step(:request(for_ann(move(1), 1)))
  kept = away.next_form(for_ann(move(2), 2))
  _ = away.step(:request(for_ann(move(2), 2)))
  asks = away.step(:withdrawal(withdrawal(2, 0)))
  expect open_forms(away) == [kept]

  _ = away.step(:mail(home.step(:mail(asks[0]))[0]))
  expect away.custody(kept.person.key).version == 1 and open_forms(away) == [kept]
}
