test "a minute reads back from its label" (minute: Minute) {
  expect Minute.parse(minute.label()) == minute
}

test "a minute that doesn't exist, or is written another way, is refused" {
  text = each(
    "",
    "2027-03-01",
    "2027-02-29 09:41",
    "2027-03-01 24:00",
    "2027-03-01 09:60",
    "2027-03-01 9:41",
    "2027-3-1 09:41",
    "2027-03-01 09:41:00",
    "2027-03-01T09:41",
    "2027-03-01  9:41",
    "2027-03-01  09:41",
    "2027-03-01 +9:41",
  )

  expect Minute.parse(text) is none
}
