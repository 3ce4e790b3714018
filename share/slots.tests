import ./samples { first, reprint }

test "a first publication closes its own month and every earlier one" {
  expect clash(reprint(each("2020-01", "2027-05", "2027-06")), first("2027-06"))
    == :before_their_first
  expect clash(reprint("2027-07"), first("2027-06")) is none
  expect clash(first(each("2027-06", "2027-07")), reprint("2027-06")) == :not_first
  expect clash(first("2027-05"), reprint("2027-06")) is none
}

test "only one magazine can be first" {
  expect clash(first(each("2027-01", "2027-06", "2029-01")), first("2027-06")) == :both_first
}

test "three exclusive months from November end with January" {
  theirs = reprint("2027-11", 3)
  expect clash(reprint(each("2027-11", "2028-01")), theirs) == :inside_their_months
  expect clash(reprint(each("2027-10", "2028-02")), theirs) is none
}

test "my exclusive months can't cover their issue" {
  expect clash(reprint("2027-04", 3), reprint("2027-06")) == :covers_their_month
  expect clash(reprint("2027-03", 3), reprint("2027-06")) is none
}

test "two magazines that ask for nothing can share a month" {
  expect are_compatible(reprint("2027-06"), reprint("2027-06"))
}
