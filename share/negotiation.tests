import ./samples { day, first, month, terms_for }

// Makes an offer for June 2027 and then these moves, all on one day.
fn after_moves(moves: [Move], date: Str = "2027-03-01") -> Offer? {
  at = day(date).start_of_day()
  var offer = Offer(terms_for(first("2027-06", 3)), "", at)
  for move in moves { offer = try offer.after(Event { at, move, message: "" }) }
  offer
}

test "agreeing to a suggestion changes the month and nothing else" {
  offer = after_moves([:suggest(month("2027-08")), :suggest(month("2027-09")), :agree])
  expect offer?.terms == terms_for(first("2027-09", 3))
  expect offer?.status == :accepted
}

test "a suggestion that's taken back leaves the offer as it was made" {
  offer = after_moves([:suggest(month("2027-09")), :take_back, :accept])
  expect offer?.terms == terms_for(first("2027-06", 3))
  expect after_moves([:suggest(month("2027-09")), :take_back, :agree]) is none
}

test "revising an offer ends the suggestion, which was for other terms" {
  cheaper = Move.propose(terms_for(first("2027-06", 12), dollars: 1))
  expect after_moves([:suggest(month("2027-09")), cheaper, :agree]) is none
}

test "an offer that has ended can only be made again" {
  ending = each(Move.decline, Move.withdraw)
  expect after_moves([ending, each(Move.accept, :agree, :suggest(0), :withdraw, :release, :cancel)])
    is none
  expect after_moves([ending, :propose(terms_for(first("2027-07")))])?.status == :waiting
}

test "a deal can only be released or cancelled, and only before its month" {
  other = each(Move.decline, :withdraw, :suggest(0), :propose(terms_for(first("2027-07"))))
  expect after_moves([:accept, other]) is none
  expect after_moves([:accept, :release], date: "2027-05-31")?.status == :released
  expect after_moves([:accept, :cancel], date: "2027-05-31")?.status == :cancelled
  expect after_moves([:accept, each(Move.release, :cancel)], date: "2027-06-01") is none
}
