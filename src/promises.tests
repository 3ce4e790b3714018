// These break each rule on purpose, with the helpers in state.tests.
import ../share/samples { first, reprint, terms_for }

test "the promises are the accepted offers" {
  expect broken_rule(by: user("bo"), db => db.promises.remove(("road", "ann")))
    .contains("accepted offers")
  expect broken_rule(
    by: user("bo"),
    db => db.promises.put(("road", each("ann", "bo")), reprint("2027-10")),
  ).contains("accepted offers")
}

test "a record's months are held just until it's removed" {
  expect broken_rule(from: recorded_state(), db => db.promises.remove(manoa))
    .contains("and the records")
  before = recorded_state(is_removed: each(true, false))
  expect broken_rule(from: before, db => db.promises.put(manoa, reprint("2027-12")))
    .contains("and the records")
}

test "a promise clashes with no other, nor with the book" {
  slot = each(reprint("2027-05"), reprint("2027-08"), first("2027-04"), reprint("2027-09", 7))
  broken = broken_rule(
    from: sample_state(slot),
    db => force_offer(edit db, "bo", :accepted, terms_for(slot)),
  )
  expect broken.contains("clashes")
}

test "a record can be for a month that has passed, but still can't clash" {
  (before, today) = (sample_state(), "2029-01-01")
  expect broken_rule(
    by: user("translator", today: today),
    from: before,
    db => db.save_record(manoa, next_record(before, reprint("2027-09", 6), today)),
  ) == ""
  clashing = each(reprint("2025-05"), reprint("2027-08"), first("2027-04"), reprint("2027-09", 7))
  expect broken_rule(
    by: user("translator", today: today),
    from: before,
    db => db.save_record(manoa, next_record(before, clashing, today)),
  ).contains("clashes")
}

test "neither a deal nor the book can take a record's months" {
  expect broken_rule(from: recorded_state(), db => {
    force_offer(edit db, "bo", :accepted, bos_terms())
  }).contains("clashes")

  expect broken_rule(from: recorded_state(), db => {
    db.books.put("azaleas", book_on("2027-11-30"))
  }).contains("moving a book")
}

test "moving a book breaks no promise" {
  expect broken_rule(db => db.books.put("azaleas", book_on("2027-09-01"))) == ""
  too_soon = book_on(each("2027-05-31", "2027-08-31"))
  expect broken_rule(db => db.books.put("azaleas", too_soon)).contains("moving a book")
}

test "moving or deleting a poem breaks no promise" {
  expect broken_rule(db => db.poems.put("road", poem_in("pamphlet"))).contains("a poem")

  // A promise normally has an offer, and then a rule in book_rules.stet is broken first.
  var before = sample_state()
  before.offers.clear()
  expect broken_rule(from: before, db => db.poems.remove("road")).contains("deleting a poem")
}
