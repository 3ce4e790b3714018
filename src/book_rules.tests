// These break each rule on purpose, with the helpers in state.tests.
import ../share/samples { day }

test "every poem is in a book" {
  expect broken_rule(db => db.books.remove("azaleas")).contains("in a book")
  expect broken_rule(db => db.poems.put("road", poem_in("lost"))).contains("in a book")
}

test "a poem that has had an offer isn't deleted" {
  var before = sample_state()
  force_offer(edit before, "ann", :released, anns_terms())
  before.poems.put("spare", Poem { ..poem_in("azaleas"), title: "Spare" })
  expect broken_rule(from: before, db => db.poems.remove("spare")) == ""
  expect broken_rule(from: before, db => db.poems.remove("road")).contains("has had an offer")
}

test "a poem that has had a record isn't deleted, and keeps its name" {
  var before = recorded_state(is_removed: each(true, false))
  before.offers.clear()
  before.promises.remove(("road", "ann"))
  expect broken_rule(from: before, db => db.poems.remove("road")).contains("isn't deleted")
  renamed = Poem { ..poem_in("azaleas"), title: "The Way" }
  expect broken_rule(from: before, db => db.save_poem("road", renamed)) == ""
  expect broken_rule(from: before, db => db.poems.put("road", renamed)).contains("keeps each name")
}

test "a poem doesn't move out of a book whose date has passed, even as that's put off" {
  var before = sample_state()
  before.poems.put("spare", Poem { ..poem_in("pamphlet"), title: "Spare" })
  (today, date) = (each("2027-05-01", "2027-05-02"), each("2027-05-01", "2027-12-01"))
  broken = broken_rule(by: user("translator", today: today), from: before, db => {
    db.books.put("pamphlet", book_on(date))
    db.poems.put("spare", Poem { ..poem_in("azaleas"), title: "Spare" })
  })

  expect broken
    == if today == "2027-05-01" { "" } else { "a poem doesn't move out of a printed book" }
}

test "a published book keeps its mark, its date and its poems, from its first day" {
  var before = sample_state()
  pamphlet = Book { ..book_on("2027-05-01"), is_published: true }
  before.books.put("pamphlet", pamphlet)
  before.poems.put("spare", Poem { ..poem_in("pamphlet"), title: "Spare" })
  (book, book_id, rule) = each(
    (Book { ..pamphlet, title: "Winter", exclusive_months: 2 }, "pamphlet", ""),
    (
      Book { ..pamphlet, date: day("2027-05-02") },
      "pamphlet",
      "a published book keeps its mark and its date",
    ),
    (
      Book { ..pamphlet, is_published: false },
      "pamphlet",
      "a published book keeps its mark and its date",
    ),
    (pamphlet, "azaleas", "a poem doesn't move out of a printed book"),
  )

  expect rule == broken_rule(by: user("translator", today: "2027-05-01"), from: before, db => {
    db.books.put("pamphlet", book)
    db.poems.put("spare", Poem { ..poem_in(book_id), title: "Spare" })
  })
}
