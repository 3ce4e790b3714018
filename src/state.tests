// These tests break each rule in `State.rules` and `State.invariants` on purpose. The mutations
// never do, so nothing else would notice if a rule were weakened or removed.
import ../share/months { day }
import ../share/negotiation { Status, Terms, terms_for }
import ../share/slots { first, reprint }

fn book_on(date: Str) -> Book { Book { title: "Azaleas", date: day(date) } }

fn poem_in(book_id: Str) -> Poem {
  Poem {
    title: "The Road",
    original_title: "",
    poet: "Kim Sowol",
    blurb: "",
    book_id,
    is_open: true,
  }
}

fn anns_terms() -> Terms { terms_for(first("2027-06", 3)) }
fn bos_terms() -> Terms { terms_for(reprint("2027-09", 6)) }

// Ann's offer has been accepted, and Bo's is waiting.
fn sample_state() -> State {
  var sample = State {}
  sample.books.put("azaleas", book_on("2028-03-14"))
  sample.books.put("pamphlet", book_on("2027-05-01"))
  sample.poems.put("road", poem_in("azaleas"))
  force_offer(edit sample, "ann", :accepted, anns_terms())
  force_offer(edit sample, "bo", :waiting, bos_terms())
  sample
}

// Gives the name of the rule that this edit breaks, or "" if it's allowed. It's 1 March 2027, and
// everyone but "translator" is an editor.
fn broken_by(user_id: Str, make_edit: fn(edit State)) -> Text {
  role = if user_id == "translator" { Role.translator } else { Role.editor }
  before = sample_state()
  var after = copy before
  var tx = saved_state.fake_tx(user_id, day("2027-03-01").start_of_day(), role.rank())
  make_edit(edit after)
  saved_state.run_rules(before, after, edit tx)
  if tx.broken_rule is some(rule) { "{rule.text()}" } else { "" }
}

test "only the translator can set someone else's name" {
  expect broken_by(each("ann", "translator"), db => db.names.put("ann", "Ann")) == ""
  expect broken_by("bo", db => db.names.put("ann", "Ann")).contains("someone else's name")
}

test "only the translator can change a book or a poem" {
  closed = Poem { ..poem_in("azaleas"), is_open: false }
  expect broken_by("translator", db => db.books.remove("pamphlet")) == ""
  expect broken_by("translator", db => db.poems.put("road", closed)) == ""
  expect broken_by("ann", db => db.books.remove("pamphlet")).contains("only the translator")
  expect broken_by("ann", db => db.poems.put("road", closed)).contains("only the translator")
}

test "every poem is in a book" {
  expect broken_by("translator", db => db.books.remove("azaleas")).contains("in a book")
  expect broken_by("translator", db => db.poems.put("road", poem_in("lost"))).contains("in a book")
}

test "a promise clashes with no other, nor with the book" {
  expect broken_by("translator", db => db.promises.put(("road", "bo"), reprint("2027-09", 6))) == ""
  slot = each(reprint("2027-05"), reprint("2027-08"), first("2027-04"), reprint("2027-09", 7))
  expect broken_by("translator", db => db.promises.put(("road", "bo"), slot)).contains("clashes")
}

test "moving a book breaks no promise" {
  expect broken_by("translator", db => db.books.put("azaleas", book_on("2027-09-01"))) == ""
  too_soon = book_on(each("2027-05-31", "2027-08-31"))
  expect broken_by("translator", db => db.books.put("azaleas", too_soon)).contains("moving a book")
}

test "moving or deleting a poem breaks no promise" {
  expect broken_by("translator", db => db.poems.put("road", poem_in("pamphlet"))).contains("a poem")
  expect broken_by("translator", db => db.poems.remove("road")).contains("deleting a poem")
}

// Saves an offer as it is, with none of the checks that the mutations make.
fn force_offer(edit db: State, editor_id: Str, status: Status, terms: Terms) {
  db.save_offer(("road", editor_id), Offer { terms, status, history: [] })
}

test "an offer stays its editor's, and is never deleted" {
  anns = Offer { terms: anns_terms(), status: :accepted, history: [] }
  expect broken_by("ann", db => db.offers.remove(("road", "ann"))).contains("never deleted")
  expect broken_by("translator", db => db.offers.put(("road", "ann"), Private("bo", anns)))
    .contains("stays its editor's")
}

test "an editor can't change another's offer" {
  expect broken_by("bo", db => force_offer(edit db, "bo", :withdrawn, bos_terms())) == ""
  expect broken_by("ann", db => force_offer(edit db, "bo", :withdrawn, bos_terms()))
    .contains("another's offer")
}
