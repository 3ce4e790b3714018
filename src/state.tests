// These tests, and those of each part, break each rule in `State.rules` and `State.invariants` on
// purpose. The mutations never do, so nothing else would notice if a rule were weakened or removed.
import ../share/negotiation { Terms }
import ../share/outside { Details, Line }
import ../share/samples { day, first, month, reprint, terms_for }

fn book_on(date: Str) -> Book { Book { title: "Azaleas", date: day(date) } }

fn poem_in(book_id: Str) -> Poem {
  Poem {
    title: "The Road",
    original_title: "",
    poet: "Kim Sowol",
    blurb: "",
    book_id,
    is_open: true,
  }
}

fn anns_terms() -> Terms { terms_for(first("2027-06", 3)) }
fn bos_terms() -> Terms { terms_for(reprint("2027-09", 6)) }

// Ann's offer has been accepted, Bo's is waiting, and Cy has been suggested June 2028. Eve,
// Flo, Gil and Hal have offers that have ended, in each of the four ways.
fn sample_state(bos_slot: Slot = bos_terms().slot) -> State {
  var sample = State {}
  sample.books.put("azaleas", book_on("2028-03-14"))
  sample.books.put("pamphlet", book_on("2027-05-01"))
  sample.poems.put("road", poem_in("azaleas"))
  force_offer(edit sample, "ann", :accepted, anns_terms())
  force_offer(edit sample, "bo", :waiting, terms_for(bos_slot))
  force_offer(edit sample, "cy", :suggested(month("2028-06")), terms_for(reprint("2027-07")))
  force_offer(edit sample, "eve", :withdrawn, bos_terms())
  force_offer(edit sample, "flo", :declined, bos_terms())
  force_offer(edit sample, "gil", :released, bos_terms())
  force_offer(edit sample, "hal", :cancelled, bos_terms())
  sample
}

// Saves an offer's next revision, with none of the checks that the mutations make.
fn force_offer(edit db: State, editor_id: Str, status: Status, terms: Terms) {
  key: OfferKey = ("road", editor_id)
  event = Event { at: Moment.epoch(), move: :propose(terms), message: "" }
  history = (opened(db.offers.get(key))?.history else []) + [event]
  db.save_offer(key, Offer { terms, status, history })
}

const manoa: RecordKey = ("road", "manoa")

// Gives the next revision of the record of Manoa, with none of the checks that the mutations make.
fn next_record(
  db: State,
  slot: Slot,
  today: Str = "2027-03-01",
  is_removed: Bool = false,
  is_mistaken: Bool = false,
) -> Record {
  details = Details { magazine: "Manoa", slot, fee: none, note: "" }
  line = Line { at: day(today).start_of_day(), change: :recorded(details), is_mistaken }
  Record { details, is_removed, history: (opened(db.records.get(manoa))?.history else []) + [line] }
}

// Manoa is recorded for October 2027, with 2 exclusive months.
fn recorded_state(is_removed: Bool = false) -> State {
  var sample = sample_state()
  sample.save_record(manoa, next_record(sample, reprint("2027-10", 2), is_removed: is_removed))
  sample
}

// Begins a change by this user. Everyone but "translator" is an editor, unless they've been
// promoted.
fn user(user_id: Str, today: Str = "2027-03-01", is_promoted: Bool = false) -> Tx {
  role = if user_id == "translator" or is_promoted { Role.translator } else { Role.editor }
  saved_state.fake_tx(user_id, day(today).start_of_day(), role.rank())
}

// Gives the name of the rule that this edit breaks, or "" if it's allowed. The translator makes it,
// unless someone else is given.
fn broken_rule(
  take by: Tx? = none,
  from: State = sample_state(),
  make_edit: fn(edit State),
) -> Text {
  var tx = by else user("translator"), after = copy from
  make_edit(edit after)
  saved_state.run_rules(from, after, edit tx)
  if tx.broken_rule is some(rule) { "{rule.text()}" } else { "" }
}

// ## Who may change each table

test "only the translator can set someone else's name" {
  expect broken_rule(by: user(each("ann", "translator")), db => db.names.put("ann", "Ann")) == ""
  expect broken_rule(by: user("bo"), db => db.names.put("ann", "Ann"))
    .contains("someone else's name")
}

test "only the translator can change a book or a poem" {
  closed = Poem { ..poem_in("azaleas"), is_open: false }
  expect broken_rule(db => db.books.remove("pamphlet")) == ""
  expect broken_rule(db => db.poems.put("road", closed)) == ""
  expect broken_rule(by: user("ann"), db => db.books.remove("pamphlet"))
    .contains("only the translator")
  expect broken_rule(by: user("ann"), db => db.poems.put("road", closed))
    .contains("only the translator")
}

test "an editor can't change another's offer" {
  expect broken_rule(by: user("bo"), db => force_offer(edit db, "bo", :withdrawn, bos_terms()))
    == ""
  expect broken_rule(by: user("ann"), db => force_offer(edit db, "bo", :withdrawn, bos_terms()))
    .contains("another's offer")
}

test "only the translator makes or changes a record" {
  before = each(sample_state(), recorded_state())
  record = next_record(before, reprint("2027-12"))
  expect broken_rule(from: before, db => db.save_record(manoa, record)) == ""
  expect broken_rule(by: user("ann"), from: before, db => db.save_record(manoa, record))
    == "only the translator makes or changes a record"
}

// ## Which poems are the same
// The claims in poems.stet take `name_key` at its word, so only these and share/spelling.tests
// check it.

// Each row has the ways in which keyboards and pasted text give what a reader sees as one mark.
const spellings: List<List<Text>> = [
  ["a", "A", "ａ", "a\u{ad}", "\u{200b}a"],
  ["b", "B"],
  ["ŏ", "o\u{306}", "Ŏ"],
  ["o"],
  ["길", "\u{1100}\u{1175}\u{11af}"],
  ["'", "’", "‘", "ʼ", "\"", "“", "”", "„", "«", "」", "《", "ʻ", "´", "\u{2033}"],
  ["'n", "ŉ"],
  ["-", "‐", "‑"],
  ["...", "…"],
  ["a b", "a  b", "a\u{a0}b", "a\u{3000}b", "a\r\nb", "a \u{200b} b"],
]

type Mark = Int where 0 <= it < 10
type Marks = List<(Mark, u8)> where 1 <= it.size <= 12

fn typed(marks: Marks) -> Text {
  marks.map(((mark, way)) => spellings[mark][Int(way) % spellings[mark].size]).join("")
}

fn typed_plainly(marks: Marks) -> Text { marks.map(((mark, _)) => spellings[mark][0]).join("") }

fn key_of(title: Title, poet: PoetName) -> (Text, Text) {
  Poem { ..poem_in("azaleas"), title, poet }.name_key()
}

test "a poem is the same however its title and its poet were typed" (title: Marks, poet: Marks) {
  expect key_of(typed(title), typed(poet)) == key_of(typed_plainly(title), typed_plainly(poet))
}

test "poems whose titles or poets read differently aren't the same" (one: Marks, other: Marks) {
  (mine, theirs) = (typed(one), typed(other))
  if typed_plainly(one) == typed_plainly(other) { return }
  expect key_of(mine, "Kim") != key_of(theirs, "Kim") and key_of("A", mine) != key_of("A", theirs)
}
