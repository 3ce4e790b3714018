// These tests break each rule in `State.rules` and `State.invariants` on purpose. The mutations
// never do, so nothing else would notice if a rule were weakened or removed.
import ../share/negotiation { Terms }
import ../share/outside { Details, Line }
import ../share/samples { day, first, month, reprint, terms_for }

fn book_on(date: Str) -> Book { Book { title: "Azaleas", date: day(date) } }

fn poem_in(book_id: Str) -> Poem {
  Poem {
    title: "The Road",
    original_title: "",
    poet: "Kim Sowol",
    blurb: "",
    book_id,
    is_open: true,
  }
}

fn anns_terms() -> Terms { terms_for(first("2027-06", 3)) }
fn bos_terms() -> Terms { terms_for(reprint("2027-09", 6)) }

// Ann's offer has been accepted, Bo's is waiting, and Cy has been suggested June 2028. Eve,
// Flo and Gil have offers that have ended, in each of the three ways.
fn sample_state(bos_slot: Slot) -> State {
  var sample = State {}
  sample.books.put("azaleas", book_on("2028-03-14"))
  sample.books.put("pamphlet", book_on("2027-05-01"))
  sample.poems.put("road", poem_in("azaleas"))
  force_offer(edit sample, "ann", :accepted, anns_terms())
  force_offer(edit sample, "bo", :waiting, terms_for(bos_slot))
  force_offer(edit sample, "cy", :suggested(month("2028-06")), terms_for(reprint("2027-07")))
  force_offer(edit sample, "eve", :withdrawn, bos_terms())
  force_offer(edit sample, "flo", :declined, bos_terms())
  force_offer(edit sample, "gil", :released, bos_terms())
  sample
}

// Gives the name of the rule that this edit breaks, or "" if it's allowed. Everyone but
// "translator" is an editor, unless they've been promoted.
fn broken_by(
  user_id: Str,
  make_edit: fn(edit State),
  bos_slot: Slot = bos_terms().slot,
  today: Str = "2027-03-01",
  is_promoted: Bool = false,
) -> Text {
  rule_broken(sample_state(bos_slot), user_id, make_edit, today, is_promoted)
}

fn rule_broken(
  before: State,
  user_id: Str,
  make_edit: fn(edit State),
  today: Str = "2027-03-01",
  is_promoted: Bool = false,
) -> Text {
  role = if user_id == "translator" or is_promoted { Role.translator } else { Role.editor }
  var after = copy before
  var tx = saved_state.fake_tx(user_id, day(today).start_of_day(), role.rank())
  make_edit(edit after)
  saved_state.run_rules(before, after, edit tx)
  if tx.broken_rule is some(rule) { "{rule.text()}" } else { "" }
}

test "only the translator can set someone else's name" {
  expect broken_by(each("ann", "translator"), db => db.names.put("ann", "Ann")) == ""
  expect broken_by("bo", db => db.names.put("ann", "Ann")).contains("someone else's name")
}

test "only the translator can change a book or a poem" {
  closed = Poem { ..poem_in("azaleas"), is_open: false }
  expect broken_by("translator", db => db.books.remove("pamphlet")) == ""
  expect broken_by("translator", db => db.poems.put("road", closed)) == ""
  expect broken_by("ann", db => db.books.remove("pamphlet")).contains("only the translator")
  expect broken_by("ann", db => db.poems.put("road", closed)).contains("only the translator")
}

test "every poem is in a book" {
  expect broken_by("translator", db => db.books.remove("azaleas")).contains("in a book")
  expect broken_by("translator", db => db.poems.put("road", poem_in("lost"))).contains("in a book")
}

test "a promise clashes with no other, nor with the book" {
  slot = each(reprint("2027-05"), reprint("2027-08"), first("2027-04"), reprint("2027-09", 7))
  broken = broken_by(
    "translator",
    db => force_offer(edit db, "bo", :accepted, terms_for(slot)),
    bos_slot: slot,
  )
  expect broken.contains("clashes")
}

test "moving a book breaks no promise" {
  expect broken_by("translator", db => db.books.put("azaleas", book_on("2027-09-01"))) == ""
  too_soon = book_on(each("2027-05-31", "2027-08-31"))
  expect broken_by("translator", db => db.books.put("azaleas", too_soon)).contains("moving a book")
}

test "moving or deleting a poem breaks no promise" {
  expect broken_by("translator", db => db.poems.put("road", poem_in("pamphlet"))).contains("a poem")

  // A promise normally has an offer, and then the next test's rule is broken first.
  var before = sample_state(bos_terms().slot)
  before.offers.clear()
  expect rule_broken(before, "translator", db => db.poems.remove("road"))
    .contains("deleting a poem")
}

test "a poem that has had an offer isn't deleted" {
  var before = sample_state(bos_terms().slot)
  force_offer(edit before, "ann", :released, anns_terms())
  before.poems.put("spare", Poem { ..poem_in("azaleas"), title: "Spare" })
  expect rule_broken(before, "translator", db => db.poems.remove("spare")) == ""
  expect rule_broken(before, "translator", db => db.poems.remove("road"))
    .contains("has had an offer")
}

test "a poem doesn't move out of a book whose date has passed, even as that's put off" {
  var before = sample_state(bos_terms().slot)
  before.poems.put("spare", Poem { ..poem_in("pamphlet"), title: "Spare" })
  (today, date) = (each("2027-05-01", "2027-05-02"), each("2027-05-01", "2027-12-01"))
  broken = rule_broken(before, "translator", today: today, db => {
    db.books.put("pamphlet", book_on(date))
    db.poems.put("spare", Poem { ..poem_in("azaleas"), title: "Spare" })
  })

  expect broken
    == if today == "2027-05-01" { "" } else { "a poem doesn't move out of a printed book" }
}

test "a published book keeps its mark, its date and its poems, from its first day" {
  var before = sample_state(bos_terms().slot)
  pamphlet = Book { ..book_on("2027-05-01"), is_published: true }
  before.books.put("pamphlet", pamphlet)
  before.poems.put("spare", Poem { ..poem_in("pamphlet"), title: "Spare" })
  (book, book_id, rule) = each(
    (Book { ..pamphlet, title: "Winter", exclusive_months: 2 }, "pamphlet", ""),
    (
      Book { ..pamphlet, date: day("2027-05-02") },
      "pamphlet",
      "a published book keeps its mark and its date",
    ),
    (
      Book { ..pamphlet, is_published: false },
      "pamphlet",
      "a published book keeps its mark and its date",
    ),
    (pamphlet, "azaleas", "a poem doesn't move out of a printed book"),
  )

  expect rule == rule_broken(before, "translator", today: "2027-05-01", db => {
    db.books.put("pamphlet", book)
    db.poems.put("spare", Poem { ..poem_in(book_id), title: "Spare" })
  })
}

fn by_kim(titles: [Title]) -> List<FormerName> {
  titles.map(title => FormerName {
    name: PoemName { title, poet: "Kim Sowol" },
    editor_ids: ["ann"],
  })
}

test "a poem keeps each name that it's had since its first offer" {
  var before = sample_state(bos_terms().slot)
  before.former_names.put("road", by_kim(["The Path"]))
  road = poem_in("azaleas")
  renamed = each(Poem { ..road, title: "The Way" }, Poem { ..road, poet: "Kim So-wol" })
  kept = each(by_kim(["The Path", "The Road"]), by_kim(["The Path"]), by_kim(["The Road"]))
  broken = rule_broken(before, "translator", db => {
    db.poems.put("road", renamed)
    db.former_names.put("road", kept)
  })

  expect if kept.size == 2 { broken == "" } else { broken.contains("keeps each name") }
  expect rule_broken(before, "translator", db => db.former_names.remove("road"))
    .contains("keeps each name")
}

test "no poem takes another's former name" {
  var before = sample_state(bos_terms().slot)
  before.former_names.put("road", by_kim(["The Road", "The Path"]))
  before.poems.put("spare", Poem { ..poem_in("azaleas"), title: "Spare" })
  path = Poem { ..poem_in("azaleas"), title: "the  path" }
  expect rule_broken(before, "translator", db => db.poems.put("road", path)) == ""
  expect rule_broken(before, "translator", db => db.poems.put(each("spare", "new"), path))
    .contains("another's former name")
}

test "neither of two poems that share a former name takes it back" {
  var before = sample_state(bos_terms().slot)
  before.poems.put("spare", Poem { ..poem_in("azaleas"), title: "Spare" })
  before.former_names.put("road", by_kim(["“The Path”", "«The Path»"]))
  before.former_names.put("spare", by_kim(["‘The Path’"]))
  path = Poem { ..poem_in("azaleas"), title: "“The Path”" }
  expect rule_broken(before, "translator", db => db.save_poem(each("road", "spare"), path))
    .contains("another's former name")
}

// Saves an offer's next revision, with none of the checks that the mutations make.
fn force_offer(edit db: State, editor_id: Str, status: Status, terms: Terms) {
  key: OfferKey = ("road", editor_id)
  event = Event { at: Moment.epoch(), move: :propose(terms), message: "" }
  history = (opened(db.offers.get(key))?.history else []) + [event]
  db.save_offer(key, Offer { terms, status, history })
}

test "an offer stays its editor's, and is never deleted" {
  anns = Offer { terms: anns_terms(), status: :accepted, history: [] }
  expect broken_by("ann", db => db.offers.remove(("road", "ann"))).contains("never deleted")
  expect broken_by("translator", db => db.offers.put(("road", "ann"), Private("bo", anns)))
    .contains("stays its editor's")
}

test "an editor can't change another's offer" {
  expect broken_by("bo", db => force_offer(edit db, "bo", :withdrawn, bos_terms())) == ""
  expect broken_by("ann", db => force_offer(edit db, "bo", :withdrawn, bos_terms()))
    .contains("another's offer")
}

test "only its editor sets an offer's terms" {
  dearer = terms_for(bos_terms().slot, dollars: 900)
  expect broken_by("bo", db => force_offer(edit db, "bo", :waiting, dearer)) == ""
  expect broken_by("translator", db => force_offer(edit db, each("bo", "di"), :waiting, dearer))
    .contains("only its editor")
}

test "only the translator suggests a month" {
  suggested = Status.suggested(month("2028-06"))
  expect broken_by("translator", db => force_offer(edit db, "bo", suggested, bos_terms())) == ""
  expect broken_by("bo", db => force_offer(edit db, "bo", suggested, bos_terms()))
    .contains("suggests")
  expect broken_by("cy", db => force_offer(edit db, "cy", suggested, bos_terms()))
    .contains("suggests")
}

test "a deal takes both sides" {
  expect broken_by("translator", db => force_offer(edit db, "bo", :accepted, bos_terms())) == ""
  expect broken_by("bo", db => force_offer(edit db, "bo", :accepted, bos_terms()))
    .contains("both sides")
  expect broken_by("di", db => force_offer(edit db, "di", :accepted, bos_terms()))
    .contains("both sides")

  expect broken_by("cy", db => force_offer(edit db, "cy", :accepted, terms_for(reprint("2028-06"))))
    == ""
  not_suggested = each(
    terms_for(reprint("2028-07")),
    terms_for(reprint("2028-06", 1)),
    terms_for(reprint("2028-06"), dollars: 1),
  )
  expect broken_by("cy", db => force_offer(edit db, "cy", :accepted, not_suggested))
    .contains("both sides")
}

test "one account can't be both sides" {
  (status, rule) = each((Status.accepted, "both sides"), (:suggested(month("2028-06")), "suggests"))
  expect broken_by("cy", db => force_offer(edit db, "bo", status, bos_terms()), is_promoted: true)
    == ""
  expect broken_by("bo", db => force_offer(edit db, "bo", status, bos_terms()), is_promoted: true)
    .contains(rule)
}

test "a deal stands unless its editor releases it in time" {
  expect broken_by("ann", db => force_offer(edit db, "ann", :released, anns_terms())) == ""
  (user_id, status, today) = each(
    ("translator", Status.released, "2027-03-01"),
    ("translator", Status.declined, "2027-03-01"),
    ("ann", Status.cancelled, "2027-03-01"),
    ("ann", Status.waiting, "2027-03-01"),
    ("ann", Status.released, "2027-06-01"),
  )
  expect broken_by(user_id, db => force_offer(edit db, "ann", status, anns_terms()), today: today)
    .contains("a deal stands")
}

// Gives the rule that's broken by changing the status of an offer whose editor has a real account.
fn broken_by_answer(
  was: Status,
  status: Status,
  is_disabled: Bool,
  today: Str = "2027-03-01",
) -> Text {
  var tx = saved_state.fake_tx("translator", day(today).start_of_day(), Role.translator.rank())
  editor = members.add_account(edit tx, "hal@example.com", members.no_password(), database)
  if is_disabled {
    members.disable(edit tx, editor.id, members.allowed_by_app(), database)
  }

  var before = sample_state(bos_terms().slot)
  force_offer(edit before, editor.id, was, bos_terms())
  var after = copy before
  force_offer(edit after, editor.id, status, bos_terms())
  saved_state.run_rules(before, after, edit tx)
  if tx.broken_rule is some(rule) { "{rule.text()}" } else { "" }
}

test "a disabled editor gets no acceptance or suggestion" {
  status = each(Status.accepted, :suggested(month("2028-06")))
  expect broken_by_answer(:waiting, status, is_disabled: false) == ""
  expect broken_by_answer(:waiting, status, is_disabled: true).contains("a disabled editor")
  expect broken_by_answer(:waiting, :declined, is_disabled: true) == ""
}

test "the translator can only end a deal by cancelling it in time, while its editor is disabled" {
  (status, is_disabled) = (each(Status.cancelled, :released, :declined), each(true, false))
  today = each("2027-08-31", "2027-09-01")
  broken = broken_by_answer(:accepted, status, is_disabled, today)
  if status is :cancelled and is_disabled and today == "2027-08-31" {
    expect broken == ""
  } else {
    expect broken.contains("a deal stands")
  }
}

test "the translator can't reopen a deal that was cancelled" {
  expect broken_by_answer(:cancelled, :waiting, is_disabled: each(true, false)).contains("reopens")
}

test "only its editor reopens an offer that has ended" {
  editor_id = each("eve", "flo", "gil")
  expect broken_by(editor_id, db => force_offer(edit db, editor_id, :waiting, bos_terms())) == ""
  reopened = each(Status.waiting, :suggested(month("2028-06")))
  expect broken_by("translator", db => force_offer(edit db, editor_id, reopened, bos_terms()))
    .contains("reopens")
}

test "an offer that changes gets a new revision" {
  saved = opened(sample_state(bos_terms().slot).offers.get(("road", "bo"))) else panic("it's there")
  cheaper = Offer { ..saved, terms: terms_for(bos_terms().slot, dollars: 1) }
  expect broken_by("bo", db => db.save_offer(("road", "bo"), cheaper)).contains("new revision")
}

test "an offer's earlier history never changes" {
  saved = opened(sample_state(bos_terms().slot).offers.get(("road", "bo"))) else panic("it's there")
  (proposed, declined) = (saved.history[0], Event { ..saved.history[0], move: :decline })
  history: List<Event> = each(
    [proposed, declined],
    [declined, proposed],
    [Event { ..proposed, message: "Reworded" }, declined],
    [Event { ..proposed, at: proposed.at + 1h }, declined],
  )

  rewritten = Offer { ..saved, status: :declined, history }
  expect broken_by(each("translator", "bo"), db => db.save_offer(("road", "bo"), rewritten))
    == if history[0] == proposed { "" } else { "an offer's earlier history never changes" }
}

test "no deal is made for a month that has passed" {
  today = each("2027-09-30", "2027-10-01")
  broken =
    broken_by("translator", db => force_offer(edit db, "bo", :accepted, bos_terms()), today: today)
  expect broken.contains("has passed") == (today == "2027-10-01")
}

test "the promises are the accepted offers" {
  expect broken_by("bo", db => db.promises.remove(("road", "ann"))).contains("accepted offers")
  expect broken_by("bo", db => db.promises.put(("road", each("ann", "bo")), reprint("2027-10")))
    .contains("accepted offers")
}

// ## Records

const manoa: RecordKey = ("road", "manoa")

// Gives the next revision of the record of Manoa, with none of the checks that the mutations make.
fn next_record(
  db: State,
  slot: Slot,
  today: Str = "2027-03-01",
  is_removed: Bool = false,
  is_mistaken: Bool = false,
) -> Record {
  details = Details { magazine: "Manoa", slot, fee: none, note: "" }
  line = Line { at: day(today).start_of_day(), change: :recorded(details), is_mistaken }
  Record { details, is_removed, history: (opened(db.records.get(manoa))?.history else []) + [line] }
}

// Manoa is recorded for October 2027, with 2 exclusive months.
fn recorded_state(is_removed: Bool = false) -> State {
  var sample = sample_state(bos_terms().slot)
  sample.save_record(manoa, next_record(sample, reprint("2027-10", 2), is_removed: is_removed))
  sample
}

fn broken_by_saving(before: State, record: Record, today: Str = "2027-03-01") -> Text {
  rule_broken(before, "translator", db => db.save_record(manoa, record), today: today)
}

test "only the translator makes or changes a record" {
  before = each(sample_state(bos_terms().slot), recorded_state())
  record = next_record(before, reprint("2027-12"))
  expect broken_by_saving(before, record) == ""
  expect rule_broken(before, "ann", db => db.save_record(manoa, record))
    == "only the translator makes or changes a record"
}

test "a record can be for a month that has passed, but still can't clash" {
  (before, today) = (sample_state(bos_terms().slot), "2029-01-01")
  expect broken_by_saving(before, next_record(before, reprint("2027-09", 6), today), today) == ""
  clashing = each(reprint("2025-05"), reprint("2027-08"), first("2027-04"), reprint("2027-09", 7))
  expect broken_by_saving(before, next_record(before, clashing, today), today).contains("clashes")
}

test "neither a deal nor the book can take a record's months" {
  expect rule_broken(recorded_state(), "translator", db => {
    force_offer(edit db, "bo", :accepted, bos_terms())
  }).contains("clashes")

  expect rule_broken(recorded_state(), "translator", db => {
    db.books.put("azaleas", book_on("2027-11-30"))
  }).contains("moving a book")
}

test "a record isn't deleted, nor changed once it's removed" {
  removed = recorded_state(is_removed: true)
  expect rule_broken(
    each(recorded_state(), copy removed),
    "translator",
    db => db.records.remove(manoa),
  ).contains("isn't deleted")
  again = next_record(removed, reprint("2027-10", 2), is_removed: each(true, false))
  expect broken_by_saving(removed, again).contains("once removed")
}

test "each change adds one dated line to a record's history" {
  moved = next_record(recorded_state(), reprint("2027-12"))
  (earlier, added) = (moved.history[0], moved.history[1])
  history: List<Line> = each(
    [earlier],
    [added, added],
    [earlier, added, added],
    [earlier, Line { ..added, at: added.at - 1h }],
  )

  expect broken_by_saving(recorded_state(), Record { ..moved, history }).contains("adds one line")
}

test "a record whose month has begun keeps its months unless it's said to be mistaken" {
  (today, is_mistaken) = (each("2027-09-30", "2027-10-01"), each(true, false))
  (slot, is_removed) = each(
    (reprint("2027-12", 2), false),
    (reprint("2027-10", 1), false),
    (first("2027-10", 2), false),
    (reprint("2027-10", 2), true),
  )

  var before = recorded_state()
  force_offer(edit before, "ann", :released, anns_terms())
  changed = next_record(before, slot, today, is_removed, is_mistaken)
  expect broken_by_saving(before, changed, today)
    == if today == "2027-09-30" or is_mistaken {
      ""
    } else {
      "a begun record keeps its months unless it's mistaken"
    }

  expect broken_by_saving(before, next_record(before, reprint("2027-10", 2), today), today) == ""
}

test "a poem that has had a record isn't deleted, and keeps its name" {
  var before = recorded_state(is_removed: each(true, false))
  before.offers.clear()
  before.promises.remove(("road", "ann"))
  expect rule_broken(before, "translator", db => db.poems.remove("road")).contains("isn't deleted")
  renamed = Poem { ..poem_in("azaleas"), title: "The Way" }
  expect rule_broken(before, "translator", db => db.save_poem("road", renamed)) == ""
  expect rule_broken(before, "translator", db => db.poems.put("road", renamed))
    .contains("keeps each name")
}

test "a record's months are held just until it's removed" {
  expect rule_broken(recorded_state(), "translator", db => db.promises.remove(manoa))
    .contains("and the records")
  before = recorded_state(is_removed: each(true, false))
  expect rule_broken(before, "translator", db => db.promises.put(manoa, reprint("2027-12")))
    .contains("and the records")
}

// ## Which poems are the same
// The claims in poems.stet take `name_key` at its word, so only these and share/spelling.tests
// check it.

// Each row has the ways in which keyboards and pasted text give what a reader sees as one mark.
const spellings: List<List<Text>> = [
  ["a", "A", "ａ", "a\u{ad}", "\u{200b}a"],
  ["b", "B"],
  ["ŏ", "o\u{306}", "Ŏ"],
  ["o"],
  ["길", "\u{1100}\u{1175}\u{11af}"],
  ["'", "’", "‘", "ʼ", "\"", "“", "”", "„", "«", "」", "《", "ʻ", "´", "\u{2033}"],
  ["'n", "ŉ"],
  ["-", "‐", "‑"],
  ["...", "…"],
  ["a b", "a  b", "a\u{a0}b", "a\u{3000}b", "a\r\nb", "a \u{200b} b"],
]

type Mark = Int where 0 <= it < 10
type Marks = List<(Mark, u8)> where 1 <= it.size <= 12

fn typed(marks: Marks) -> Text {
  marks.map(((mark, way)) => spellings[mark][Int(way) % spellings[mark].size]).join("")
}

fn typed_plainly(marks: Marks) -> Text { marks.map(((mark, _)) => spellings[mark][0]).join("") }

fn key_of(title: Title, poet: PoetName) -> (Text, Text) {
  Poem { ..poem_in("azaleas"), title, poet }.name_key()
}

test "a poem is the same however its title and its poet were typed" (title: Marks, poet: Marks) {
  expect key_of(typed(title), typed(poet)) == key_of(typed_plainly(title), typed_plainly(poet))
}

test "poems whose titles or poets read differently aren't the same" (one: Marks, other: Marks) {
  (mine, theirs) = (typed(one), typed(other))
  if typed_plainly(one) == typed_plainly(other) { return }
  expect key_of(mine, "Kim") != key_of(theirs, "Kim") and key_of("A", mine) != key_of("A", theirs)
}
