// The steps that scenes share, each as one person would take it. fixtures.tests builds whole desks
// from these.
//
// `Server.FILE.NAME(…)` makes the call that the page would. A client's `send` sends it and returns
// the result, or fails as it would on the page. `post_call` returns the whole reply.
import calls { Edit, Seen }
import test_tabs { BrowserTab, css }
import server/scenarios {
  Checkpoint, Reply, TestClient, anonymous, as_user, becomes_true, checkpoint, last_as_reply, wait,
}
import ../share/fees { Amount }
import ../share/joining { anyone_may_join }
import ../share/months
import ../share/negotiation { MagazineName, Offer, Status }
import ../share/outside { Magazine, Note, Record, RecordInput }
import ../share/samples { day, month }
import ../share/slots { ExclusiveMonths, Slot }
import ./account
import ./answers { Suggestion }
import ./books { BookDetails, ListedBook }
import ./catalog
import ./desk { DeskOffer, DeskRecord, OfferVersion, RuledOut }
import ./offers { OwnVersion, Proposal }
import ./people
import ./poems { ListedPoem, PoemDetails }
import ./records { RecordVersion }
import ./reset
import ./roles { Role }
import ./state { PoetName, Title }

// ## People

// The settings in `play` add the translator.
pub fn translator() -> TestClient { signed_in("admin") }

// Waits until that day begins, and signs in afresh.
pub fn translator_on(date: Str) -> TestClient {
  wait(day(date).start_of_day() - Clock.now())
  translator()
}

pub fn signed_in(name: Str) -> TestClient {
  signing_in = Server.account.sign_in("{name}@example.com", "a-password")
  as_user(name).with_login(anonymous().post_call(signing_in))
}

pub fn joined(name: Str) -> TestClient {
  if not anyone_may_join { return invited(name).0 }
  since = checkpoint()
  _ = post_join(name, none)
  as_user(name).with_login(post_join(name, mailed_code(name, since)))
}

pub fn post_join(name: Str, code: Text?) -> Reply {
  anonymous().post_call(Server.account.join(name, "{name}@example.com", "a-password", code))
}

// Returns someone whom the translator has invited, and their account's id.
pub fn invited(name: Str, role: Role = :editor) -> (TestClient, Text) {
  host = translator()
  use_link(link_from(host, name, role))
  (signed_in(name), id_of(host, name))
}

// Invites someone, and returns the code in their link.
pub fn link_from(host: TestClient, name: Str, role: Role) -> Text {
  since = checkpoint()
  host.send(Server.people.invite(name, "{name}@example.com", role))
  mailed_code(name, since)
}

pub fn use_link(code: Str) {
  anonymous().send(Server.reset.set_password(code, "a-password"))
}

pub fn id_of(staff: TestClient, name: Str) -> Text {
  everyone = staff.send(Server.people.list())
  copy (everyone.first_where(it => it.email == "{name}@example.com") else panic("not listed")).id
}

pub fn disable(desk: TestClient, name: Str) {
  desk.send(Server.people.set_disabled(id_of(desk, name), true))
}

pub fn enable(desk: TestClient, name: Str) {
  desk.send(Server.people.set_disabled(id_of(desk, name), false))
}

// ## Mail

// Returns the code in the newest mail to them, which starts with that or with a link that ends in
// it.
pub fn mailed_code(name: Str, since: Checkpoint) -> Text {
  to_them: Text = "MAIL {name.lower_ascii()}@example.com"
  expect becomes_true(20s, () => not since.outgoing_calls(to_them).is_empty())
  line = copy last_as_reply(since.outgoing_calls(to_them)).body.lines()[0]
  Text(line.cut('#').1 else line)
}

// Gives the lines of the only mail that this person has been sent, or none if there's been none.
pub fn mail_to(name: Str, since: Checkpoint) -> List<Text>? {
  wait(30s)
  sent = since.outgoing_calls("MAIL {name}@example.com")
  if sent.is_empty() { return none }
  expect sent.size == 1
  last_as_reply(sent).body.lines().filter(line => not line.is_blank()).map(line => Text(line))
}

// ## Books and poems

// Returns the new book's id.
pub fn add_book(desk: TestClient, title: Title, date: Str) -> Text {
  desk.send(Server.books.add(BookDetails { title, date: day(date) }))
}

pub fn book_with_id(desk: TestClient, id: Str) -> ListedBook {
  desk.send(Server.books.list()).first_where(book => book.id == id)
    else panic("there's no such book")
}

pub fn move_book(
  desk: TestClient,
  id: Str,
  date: Str,
  exclusive_months: ExclusiveMonths = 0,
  is_not_out: Bool = false,
) {
  seen = book_with_id(desk, id).details
  moved = BookDetails { ..seen, date: day(date), exclusive_months }
  _ = desk.send(Server.books.update(id, Edit.of(seen, moved), is_not_out))
}

pub fn move_book_of(desk: TestClient, poem_id: Str, date: Str) {
  move_book(desk, poem_with_id(desk, poem_id).details.book_id, date)
}

pub fn publish(desk: TestClient, id: Str) {
  desk.send(Server.books.mark_published(Seen.of(book_with_id(desk, id))))
}

// Returns the new poem's id.
pub fn add_poem(
  desk: TestClient,
  book_id: Str,
  title: Title,
  poet: PoetName = "Kim Sowol",
) -> Text {
  desk.send(Server.poems.add(PoemDetails { title, poet, book_id }))
}

pub fn poem_with_id(desk: TestClient, id: Str) -> ListedPoem {
  desk.send(Server.poems.list()).first_where(poem => poem.id == id)
    else panic("there's no such poem")
}

pub fn change_poem(desk: TestClient, id: Str, change: fn(edit PoemDetails)) {
  seen = poem_with_id(desk, id).details
  var changed = copy seen
  change(edit changed)
  _ = desk.send(Server.poems.update(id, Edit.of(seen, changed), none))
}

// ## An editor's offer

pub fn own_offer(editor: TestClient, poem_id: Str) -> Offer? {
  editor.send(Server.catalog.entry(poem_id)).own_offer
}

// What the editor's page would pass if it were up to date.
pub fn own_version(editor: TestClient, poem_id: Str) -> Seen<OwnVersion> {
  Seen.of(OwnVersion { poem_id, revision: own_offer(editor, poem_id)?.revision() else 0 })
}

pub fn proposal(slot: Slot, magazine: MagazineName = "Azalea", amount: Amount = 100) -> Proposal {
  Slot { month, exclusive_months, is_first } = slot
  Proposal { magazine, amount, month, exclusive_months, is_first }
}

pub fn offer(
  editor: TestClient,
  poem_id: Str,
  slot: Slot,
  magazine: MagazineName = "Azalea",
  amount: Amount = 100,
) {
  editor.send(Server.offers.propose(own_version(editor, poem_id), proposal(slot, magazine, amount)))
}

pub fn agree(editor: TestClient, poem_id: Str) {
  editor.send(Server.offers.agree(own_version(editor, poem_id)))
}

// ## The translator's answers

// Finds an offer on the translator's desk by its editor's name.
pub fn offer_from(desk: TestClient, poem_id: Str, name: Str) -> DeskOffer {
  offers = desk.send(Server.desk.poem(poem_id)).offers
  offers.first_where(it => it.editor_name == name) else panic("they've made no offer")
}

pub fn version_from(desk: TestClient, poem_id: Str, name: Str) -> Seen<OfferVersion> {
  Seen.of(offer_from(desk, poem_id, name).acceptance.offer)
}

pub fn statuses(desk: TestClient, poem_id: Str) -> List<Status> {
  offers = desk.send(Server.desk.poem(poem_id)).offers
  offers.sorted_by(it => it.editor_name[..]).map(it => it.offer.status)
}

pub fn accept_from(desk: TestClient, poem_id: Str, name: Str) {
  desk.send(Server.answers.accept(Seen.of(offer_from(desk, poem_id, name).acceptance)))
}

pub fn suggest_to(desk: TestClient, poem_id: Str, name: Str, when: Str, message: Str = "") {
  desk.send(Server.answers.suggest(version_from(desk, poem_id, name), Suggestion {
    month: month(when),
    message,
  }))
}

pub fn cancel_with(desk: TestClient, poem_id: Str, name: Str) {
  desk.send(Server.answers.cancel(version_from(desk, poem_id, name), "The magazine has closed"))
}

pub fn ruled_out_for(desk: TestClient, poem_id: Str) -> RuledOut {
  desk.send(Server.desk.poem(poem_id)).ruled_out
}

pub fn decline_all(desk: TestClient, poem_id: Str) {
  desk.send(Server.answers.decline_ruled_out(Seen.of(ruled_out_for(desk, poem_id))))
}

// ## Records

pub fn input_for(magazine: Magazine, slot: Slot) -> RecordInput {
  Slot { month, exclusive_months, is_first } = slot
  RecordInput {
    magazine,
    month_of_year: month % 12 + 1,
    year: month / 12,
    exclusive_months,
    is_first,
  }
}

// What the page would pass if it showed these editors' offers as ruled out.
pub fn showing(desk: TestClient, poem_id: Str, names: [Str]) -> Seen<List<OfferVersion>> {
  Seen.of(
    names.map(name => version_from(desk, poem_id, name).value).sorted_by(it => it.editor_id[..])
  )
}

pub fn record(
  desk: TestClient,
  poem_id: Str,
  magazine: Magazine,
  slot: Slot,
  amount: Amount? = none,
  note: Note = "",
  rules_out: [Str] = [],
) {
  input = RecordInput { ..input_for(magazine, slot), amount, note }
  _ = desk.send(Server.records.add(poem_id, showing(desk, poem_id, rules_out), input))
}

pub fn records_of(desk: TestClient, poem_id: Str) -> List<DeskRecord> {
  desk.send(Server.desk.poem(poem_id)).records
}

// Gives the record that's in this magazine, and the version that an up-to-date page would pass.
pub fn record_in(desk: TestClient, poem_id: Str, magazine: Str) -> (Record, Seen<RecordVersion>) {
  row = records_of(desk, poem_id).first_where(it => it.record.details.magazine == magazine)
    else panic("there's no such record")
  (row.record, Seen.of(RecordVersion { poem_id, id: row.id, revision: row.record.revision() }))
}

pub fn change_record(
  desk: TestClient,
  poem_id: Str,
  magazine: Str,
  change: fn(edit RecordInput),
  is_mistaken: Bool = false,
  rules_out: [Str] = [],
) {
  (saved, seen) = record_in(desk, poem_id, magazine)
  var changed = RecordInput(saved.details)
  change(edit changed)
  edited = Edit.of(RecordInput(saved.details), changed)
  _ = desk.send(Server.records.update(seen, showing(desk, poem_id, rules_out), edited, is_mistaken))
}

pub fn remove_record(desk: TestClient, poem_id: Str, magazine: Str, is_mistaken: Bool = false) {
  desk.send(Server.records.remove(record_in(desk, poem_id, magazine).1, is_mistaken))
}

// ## On the page

pub fn join_by_form(tab: BrowserTab, name: Str) {
  if not anyone_may_join {
    _ = invited(name)
    return sign_in_by_form(tab, name, "a-password")
  }

  tab.click("Create an account")
  tab.type("Email", "{name}@example.com")
  tab.type("Name", name)
  tab.type("Password", "a-password")
  since = checkpoint()
  tab.click("Join")
  tab.type("Code", mailed_code(name, since))
  tab.click("Join")
}

pub fn sign_in_by_form(tab: BrowserTab, name: Str, password: Str) {
  tab.type("Email", "{name}@example.com")
  tab.type("Password", password)
  tab.click("Sign in")
}

// Reads back the months that a mark on a timeline covers, as in "May to July 2027". It takes the
// timeline to start in March 2027, as a scene does.
pub fn months_under(tab: BrowserTab, selector: Str) -> Text {
  style = tab.attribute(css(selector), "style") else panic("a mark has a place")
  lines = style.replace(";", "").words().list().filter_map(word => word.to_int())
  months.span_name(month("2027-03") + lines[0] - 1, month("2027-03") + lines[1] - 2)
}

// Opens the form for a new record on a poem's screen, and leaves it open.
pub fn fill_in_record(
  tab: BrowserTab,
  magazine: Str,
  month: Str,
  year: Str,
  exclusive_months: Str,
) {
  tab.click("Record a printing")
  tab.type("Magazine", magazine)
  tab.type("Month", month)
  tab.type("Year", year)
  tab.type("Exclusive months", exclusive_months)
}
