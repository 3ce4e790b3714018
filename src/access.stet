// Who may see what. Offers and records are private rows, and the queries and mutations get them
// from here.
import calls
import server/backend { Staff, User }
import server/members { Member, Members }
import server/private_rows { Private }
import ../share/negotiation { Move, Offer }
import ../share/outside { Record }
import ../share/wording
import ./roles
import ./state { HolderKey, OfferKey, Poem, PoemName, RecordKey, State }

pub fn own_offer(db: State, user: User, poem_id: Str) -> Offer? {
  claim if result is not none { db.offers.row((poem_id, user.id))?.owner == user.id }
  claim result == db.offer_at((poem_id, user.id))

  stored = try db.offers.get((poem_id, user.id))
  stored.read(private_rows.read_as(user.id)) else panic("an offer is saved under its editor's id")
}

// The server only supplies a `Staff` to an export that a translator has called.
pub fn read_as_translator<T: Copy>(_: Staff, stored: Private<T>) -> T {
  stored.read(private_rows.read_as(stored.owner)) else panic("that's its owner")
}

pub fn any_offer(db: State, staff: Staff, key: OfferKey) -> Offer {
  claim if succeeds { db.offer_at(key) == result } else { db.offer_at(key) is none }

  read_as_translator(staff, db.offers.get(key) else fail calls.not_found("There's no such offer."))
}

// Gives each of a poem's offers, with its editor's id.
pub fn offers_for(db: State, staff: Staff, poem_id: Str) -> List<(Text, Offer)> {
  claim every (editor_id, offer) in result { db.offer_at((poem_id, editor_id)) == offer }
  claim result.strictly_sorted((a, b) => a.0 < b.0)
  claim every key: OfferKey {
    if key.0 == poem_id and db.offer_at(key) is some(offer) { result.has((key.1, offer)) }
  }

  rows = db.offers.all().under(poem_id).to_list()
  rows.map(((key, stored)) => (key.1, read_as_translator(staff, stored)))
}

pub fn any_record(db: State, staff: Staff, key: RecordKey) -> Record {
  claim if succeeds { db.record_at(key) == result } else { db.record_at(key) is none }

  stored = db.records.get(key) else fail calls.not_found("There's no such record.")
  read_as_translator(staff, stored)
}

// Gives each of a poem's records, removed or not, with its id.
pub fn records_for(db: State, staff: Staff, poem_id: Str) -> List<(Text, Record)> {
  rows = db.records.all().under(poem_id).to_list()
  rows.map(((key, stored)) => (key.1, read_as_translator(staff, stored)))
}

pub fn count_standing_records(db: State, staff: Staff, poem_id: Str) -> Int {
  claim result == db.standing_records(poem_id)

  rows = state.rows_for_poem(db.records, poem_id)
  rows.count(it => not read_as_translator(staff, it.1).is_removed)
}

// Gives the magazine whose deal or record holds a promise.
pub fn holder_name(db: State, staff: Staff, key: HolderKey) -> Text {
  stored = db.records.get(key) else return any_offer(db, staff, key).terms.magazine
  read_as_translator(staff, stored).details.magazine
}

// Whether someone may be mailed about this editor's offer. An invitation doesn't show that an
// address is theirs until they've accepted it.
pub fn may_hear_of(reader: Member, editor_id: Str, is_cancellation: Bool) -> Bool {
  (is_cancellation or not reader.disabled)
    and not reader.invited
    and (is_own_offer(reader.id, editor_id) or roles.with_rank(reader.role) is :translator)
}

// A poem that's closed to new offers is still shown to the editors who have made one.
pub fn can_see(is_open: Bool, own: Offer?) -> Bool { is_open or own is not none }

pub fn poem(db: State, user: User, id: Str) -> Poem {
  if db.poems.get(id) is some(found) and can_see(found.is_open, own_offer(db, user, id)) {
    return found
  }

  fail calls.not_found("That poem isn't on offer.")
}

// A name that was given up before their own first offer would tell an editor of someone else's, or
// of a record.
pub fn former_names(db: State, user: User, poem_id: Str) -> List<PoemName> {
  claim identical(result, db.names_given_up_since((poem_id, user.id)))

  db.former_names_of(poem_id).filter(it => it.editor_ids.has(user.id)).map(it => it.name)
}

pub fn check_may_offer(user: User) {
  if roles.with_rank(user.role) is not :editor {
    fail calls.forbidden("Only an editor can make an offer.")
  }
}

// An editor keeps their offers when they're made a translator, and could then be both sides of a
// deal. Suggesting a month counts too, since the editor's agreeing is all that it then takes.
pub fn check_not_both_sides(user_id: Str, key: OfferKey, move: Move) {
  if move is :accept | :suggest(_) and is_own_offer(user_id, key.1) {
    fail calls.forbidden(wording.own_offer)
  }
}

// A disabled editor can't sign in to release a poem. So they get no new deal, and theirs are the
// only ones that the translator can cancel.
pub fn check_editors_account(accounts: Members, editor_id: Str, move: Move) {
  if move is :accept | :suggest(_) and is_disabled(accounts, editor_id) {
    fail calls.invalid(wording.disabled_editor)
  }

  if move is :cancel and not is_disabled(accounts, editor_id) {
    fail calls.invalid("A deal can only be cancelled while its editor's account is disabled.")
  }
}

fn is_disabled(accounts: Members, id: Str) -> Bool { accounts.get(id)?.disabled == true }

pub fn is_own_offer(user_id: Str, editor_id: Str) -> Bool { user_id == editor_id }
