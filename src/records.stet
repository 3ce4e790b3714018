// The translator's records of printings that were arranged outside the desk.
import calls { Edit, Seen }
import server/backend { Staff, Tx }
import ../share/fees { Fee }
import ../share/negotiation { Offer }
import ../share/outside { Details, Record, RecordInput }
import ../share/schedule
import ../share/slots { Slot }
import ../share/wording
import ./access
import ./desk { OfferVersion }
import ./poems
import ./state { RecordKey, State }
import ../share/months

pub data RecordVersion { poem_id: Text, id: Text, revision: Int }

fn RecordVersion.key(self) -> RecordKey { (@poem_id, @id) }

fn details_of(input: RecordInput) -> Details {
  RecordInput {
    magazine,
    month_of_year,
    year,
    exclusive_months,
    is_first,
    amount,
    currency,
    note,
  } = input

  if currency is :krw and amount is some(won) and not fees.is_whole(won) {
    fail calls.invalid("Enter a whole number of won.", field: "amount")
  }

  Details {
    magazine,
    slot: Slot { month: months.in_year(year, month_of_year), exclusive_months, is_first },
    fee: amount.map(paid => Fee { amount: paid, currency }),
    note,
  }
}

// `rules_out` is the open offers that the translator was shown, in the order of their editors' ids.
export mutation add(
  staff: Staff,
  edit db: State,
  edit tx: Tx,
  poem_id: Text,
  rules_out: Seen<List<OfferVersion>>,
  input: RecordInput,
) {
  key = (poem_id, tx.new_id())
  if db.records.has(key) or db.promises.has(key) { panic("a new id isn't in use") }
  kept = access.records_for(db, staff, poem_id).count(((_, record)) => not record.is_removed)
  if kept >= outside.most_records {
    fail calls.invalid("This poem has {outside.most_records} records, which is the limit.")
  }

  details = details_of(input)
  check_room(db, staff, key, details.slot, tx.now)
  check_shown(db, staff, key, details.slot, tx.now, rules_out)
  db.save_record(key, Record(details, tx.now))
}

// `is_mistaken` is the translator's word that the record was wrong, though its month has begun.
// Neither that nor `rules_out` matters unless its month, exclusive months or "first" changes.
export mutation update(
  staff: Staff,
  edit db: State,
  edit tx: Tx,
  seen: Seen<RecordVersion>,
  rules_out: Seen<List<OfferVersion>>,
  change: Edit<RecordInput>,
  is_mistaken: Bool,
) -> RecordInput {
  key = seen.value.key()
  saved = changeable_record(db, staff, seen)
  details = details_of(change.over(RecordInput(saved.details)))
  is_moved = details.slot != saved.details.slot
  needs_word = is_moved and saved.has_begun(months.at(tx.now))
  if needs_word and not is_mistaken { fail unconfirmed("change its months") }
  if is_moved {
    check_room(db, staff, key, details.slot, tx.now)
    check_shown(db, staff, key, details.slot, tx.now, rules_out)
  }

  if details != saved.details {
    db.save_record(key, saved.corrected(details, tx.now, is_mistaken: needs_word))
  }

  RecordInput(details)
}

export mutation remove(
  staff: Staff,
  edit db: State,
  edit tx: Tx,
  seen: Seen<RecordVersion>,
  is_mistaken: Bool,
) {
  saved = changeable_record(db, staff, seen)
  needs_word = saved.has_begun(months.at(tx.now))
  if needs_word and not is_mistaken { fail unconfirmed("remove it") }
  db.save_record(seen.value.key(), saved.removed(tx.now, is_mistaken: needs_word))
}

fn changeable_record(db: State, staff: Staff, seen: Seen<RecordVersion>) -> Record {
  saved = access.any_record(db, staff, seen.value.key())
  seen.check_unchanged(
    RecordVersion { ..seen.value, revision: saved.revision() },
    message: "This record has changed since you saw it. Look at it again before you go on.",
  )

  if saved.is_removed {
    fail calls.invalid("This record has been removed, so it can't be changed.")
  }

  saved
}

fn unconfirmed(wish: Str) -> calls.CallError {
  calls.invalid(
    "This record's month has begun, so the poem may be in print. To {wish}, confirm that the record was mistaken."
  )
}

// Refuses a slot that the record under this key can't have, and names what's in the way.
fn check_room(db: State, staff: Staff, key: RecordKey, slot: Slot, now: Moment) {
  book = db.book_of(poems.find(db, key.0))
  if slot.month >= months.at(now) + schedule.months_ahead {
    fail calls.invalid(wording.explain(:too_far_ahead))
  }

  for (other, theirs) in db.promises.all().under(key.0).to_list() {
    if other != key and slots.clash(slot, theirs) is some(clash) {
      holder = access.holder_name(db, staff, other)
      fail calls.invalid(wording.explain(:magazine(clash, theirs), holder: holder))
    }
  }

  if slots.clash(slot, book.slot()) is some(clash) {
    fail calls.invalid(wording.explain_book(clash, book.title, book.slot().month))
  }
}

// Refuses the call unless the translator was shown just the offers that the record would rule out.
fn check_shown(
  db: State,
  staff: Staff,
  key: RecordKey,
  slot: Slot,
  now: Moment,
  rules_out: Seen<List<OfferVersion>>,
) {
  losers =
    access.offers_for(db, staff, key.0).filter(((_, offer)) => loses_to(offer, db, key, slot, now))
  rules_out.check_unchanged(
    losers.map(((editor_id, offer)) => OfferVersion(key.0, editor_id, offer)),
    message: wording.rivals_changed,
  )
}

// Whether the offer could be a deal without the record under this key, but not with it in this
// slot.
fn loses_to(offer: Offer, db: State, key: RecordKey, slot: Slot, now: Moment) -> Bool {
  wanted = offer.slot()
  offer.status.is_open()
    and 0 <= wanted.month - months.at(now) < schedule.months_ahead
    and not slots.are_compatible(slot, wanted)
    and db.has_place_for(key, wanted)
}
