// The translator's records of printings that were arranged outside the desk.
import calls { Edit, Seen }
import server/backend { Staff, Tx }
import ../share/fees { Fee }
import ../share/months
import ../share/outside { Details, Line, Record, RecordInput }
import ../share/schedule { Schedule }
import ../share/slots { Slot }
import ../share/wording
import ./access
import ./desk { OfferVersion }
import ./poems
import ./rivals
import ./state { HolderKey, RecordKey, State }

pub data RecordVersion { poem_id: Text, id: Text, revision: Int }

fn RecordVersion.key(self) -> RecordKey { (@poem_id, @id) }

fn details_of(input: RecordInput) -> Details {
  RecordInput {
    magazine,
    month_of_year,
    year,
    exclusive_months,
    is_first,
    amount,
    currency,
    note,
  } = input

  Details {
    magazine,
    slot: Slot { month: months.in_year(year, month_of_year), exclusive_months, is_first },
    fee: amount.map(paid => fees.from_form(paid, currency)),
    note,
  }
}

// `rules_out` is the rivals that the translator was shown, in the order of their editors' ids.
export mutation add(
  staff: Staff,
  edit db: State,
  edit tx: Tx,
  poem_id: Text,
  rules_out: Seen<List<OfferVersion>>,
  input: RecordInput,
) -> Text {
  spec asked = asked_details(input)
  claim every id: Text {
    if (old db).promises.row((poem_id, id)) is none {
      succeeds
        == ((old db).standing_records(poem_id) < 20
          and asked is some(wanted)
          and may_hold(old db, (poem_id, id), wanted.slot, rules_out.value, old tx.now))
    }
  }

  claim if succeeds {
    (old db).record_at((poem_id, result)) is none
      and asked is some(wanted)
      and db.has_only_recorded(old db, (poem_id, result), Record {
        details: wanted,
        is_removed: false,
        history: [Line { at: old tx.now, change: :recorded(wanted) }],
      })
  }

  // No offer, for this poem or any other, loses its place without the translator's knowing.
  claim if succeeds {
    rivals.spares_all_but(rules_out.value, old db, db, old tx.now)
  }

  key = (poem_id, tx.new_id())
  if db.records.has(key) or db.promises.has(key) { panic("a new id isn't in use") }
  if access.count_standing_records(db, staff, poem_id) >= outside.most_records {
    fail calls.invalid("This poem has {outside.most_records} records, which is the limit.")
  }

  details = details_of(input)
  check_months(db, staff, key, details.slot, tx.now)
  rivals.check_shown(db, staff, key, details.slot, tx.now, rules_out)
  db.save_record(key, Record(details, tx.now))
  proof rivals.promise_spares_the_rest(rules_out.value, old db, db, key, details.slot, old tx.now)
  key.1
}

// `is_mistaken` is the translator's word that the record was wrong, though its month has begun.
// Neither that nor `rules_out` matters unless its month, exclusive months or "first" changes.
export mutation update(
  staff: Staff,
  edit db: State,
  edit tx: Tx,
  seen: Seen<RecordVersion>,
  rules_out: Seen<List<OfferVersion>>,
  change: Edit<RecordInput>,
  is_mistaken: Bool,
) -> RecordInput {
  spec target = seen.value.key()
  spec was = (old db).record_at(target)

  // An up-to-date edit is saved as it was asked for, unless it's for months that it can't have.
  claim every input: RecordInput {
    if seen.value.can_change(old db)
        and was is some(shown)
        and identical(change, Edit.of(RecordInput(shown.details), input)) {
      succeeds
          == (asked_details(input) is some(wanted)
            and (wanted.slot == shown.details.slot
              or ((is_mistaken or months.at(old tx.now) < shown.details.slot.month)
                and may_hold(old db, target, wanted.slot, rules_out.value, old tx.now))))
        and (if succeeds { db.record_at(target)?.details == asked_details(input) })
    }
  }

  // Whatever is sent, it only adds a line that says what it changed, or else changes nothing.
  claim if succeeds {
    seen.value.can_change(old db)
      and was is some(earlier)
      and db.record_at(target) is some(later)
      and if later.details == earlier.details {
        identical(db, old db)
      } else {
        db.has_only_recorded(old db, target, later)
          and not later.is_removed
          and later.history.last()?.change
            == :corrected(was: earlier.details, is_now: later.details)
      }
  }

  // Nor does a poem that may be in print lose its months without that word.
  claim if succeeds
      and not is_mistaken
      and was is some(begun)
      and begun.details.slot.month <= months.at(old tx.now) {
    db.record_at(target)?.details.slot == begun.details.slot
  }

  claim if succeeds and db.record_at(target)?.details.slot != was?.details.slot {
    rivals.spares_all_but(rules_out.value, old db, db, old tx.now)
  }

  key = seen.value.key()
  saved = changeable_record(db, staff, seen)
  details = details_of(change.over(RecordInput(saved.details)))
  is_moved = details.slot != saved.details.slot
  needs_word = is_moved and saved.has_begun(months.at(tx.now))
  if needs_word and not is_mistaken { fail unconfirmed("change its months") }
  if is_moved {
    check_months(db, staff, key, details.slot, tx.now)
    rivals.check_shown(db, staff, key, details.slot, tx.now, rules_out)
  }

  if details != saved.details {
    db.save_record(key, saved.corrected(details, tx.now, is_mistaken: needs_word))
    proof if is_moved {
      rivals.promise_spares_the_rest(rules_out.value, old db, db, key, details.slot, old tx.now)
    }
  }

  RecordInput(details)
}

export mutation remove(
  staff: Staff,
  edit db: State,
  edit tx: Tx,
  seen: Seen<RecordVersion>,
  is_mistaken: Bool,
) {
  spec was = (old db).record_at(seen.value.key())
  claim succeeds
    == (seen.value.can_change(old db)
      and was is some(shown)
      and (is_mistaken or months.at(old tx.now) < shown.details.slot.month))
  claim if succeeds {
    db.record_at(seen.value.key()) is some(later)
      and db.has_only_recorded(old db, seen.value.key(), later)
      and later.is_removed
      and later.details == was?.details
      and later.history.last()?.change == :removed
  }

  saved = changeable_record(db, staff, seen)
  needs_word = saved.has_begun(months.at(tx.now))
  if needs_word and not is_mistaken { fail unconfirmed("remove it") }
  db.save_record(seen.value.key(), saved.removed(tx.now, is_mistaken: needs_word))
}

fn changeable_record(db: State, staff: Staff, seen: Seen<RecordVersion>) -> Record {
  saved = access.any_record(db, staff, seen.value.key())
  seen.check_unchanged(
    RecordVersion { ..seen.value, revision: saved.revision() },
    message: "This record has changed since you saw it. Look at it again before you go on.",
  )

  if saved.is_removed {
    fail calls.invalid("This record has been removed, so it can't be changed.")
  }

  if db.promises.get(seen.value.key()) != saved.details.slot { panic("a record holds its months") }
  saved
}

fn unconfirmed(wish: Str) -> calls.CallError {
  calls.invalid(
    "This record's month has begun, so the poem may be in print. To {wish}, confirm that the record was mistaken."
  )
}

// Refuses a slot that the record under this key can't have, and names what's in the way.
fn check_months(db: State, staff: Staff, key: RecordKey, slot: Slot, now: Moment) {
  claim succeeds == (slot.month - months.at(now) < 36 and db.honors(key, slot))

  // `State.schedule_of` won't do, since it has this record's own months, and hides who holds each.
  book = db.book_of(poems.find(db, key.0))
  others = state.rows_for_poem(db.promises, key.0).filter(it => it.0 != key)
  schedule = Schedule {
    this_month: months.at(now),
    book: book.slot(),
    promised: others.map(it => it.1),
  }

  prove every other: HolderKey {
    if other.0 == key.0 and other != key and db.promises.row(other) is some(theirs) {
      others.has((other, theirs))
    }
  }

  prove schedule.is_clear_for(slot) == db.honors(key, slot)
  obstacle = schedule.obstacle_to_record(slot) else return
  fail calls.invalid(match obstacle {
    :book(clash) => wording.explain_book(clash, book.title, schedule.book.month)
    :magazine(_, theirs) => {
      (holder, _) = others.first_where(it => it.1 == theirs) else panic("it's one of these")
      wording.explain(obstacle, holder: access.holder_name(db, staff, holder))
    }
    :past | :too_far_ahead => wording.explain(obstacle)
  })
}

// ## What makes a call valid, for claims

// It's for the record as that is now, which hasn't been removed.
spec fn RecordVersion.can_change(self, db: State) -> Bool {
  db.record_at((@poem_id, @id)) is some(record)
    and record.history.size == @revision
    and not record.is_removed
}

// Gives none if the form has a fraction of a won.
spec fn asked_details(input: RecordInput) -> Details? {
  RecordInput { magazine, exclusive_months, is_first, currency, note, .. } = input
  if currency is :krw and input.amount is some(won) and won.units % 100 != 0 { return none }
  Details {
    magazine,
    slot: Slot { month: input.year * 12 + input.month_of_year - 1, exclusive_months, is_first },
    fee: if input.amount is some(amount) { Fee { amount, currency } } else { none },
    note,
  }
}

// The claim on `update` starts from the form as it opens, so this shows that it has the record.
pub proof fn form_opens_as_saved(input: RecordInput) {
  claim if asked_details(input) is some(saved) { asked_details(RecordInput(saved)) == saved }
}

// The slot isn't too far ahead, it clashes with nothing else, and its rivals were shown.
spec fn may_hold(
  db: State,
  key: RecordKey,
  slot: Slot,
  shown: [OfferVersion],
  now: Moment,
) -> Bool {
  slot.month - months.at(now) < 36
    and db.honors(key, slot)
    and rivals.are_of_record(shown, db, key, slot, now)
}
