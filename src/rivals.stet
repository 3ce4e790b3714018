// The *rivals* of an offer or a record are the open offers that it would rule out: each could be a
// deal without it, but not with it. An offer that can't be a deal anyway is *ruled out* already.
//
// The translator is shown the rivals first, and the page sends them back as `rules_out`. An offer's
// are in its `Acceptance`, and a record's are worked out here, since they depend on what's typed.
import calls { Seen }
import server/backend { Staff }
import ../share/months
import ../share/negotiation { Offer }
import ../share/schedule
import ../share/slots { Slot }
import ../share/wording
import ./access
import ./desk { OfferVersion }
import ./state { HolderKey, OfferKey, RecordKey, State }

// Refuses the call unless the translator was shown just the rivals of a record in this slot.
pub fn check_shown(
  db: State,
  staff: Staff,
  key: RecordKey,
  slot: Slot,
  now: Moment,
  rules_out: Seen<List<OfferVersion>>,
) {
  proved require db.poems.row(key.0) is not none
  claim succeeds == are_of_record(rules_out.value, db, key, slot, now)

  current = of_record(db, staff, key, slot, now)
  prove if are_of_record(rules_out.value, db, key, slot, now) { rules_out.value == current } by {
    same_members_sorted(rules_out.value, current, (a, b) => a.editor_id < b.editor_id)
  }

  rules_out.check_unchanged(current, message: wording.rivals_changed)
}

fn of_record(
  db: State,
  staff: Staff,
  key: RecordKey,
  slot: Slot,
  now: Moment,
) -> List<OfferVersion> {
  claim if db.poems.row(key.0) is not none { are_of_record(result, db, key, slot, now) }

  access.offers_for(db, staff, key.0)
    .filter(((_, offer)) => is_rival(offer, db, key, slot, now))
    .map(((editor_id, offer)) => OfferVersion(key.0, editor_id, offer))
}

// Whether the offer could be a deal without the record under this key, but not with it in this
// slot.
fn is_rival(offer: Offer, db: State, key: RecordKey, slot: Slot, now: Moment) -> Bool {
  wanted = offer.slot()
  offer.status.is_open()
    and 0 <= wanted.month - months.at(now) < schedule.months_ahead
    and not slots.are_compatible(slot, wanted)
    and db.has_place_for(key, wanted)
}

// ## For claims

// It lists each rival of a record in this slot and nothing else, by editor.
pub spec fn are_of_record(
  shown: [OfferVersion],
  db: State,
  key: RecordKey,
  slot: Slot,
  now: Moment,
) -> Bool {
  shown.strictly_sorted((a, b) => a.editor_id < b.editor_id) and every version: OfferVersion {
    shown.has(version)
      == (version.is_current(db) and db.is_rival_of_record(version.key(), key, slot, now))
  }
}

// Each offer that could be a deal before a change still could afterward, unless it was shown.
pub spec fn spares_all_but(
  shown: [OfferVersion],
  before: State,
  after: State,
  now: Moment,
) -> Bool {
  every offer: OfferKey {
    if before.could_be_deal(offer, now) {
      after.could_be_deal(offer, now) or any version in shown { version.key() == offer }
    }
  }
}

// A deal or a record that takes a slot only ends the offers that clash with it, and any that it
// changes. So it's enough to have shown those.
pub proof fn promise_spares_the_rest(
  shown: [OfferVersion],
  before: State,
  after: State,
  holder: HolderKey,
  slot: Slot,
  now: Moment,
) {
  require identical(after.books, before.books) and identical(after.poems, before.poems)
  require after.promises.differs_only_at(before.promises, holder)
    and after.promises.row(holder) == slot
  require every version: OfferVersion {
    if version.is_current(before)
        and before.could_be_deal(version.key(), now)
        and before.offer_at(version.key())?.wanted_slot() is some(theirs) {
      shown.has(version)
        or (after.offer_at(version.key()) == before.offer_at(version.key())
          and (version.poem_id != holder.0 or state.are_apart(slot, theirs)))
    }
  }

  claim spares_all_but(shown, before, after, now)

  prove every key: OfferKey {
    if before.could_be_deal(key, now)
        and not after.could_be_deal(key, now)
        and before.offer_at(key) is some(offer) {
      shown.has(OfferVersion { poem_id: key.0, editor_id: key.1, revision: offer.revision() })
    }
  }
}
