// The translator's answers to an offer. Each takes the version that they were looking at.
import calls { Seen }
import server/backend { Staff, Tx }
import ../share/months { Month }
import ../share/negotiation { Event, Message, Move }
import ../share/slots { Slot }
import ../share/wording
import ./access
import ./catalog { PoemCard }
import ./desk { Acceptance, OfferVersion, RuledOut }
import ./moves
import ./poems
import ./rivals
import ./state { OfferKey, State }

export mutation accept(staff: Staff, edit db: State, edit tx: Tx, seen: Seen<Acceptance>) {
  spec target = seen.value.offer.key()
  spec event = Event { at: old tx.now, move: :accept, message: "" }
  spec was = (old db).offer_at(target)
  spec shown = seen.value.rules_out + [seen.value.offer]
  claim succeeds
    == (seen.value.is_true_to(old db, old tx.now)
      and old tx.user_id != target.1
      and (old tx.members).get(target.1)?.disabled != true
      and was?.status == :waiting
      and (old db).could_be_deal(target, old tx.now))
  claim if succeeds {
    was is some(offer) and db.has_only_moved(old db, target, offer.terms, :accepted, event)
  }

  // No other offer, for this poem or any other, loses its place without the translator's knowing.
  claim if succeeds { rivals.spares_all_but(shown, old db, db, old tx.now) }

  OfferVersion { poem_id, editor_id, revision } = seen.value.offer
  offer = access.any_offer(db, staff, (poem_id, editor_id))
  schedule = db.schedule_of(poem_id, poems.find(db, poem_id), tx.now)
  by_editor = access.offers_for(db, staff, poem_id)

  current = Acceptance(schedule, poem_id, editor_id, offer, by_editor)
  prove current.is_true_to(db, tx.now)
  prove if seen.value.is_true_to(db, tx.now) { seen.value == current } by {
    desk.true_acceptances_agree(seen.value, current, db, tx.now)
  }

  // If this offer has itself been ruled out meanwhile, the move's own refusal says why.
  is_changed = offer.revision() != revision
  if is_changed or offer.can_go_ahead(schedule) {
    seen.check_unchanged(
      current,
      message: if is_changed { offer_changed } else { wording.rivals_changed },
    )
  }

  moves.make(edit db, edit tx, (poem_id, editor_id), offer, :accept)
  proof rivals.promise_spares_the_rest(shown, old db, db, target, offer.terms.slot, old tx.now)
}

// The month is optional so that a form with none chosen gets a helpful answer.
pub data Suggestion { month: Month? = none, message: Message = "" }

export mutation suggest(
  staff: Staff,
  edit db: State,
  edit tx: Tx,
  seen: Seen<OfferVersion>,
  suggestion: Suggestion,
) {
  spec target = seen.value.key()
  spec was = (old db).offer_at(target)
  claim succeeds
    == (seen.value.is_current(old db)
      and old tx.user_id != target.1
      and (old tx.members).get(target.1)?.disabled != true
      and was is some(open)
      and open.wanted_slot() is not none
      and suggestion.month is some(other_month)
      and other_month != open.terms.slot.month
      and (old db).is_free(target.0, Slot { ..open.terms.slot, month: other_month }, old tx.now))
  claim if succeeds {
    was is some(offer)
      and suggestion.month is some(chosen)
      and db.has_only_moved(old db, target, offer.terms, :suggested(chosen), Event {
        at: old tx.now,
        move: :suggest(chosen),
        message: suggestion.message,
      })
  }

  month = suggestion.month else fail calls.invalid("Choose a month to suggest.")
  answer(edit db, edit tx, staff, seen, :suggest(month), suggestion.message)
}

export mutation take_back(staff: Staff, edit db: State, edit tx: Tx, seen: Seen<OfferVersion>) {
  spec target = seen.value.key()
  spec event = Event { at: old tx.now, move: :take_back, message: "" }
  spec was = (old db).offer_at(target)
  claim succeeds == (seen.value.is_current(old db) and was?.status is some(:suggested(_)))
  claim if succeeds {
    was is some(offer) and db.has_only_moved(old db, target, offer.terms, :waiting, event)
  }

  answer(edit db, edit tx, staff, seen, :take_back, "")
}

export mutation decline(
  staff: Staff,
  edit db: State,
  edit tx: Tx,
  seen: Seen<OfferVersion>,
  message: Message,
) {
  spec target = seen.value.key()
  spec event = Event { at: old tx.now, move: :decline, message }
  spec was = (old db).offer_at(target)
  claim succeeds == (seen.value.is_current(old db) and was?.wanted_slot() is not none)
  claim if succeeds {
    was is some(offer) and db.has_only_moved(old db, target, offer.terms, :declined, event)
  }

  answer(edit db, edit tx, staff, seen, :decline, message)
}

export mutation decline_ruled_out(staff: Staff, edit db: State, edit tx: Tx, seen: Seen<RuledOut>) {
  spec target = seen.value.poem_id
  claim succeeds == seen.value.is_true_to(old db, old tx.now)
  claim if succeeds {
    every it in seen.value.declines {
      db.has_declined(old db, (target, it.editor_id), it.message, old tx.now)
    }
  }

  // No ruled-out offer is missed, and none that could go ahead is touched. Nor is a deal, a record
  // or another poem.
  claim if succeeds {
    db.has_only_changed_offers(old db) and every key: OfferKey {
      if key.0 == target and (old db).is_ruled_out(key, old tx.now) {
        any it in seen.value.declines { it.editor_id == key.1 }
      } else {
        db.has_left_alone(old db, key)
      }
    }
  }

  poem_id = seen.value.poem_id
  card = PoemCard(db, poem_id, poems.find(db, poem_id), tx.now)
  current = RuledOut(card, access.offers_for(db, staff, poem_id))
  prove current.is_true_to(db, tx.now)
  prove if seen.value.is_true_to(db, tx.now) { seen.value == current } by {
    desk.true_lists_agree(seen.value, current, db, tx.now)
  }

  seen.check_unchanged(current, message: ruled_out_changed)

  for done, shown in current.declines {
    invariant tx.now == old tx.now and db.has_only_changed_offers(old db)
    invariant every it in current.declines[..done] {
      db.has_declined(old db, (poem_id, it.editor_id), it.message, tx.now)
    }

    invariant every other: OfferKey {
      db.has_left_alone(old db, other)
        or (other.0 == poem_id and any it in current.declines[..done] { it.editor_id == other.1 })
    }

    key = (poem_id, shown.editor_id)
    moves.make(edit db, edit tx, key, access.any_offer(db, staff, key), :decline, shown.message)
  }
}

pub type Reason = Text
  where not it.is_blank() and it.char_count() <= 1_000, "Give a reason, in up to 1,000 characters."

export mutation cancel(
  staff: Staff,
  edit db: State,
  edit tx: Tx,
  seen: Seen<OfferVersion>,
  reason: Reason,
) {
  spec target = seen.value.key()
  spec event = Event { at: old tx.now, move: :cancel, message: reason }
  spec was = (old db).offer_at(target)
  claim succeeds
    == (seen.value.is_current(old db)
      and (old tx.members).get(target.1)?.disabled == true
      and was is some(deal)
      and deal.status is :accepted
      and months.at(old tx.now) < deal.terms.slot.month)
  claim if succeeds {
    was is some(offer) and db.has_only_moved(old db, target, offer.terms, :cancelled, event)
  }

  answer(edit db, edit tx, staff, seen, :cancel, reason)
}

fn answer(
  edit db: State,
  edit tx: Tx,
  staff: Staff,
  seen: Seen<OfferVersion>,
  move: Move,
  message: Message,
) {
  key = (seen.value.poem_id, seen.value.editor_id)
  offer = access.any_offer(db, staff, key)
  seen.check_unchanged(OfferVersion(key.0, key.1, offer), message: offer_changed)
  moves.make(edit db, edit tx, key, offer, move, message)
}

const offer_changed = "This offer has changed since you saw it. Look at it again before you answer."

const ruled_out_changed =
  "The ruled-out offers or their messages have changed. Look at them again first."
