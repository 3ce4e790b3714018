// The translator's answers to an offer. Each takes the version that they were looking at.
import calls { Seen }
import server/backend { Staff, Tx }
import ../share/months { Month }
import ../share/negotiation { Message, Move }
import ./access
import ./desk { Acceptance, OfferVersion }
import ./moves
import ./poems
import ./state { OfferKey, State }

export mutation accept(staff: Staff, edit db: State, edit tx: Tx, seen: Seen<Acceptance>) {
  claim if succeeds { seen.value.is_true_to(old db, old tx.now) }

  // No other offer, for this poem or any other, loses its place without the translator's knowing.
  claim if succeeds {
    every other: OfferKey {
      if other != seen.value.offer.key()
          and (old db).could_be_deal(other, old tx.now)
          and not db.could_be_deal(other, old tx.now) {
        any shown in seen.value.rules_out { shown.key() == other }
      }
    }
  }

  OfferVersion { poem_id, editor_id, revision } = seen.value.offer
  offer = access.any_offer(db, staff, (poem_id, editor_id))
  schedule = db.schedule_of(poem_id, poems.find(db, poem_id), tx.now)
  by_editor = access.offers_for(db, staff, poem_id)

  // If this offer has itself been ruled out meanwhile, the move's own refusal says why.
  is_changed = offer.revision() != revision
  if is_changed or offer.can_go_ahead(schedule) {
    seen.check_unchanged(
      Acceptance(schedule, poem_id, editor_id, offer, by_editor),
      message: if is_changed { offer_changed } else { rivals_changed },
    )
  }

  moves.make(edit db, edit tx, (poem_id, editor_id), offer, :accept)
}

// The month is optional so that a form with none chosen gets a helpful answer.
pub data Suggestion { month: Month? = none, message: Message = "" }

export mutation suggest(
  staff: Staff,
  edit db: State,
  edit tx: Tx,
  seen: Seen<OfferVersion>,
  suggestion: Suggestion,
) {
  month = suggestion.month else fail calls.invalid("Choose a month to suggest.")
  answer(edit db, edit tx, staff, seen, :suggest(month), suggestion.message)
}

export mutation take_back(staff: Staff, edit db: State, edit tx: Tx, seen: Seen<OfferVersion>) {
  answer(edit db, edit tx, staff, seen, :take_back, "")
}

export mutation decline(
  staff: Staff,
  edit db: State,
  edit tx: Tx,
  seen: Seen<OfferVersion>,
  message: Message,
) {
  answer(edit db, edit tx, staff, seen, :decline, message)
}

fn answer(
  edit db: State,
  edit tx: Tx,
  staff: Staff,
  seen: Seen<OfferVersion>,
  move: Move,
  message: Message,
) {
  key = (seen.value.poem_id, seen.value.editor_id)
  offer = access.any_offer(db, staff, key)
  seen.check_unchanged(OfferVersion(key.0, key.1, offer), message: offer_changed)
  moves.make(edit db, edit tx, key, offer, move, message)
}

const offer_changed = "This offer has changed since you saw it. Look at it again before you answer."

const rivals_changed = "The offers that this would rule out have changed. Look at them again first."
