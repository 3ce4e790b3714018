// Saves a move in a negotiation, whichever side makes it.
import calls
import ../share/negotiation { Event, Offer }
import ./state { OfferKey, State }

pub fn start(edit db: State, key: OfferKey, offer: Offer) {
  db.check_room(key, offer.slot(), offer.history[0].at)
  db.save_offer(key, offer)
}

pub fn make(edit db: State, key: OfferKey, offer: Offer, event: Event) {
  moved = offer.after(event) else fail calls.invalid(why_not(offer, event))
  if event.move == :suggest(offer.terms.slot.month) {
    fail calls.invalid("That's the month that they asked for.")
  }

  if event.move is :propose(_) | :suggest(_) | :accept | :agree {
    db.check_room(key, moved.slot(), event.at)
  }

  db.save_offer(key, moved)
}

fn why_not(offer: Offer, event: Event) -> Str {
  match (offer.status, event.move) {
    (:accepted, :release) =>
      "The publication month has begun, so it's too late to release the poem."
    (:accepted, _) => "This offer has been accepted, so it can't be changed."
    (_, :release) => "This offer isn't an accepted one, so there's nothing to release."
    (:waiting, _) => "No other month is being suggested for this offer."
    (:suggested(_), _) => "Take back your suggestion first, or wait for the editor's answer."
    (:declined, _) => "This offer has been declined."
    (:withdrawn, _) => "This offer has been withdrawn."
    (:released, _) => "The editor has released this poem."
  }
}
