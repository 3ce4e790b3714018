// Saves a move in a negotiation, whichever side makes it.
import calls
import ../share/negotiation { Event, Offer }
import ../share/slots { Slot }
import ../share/wording
import ./state { OfferKey, State }

pub fn start(edit db: State, key: OfferKey, offer: Offer) {
  check_room(db, key.0, offer.slot(), offer.history[0].at)
  db.save_offer(key, offer)
}

pub fn make(edit db: State, key: OfferKey, offer: Offer, event: Event) {
  moved = offer.after(event) else fail calls.invalid(why_not(offer, event))
  if event.move is :propose(_) | :suggest(_) | :accept | :agree {
    check_room(db, key.0, moved.slot(), event.at)
  }

  db.save_offer(key, moved)
}

fn check_room(db: State, poem_id: Str, slot: Slot, now: Moment) {
  poem = db.poems.get(poem_id) else panic("an offer's poem exists")
  if db.schedule_of(poem_id, poem, now).obstacle(slot) is some(obstacle) {
    fail calls.invalid(wording.explain(obstacle))
  }
}

fn why_not(offer: Offer, event: Event) -> Str {
  match (offer.status, event.move) {
    (:accepted, :release) =>
      "The publication month has begun, so it's too late to release the poem."
    (:accepted, _) => "This offer has been accepted, so it can't be changed."
    (_, :release) => "This offer isn't an accepted one, so there's nothing to release."
    (:waiting, _) => "No other month is being suggested for this offer."
    (:suggested(_), _) => "Take back your suggestion first, or wait for the editor's answer."
    (:declined, _) => "This offer has been declined."
    (:withdrawn, _) => "This offer has been withdrawn."
    (:released, _) => "The editor has released this poem."
  }
}
