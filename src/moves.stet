// Saves a move in a negotiation, whichever side makes it, and tells the other side.
import calls
import server/backend { Tx }
import ../share/negotiation { Event, Message, Move, Offer, Terms }
import ../share/wording
import ./access
import ./news
import ./poems
import ./state { OfferKey, State }

pub fn start(edit db: State, edit tx: Tx, key: OfferKey, terms: Terms, message: Message) {
  spec event = Event { at: old tx.now, move: :propose(terms), message }
  claim if succeeds and (old db).offer_at(key) is none {
    db.has_only_moved(old db, key, terms, :waiting, event)
  }

  db.check_room(key, terms.slot, tx.now)
  db.save_offer(key, Offer(terms, message, tx.now))
  news.announce(edit tx, key, poems.find(db, key.0).title, :propose(terms))
}

pub fn make(
  edit db: State,
  edit tx: Tx,
  key: OfferKey,
  offer: Offer,
  move: Move,
  message: Message = "",
) {
  spec event = Event { at: old tx.now, move, message }
  claim if succeeds and (old db).offer_at(key) == offer {
    offer.after(event) is some(moved)
      and db.has_only_moved(old db, key, moved.terms, moved.status, event)
  }

  access.check_not_both_sides(tx.user_id, key, move)
  moved =
    offer.after(Event { at: tx.now, move, message }) else fail calls.invalid(why_not(offer, move))
  access.check_editors_account(tx.members, key.1, move)
  if move == :suggest(offer.terms.slot.month) { fail calls.invalid(wording.own_month) }

  if move is :propose(_) | :suggest(_) | :accept | :agree {
    db.check_room(key, moved.slot(), tx.now)
  }

  db.save_offer(key, moved)
  news.announce(edit tx, key, poems.find(db, key.0).title, move)
}

fn why_not(offer: Offer, move: Move) -> Str {
  match (offer.status, move) {
    (:accepted, :release) =>
      "The publication month has begun, so it's too late to release the poem."
    (:accepted, :cancel) => "The publication month has begun, so it's too late to cancel the deal."
    (:accepted, _) => "This offer has been accepted, so it can't be changed."
    (_, :release) => "This offer isn't an accepted one, so there's nothing to release."
    (_, :cancel) => "This offer isn't an accepted one, so there's no deal to cancel."
    (:waiting, _) => "No other month is being suggested for this offer."
    (:suggested(_), _) => "Take back your suggestion first, or wait for the editor's answer."
    (:declined, _) => "This offer has been declined."
    (:withdrawn, _) => "This offer has been withdrawn."
    (:released, _) => "The editor has released this poem."
    (:cancelled, _) => "This deal has been cancelled."
  }
}
