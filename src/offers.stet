// What an editor does with their own offer. Each mutation takes the version that they were looking
// at, so that they can't agree to one suggestion and get another.
import calls { Seen }
import server/backend { Tx, User }
import ../share/fees { Amount, Currency, Fee }
import ../share/months { Month }
import ../share/negotiation { Event, MagazineName, Message, Move, Offer, Terms }
import ../share/slots { ExclusiveMonths, Slot }
import ../share/wording
import ./access
import ./moves
import ./roles { Role }
import ./state { OfferKey, State }

// `revision` is 0 if the editor hasn't made an offer for the poem.
pub data OwnVersion { poem_id: Text, revision: Int }

// What the offer form holds.
pub data Proposal {
  magazine: MagazineName,
  amount: Amount,
  currency: Currency = :usd,
  is_first: Bool = false,
  exclusive_months: ExclusiveMonths = 0,
  month: Month? = none,
  message: Message = "",
}

fn Proposal.terms(self) -> Terms {
  month = @month else fail calls.invalid("Choose a publication month.")
  Terms {
    magazine: @magazine,
    fee: fees.from_form(@amount, @currency),
    slot: Slot { month, exclusive_months: @exclusive_months, is_first: @is_first },
  }
}

// Makes an offer, revises one, or makes one again after it has ended.
export mutation propose(
  user: User,
  edit db: State,
  edit tx: Tx,
  seen: Seen<OwnVersion>,
  proposal: Proposal,
) {
  spec own = (seen.value.poem_id, user.id)
  claim succeeds
    == (user.role < Role.translator.rank()
      and seen.value.is_current(old db, user)
      and (old db).poems.row(own.0) is some(listed)
      and negotiation.may_propose((old db).offer_at(own), listed.is_open)
      and proposal.asked_terms() is some(asked)
      and (old db).is_free(own.0, asked.slot, old tx.now))
  claim if succeeds {
    proposal.asked_terms() is some(asked)
      and db.has_only_moved(old db, own, asked, :waiting, Event {
        at: old tx.now,
        move: :propose(asked),
        message: proposal.message,
      })
  }

  access.check_may_offer(user)
  key = (seen.value.poem_id, user.id)
  poem = access.poem(db, user, key.0)
  earlier = unchanged_offer(db, user, seen)
  match negotiation.bar_to_proposing(earlier, poem.is_open) {
    some(:closed_poem) => fail calls.invalid(wording.closed_poem)
    some(:limit_reached) => fail calls.invalid(wording.limit_reached)
    some(:own_deal) | none => {}  // `moves.make` refuses to change a deal.
  }

  (terms, message) = (proposal.terms(), proposal.message)
  match earlier {
    some(offer) => moves.make(edit db, edit tx, key, offer, :propose(terms), message)
    none => moves.start(edit db, edit tx, key, terms, message)
  }
}

export mutation withdraw(user: User, edit db: State, edit tx: Tx, seen: Seen<OwnVersion>) {
  spec own = (seen.value.poem_id, user.id)
  spec event = Event { at: old tx.now, move: :withdraw, message: "" }
  spec was = (old db).offer_at(own)
  claim succeeds == (seen.value.is_current(old db, user) and was?.wanted_slot() is not none)
  claim if succeeds {
    was is some(offer) and db.has_only_moved(old db, own, offer.terms, :withdrawn, event)
  }

  move_own_offer(edit db, edit tx, user, seen, :withdraw)
}

// Agreeing to the suggested month makes the deal, if that month is still free.
export mutation agree(user: User, edit db: State, edit tx: Tx, seen: Seen<OwnVersion>) {
  spec own = (seen.value.poem_id, user.id)
  spec event = Event { at: old tx.now, move: :agree, message: "" }
  spec was = (old db).offer_at(own)
  claim succeeds
    == (seen.value.is_current(old db, user)
      and was?.status is some(:suggested(_))
      and (old db).could_be_deal(own, old tx.now))
  claim if succeeds {
    was is some(offer)
      and offer.wanted_slot() is some(slot)
      and db.has_only_moved(old db, own, Terms { ..offer.terms, slot }, :accepted, event)
  }

  move_own_offer(edit db, edit tx, user, seen, :agree)
}

export mutation release(user: User, edit db: State, edit tx: Tx, seen: Seen<OwnVersion>) {
  spec own = (seen.value.poem_id, user.id)
  spec event = Event { at: old tx.now, move: :release, message: "" }
  spec was = (old db).offer_at(own)
  claim succeeds
    == (seen.value.is_current(old db, user)
      and was is some(deal)
      and deal.status is :accepted
      and months.at(old tx.now) < deal.terms.slot.month)
  claim if succeeds {
    was is some(offer) and db.has_only_moved(old db, own, offer.terms, :released, event)
  }

  move_own_offer(edit db, edit tx, user, seen, :release)
}

fn move_own_offer(edit db: State, edit tx: Tx, user: User, seen: Seen<OwnVersion>, move: Move) {
  offer = unchanged_offer(db, user, seen)
    else fail calls.not_found("You haven't made an offer for this poem.")
  moves.make(edit db, edit tx, (seen.value.poem_id, user.id), offer, move)
}

fn unchanged_offer(db: State, user: User, seen: Seen<OwnVersion>) -> Offer? {
  poem_id = seen.value.poem_id
  offer = access.own_offer(db, user, poem_id)
  seen.check_unchanged(
    OwnVersion { poem_id, revision: offer?.revision() else 0 },
    message: "Your offer has changed since you saw it. Look at it again before you go on.",
  )

  offer
}

// ## What makes a call valid, for claims

// It's for a poem that exists, and for the editor's offer as that is now.
spec fn OwnVersion.is_current(self, db: State, user: User) -> Bool {
  db.poems.row(@poem_id) is not none
    and @revision == (db.offer_at((@poem_id, user.id))?.revision() else 0)
}

// Gives none if the form has no month, or a fraction of a won.
spec fn Proposal.asked_terms(self) -> Terms? {
  Proposal { magazine, amount, currency, is_first, exclusive_months, month, .. } = self
  if currency is :krw and amount.units % 100 != 0 { return none }
  Terms {
    magazine,
    fee: Fee { amount, currency },
    slot: Slot { month: try month, exclusive_months, is_first },
  }
}
