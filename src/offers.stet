// What an editor does with their own offer. Each mutation takes the version that they were looking
// at, so that they can't agree to one suggestion and get another.
import calls { Seen }
import server/backend { Tx, User }
import ../share/fees { Amount, Currency, Fee }
import ../share/months { Month }
import ../share/negotiation { MagazineName, Message, Move, Offer, Terms }
import ../share/slots { ExclusiveMonths, Slot }
import ./access
import ./moves
import ./state { State }

// Anyone can join, and each proposal is kept and mailed, so this bounds what one account can send.
const most_proposals = 30

// `revision` is 0 if the editor hasn't made an offer for the poem.
pub data OwnVersion { poem_id: Text, revision: Int }

// What the offer form holds.
pub data Proposal {
  magazine: MagazineName,
  amount: Amount,
  currency: Currency = :usd,
  is_first: Bool = false,
  exclusive_months: ExclusiveMonths = 0,
  month: Month? = none,
  message: Message = "",
}

fn Proposal.terms(self) -> Terms {
  month = @month else fail calls.invalid("Choose a publication month.")
  if @currency is :krw and not fees.is_whole(@amount) {
    fail calls.invalid("Enter a whole number of won.", field: "amount")
  }

  Terms {
    magazine: @magazine,
    fee: Fee { amount: @amount, currency: @currency },
    slot: Slot { month, exclusive_months: @exclusive_months, is_first: @is_first },
  }
}

// Makes an offer, revises one, or makes one again after it has ended.
export mutation propose(
  user: User,
  edit db: State,
  edit tx: Tx,
  seen: Seen<OwnVersion>,
  proposal: Proposal,
) {
  access.check_may_offer(user)
  key = (seen.value.poem_id, user.id)
  poem = access.poem(db, user, key.0)
  earlier = unchanged_offer(db, user, seen)
  if not poem.is_open and earlier?.status.is_open() != true {
    fail calls.invalid("This poem is closed to new offers.")
  }

  if earlier is some(offer)
      and offer.history.count(it => it.move is :propose(_)) >= most_proposals {
    fail calls.invalid("You've sent {most_proposals} offers for this poem, which is the limit.")
  }

  (terms, message) = (proposal.terms(), proposal.message)
  match earlier {
    some(offer) => moves.make(edit db, edit tx, key, offer, :propose(terms), message)
    none => moves.start(edit db, edit tx, key, terms, message)
  }
}

export mutation withdraw(user: User, edit db: State, edit tx: Tx, seen: Seen<OwnVersion>) {
  move_own_offer(edit db, edit tx, user, seen, :withdraw)
}

// Agreeing to the suggested month makes the deal, if that month is still free.
export mutation agree(user: User, edit db: State, edit tx: Tx, seen: Seen<OwnVersion>) {
  move_own_offer(edit db, edit tx, user, seen, :agree)
}

export mutation release(user: User, edit db: State, edit tx: Tx, seen: Seen<OwnVersion>) {
  move_own_offer(edit db, edit tx, user, seen, :release)
}

fn move_own_offer(edit db: State, edit tx: Tx, user: User, seen: Seen<OwnVersion>, move: Move) {
  offer = unchanged_offer(db, user, seen)
    else fail calls.not_found("You haven't made an offer for this poem.")
  moves.make(edit db, edit tx, (seen.value.poem_id, user.id), offer, move)
}

fn unchanged_offer(db: State, user: User, seen: Seen<OwnVersion>) -> Offer? {
  poem_id = seen.value.poem_id
  offer = access.own_offer(db, user, poem_id)
  seen.check_unchanged(
    OwnVersion { poem_id, revision: offer?.revision() else 0 },
    message: "Your offer has changed since you saw it. Look at it again before you go on.",
  )

  offer
}
