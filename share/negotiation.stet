// An offer, and the moves that take it from a proposal to a deal. Whether its months are free is a
// matter for schedule.stet.
import json { Json }
import ./fees { Fee }
import ./months { Month }
import ./schedule { Schedule }
import ./slots { Slot }

pub type MagazineName = Text
  where not it.is_blank() and it.char_count() <= 100,
    "Enter your magazine's name, in up to 100 characters."

pub type Message = Text where it.char_count() <= 1_000, "Keep the message to 1,000 characters."

pub data Terms { magazine: MagazineName, fee: Fee, slot: Slot }

// An offer that's `waiting` needs the translator's answer, and a `suggested` one the editor's.
pub type Status =
  | waiting
  | suggested(Month)
  | accepted
  | declined
  | withdrawn
  | released
  | cancelled

pub type Move =
  | propose(Terms)
  | accept
  | suggest(Month)
  | take_back
  | decline
  | agree
  | withdraw
  | release
  | cancel

pub data Event { at: Moment, move: Move, message: Message }

pub data Offer { terms: Terms, status: Status, history: List<Event> }

// Both sides are sent the whole of an offer, so it can't hold anything that's private to one.
pub Offer is Json

pub fn Offer.new(terms: Terms, message: Message, now: Moment) -> Offer {
  Offer { terms, status: :waiting, history: [Event { at: now, move: :propose(terms), message }] }
}

pub fn Status.is_open(self) -> Bool { self is :waiting | :suggested(_) }

pub fn Status.has_ended(self) -> Bool { self is :declined | :withdrawn | :released | :cancelled }

pub fn Move.is_translators(self) -> Bool {
  self is :accept | :suggest(_) | :take_back | :decline | :cancel
}

// This goes up with every move, so it tells whether an offer has changed since someone saw it.
pub fn Offer.revision(self) -> Int { @history.size }

pub fn Offer.last_moved(self) -> Moment { @history.last()?.at else panic("an offer was proposed") }

// The slot that's being talked about, which is in the suggested month if there is one.
pub fn Offer.slot(self) -> Slot {
  if @status is :suggested(month) { @terms.slot.moved_to(month) } else { @terms.slot }
}

// The slot that nobody else may clash with.
pub fn Offer.promised_slot(self) -> Slot? {
  if @status is :accepted { @terms.slot } else { none }
}

// The slot that a deal on this offer would promise, or none if it isn't open. This is for claims,
// and is written apart from the code that they check.
pub spec fn Offer.wanted_slot(self) -> Slot? {
  match @status {
    :waiting => @terms.slot
    :suggested(month) => Slot { ..@terms.slot, month }
    :accepted | :declined | :withdrawn | :released | :cancelled => none
  }
}

// Whether the offer is open, and its slot is free.
pub fn Offer.can_go_ahead(self, schedule: Schedule) -> Bool {
  claim result == (@wanted_slot() is some(slot) and schedule.has_room_for(slot))

  @status.is_open() and schedule.allows(@slot())
}

// Whether a deal on this offer would stop another that could go ahead now.
pub fn Offer.would_rule_out(self, other: Offer, schedule: Schedule) -> Bool {
  claim result
    == (@wanted_slot() is some(mine)
      and other.wanted_slot() is some(theirs)
      and schedule.has_room_for(mine)
      and schedule.has_room_for(theirs)
      and not (slots.respects(mine, theirs) and slots.respects(theirs, mine)))

  @can_go_ahead(schedule)
    and other.status.is_open()
    and schedule.would_rule_out(@slot(), other.slot())
}

// An offer as a list shows it. This leaves out the history, which its editor can make very long.
pub data Summary { magazine: Text, fee: Fee, slot: Slot, status: Status, last_moved: Moment }

pub fn Offer.summary(self) -> Summary {
  claim result.is_of(self)

  Terms { magazine, fee, .. } = @terms
  Summary { magazine, fee, slot: @slot(), status: @status, last_moved: @last_moved() }
}

pub spec fn Summary.is_of(self, offer: Offer) -> Bool {
  (@magazine, @fee, @status) == (offer.terms.magazine, offer.terms.fee, offer.status)
    and @slot == (offer.wanted_slot() else offer.terms.slot)
}

pub fn Summary.can_go_ahead(self, schedule: Schedule) -> Bool {
  claim every offer: Offer {
    if @is_of(offer) { result == offer.can_go_ahead(schedule) }
  }

  @status.is_open() and schedule.allows(@slot)
}

pub fn Summary.would_rule_out(self, other: Summary, schedule: Schedule) -> Bool {
  claim every mine: Offer {
    every theirs: Offer {
      if @is_of(mine) and other.is_of(theirs) { result == mine.would_rule_out(theirs, schedule) }
    }
  }

  @can_go_ahead(schedule) and other.status.is_open() and schedule.would_rule_out(@slot, other.slot)
}

// Whether it's a deal that's in time to be released or cancelled. Once its month has begun the poem
// may be in print, and then nobody else could be first.
pub fn Offer.can_be_undone(self, this_month: Month) -> Bool {
  @status is :accepted and this_month < @terms.slot.month
}

// Anyone can join, and each proposal is kept and mailed, so this bounds what one account can send.
pub const most_proposals = 30

pub type Bar = closed_poem | limit_reached | own_deal

// Says why an editor can't send an offer on any terms, or gives none if they can.
pub fn bar_to_proposing(earlier: Offer?, is_poem_open: Bool) -> Bar? {
  claim (result is none) == may_propose(earlier, is_poem_open)

  if not is_poem_open and earlier?.status.is_open() != true { return :closed_poem }
  offer = try earlier
  if offer.history.count(it => it.move is :propose(_)) >= most_proposals { return :limit_reached }
  if offer.status is :accepted { :own_deal } else { none }
}

// An open offer can be revised. A new one, or one that has ended, needs the poem to be open.
pub spec fn may_propose(earlier: Offer?, is_poem_open: Bool) -> Bool {
  offer = earlier else return is_poem_open
  offer.status is not :accepted
    and (is_poem_open or offer.wanted_slot() is not none)
    and offer.history.count(it => it.move is :propose(_)) < 30
}

// Gives none if the move can't be made from this status. The first row that matches wins.
table next_status(status: Status, move: Move) -> Status? {
  :accepted                 | :release        => :released
  :accepted                 | :cancel         => :cancelled
  :accepted                 | _               => none
  _                         | :propose(_)     => :waiting
  :waiting                  | :accept         => :accepted
  :suggested(_)             | :agree          => :accepted
  :suggested(_)             | :take_back      => :waiting
  :waiting or :suggested(_) | :suggest(month) => :suggested(month)
  :waiting or :suggested(_) | :decline        => :declined
  :waiting or :suggested(_) | :withdraw       => :withdrawn
  _                         | _               => none
}

// Gives the offer as it is after this event, or none if that move can't be made now.
pub fn Offer.after(self, event: Event) -> Offer? {
  if event.move is :release | :cancel and not @can_be_undone(months.at(event.at)) { return none }
  terms = match event.move {
    :propose(proposed) => proposed
    :agree => Terms { ..@terms, slot: @slot() }
    else => @terms
  }

  Offer { terms, status: try next_status(@status, event.move), history: @history + [event] }
}
