// What the saved rows mean, for claims about the queries and mutations. These read the tables
// directly, and mustn't call the code that they're used to check.
part of state

pub spec fn State.offer_at(self, key: OfferKey) -> Offer? { opened(@offers.row(key)) }

pub spec fn State.record_at(self, key: RecordKey) -> Record? { opened(@records.row(key)) }

// Whether the slot is in the next three years, and clashes with neither the poem's book nor any of
// its promises.
pub spec fn State.is_free(self, poem_id: Str, slot: Slot, now: Moment) -> Bool {
  0 <= slot.month - months.at(now) < 36
    and @poems.row(poem_id) is some(poem)
    and @books.row(poem.book_id) is some(book)
    and are_apart(slot, book.slot())
    and every key: HolderKey {
      if key.0 == poem_id and @promises.row(key) is some(theirs) { are_apart(slot, theirs) }
    }
}

// Whether there's an open offer under this key, and what it asks for is free.
pub spec fn State.could_be_deal(self, key: OfferKey, now: Moment) -> Bool {
  @offer_at(key)?.wanted_slot() is some(slot) and @is_free(key.0, slot, now)
}

// Whether there's an open offer under this key, but what it asks for isn't free.
pub spec fn State.is_ruled_out(self, key: OfferKey, now: Moment) -> Bool {
  @offer_at(key)?.wanted_slot() is some(slot) and not @is_free(key.0, slot, now)
}

// Whether two editors could each have the poem, but not both.
pub spec fn State.are_rivals(self, key: OfferKey, other: OfferKey, now: Moment) -> Bool {
  key.0 == other.0
    and key.1 != other.1
    and @could_be_deal(key, now)
    and @could_be_deal(other, now)
    and @offer_at(key)?.wanted_slot() is some(mine)
    and @offer_at(other)?.wanted_slot() is some(theirs)
    and not are_apart(mine, theirs)
}

// Whether the offer could be a deal without the record under `key`, but not with it in this slot.
pub spec fn State.is_rival_of_record(
  self,
  offer: OfferKey,
  key: RecordKey,
  slot: Slot,
  now: Moment,
) -> Bool {
  offer.0 == key.0
    and @offer_at(offer)?.wanted_slot() is some(theirs)
    and 0 <= theirs.month - months.at(now) < 36
    and @honors(key, theirs)
    and not are_apart(slot, theirs)
}

// How many of a poem's records haven't been removed.
pub spec fn State.standing_records(self, poem_id: Str) -> Int {
  @records.entries()
    .filter(it => it.0.0 == poem_id)
    .count(it => opened(some(it.1))?.is_removed == false)
}

// Whether the book is published, or its date has passed.
pub spec fn State.is_in_print(self, book_id: Str, now: Moment) -> Bool {
  @books.row(book_id) is some(book) and (book.is_published or book.date < time.date(now))
}

// Whether a name with this key is on record as one that the poem has had.
pub spec fn State.was_named(self, poem_id: Str, key: NameKey) -> Bool {
  @former_names.row(poem_id) is some(names) and any name in names { name.key() == key }
}

// The names that a poem has given up since this offer was first made.
pub spec fn State.names_given_up_since(self, key: OfferKey) -> [PoemName] {
  (@former_names.row(key.0) else []).filter(it => it.editor_ids.has(key.1)).map(it => it.name)
}

// Whether this is `before` with that offer saved, and its months held just if it's accepted.
pub spec fn State.has_only_saved(self, before: State, key: OfferKey, offer: Offer) -> Bool {
  identical(@offers.row(key), some(Private(key.1, offer)))
    and @promises.row(key)
      == (if offer.status is :accepted { some(offer.terms.slot) } else { none })
    and @offers.differs_only_at(before.offers, key)
    and @promises.differs_only_at(before.promises, key)
    and @has_only_changed_offers(before)
}

// Whether this is `before` with that record saved, and its months held unless it's removed.
pub spec fn State.has_only_recorded(self, before: State, key: RecordKey, record: Record) -> Bool {
  @record_at(key) == record
    and @promises.row(key) == (if record.is_removed { none } else { some(record.details.slot) })
    and @records.differs_only_at(before.records, key)
    and @promises.differs_only_at(before.promises, key)
    and identical(self, State { ..before, records: @records, promises: @promises })
}

// Whether the only change is to that offer, which now has these terms and this status, and one more
// event in its history.
pub spec fn State.has_only_moved(
  self,
  before: State,
  key: OfferKey,
  terms: Terms,
  status: Status,
  event: Event,
) -> Bool {
  @offer_at(key) is some(offer)
    and offer.terms == terms
    and offer.status == status
    and offer.history == (before.offer_at(key)?.history else []) + [event]
    and @has_only_saved(before, key, offer)
}

// Whether the offer under this key has its terms from `before`, and has been declined by one more
// event in its history.
pub spec fn State.has_declined(
  self,
  before: State,
  key: OfferKey,
  message: Message,
  now: Moment,
) -> Bool {
  before.offer_at(key) is some(was)
    and @offer_at(key) is some(offer)
    and offer.terms == was.terms
    and offer.status is :declined
    and offer.history == was.history + [Event { at: now, move: :decline, message }]
}

// Whether the offer and the promise under this key, if there are any, are as they were.
pub spec fn State.has_left_alone(self, before: State, key: HolderKey) -> Bool {
  identical(@offers.row(key), before.offers.row(key))
    and @promises.row(key) == before.promises.row(key)
}

// Whether every table but the offers and the promises is as it was.
pub spec fn State.has_only_changed_offers(self, before: State) -> Bool {
  identical(self, State { ..before, offers: @offers, promises: @promises })
}

// The slots that are promised for a poem, in the order of their holders' ids.
pub spec fn State.held_slots(self, poem_id: Str) -> [Slot] {
  @promises.entries().filter(it => it.0.0 == poem_id).map(it => it.1)
}

// How many deals and records hold exactly this slot, whoever they belong to.
pub spec fn State.times_held(self, poem_id: Str, slot: Slot) -> Int {
  @promises.entries().count(it => it.0.0 == poem_id and it.1 == slot)
}

pub proof fn held_slots_are_counted(db: State, poem_id: Str) {
  claim every slot: Slot {
    db.held_slots(poem_id).count_of(slot) == db.times_held(poem_id, slot)
  }
}
