// The months that have been promised to magazines, by a deal or outside the desk, and the rule that
// keeps them apart.
part of state

pub fn Book.slot(self) -> Slot {
  // The rule and the code both call this, so only this claim would notice a mistake in it.
  claim result.month / 12 == @date.year and result.month % 12 + 1 == @date.month
  claim result.exclusive_months == @exclusive_months and not result.is_first

  slots.for_book(@date, @exclusive_months)
}

// Gives a poem's promises in no order that says anything about who holds them.
pub fn State.schedule_of(self, poem_id: Str, poem: Poem, now: Moment) -> Schedule {
  claim is_permutation(result.promised, @held_slots(poem_id))
  claim result.promised.sorted(comes_before)
  claim result.this_month == months.at(now)
  claim @books.row(poem.book_id) is some(book) and result.book == book.slot()
  claim if @poems.row(poem_id) == poem {
    every slot: Slot { result.has_room_for(slot) == @is_free(poem_id, slot, now) }
  }

  promised = rows_for_poem(@promises, poem_id).map(it => it.1)
  Schedule {
    this_month: months.at(now),
    book: @book_of(poem).slot(),
    promised: promised.sorted_by(slot => (slot.month, slot.exclusive_months, slot.is_first)),
  }
}

pub spec fn comes_before(one: Slot, other: Slot) -> Bool {
  (one.month, one.exclusive_months, one.is_first)
    < (other.month, other.exclusive_months, other.is_first)
}

// Refuses a slot that can't be promised, and says why.
pub fn State.check_room(self, key: OfferKey, slot: Slot, now: Moment) {
  claim succeeds == @is_free(key.0, slot, now)

  // An editor reads the refusal, so it's made from the schedule alone.
  claim if fails refusal {
    @poems.row(key.0) is some(poem)
      and @schedule_of(key.0, poem, now) returns _
      and @schedule_of(key.0, poem, now).obstacle(slot) is some(obstacle)
      and identical(refusal, calls.invalid(wording.explain(obstacle)))
  }

  poem = @poems.get(key.0) else panic("an offer's poem exists")
  if @schedule_of(key.0, poem, now).obstacle(slot) is some(obstacle) {
    fail calls.invalid(wording.explain(obstacle))
  }
}

// An offer is only ever saved here, so that its promise comes and goes with it.
pub fn State.save_offer(edit self, key: OfferKey, offer: Offer) {
  claim if (old self).is_sound()
      and (if offer.promised_slot() is some(slot) { @honors(key, slot) }) {
    @is_sound()
  }

  claim @has_only_saved(old self, key, offer)

  if @records.has(key) { panic("an account's id is no record's") }
  @offers.put(key, Private(key.1, offer))
  match offer.promised_slot() {
    some(slot) => @promises.put(key, slot)
    none => @promises.remove(key)
  }
}

// Gives the key of a promise that would be broken if the poem were in this book.
pub fn State.promise_broken_by(self, poem_id: Str, book: Book) -> HolderKey? {
  claim if result is none { @could_be_in(poem_id, book) }
  claim if result is some(key) {
    key.0 == poem_id and @promises.row(key) is some(slot) and not are_apart(slot, book.slot())
  }

  for (key, slot) in @promises.all().under(poem_id).to_list() {
    if not slots.are_compatible(slot, book.slot()) { return key }
  }

  none
}

// Gives the key of a promise that would be broken if this book took the place of the saved one.
pub fn State.promise_broken_by_moving(self, book_id: Str, book: Book) -> HolderKey? {
  claim if result is none { @could_move(book_id, book) }
  claim if result is some(key) {
    @poems.row(key.0)?.book_id == book_id
      and @promises.row(key) is some(slot)
      and not are_apart(slot, book.slot())
  }

  for poem_id in @poems.all_with_key(it => it.book, book_id).keys() {
    if @promise_broken_by(poem_id, book) is some(key) { return key }
  }

  none
}

// ## The rule

fn promise_invariants(before: State, after: State, edit checks: Checks) {
  State { books, poems, offers, records, promises, .. } = after

  are_matched = offers.all_changes(before.offers, (key, _, _) => after.promise_matches(key))
    and records.all_changes(before.records, (key, _, _) => after.promise_matches(key))
    and promises.all_changes(before.promises, (key, _, _) => after.promise_matches(key))
  var kept = checks.keeps_rule("the promises are the accepted offers and the records", are_matched)
  proved require kept

  promises_fit = promises.all_changes(before.promises, (key, _, slot) => {
    if slot is some(promised) { after.has_place_for(key, promised) } else { true }
  })

  kept = checks.keeps_rule("a promise clashes with no other, nor with the book", promises_fit)
  proved require kept

  poems_fit = poems.all_changes(before.poems, (id, _, poem) => after.book_suits(id, poem))
  kept = checks.keeps_rule("moving or deleting a poem breaks no promise", poems_fit)
  proved require kept

  books_fit = books.all_changes(before.books, (id, old_book, new_book) => {
    (some(was), some(book)) = (old_book, new_book) else return true
    book.slot() == was.slot() or after.promise_broken_by_moving(id, book) is none
  })

  kept = checks.keeps_rule("moving a book breaks no promise", books_fit)
  proved require kept

  // A new release starts from an empty `before`, and this walk is what tests its saved promises.
  checks.guard_rule(
    "the saved promises fit",
    before.promises.size() > 0 or after.has_place_for_all(),
  )
}

// Whether the promise under this key is that of an accepted offer or an unremoved record, and
// there's none otherwise.
fn State.promise_matches(self, key: HolderKey) -> Bool {
  if opened(@records.get(key)) is some(record) {
    held = if record.is_removed { none } else { some(record.details.slot) }
    return not @offers.has(key) and @promises.get(key) == held
  }

  if opened(@offers.get(key)) is some(offer) and offer.status is :accepted {
    @promises.get(key) == offer.terms.slot
  } else {
    not @promises.has(key)
  }
}

// Every promise is for a listed poem, and respects and is respected by that poem's book and each of
// its other promises.
spec fn State.is_sound(self) -> Bool {
  every key: HolderKey {
    if @promises.row(key) is some(slot) { @honors(key, slot) }
  }
}

pub spec fn State.honors(self, key: HolderKey, slot: Slot) -> Bool {
  @poems.row(key.0) is some(poem)
    and @books.row(poem.book_id) is some(book)
    and are_apart(slot, book.slot())
    and every other: HolderKey {
      if other.0 == key.0 and other != key and @promises.row(other) is some(theirs) {
        are_apart(slot, theirs)
      }
    }
}

pub spec fn State.could_be_in(self, poem_id: Str, book: Book) -> Bool {
  every key: HolderKey {
    if key.0 == poem_id and @promises.row(key) is some(slot) { are_apart(slot, book.slot()) }
  }
}

pub spec fn State.could_move(self, book_id: Str, book: Book) -> Bool {
  every id: Text {
    if @poems.row(id)?.book_id == book_id { @could_be_in(id, book) }
  }
}

pub spec fn are_apart(one: Slot, other: Slot) -> Bool {
  slots.respects(one, other) and slots.respects(other, one)
}

pub proof fn new_state_is_sound() { claim State {}.is_sound() }

// Whether the slot is clear of the book, and of each promise but the one under this key.
pub fn State.has_place_for(self, key: HolderKey, slot: Slot) -> Bool {
  claim result == @honors(key, slot)

  poem = @poems.get(key.0) else return false
  book = @books.get(poem.book_id) else return false
  others = @promises.all().under(key.0).to_list()
  slots.are_compatible(slot, book.slot())
    and others.all(((other_key, other)) => other_key == key or slots.are_compatible(slot, other))
}

fn State.has_place_for_all(self) -> Bool {
  claim if result { @is_sound() }

  @promises.all().to_list().all(((key, slot)) => @has_place_for(key, slot))
}

fn State.book_suits(self, poem_id: Str, poem: Poem?) -> Bool {
  listed = poem else return @promises.count_under(poem_id) == 0
  @books.get(listed.book_id) is some(book) and @promise_broken_by(poem_id, book) is none
}
