// Proofs that an editor learns nothing about other editors. Each makes the same call on two desks
// that differ in any way that the editor isn't meant to see, and compares what comes back. Nothing
// calls these.
import server/backend { Now, User }
import server/private_rows { Private }
import ../share/negotiation { Offer }
import ../share/slots { Slot }
import ./catalog
import ./state { OfferKey, Poem, State, UserName }

// This is all that an editor may know. The desks can have any other names and offers, and anyone at
// all can hold each promise.
spec fn look_alike(one: State, other: State, user: User) -> Bool {
  identical(one.books, other.books)
    and identical(one.poems, other.poems)
    and one.names.row(user.id) == other.names.row(user.id)
    and every poem_id: Text {
      identical(one.offers.row((poem_id, user.id)), other.offers.row((poem_id, user.id)))
        and one.promises.row((poem_id, user.id)) == other.promises.row((poem_id, user.id))
        and every slot: Slot {
          one.times_held(poem_id, slot) == other.times_held(poem_id, slot)
        }
    }
}

// The proofs below would be empty if a desk only looked like itself. This shows that it still looks
// the same after another editor gets a new name and offer, and takes over someone else's promise.
pub fn secrets_look_alike(
  edit db: State,
  user: User,
  key: OfferKey,
  name: UserName,
  offer: Offer,
  holder_id: Text,
) -> ProofOnly<Bool> fails nothing {
  claim result

  if key.1 == user.id or holder_id == user.id { return proof_only(true) }
  before = copy db
  db.names.put(key.1, name)
  db.offers.put(key, Private(key.1, offer))
  if not db.promises.has(key) and db.promises.get((key.0, holder_id)) is some(slot) {
    db.promises.remove((key.0, holder_id))
    db.promises.put(key, slot)
  }

  proof_only(look_alike(before, db, user))
}

pub fn entry_keeps_secret(
  one: State,
  other: State,
  user: User,
  now: Now,
  id: Text,
) -> ProofOnly<Bool> fails nothing {
  proved require look_alike(one, other, user)
  claim result

  proof schedules_agree(one, other, user, now)
  here = outcome(() => catalog.entry(user, one, now, id))
  there = outcome(() => catalog.entry(user, other, now, id))
  proof_only(identical(here, there))
}

pub fn list_keeps_secret(one: State, other: State, user: User, now: Now) -> ProofOnly<Bool>
    fails nothing {
  proved require look_alike(one, other, user)
  claim result

  proof schedules_agree(one, other, user, now)
  prove identical(one.poems_by_title(), other.poems_by_title())
  here = outcome(() => catalog.list(user, one, now))
  there = outcome(() => catalog.list(user, other, now))
  proof_only(identical(here, there))
}

// A list has only one sorted order, so a schedule keeps nothing of the order of its holders.
proof fn schedules_agree(one: State, other: State, user: User, now: Moment) {
  require look_alike(one, other, user)

  claim every id: Text {
    every poem: Poem {
      if one.schedule_of(id, poem, now) returns here
          and other.schedule_of(id, poem, now) returns there {
        identical(here, there)
      }
    }
  } by {
    if one.schedule_of(id, poem, now) returns here
        and other.schedule_of(id, poem, now) returns there {
      state.held_slots_are_counted(one, id)
      state.held_slots_are_counted(other, id)
      permutation_transitive(here.promised, one.held_slots(id), other.held_slots(id))
      permutation_transitive(here.promised, other.held_slots(id), there.promised)
      permutation_sorted(here.promised, there.promised, state.comes_before)
    }
  }
}

// A refusal could give a secret away too, so it's compared as a reply is.
type Outcome<T, E> = replied(T) | refused(E)

fn outcome<T, E>(ask: fn() -> T fails E) -> Outcome<T, E> {
  :replied(ask() catch refusal { return :refused(refusal) })
}
