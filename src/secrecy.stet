// Proofs that an editor learns nothing about other editors, or about records. Each makes the same
// call on two desks that differ in any way that the editor isn't meant to see, and compares what
// comes back. Nothing calls these.
import calls { CallError, Edit, Seen }
import error
import server/backend { Now, Tx, User }
import server/private_rows { Private }
import ../share/negotiation { Offer }
import ../share/outside { Record }
import ../share/slots { Slot }
import ./account
import ./catalog
import ./offers { OwnVersion, Proposal }
import ./state { OfferKey, Poem, PoemName, State, UserName }

// This is all that an editor may know. The desks can have any other names and offers, and any
// records, and anyone at all can hold each promise.
spec fn look_alike(one: State, other: State, user: User) -> Bool {
  identical(one.books, other.books)
    and identical(one.poems, other.poems)
    and one.names.row(user.id) == other.names.row(user.id)
    and every poem_id: Text {
      identical(one.offers.row((poem_id, user.id)), other.offers.row((poem_id, user.id)))
        and one.promises.row((poem_id, user.id)) == other.promises.row((poem_id, user.id))
        and identical(
          one.names_given_up_since((poem_id, user.id)),
          other.names_given_up_since((poem_id, user.id)),
        )
        and every slot: Slot {
          one.times_held(poem_id, slot) == other.times_held(poem_id, slot)
        }
    }
}

// The proofs below would be empty if a desk only looked like itself. This shows that it still looks
// the same after another editor gets a new name and offer, and takes over someone else's promise,
// which may be a record's, and that record is replaced by any other.
pub fn secrets_look_alike(
  edit db: State,
  user: User,
  key: OfferKey,
  name: UserName,
  offer: Offer,
  holder_id: Text,
  record: Private<Record>,
) -> ProofOnly<Bool> fails nothing {
  claim result

  if key.1 == user.id or holder_id == user.id { return proof_only(true) }
  before = copy db
  db.names.put(key.1, name)
  db.offers.put(key, Private(key.1, offer))
  db.records.put((key.0, holder_id), record)
  if not db.promises.has(key) and db.promises.get((key.0, holder_id)) is some(slot) {
    db.promises.remove((key.0, holder_id))
    db.promises.put(key, slot)
  }

  proof_only(look_alike(before, db, user))
}

// ## Queries

// A refusal could give a secret away too, so it's compared as a reply is.
type Outcome<T, E> = replied(T) | refused(E)

fn outcome<T, E>(ask: fn() -> T fails E) -> Outcome<T, E> {
  :replied(ask() catch refusal { return :refused(refusal) })
}

pub fn entry_keeps_secret(
  one: State,
  other: State,
  user: User,
  now: Now,
  id: Text,
) -> ProofOnly<Bool> fails nothing {
  proved require look_alike(one, other, user)
  claim result

  proof schedules_agree(one, other, user, now)
  here = outcome(() => catalog.entry(user, one, now, id))
  there = outcome(() => catalog.entry(user, other, now, id))
  proof_only(identical(here, there))
}

pub fn list_keeps_secret(one: State, other: State, user: User, now: Now) -> ProofOnly<Bool>
    fails nothing {
  proved require look_alike(one, other, user)
  claim result

  proof schedules_agree(one, other, user, now)
  prove identical(one.poems_by_title(), other.poems_by_title())
  here = outcome(() => catalog.list(user, one, now))
  there = outcome(() => catalog.list(user, other, now))
  proof_only(identical(here, there))
}

pub fn name_keeps_secret(one: State, other: State, user: User) -> ProofOnly<Bool> fails nothing {
  proved require look_alike(one, other, user)
  claim result

  here = outcome(() => account.my_name(user, one))
  there = outcome(() => account.my_name(user, other))
  proof_only(identical(here, there))
}

// ## Mutations

// The mutations that an editor can call and that read the tables. Add a case for each new one.
pub type Mutation =
  | propose(Seen<OwnVersion>, Proposal)
  | withdraw(Seen<OwnVersion>)
  | agree(Seen<OwnVersion>)
  | release(Seen<OwnVersion>)
  | rename(Edit<UserName>)

spec fn Mutation.poem_id(self) -> Text? {
  match self {
    :propose(seen, _) | :withdraw(seen) | :agree(seen) | :release(seen) => seen.value.poem_id
    :rename(_) => none
  }
}

type Refusal = by_app(CallError) | by_server(error.Error)

// A proof can't follow an edit that's made inside `outcome`'s closure.
fn send(edit db: State, edit tx: Tx, user: User, call: Mutation) -> Outcome<UserName?, Refusal> {
  {
    match call {
      :propose(seen, proposal) => offers.propose(user, edit db, edit tx, seen, proposal)
      :withdraw(seen) => offers.withdraw(user, edit db, edit tx, seen)
      :agree(seen) => offers.agree(user, edit db, edit tx, seen)
      :release(seen) => offers.release(user, edit db, edit tx, seen)
      :rename(name) => return :replied(account.rename(user, edit db, name))
    }
  } catch refusal {
    return match refusal {
      CallError(reason) => :refused(:by_app(reason))
      error.Error(reason) => :refused(:by_server(reason))
    }
  }

  :replied(none)
}

spec fn are_alike(tx: Tx, other_tx: Tx) -> Bool {
  identical(tx.now, other_tx.now) and tx.user_id == other_tx.user_id
}

pub fn mutation_keeps_secret(
  edit one: State,
  edit other: State,
  edit tx: Tx,
  edit other_tx: Tx,
  user: User,
  call: Mutation,
) -> ProofOnly<Bool> fails nothing {
  proved require look_alike(one, other, user) and are_alike(tx, other_tx)
  claim result

  proof schedules_agree(one, other, user, tx.now)
  proof free_slots_agree(one, other, user, tx.now)
  here = send(edit one, edit tx, user, call)
  there = send(edit other, edit other_tx, user, call)

  // Whether it's refused follows from the mutations' claims, which leaves only the wording.
  proof {
    prove (here is :refused(_)) == (there is :refused(_))
    prove if call is :propose(_, _) { identical(here, there) }
    prove if call is :agree(_) { identical(here, there) }
  }

  proof_only(identical(here, there))
}

// A refused call saves nothing, and after any other the desks still look alike. So no series of an
// editor's calls can tell them apart.
pub fn mutation_saves_no_secret(
  edit one: State,
  edit other: State,
  edit tx: Tx,
  edit other_tx: Tx,
  user: User,
  call: Mutation,
) -> ProofOnly<Bool> fails nothing {
  proved require look_alike(one, other, user) and are_alike(tx, other_tx)
  claim result

  here = send(edit one, edit tx, user, call)
  there = send(edit other, edit other_tx, user, call)
  if here is :refused(_) or there is :refused(_) { return proof_only(true) }
  proof if call.poem_id() is some(id) and one.offer_at((id, user.id)) is some(saved) {
    prove one.has_only_saved(old one, (id, user.id), saved)
    prove other.has_only_saved(old other, (id, user.id), saved)
    saving_keeps_alike(old one, old other, one, other, user, id, saved)
  }

  proof_only(look_alike(one, other, user))
}

// ## Lemmas

// A list has only one sorted order, so a schedule keeps nothing of the order of its holders.
proof fn schedules_agree(one: State, other: State, user: User, now: Moment) {
  require look_alike(one, other, user)

  claim every id: Text {
    every poem: Poem {
      if one.schedule_of(id, poem, now) returns here
          and other.schedule_of(id, poem, now) returns there {
        identical(here, there)
      }
    }
  } by {
    if one.schedule_of(id, poem, now) returns here
        and other.schedule_of(id, poem, now) returns there {
      state.held_slots_are_counted(one, id)
      state.held_slots_are_counted(other, id)
      permutation_sorted(here.promised, there.promised, state.comes_before)
    }
  }
}

proof fn free_slots_agree(one: State, other: State, user: User, now: Moment) {
  require look_alike(one, other, user)

  claim every id: Text {
    every slot: Slot { one.is_free(id, slot, now) == other.is_free(id, slot, now) }
  }
}

proof fn saving_keeps_alike(
  one: State,
  other: State,
  one_after: State,
  other_after: State,
  user: User,
  poem_id: Text,
  offer: Offer,
) {
  require look_alike(one, other, user)
  require one_after.has_only_saved(one, (poem_id, user.id), offer)
  require other_after.has_only_saved(other, (poem_id, user.id), offer)

  claim look_alike(one_after, other_after, user)
}
