// What an editor reads: the poems, the months that are left, and their own offers.
import time
import server/backend { Now, User }
import ../share/negotiation { Offer }
import ../share/schedule { Schedule }
import ../share/slots { Slot }
import ./access
import ./state { Poem, PoemName, State }

// Everything about a poem that every editor may know.
pub data PoemCard {
  key id: Text,
  title: Text,
  original_title: Text,
  poet: Text,
  blurb: Text,
  is_open: Bool,
  book_title: Text,
  book_date: time.Date,
  schedule: Schedule,
}

// Its schedule has room for just the slots that are free, so the page offers what the server takes.
pub spec fn PoemCard.is_true_to(self, db: State, now: Moment) -> Bool {
  every slot: Slot { @schedule.has_room_for(slot) == db.is_free(@id, slot, now) }
}

pub data Entry { poem: PoemCard, own_offer: Offer?, former_names: List<PoemName> }

pub fn PoemCard.new(db: State, id: Str, poem: Poem, now: Moment) -> PoemCard {
  book = db.book_of(poem)
  PoemCard {
    id,
    title: poem.title,
    original_title: poem.original_title,
    poet: poem.poet,
    blurb: poem.blurb,
    is_open: poem.is_open,
    book_title: book.title,
    book_date: book.date,
    schedule: db.schedule_of(id, poem, now),
  }
}

fn Entry.new(db: State, user: User, id: Str, poem: Poem, now: Moment) -> Entry {
  Entry {
    poem: PoemCard(db, id, poem, now),
    own_offer: access.own_offer(db, user, id),
    former_names: access.former_names(db, user, id),
  }
}

export query list(user: User, db: State, now: Now) -> List<Entry> {
  claim succeeds and every it in result {
    it.poem.is_true_to(db, now)
      and it.poem.is_open == db.poems.row(it.poem.id)?.is_open
      and it.own_offer == db.offer_at((it.poem.id, user.id))
  }

  entries = db.poems_by_title().map(((id, poem)) => Entry(db, user, id, poem, now))
  entries.filter(it => access.can_see(it.poem.is_open, it.own_offer))
}

export query entry(user: User, db: State, now: Now, id: Text) -> Entry {
  claim succeeds
    == (db.poems.row(id) is some(poem) and (poem.is_open or db.offer_at((id, user.id)) is not none))
  claim if succeeds {
    result.poem.id == id
      and result.poem.is_true_to(db, now)
      and result.own_offer == db.offer_at((id, user.id))
  }

  Entry(db, user, id, access.poem(db, user, id), now)
}
