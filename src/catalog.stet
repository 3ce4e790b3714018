// What an editor reads: the poems, the months that are left, and their own offers.
import time
import server/backend { Now, User }
import ../share/negotiation { Offer }
import ../share/schedule { Schedule }
import ./access
import ./state { Poem, State }

// Everything about a poem that every editor may know.
pub data PoemCard {
  key id: Text,
  title: Text,
  original_title: Text,
  poet: Text,
  blurb: Text,
  is_open: Bool,
  book_title: Text,
  book_date: time.Date,
  schedule: Schedule,
}

pub data Entry { poem: PoemCard, own_offer: Offer? }

pub fn PoemCard.new(db: State, id: Str, poem: Poem, now: Moment) -> PoemCard {
  book = db.book_of(poem)
  PoemCard {
    id,
    title: poem.title,
    original_title: poem.original_title,
    poet: poem.poet,
    blurb: poem.blurb,
    is_open: poem.is_open,
    book_title: book.title,
    book_date: book.date,
    schedule: db.schedule_of(id, poem, now),
  }
}

fn Entry.new(db: State, user: User, id: Str, poem: Poem, now: Moment) -> Entry {
  Entry { poem: PoemCard(db, id, poem, now), own_offer: access.own_offer(db, user, id) }
}

export query list(user: User, db: State, now: Now) -> List<Entry> {
  entries = db.poems_by_title().map(((id, poem)) => Entry(db, user, id, poem, now))
  entries.filter(it => access.can_see(it.poem.is_open, it.own_offer))
}

export query entry(user: User, db: State, now: Now, id: Text) -> Entry {
  Entry(db, user, id, access.poem(db, user, id), now)
}
