// The translator's list of poems.
import calls { Edit, Seen }
import server/backend { Staff, Tx }
import ../share/error_codes
import ../share/wording
import ./access
import ./books
import ./news
import ./state { Blurb, OriginalTitle, Poem, PoetName, State, Title }

pub data PoemDetails {
  title: Title,
  original_title: OriginalTitle = "",
  poet: PoetName,
  blurb: Blurb = "",
  book_id: Text,
  is_open: Bool = true,
}

pub data ListedPoem { key id: Text, details: PoemDetails }

pub fn PoemDetails.new(poem: Poem) -> PoemDetails {
  Poem { title, original_title, poet, blurb, book_id, is_open } = poem
  PoemDetails { title, original_title, poet, blurb, book_id, is_open }
}

fn PoemDetails.poem(self) -> Poem {
  // The claim on `update` calls this too, so only this would notice a field that's mixed up.
  claim PoemDetails(result) == self and result.book_id == @book_id and result.is_open == @is_open

  PoemDetails { title, original_title, poet, blurb, book_id, is_open } = self
  Poem { title, original_title, poet, blurb, book_id, is_open }
}

export query list(_: Staff, db: State) -> List<ListedPoem> {
  db.poems_by_title().map(((id, poem)) => ListedPoem { id, details: PoemDetails(poem) })
}

export mutation add(staff: Staff, edit db: State, edit tx: Tx, details: PoemDetails) -> Text {
  id = tx.new_id()
  if db.poems.has(id) { panic("a new id isn't in use") }  // or this would replace that poem
  poem = details.poem()
  check_fits(db, staff, id, poem)
  db.save_poem(id, poem)
  id
}

// `confirmed_book_id` is a printed book that the translator has agreed to move the poem into.
export mutation update(
  staff: Staff,
  edit db: State,
  edit tx: Tx,
  id: Text,
  change: Edit<PoemDetails>,
  confirmed_book_id: Text?,
) -> PoemDetails {
  // An up-to-date edit is saved, unless it takes the poem out of a book that's in print, or into
  // one that wasn't confirmed, or the poem doesn't fit in the list.
  claim every wanted: PoemDetails {
    if (old db).poems.row(id) is some(was)
        and identical(change, Edit.of(PoemDetails(was), wanted)) {
      succeeds
          == ((wanted.book_id == was.book_id
              or (not (old db).is_in_print(was.book_id, old tx.now)
                and (confirmed_book_id == wanted.book_id
                  or not (old db).is_in_print(wanted.book_id, old tx.now))))
            and fits_in_list(old db, id, wanted.poem()))
        and (if succeeds { db.poems.row(id) == wanted.poem() })
    }
  }

  // Whatever is sent, a poem only gets into a book that it can't leave on the translator's word.
  claim if db.poems.row(id) is some(moved) and (old db).poems.row(id)?.book_id != moved.book_id {
    confirmed_book_id == moved.book_id or not db.is_in_print(moved.book_id, old tx.now)
  }

  claim db.poems.differs_only_at((old db).poems, id)

  saved = find(db, id)
  details = change.over(PoemDetails(saved))

  // In a later book, a poem that's in print could be promised to a magazine as a first publication.
  (is_moving, old_book) = (details.book_id != saved.book_id, db.book_of(saved))
  if is_moving and books.is_printed(old_book, tx.now) {
    fail calls.invalid("This poem has already appeared in “{old_book.title}”.", field: "book_id")
  }

  poem = details.poem()
  check_fits(db, staff, id, poem)

  // This is the last refusal, so that nobody is asked to confirm an edit that can't be saved.
  new_book = db.book_of(poem)
  if is_moving and books.is_printed(new_book, tx.now) and confirmed_book_id != poem.book_id {
    fail calls.invalid("Move this poem into “{new_book.title}”?")
      .with_code(error_codes.needs_confirming)
  }

  db.save_poem(id, poem)
  if poem.name_key() != saved.name_key() {
    for (editor_id, offer) in access.offers_for(db, staff, id) {
      if offer.status.has_ended() { continue }
      news.announce_renaming(edit tx, (id, editor_id), saved.name(), poem.name())
    }
  }

  details
}

export mutation delete(_: Staff, edit db: State, seen: Seen<ListedPoem>) {
  id = seen.value.id
  seen.check_unchanged(ListedPoem { id, details: PoemDetails(find(db, id)) })

  if db.records.count_under(id) > 0 {
    fail calls.invalid(
      "This poem has a record of an outside printing, so it can't be deleted. You can close it to new offers."
    )
  }

  // Every other promise has an offer, but the proof that none is lost has to see both tested.
  if db.offers.count_under(id) > 0 or db.promises.count_under(id) > 0 {
    fail calls.invalid(
      "This poem has had an offer, so it can't be deleted. You can close it to new offers."
    )
  }

  db.poems.remove(id)
}

pub fn find(db: State, id: Str) -> Poem {
  db.poems.get(id) else fail calls.not_found("That poem has been deleted.")
}

// Its book exists and breaks none of its promises, no other poem has its name, and it isn't taking
// one that another had.
spec fn fits_in_list(db: State, id: Str, poem: Poem) -> Bool {
  keeps_name = db.poems.row(id)?.name_key() == poem.name_key()
  db.books.row(poem.book_id) is some(book) and db.could_be_in(id, book) and every other_id: Text {
    other_id == id
      or (db.poems.row(other_id)?.name_key() != poem.name_key()
        and (keeps_name or not db.was_named(other_id, poem.name_key())))
  }
}

fn check_fits(db: State, staff: Staff, id: Str, poem: Poem) {
  claim succeeds == fits_in_list(db, id, poem)

  book = books.find(db, poem.book_id)
  if db.promise_broken_by(id, book) is some(key) {
    fail calls.invalid(books.broken_promise(db, staff, key), field: "book_id")
  }

  if db.poems.find(it => it.name, poem.name_key()) is some((other_id, other)) and other_id != id {
    fail already_listed(other)
  }

  // After an upgrade, the name that a poem already has may be another's former one.
  if db.poems.get(id)?.name_key() != poem.name_key()
      and db.other_formerly_named(id, poem.name_key()) is some(other_id) {
    fail already_listed(find(db, other_id))
  }
}

fn already_listed(poem: Poem) -> calls.CallError {
  calls.invalid(
    "You've already listed this poem, as {wording.title_and_poet(poem.title, poem.poet)}. If it's another with the same title, add its first line.",
    field: "title",
  )
}
