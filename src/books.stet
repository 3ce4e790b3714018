// The collections that the poems will appear in. Only the translator can use these.
import calls { Edit, Seen }
import time
import server/backend { Now, Staff, Tx }
import ../share/slots { ExclusiveMonths }
import ../share/wording
import ./access
import ./state { Book, HolderKey, State, Title }

pub data BookDetails { title: Title, date: time.Date, exclusive_months: ExclusiveMonths = 0 }

// Until it's marked as published, a book is `due` on its date, and `overdue` from the next day.
pub type Stage = coming | due | overdue | published

pub data ListedBook { key id: Text, details: BookDetails, stage: Stage }

fn ListedBook.new(id: Str, book: Book, now: Moment) -> ListedBook {
  ListedBook { id, details: BookDetails(book), stage: stage_of(book, now) }
}

fn stage_of(book: Book, now: Moment) -> Stage {
  if book.is_published { return :published }
  today = time.date(now)
  if today < book.date { :coming } else if today == book.date { :due } else { :overdue }
}

// Whether its poems may be in print, so that none can leave it.
pub fn is_printed(book: Book, now: Moment) -> Bool { stage_of(book, now) is :overdue | :published }

fn BookDetails.new(book: Book) -> BookDetails {
  claim result.is_saved_as(book, book.is_published)

  BookDetails { title: book.title, date: book.date, exclusive_months: book.exclusive_months }
}

fn BookDetails.book(self) -> Book {
  Book { title: @title, date: @date, exclusive_months: @exclusive_months }
}

// Gives the book that comes out soonest first.
export query list(_: Staff, db: State, now: Now) -> List<ListedBook> {
  listed = db.books.all().to_list().map(((id, book)) => ListedBook(id, book, now))
  listed.sorted_by(book => book.details.date)
}

export mutation add(_: Staff, edit db: State, edit tx: Tx, details: BookDetails) -> Text {
  claim succeeds == is_in_time(details.date, old tx.now)
  claim if succeeds {
    details.is_saved_as(db.books.row(result), is_published: false)
  }

  check_date(details.date, tx.now)
  id = tx.new_id()
  db.books.insert(id, details.book())
  id
}

// `is_not_out` is the translator's word that the book hasn't come out, though its date has passed.
export mutation update(
  staff: Staff,
  edit db: State,
  now: Now,
  id: Text,
  change: Edit<BookDetails>,
  is_not_out: Bool,
) -> BookDetails {
  // An up-to-date edit is saved, unless the book can't take its date or it would break a promise.
  claim every wanted: BookDetails {
    if (old db).books.row(id) is some(was)
        and identical(change, Edit.of(BookDetails(was), wanted)) {
      succeeds
          == ((wanted.date == was.date
              or (is_in_time(wanted.date, now)
                and not was.is_published
                and (time.date(now) <= was.date or is_not_out)))
            and (old db).could_move(id, wanted.book()))
        and (if succeeds { wanted.is_saved_as(db.books.row(id), was.is_published) })
    }
  }

  // Whatever is sent, a book that may be in print keeps its date without that word.
  claim if (old db).books.row(id) is some(was) and was.date < time.date(now) and not is_not_out {
    db.books.row(id)?.date == was.date
  }

  claim db.books.differs_only_at((old db).books, id)

  saved = find(db, id)
  details = change.over(BookDetails(saved))
  if details.date != saved.date {
    check_can_move(stage_of(saved, now), is_not_out)
    check_date(details.date, now)
  }

  book = Book { ..details.book(), is_published: saved.is_published }
  if db.promise_broken_by_moving(id, book) is some(key) {
    fail calls.invalid(broken_promise(db, staff, key), field: "date")
  }

  db.books.put(id, book)
  details
}

export mutation mark_published(_: Staff, edit db: State, now: Now, seen: Seen<ListedBook>) {
  spec was = (old db).books.row(seen.value.id)
  claim succeeds
    == (was is some(shown)
      and seen.value == ListedBook(seen.value.id, shown, now)
      and shown.date <= time.date(now))
  claim if succeeds {
    seen.value.details.is_saved_as(db.books.row(seen.value.id), is_published: true)
  }

  claim db.books.differs_only_at((old db).books, seen.value.id)

  id = seen.value.id
  book = find(db, id)
  seen.check_unchanged(ListedBook(id, book, now))
  if time.date(now) < book.date {
    fail calls.invalid("A book can't be marked as published before its date.")
  }

  db.books.put(id, Book { ..book, is_published: true })
}

export mutation delete(_: Staff, edit db: State, now: Now, seen: Seen<ListedBook>) {
  id = seen.value.id
  seen.check_unchanged(ListedBook(id, find(db, id), now))
  if db.poems.count_by(it => it.book, id) > 0 {
    fail calls.invalid("This book still has poems. Move or delete them first.")
  }

  db.books.remove(id)
}

pub fn find(db: State, id: Str) -> Book {
  db.books.get(id) else fail calls.not_found("That book has been deleted.")
}

// Tells the translator which promise stands in the book's way.
pub fn broken_promise(db: State, staff: Staff, key: HolderKey) -> Text {
  title = db.poems.get(key.0)?.title else panic("a promise's poem exists")
  slot = db.promises.get(key) else panic("the promise exists")
  magazine = access.holder_name(db, staff, key)
  "The book would break a promise. You've promised “{title}” to {magazine} for {wording.describe(slot)}."
}

// With a later date, poems that are in print could be promised to magazines as first publications.
fn check_can_move(stage: Stage, is_not_out: Bool) {
  if stage is :published {
    fail calls.invalid("This book has been published, so its date can't change.", field: "date")
  }

  if stage is :overdue and not is_not_out {
    fail calls.invalid("To put this book off, confirm that it hasn't come out.", field: "date")
  }
}

// A mistyped year would otherwise put a book in the past, where it closes every first publication.
fn check_date(date: time.Date, now: Moment) {
  today = time.date(now)
  if date < today { fail calls.invalid("That date has passed.", field: "date") }
  if today.plus_months(120) is some(latest) and date > latest {
    fail calls.invalid("Choose a date within the next ten years.", field: "date")
  }
}

// ## For claims

// From today to ten years ahead, or to the end of the calendar if that's sooner.
spec fn is_in_time(date: time.Date, now: Moment) -> Bool {
  time.date(now) <= date and (if time.date(now).plus_months(120) is some(latest) { date <= latest })
}

spec fn BookDetails.is_saved_as(self, row: Book?, is_published: Bool) -> Bool {
  row == Book { title: @title, date: @date, exclusive_months: @exclusive_months, is_published }
}
