// The collections that the poems will appear in. Only the translator can use these.
import calls { Edit, Seen }
import time
import server/backend { Now, Staff, Tx }
import ../share/slots { ExclusiveMonths }
import ../share/wording
import ./access
import ./state { Book, OfferKey, State, Title }

pub data BookDetails { title: Title, date: time.Date, exclusive_months: ExclusiveMonths = 0 }
pub data ListedBook { key id: Text, details: BookDetails }

fn BookDetails.new(book: Book) -> BookDetails {
  claim result.is_saved_as(book, book.is_published)

  BookDetails { title: book.title, date: book.date, exclusive_months: book.exclusive_months }
}

fn BookDetails.book(self) -> Book {
  Book { title: @title, date: @date, exclusive_months: @exclusive_months }
}

// Gives the book that comes out soonest first.
export query list(_: Staff, db: State) -> List<ListedBook> {
  listed =
    db.books.all().to_list().map(((id, book)) => ListedBook { id, details: BookDetails(book) })
  listed.sorted_by(book => book.details.date)
}

export mutation add(_: Staff, edit db: State, edit tx: Tx, details: BookDetails) -> Text {
  claim succeeds == is_in_time(details.date, old tx.now)
  claim if succeeds {
    details.is_saved_as(db.books.row(result), is_published: false)
  }

  check_date(details.date, tx.now)
  id = tx.new_id()
  db.books.insert(id, details.book())
  id
}

// `is_not_out` is the translator's word that the book hasn't come out, though its date has passed.
export mutation update(
  staff: Staff,
  edit db: State,
  now: Now,
  id: Text,
  change: Edit<BookDetails>,
  is_not_out: Bool,
) -> BookDetails {
  // An up-to-date edit is saved, unless its new date is out of range or it would break a promise.
  claim every wanted: BookDetails {
    if (old db).books.row(id) is some(was)
        and identical(change, Edit.of(BookDetails(was), wanted)) {
      succeeds
          == ((wanted.date == was.date or is_in_time(wanted.date, now))
            and (old db).could_move(id, wanted.book()))
        and (if succeeds { wanted.is_saved_as(db.books.row(id), was.is_published) })
    }
  }

  // Whatever is sent, a book that may be in print keeps its date without that word.
  claim if (old db).books.row(id) is some(was) and was.date < time.date(now) and not is_not_out {
    db.books.row(id)?.date == was.date
  }

  claim db.books.differs_only_at((old db).books, id)

  saved = find(db, id)
  details = change.over(BookDetails(saved))
  if details.date != saved.date { check_date(details.date, now) }
  book = details.book()
  if db.promise_broken_by_moving(id, book) is some(key) {
    fail calls.invalid(broken_promise(db, staff, key), field: "date")
  }

  db.books.put(id, book)
  details
}

export mutation delete(_: Staff, edit db: State, seen: Seen<ListedBook>) {
  id = seen.value.id
  seen.check_unchanged(ListedBook { id, details: BookDetails(find(db, id)) })
  if db.poems.count_by(it => it.book, id) > 0 {
    fail calls.invalid("This book still has poems. Move or delete them first.")
  }

  db.books.remove(id)
}

pub fn find(db: State, id: Str) -> Book {
  db.books.get(id) else fail calls.not_found("That book has been deleted.")
}

// Tells the translator which promise stands in the book's way.
pub fn broken_promise(db: State, staff: Staff, key: OfferKey) -> Text {
  title = db.poems.get(key.0)?.title else panic("a promise's poem exists")
  terms = access.any_offer(db, staff, key).terms
  "The book would break a promise. You've promised “{title}” to {terms.magazine} for {wording.describe(terms.slot)}."
}

// A mistyped year would otherwise put a book in the past, where it closes every first publication.
fn check_date(date: time.Date, now: Moment) {
  today = time.date(now)
  if date < today { fail calls.invalid("That date has passed.", field: "date") }
  if today.plus_months(120) is some(latest) and date > latest {
    fail calls.invalid("Choose a date within the next ten years.", field: "date")
  }
}

// ## For claims

// From today to ten years ahead, or to the end of the calendar if that's sooner.
spec fn is_in_time(date: time.Date, now: Moment) -> Bool {
  time.date(now) <= date and (if time.date(now).plus_months(120) is some(latest) { date <= latest })
}

spec fn BookDetails.is_saved_as(self, row: Book?, is_published: Bool) -> Bool {
  row == Book { title: @title, date: @date, exclusive_months: @exclusive_months, is_published }
}
