// The collections that the poems will appear in.
import time
import server/backend { Staff }
import ./state { State }

pub data ListedBook { key id: Text, title: Text, date: time.Date }

// Gives the book that comes out soonest first.
export query list(_: Staff, db: State) -> List<ListedBook> {
  db.books.all()
    .to_list()
    .map(((id, book)) => ListedBook { id, title: book.title, date: book.date })
    .sorted_by(book => book.date)
}
