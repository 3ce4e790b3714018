// Whether a book has come out, which only the translator can say.
import calls
import locale
import widgets/dialog
import ../../src/books { ListedBook }

// Asks about a book whose date has passed. `children` is the way to answer that it's late.
pub view OutQuestion(book: ListedBook, children: view()) {
  <div class="alert warning out-question">
    <p>
      <cite>{book.details.title}</cite>
      " was due on {locale.date(book.details.date, :long)}. "
      <strong>"Has it come out?"</strong>
    </p>
    <div class="row"><PublishButton book={book}/> children()</div>
  </div>
}

pub view PublishButton(book: ListedBook) {
  live decision = calls.deciding_on(book)

  <button
    aria-label="Mark as published: {book.details.title}"
    on.click={
      if await confirm_publishing(book) { await Server.books.mark_published(@decision.seen) }
    }
  >
    "Mark as published"
  </button>
}

fn confirm_publishing(book: ListedBook) -> Bool {
  await dialog.confirm(
    "Mark “{book.details.title}” as published?",
    detail: "This is final. Its date stays {locale.date(book.details.date, :long)}, and no poem can be moved out of it.",
    accept: "It's published",
  )
}
