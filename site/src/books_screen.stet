// The translator's collections.
import calls
import icons { Icon }
import locale
import widgets/dialog
import ../../src/books { ListedBook }
import ./book_form { EditBookDialog, NewBookDialog }
import ./layout { Shell }

view BooksScreen() at "/books" in Shell {
  live all_books = await Server.books.list()
  var is_adding = false

  <title>"Books"</title>
  <header>
    <hgroup>
      <h1>"Books"</h1>
      <p>"Each poem belongs to a book. When a book's date moves, all of its poems move with it."</p>
    </hgroup>
    <button class.primary={@all_books.is_empty()} on.click={@is_adding = true}>
      <Icon name={icons.plus}/>
      "Add a book"
    </button>
  </header>
  if @all_books.is_empty() {
    <p class="empty">"Start with the collection that's coming out, and then list its poems."</p>
  }
  for book in @all_books { <BookCard book={book}/> }
  if @is_adding { <NewBookDialog on.close={@is_adding = false}/> }
}

view BookCard(book: ListedBook) {
  live details = book.details
  live decision = calls.deciding_on(book)
  var is_editing = false

  <article class="card stack book">
    <header class="row">
      <hgroup>
        <h2><cite>{@details.title}</cite></h2>
        <p>
          {locale.date(@details.date, :long)}
          if @details.exclusive_months > 0 {
            " · exclusive for {@details.exclusive_months.with_noun("month", "months")}"
          }
        </p>
      </hgroup>
      <div class="row end">
        <button class="ghost" aria-label="Edit {@details.title}" on.click={@is_editing = true}>
          "Edit"
        </button>
        <button
          class="ghost"
          aria-label="Delete {@details.title}"
          on.click={
            if await dialog.confirm(
              "Delete “{@details.title}”?",
              accept: "Delete",
              is_destructive: true,
            ) {
              await Server.books.delete(@decision.seen)
            }
          }
        >
          "Delete"
        </button>
      </div>
    </header>
    if @is_editing {
      <EditBookDialog book={book} on.close={@is_editing = false}/>
    }
  </article>
}
