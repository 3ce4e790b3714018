// The collections that the poems will appear in.
import locale
import ../../src/books
import ./layout { Shell }

view BooksScreen() at "/books" in Shell {
  live all_books = await Server.books.list()

  <h1>"Books"</h1>
  if @all_books.is_empty() { <p class="empty">"There are no books yet."</p> }
  <ul class="list">
    for book in @all_books { <li>"{book.title}, {locale.date(book.date)}"</li> }
  </ul>
}
