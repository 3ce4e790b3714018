// The translator's collections, and the poems in each.
import calls
import icons { Icon }
import locale
import widgets/dialog
import ../../src/books { ListedBook }
import ../../src/desk { PoemOverview }
import ../../src/poems { ListedPoem }
import ./acknowledgments_dialog { AcknowledgmentsDialog }
import ./book_form { EditBookDialog, NewBookDialog }
import ./book_moves { RoomToMove }
import ./book_stage { OutQuestion, PublishButton }
import ./calendar
import ./disabled_editors { DeskShell }
import ./layout { Byline }
import ./poem_form { EditPoemDialog, NewPoemDialog }

view BooksScreen() at "/books" in DeskShell {
  live all_books = await Server.books.list()
  live all_poems = await Server.poems.list()
  live overview = await Server.desk.overview()
  var is_adding = false

  <title>"Books and poems"</title>
  <header>
    <hgroup>
      <h1>"Books and poems"</h1>
      <p>"Each poem belongs to a book. When a book's date moves, all of its poems move with it."</p>
    </hgroup>
    <button class.primary={@all_books.is_empty()} on.click={@is_adding = true}>
      <Icon name={icons.plus}/>
      "Add a book"
    </button>
  </header>
  if @all_books.is_empty() {
    <p class="empty">"Start with the collection that's coming out, and then list its poems."</p>
  }
  for book in @all_books {
    contents = @all_poems.filter(poem => poem.details.book_id == book.id)
    <article class="card stack book">
      <BookHeader
        book={book}
        contents={@overview.filter(it => contents.any(poem => poem.id == it.poem.id))}
      />
      if contents.is_empty() {
        <p class="empty">"Editors will see the poems that you add here."</p>
      }
      <ul class="list">
        for poem in contents {
          listed: read PoemOverview? = @overview.first_where(it => it.poem.id == poem.id)
          <PoemRow poem={poem} listed={listed} all_books={@all_books}/>
        }
      </ul>
    </article>
  }
  if @is_adding { <NewBookDialog on.close={@is_adding = false}/> }
}

view BookHeader(book: ListedBook, contents: List<PoemOverview>) {
  live title = book.details.title
  live exclusive_months = book.details.exclusive_months
  live decision = calls.deciding_on(book)
  var is_editing = false
  var is_adding_poem = false
  var is_acknowledging = false

  <header class="row">
    <hgroup>
      <h2><cite>{@title}</cite></h2>
      <p>
        {locale.date(book.details.date, :long)}
        if @exclusive_months > 0 {
          " · exclusive for {@exclusive_months.with_noun("month", "months")}"
        }
      </p>
      <RoomToMove contents={contents}/>
    </hgroup>
    <div class="row end">
      if book.stage is :published { <span class="badge success">"Published"</span> }
      if book.stage is :due { <PublishButton book={book}/> }
      if contents.is_empty() {
        <button
          class="ghost"
          aria-label="Delete {@title}"
          on.click={if await confirm_deleting(@title) { await Server.books.delete(@decision.seen) }}
        >
          "Delete"
        </button>
      }
      <button
        class="ghost"
        aria-label="Acknowledgments for {@title}"
        on.click={@is_acknowledging = true}
      >
        "Acknowledgments"
      </button>
      <button class="ghost" aria-label="Edit {@title}" on.click={@is_editing = true}>
        "Edit or move"
      </button>
      <button aria-label="Add a poem to {@title}" on.click={@is_adding_poem = true}>
        <Icon name={icons.plus}/>
        "Add a poem"
      </button>
    </div>
  </header>
  if book.stage is :overdue {
    <OutQuestion book={book}>
      <button aria-label="Put it off: {@title}" on.click={@is_editing = true}>"Put it off"</button>
    </OutQuestion>
  }
  if @is_editing {
    <EditBookDialog book={book} contents={contents} on.close={@is_editing = false}/>
  }
  if @is_acknowledging {
    <AcknowledgmentsDialog book={book} on.close={@is_acknowledging = false}/>
  }
  if @is_adding_poem {
    <NewPoemDialog book={book} on.close={@is_adding_poem = false}/>
  }
}

view PoemRow(poem: ListedPoem, listed: read PoemOverview?, all_books: List<ListedBook>) {
  live title = poem.details.title
  live decision = calls.deciding_on(poem)
  var is_editing = false

  <li>
    <div>
      <a class="poem-title" href="/desk/{poem.id}">{@title}</a>
      <small><Byline poet={poem.details.poet} original_title={poem.details.original_title}/></small>
    </div>
    if not poem.details.is_open { <span class="badge">"Closed to new offers"</span> }
    if listed is some(it) and (it.has_had_record or not it.offers.is_empty()) {
      <span class="muted placed wide-only">{calendar.summary(it)}</span>
    } else {
      <button
        class="ghost small"
        aria-label="Delete {@title}"
        on.click={if await confirm_deleting(@title) { await Server.poems.delete(@decision.seen) }}
      >
        "Delete"
      </button>
    }
    <button class="ghost small" aria-label="Edit {@title}" on.click={@is_editing = true}>
      "Edit"
    </button>
    if @is_editing {
      <EditPoemDialog poem={poem} all_books={all_books} on.close={@is_editing = false}/>
    }
  </li>
}

fn confirm_deleting(title: Str) -> Bool {
  await dialog.confirm("Delete “{title}”?", accept: "Delete", is_destructive: true)
}
