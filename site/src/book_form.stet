// The dialogs that add a book and edit one.
import editing { Draft }
import widgets/dialog { Dialog }
import ../../share/slots
import ../../src/books { BookDetails, ListedBook }
import ../../src/desk { PoemOverview }
import ./book_moves { MoveWarning }
import ./layout { DialogButtons, Field }

pub view NewBookDialog(on.close) {
  var draft = Draft<BookDetails>.blank()

  <Dialog aria-label="Add a book" on.close={on.close()}>
    <form
      edits={edit @draft}
      key={1}
      on.submit={
        _ = await Server.books.add(form)
        form.reset()
        on.close()
      }
    >
      <h2>"Add a book"</h2>
      <BookFields book={edit @draft}/>
      <DialogButtons label="Add book" on.cancel={on.close()}/>
    </form>
  </Dialog>
}

pub view EditBookDialog(book: ListedBook, contents: List<PoemOverview>, on.close) {
  var draft = Draft.of(book.details)
  var is_not_out = false

  // Another translator may mark the book after a new date has been typed here.
  task restore_date {
    run while book.stage is :published

    @draft.date.set(book.details.date)
  }

  <Dialog aria-label="Edit this book" on.close={on.close()}>
    <form
      edits={edit @draft}
      key={book.id}
      on.submit={
        await Server.books.update(book.id, form, is_not_out: @is_not_out)
        on.close()
      }
    >
      <h2>"Edit this book"</h2>
      <BookFields book={edit @draft} is_published={book.stage is :published}/>
      if book.stage is :overdue {
        // Its answer isn't kept on the device, since the book may be out by the next visit.
        <label>
          <input type="checkbox" checked={edit @is_not_out} data-never-store=""/>
          "This book hasn't come out, so it can be put off"
        </label>
      }
      if @draft.date.value() is some(date)
          and @draft.exclusive_months.value() is some(exclusive_months) {
        <MoveWarning contents={contents} book={slots.for_book(date, exclusive_months)}/>
      }
      <DialogButtons label="Save" on.cancel={on.close()}/>
    </form>
  </Dialog>
}

view BookFields(edit book: Draft<BookDetails>, is_published: Bool = false) {
  <Field label="Title" value={edit @book.title} required autofocus/>
  <Field
    label="Publication date"
    hint={if is_published { "This book has been published, so its date is final." } else { "" }}
    type="date"
    value={edit @book.date}
    disabled={is_published}
    required
  />
  <Field
    label="The book's own exclusive months"
    hint="Leave this at 0 unless your contract keeps the poems out of magazines for a while."
    type="number"
    min="0"
    value={edit @book.exclusive_months}
    required
  />
}
