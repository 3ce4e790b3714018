// The dialogs that add a book and edit one.
import editing { Draft }
import widgets/dialog { Dialog }
import ../../share/slots
import ../../src/books { BookDetails, ListedBook }
import ../../src/desk { PoemOverview }
import ./book_moves { MoveWarning }
import ./layout { DialogButtons, Field }

pub view NewBookDialog(on.close) {
  var draft = Draft<BookDetails>.blank()

  <Dialog aria-label="Add a book" on.close={on.close()}>
    <form
      edits={edit @draft}
      key={1}
      on.submit={
        _ = await Server.books.add(form)
        form.reset()
        on.close()
      }
    >
      <h2>"Add a book"</h2>
      <BookFields book={edit @draft}/>
      <DialogButtons label="Add book" on.cancel={on.close()}/>
    </form>
  </Dialog>
}

pub view EditBookDialog(book: ListedBook, contents: List<PoemOverview>, on.close) {
  var draft = Draft.of(book.details)

  <Dialog aria-label="Edit this book" on.close={on.close()}>
    <form
      edits={edit @draft}
      key={book.id}
      on.submit={
        await Server.books.update(book.id, form)
        on.close()
      }
    >
      <h2>"Edit this book"</h2>
      <BookFields book={edit @draft}/>
      if @draft.date.value() is some(date)
          and @draft.exclusive_months.value() is some(exclusive_months) {
        <MoveWarning contents={contents} book={slots.for_book(date, exclusive_months)}/>
      }
      <DialogButtons label="Save" on.cancel={on.close()}/>
    </form>
  </Dialog>
}

view BookFields(edit book: Draft<BookDetails>) {
  <Field label="Title" value={edit @book.title} required autofocus/>
  <Field label="Publication date" type="date" value={edit @book.date} required/>
  <Field
    label="The book's own exclusive months"
    hint="Leave this at 0 unless your contract keeps the poems out of magazines for a while."
    type="number"
    min="0"
    value={edit @book.exclusive_months}
    required
  />
}
