// The dialogs that add a poem and edit one.
import editing { Draft }
import widgets/dialog { Dialog }
import ../../share/error_codes
import ../../src/books { ListedBook }
import ../../src/poems { ListedPoem, PoemDetails }
import ./layout { DialogButtons, Field }

pub view NewPoemDialog(book: ListedBook, on.close) {
  var draft = Draft<PoemDetails>.blank().preset((edit poem) => poem.book_id.set(book.id))

  <Dialog aria-label="Add a poem" on.close={on.close()}>
    <form
      edits={edit @draft}
      key={book.id}
      on.submit={
        _ = await Server.poems.add(form)
        form.reset()
        on.close()
      }
    >
      <h2>"Add a poem to " <cite>{book.details.title}</cite></h2>
      <PoemFields poem={edit @draft}/>
      <DialogButtons label="Add poem" on.cancel={on.close()}/>
    </form>
  </Dialog>
}

pub view EditPoemDialog(poem: ListedPoem, all_books: List<ListedBook>, on.close) {
  var draft = Draft.of(poem.details)

  <Dialog aria-label="Edit this poem" on.close={on.close()}>
    <form
      edits={edit @draft}
      key={poem.id}
      on.submit={
        book_id = @draft.book_id.value()
        await Server.poems.update(poem.id, form, confirmed_book_id: none) catch refusal {
          // The server says when to ask, since a book can come out while this form is open.
          if refusal.code != error_codes.needs_confirming { fail refusal }
          if not await confirm_moving(refusal.message) { return }
          await Server.poems.update(poem.id, form, confirmed_book_id: book_id)
        }
        on.close()
      }
    >
      <h2>"Edit this poem"</h2>
      <PoemFields poem={edit @draft}/>
      <label>
        "Book"
        <select value={edit @draft.book_id}>
          for book in all_books { <option value={book.id}>{book.details.title}</option> }
        </select>
      </label>
      <label>
        <input type="checkbox" role="switch" checked={edit @draft.is_open}/>
        "Open to new offers"
      </label>
      <DialogButtons label="Save" on.cancel={on.close()}/>
    </form>
  </Dialog>
}

fn confirm_moving(question: Str) -> Bool {
  await dialog.confirm(
    question,
    detail: "That book is published or its date has passed, and a poem can't be moved out of a printed book.",
    accept: "Move it",
    decline: "Don't move it",
    is_destructive: true,
  )
}

view PoemFields(edit poem: Draft<PoemDetails>) {
  <Field label="Title" value={edit @poem.title} required autofocus/>
  <div class="pair">
    <Field label="Korean title" lang="ko" value={edit @poem.original_title}/>
    <Field label="Poet" value={edit @poem.poet} required/>
  </div>
  <label>
    "A few words for editors"
    <textarea
      rows="2"
      placeholder="Its length, its form, what it's about"
      value={edit @poem.blurb}
    ></textarea>
  </label>
}
