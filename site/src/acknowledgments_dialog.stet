// A book's acknowledgments, as plain text for the translator to copy.
import widgets/dialog { Dialog }
import ../../src/acknowledgments
import ../../src/books { ListedBook }

pub view AcknowledgmentsDialog(book: ListedBook, on.close) {
  live lines = Server.acknowledgments.for_book(book.id)
  live text = @lines.map(it => it.join("\n"))
  var notice = ""

  <Dialog aria-label="Acknowledgments" class="wide-dialog" on.close={on.close()}>
    <div class="stack">
      <hgroup>
        <h2>"Acknowledgments for " <cite>{book.details.title}</cite></h2>
        <p>"These cover each deal and outside printing of its poems, up to the book's month."</p>
      </hgroup>
      match @text {
        none => <p class="muted">"Compiling them…"</p>
        some("") => <p class="empty">"There's nothing to list."</p>
        some(text) => <textarea aria-label="Text to copy" rows="6" readonly value={text}></textarea>
      }
      <div class="row">
        <span class="muted" role="status">{@notice}</span>
        <button class="end" on.click={on.close()}>"Close"</button>
        if @text is some(text) and not text.is_empty() {
          <button
            class="primary"
            on.click={
              @notice = if await Clipboard.write(text) {
                "Copied."
              } else {
                "This browser wouldn't copy it."
              }
            }
          >
            "Copy"
          </button>
        }
      </div>
    </div>
  </Dialog>
}
