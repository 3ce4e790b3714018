// The button that declines all of a poem's ruled-out offers, and the dialog that lists them first.
import calls
import widgets/dialog { Dialog }
import ../../src/answers
import ../../src/desk { DeskPoem }
import ./disabled_editors
import ./layout { DialogButtons }
import ./rivals

pub view DeclineRuledOut(desk_poem: DeskPoem) {
  live count = desk_poem.ruled_out.declines.size
  var is_confirming = false

  if @count > 0 {
    <div class="row">
      <button on.click={@is_confirming = true}>
        "Decline {@count.with_noun("ruled-out offer", "ruled-out offers")}"
      </button>
    </div>
  }
  if @is_confirming {
    <RuledOutDialog desk_poem={desk_poem} on.close={@is_confirming = false}/>
  }
}

view RuledOutDialog(desk_poem: DeskPoem, on.close) {
  // The messages are first shown here, so a change from before this opened needn't stop a press.
  live decision = calls.deciding_on(desk_poem.ruled_out)
  live messages = Map.of(desk_poem.ruled_out.declines, it => (it.editor_id, it.message))

  <Dialog aria-label="Decline the ruled-out offers" class="wide-dialog" on.close={on.close()}>
    <form
      on.submit={
        await Server.answers.decline_ruled_out(@decision.seen)
        on.close()
      }
    >
      <hgroup>
        <h2>"Decline the ruled-out offers?"</h2>
        <p>"Each editor gets the message that's under their offer."</p>
      </hgroup>
      if @messages.is_empty() { <p class="empty">"No offer is ruled out now."</p> }
      <ul class="list declines">
        for row in desk_poem.offers {
          message = @messages.get(row.editor_id) else continue
          <li>
            <div>
              <p>
                <strong>{rivals.name_and_fee(row)}</strong>
                " · {row.editor_name}{disabled_editors.note(row.editor_id)}"
              </p>
              <blockquote>{message}</blockquote>
            </div>
          </li>
        }
      </ul>

      // This label has no count, since a change doesn't stop a button that it has relabeled.
      <DialogButtons label="Decline them all" on.cancel={on.close()}/>
    </form>
  </Dialog>
}
