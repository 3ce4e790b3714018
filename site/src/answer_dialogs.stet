// The dialogs in which the translator answers an offer with a message.
import calls { Seen }
import widgets/dialog { Dialog }
import ../../src/answers
import ../../src/desk { OfferVersion }
import ./layout { DialogButtons }

pub view DeclineDialog(magazine: Str, seen: Seen<OfferVersion>, on.close) {
  <Dialog aria-label="Decline this offer" on.close={on.close()}>
    <form
      on.submit={
        await Server.answers.decline(seen, form)
        on.close()
      }
    >
      <h2>"Decline the offer from " <cite>{magazine}</cite></h2>
      <MessageField name="message"/>
      <DialogButtons label="Decline offer" on.cancel={on.close()}/>
    </form>
  </Dialog>
}

view MessageField(...textarea) {
  <label>
    "Message to the editor"
    <textarea rows="2" placeholder="Optional" ...></textarea>
  </label>
}
