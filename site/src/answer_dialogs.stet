// The dialogs in which the translator answers an offer with a message.
import calls { Seen }
import editing { Draft }
import widgets/dialog { Dialog }
import ../../share/wording
import ../../src/answers { Suggestion }
import ../../src/desk { DeskOffer, DeskPoem, OfferVersion }
import ./layout { DialogButtons }
import ./money
import ./month_picker { MonthPicker }
import ./rivals { RivalList }

pub view SuggestDialog(desk_poem: DeskPoem, chosen: DeskOffer, seen: Seen<OfferVersion>, on.close) {
  var draft = Draft<Suggestion>.blank()
    .preset((edit new) => new.month.set(rivals.best_other_month(desk_poem, chosen)))
  live terms = chosen.offer.terms
  live schedule = desk_poem.poem.schedule
  live costly = @schedule.months_for(@terms.slot)
    .filter(month => not rivals.in_month(desk_poem, chosen, month).is_empty())

  <Dialog aria-label="Suggest a month" class="wide-dialog" on.close={on.close()}>
    <form
      edits={edit @draft}
      key={chosen.editor_id}
      on.submit={
        await Server.answers.suggest(seen, form)
        form.reset()
        on.close()
      }
    >
      <hgroup>
        <h2>"Suggest a month to " <cite>{@terms.magazine}</cite></h2>
        <p>"They offered {money.text(@terms.fee)} for {wording.describe(@terms.slot)}."</p>
      </hgroup>
      <MonthPicker
        legend="Months that work"
        schedule={@schedule}
        slot={@terms.slot}
        chosen={edit @draft.month}
        costly={@costly}
        current={@terms.slot.month}
      />
      if @draft.month.value() is some(month) and @schedule.allows(@terms.slot.moved_to(month)) {
        <RivalList
          deal="Their agreeing"
          schedule={@schedule}
          slot={@terms.slot.moved_to(month)}
          rivals={rivals.in_month(desk_poem, chosen, month)}
        />
      }
      <MessageField value={edit @draft.message}/>
      <p class="muted">"If they agree while the month is still free, the deal is made at once."</p>
      <DialogButtons label="Send suggestion" on.cancel={on.close()}/>
    </form>
  </Dialog>
}

pub view DeclineDialog(magazine: Str, seen: Seen<OfferVersion>, on.close) {
  <Dialog aria-label="Decline this offer" on.close={on.close()}>
    <form
      on.submit={
        await Server.answers.decline(seen, form)
        on.close()
      }
    >
      <h2>"Decline the offer from " <cite>{magazine}</cite></h2>
      <MessageField name="message"/>
      <DialogButtons label="Decline offer" on.cancel={on.close()}/>
    </form>
  </Dialog>
}

pub view CancelDialog(magazine: Str, seen: Seen<OfferVersion>, on.close) {
  <Dialog aria-label="Cancel a deal" on.close={on.close()}>
    <form
      on.submit={
        await Server.answers.cancel(seen, form)
        form.reset()
        on.close()
      }
    >
      <h2>"Cancel the deal with " <cite>{magazine}</cite></h2>
      <label>"Reason" <textarea name="reason" rows="2"></textarea></label>
      <p class="muted">
        "This frees its months, and can't be undone. The editor is mailed without the reason, but can read it here if their account is enabled again."
      </p>
      <DialogButtons label="Cancel the deal" way_back="Keep the deal" on.cancel={on.close()}/>
    </form>
  </Dialog>
}

view MessageField(...textarea) {
  <label>
    "Message to the editor"
    <textarea rows="2" placeholder="Optional" ...></textarea>
  </label>
}
