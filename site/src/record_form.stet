// The dialogs in which the translator records an outside printing, and corrects a record.
import calls { Seen }
import editing { Draft }
import widgets/dialog { Dialog }
import ../../share/months
import ../../share/outside { Record, RecordInput }
import ../../share/schedule { Schedule }
import ../../share/slots { Slot }
import ../../share/wording
import ../../src/desk { DeskPoem, OfferVersion }
import ../../src/records { RecordVersion }
import ./layout { DialogButtons, Field }
import ./rivals { RivalList }
import ./terms { CurrencyField }

pub view NewRecordDialog(desk_poem: DeskPoem, on.close) {
  var draft = Draft<RecordInput>.blank()
  live schedule = desk_poem.poem.schedule
  live slot = typed_slot(@draft)
  live shown = calls.deciding_on(rival_versions(desk_poem, @schedule, @slot))

  <Dialog aria-label="Record an outside printing" class="wide-dialog" on.close={on.close()}>
    <form
      edits={edit @draft}
      key={desk_poem.poem.id}
      on.submit={
        _ = await Server.records.add(desk_poem.poem.id, @shown.seen, form)
        form.reset()
        on.close()
      }
    >
      <hgroup>
        <h2>"Record an outside printing"</h2>
        <p>"Editors see only the months that it holds, and nobody is mailed."</p>
      </hgroup>
      <RecordFields record={edit @draft}/>
      if @slot is some(slot) {
        <Outlook desk_poem={desk_poem} schedule={@schedule} slot={slot}/>
      }
      <DialogButtons label="Save record" on.cancel={on.close()}/>
    </form>
  </Dialog>
}

pub view EditRecordDialog(desk_poem: DeskPoem, record: Record, version: RecordVersion, on.close) {
  var draft = Draft.of(RecordInput(record.details))
  var is_mistaken = false
  live schedule = desk_poem.poem.schedule.without_promise(record.details.slot)
  live new_slot = if typed_slot(@draft) == record.details.slot { none } else { typed_slot(@draft) }
  live shown = calls.deciding_on(rival_versions(desk_poem, @schedule, @new_slot))

  <Dialog aria-label="Correct this record" class="wide-dialog" on.close={on.close()}>
    <form
      edits={edit @draft}
      key={version.id}
      on.submit={
        // allow(unchecked-edit): the form's own Edit stops for a change that a refresh has brought.
        await Server.records.update(Seen.of(version), @shown.seen, form, is_mistaken: @is_mistaken)
        on.close()
      }
    >
      <h2>"Correct this record"</h2>
      <RecordFields record={edit @draft}/>
      if @new_slot is some(slot) {
        <Outlook desk_poem={desk_poem} schedule={@schedule} slot={slot}/>
        if record.has_begun(@schedule.this_month) {
          // Its answer isn't kept on the device, since it has to be given for each change.
          <label>
            <input type="checkbox" checked={edit @is_mistaken} data-never-store=""/>
            "This record was mistaken, so its months can change though they've begun"
          </label>
        }
      }
      <DialogButtons label="Save record" on.cancel={on.close()}/>
    </form>
  </Dialog>
}

fn typed_slot(draft: Draft<RecordInput>) -> Slot? {
  Slot {
    month: months.in_year(try draft.year.value(), try draft.month_of_year.value()),
    exclusive_months: try draft.exclusive_months.value(),
    is_first: try draft.is_first.value(),
  }
}

// The server checks that these are what the translator was shown.
fn rival_versions(desk_poem: DeskPoem, schedule: Schedule, slot: Slot?) -> List<OfferVersion> {
  rows = rivals.of_record(desk_poem, schedule, slot else return [])
  rows.map(row => row.acceptance.offer).sorted_by(it => it.editor_id[..])
}

// Says what stands in a record's way, or else what it would rule out.
view Outlook(desk_poem: DeskPoem, schedule: Schedule, slot: Slot) {
  match schedule.obstacle_to_record(slot) {
    some(:book(clash)) => <p class="alert danger" role="status">
      {wording.explain_book(clash, desk_poem.poem.book_title, schedule.book.month)}
    </p>
    some(obstacle) => <p class="alert danger" role="status">
      {rivals.explain_by_name(desk_poem, obstacle)}
    </p>
    none => <RivalList
      deal="Saving"
      kind="open"
      schedule={schedule}
      slot={slot}
      rivals={rivals.of_record(desk_poem, schedule, slot)}
    />
  }
}

view RecordFields(edit record: Draft<RecordInput>) {
  <Field label="Magazine" value={edit @record.magazine} required autofocus/>
  <div class="pair">
    <div class="field">
      <label>
        "Month"
        <select value={edit @record.month_of_year} required>
          <option value="">"Choose"</option>
          for number in 1..=12 {
            <option value={number}>{months.name_in_year(number)}</option>
          }
        </select>
      </label>
    </div>
    <Field label="Year" inputmode="numeric" value={edit @record.year} required/>
    <Field
      label="Exclusive months"
      hint="Its own month is the first."
      type="number"
      min="0"
      max={slots.most_exclusive_months}
      value={edit @record.exclusive_months}
      required
    />
  </div>
  <label>
    <input type="checkbox" checked={edit @record.is_first}/>
    "It was promised first publication"
  </label>
  <div class="pair">
    <Field label="Fee" inputmode="decimal" placeholder="Optional" value={edit @record.amount}/>
    <CurrencyField chosen={edit @record.currency}/>
  </div>
  <label>
    "Note" <textarea rows="2" placeholder="Optional" value={edit @record.note}></textarea>
  </label>
}
