// The form in which an editor makes or revises an offer, under a timeline that follows what they
// type.
import calls
import editing { Draft }
import ../../share/months
import ../../share/negotiation { Terms }
import ../../share/slots { Slot }
import ../../share/wording
import ../../src/catalog { Entry }
import ../../src/offers { OwnVersion, Proposal }
import ./availability { Availability }
import ./layout { Field }
import ./month_picker { MonthPicker }
import ./terms { CurrencyField }

pub fn version_of(entry: Entry) -> OwnVersion {
  OwnVersion { poem_id: entry.poem.id, revision: entry.own_offer?.revision() else 0 }
}

// `usual` is the editor's latest offer for any poem, which saves them typing their magazine again.
pub view OfferForm(entry: Entry, usual: Terms?, on.close) {
  var draft =
    Draft<Proposal>.blank().preset((edit new) => fill(edit new, entry.own_offer?.terms, usual))
  live decision = calls.deciding_on(version_of(entry))
  live schedule = entry.poem.schedule
  live month = @draft.month.value()
  live rights = Slot {
    month: @month else @schedule.this_month,
    exclusive_months: @draft.exclusive_months.value() else 0,
    is_first: @draft.is_first.value() else false,
  }

  live wanted = @month.map(_ => @rights)
  live is_revision = entry.own_offer?.status.is_open() == true

  <Availability
    poem={entry.poem}
    own={@wanted}
    own_look={if @schedule.allows(@rights) { :offered } else { :ruled_out }}
  />
  <form
    class="card offer-form"
    edits={edit @draft}
    key={entry.poem.id}
    on.submit={
      await Server.offers.propose(@decision.seen, form)
      form.reset()
      on.close()
    }
  >
    <h2>
      if @is_revision { "Revise your offer" } else { "Make an offer" }
    </h2>
    <div class="stack"><TermsFields draft={edit @draft}/></div>
    <div class="stack">
      <MonthPicker
        legend="Publication month"
        schedule={@schedule}
        slot={@rights}
        chosen={edit @draft.month}
      />
      if @wanted is some(slot) {
        if @schedule.obstacle(slot) is some(obstacle) {
          <p class="alert danger" role="status">
            "{months.name(slot.month)} won't work. {wording.explain(obstacle)}"
          </p>
        } else {
          <p class="alert success" role="status">"You're asking for {wording.describe(slot)}."</p>
        }
      }
    </div>
    <footer>
      <small class="muted">
        "Only the translator sees your magazine, your fee and your message."
      </small>
      if entry.own_offer is not none {
        <button type="button" on.click={on.close()}>"Cancel"</button>
      }
      <button class="primary">"Send offer"</button>
    </footer>
  </form>
}

fn fill(edit draft: Draft<Proposal>, earlier: Terms?, usual: Terms?) {
  if usual is some(terms) {
    draft.magazine.set(terms.magazine)
    draft.currency.set(terms.fee.currency)
  }

  Terms { magazine, fee, slot } = earlier else return
  draft.set(Proposal {
    magazine,
    amount: fee.amount,
    currency: fee.currency,
    is_first: slot.is_first,
    exclusive_months: slot.exclusive_months,
    month: slot.month,
  })
}

view TermsFields(edit draft: Draft<Proposal>) {
  <Field label="Magazine" value={edit @draft.magazine} required autocomplete="organization"/>
  <div class="pair">
    <Field label="Fee" inputmode="decimal" value={edit @draft.amount} required/>
    <CurrencyField chosen={edit @draft.currency}/>
  </div>
  <Field
    label="Exclusive months"
    hint="Nobody else prints it in these, and nor does the book. Your publication month counts as the first."
    type="number"
    min="0"
    max={slots.most_exclusive_months}
    value={edit @draft.exclusive_months}
    required
  />
  <label>
    <input type="checkbox" checked={edit @draft.is_first}/>
    "We must be the first to print it"
  </label>
  <label>
    "Message to the translator"
    <textarea rows="2" placeholder="Optional" value={edit @draft.message}></textarea>
  </label>
}
