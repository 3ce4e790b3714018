// An editor's offer for a poem, with what they can do about it now.
import calls
import widgets/dialog
import ../../share/months
import ../../share/negotiation { Offer }
import ../../share/schedule { Schedule }
import ../../share/wording
import ../../src/catalog { Entry }
import ../../src/offers
import ./availability { Availability }
import ./offer_form
import ./offer_parts { History, OfferTerms }
import ./standing { EditorBadge }

pub view OwnOffer(entry: Entry, offer: Offer, on.revise) {
  live schedule = entry.poem.schedule
  live stands = standing.of(offer.summary(), @schedule)

  if not offer.status.has_ended() {
    <Availability poem={entry.poem} own={offer.slot()} own_look={@stands.look()}/>
  } else {
    <Availability poem={entry.poem} own={none} own_look={:offered}/>
  }
  <article class="card offer">
    <div class="stack">
      <header class="row">
        <h2>"Your offer · " <cite>{offer.terms.magazine}</cite></h2>
        <EditorBadge standing={@stands}/>
      </header>
      <OfferTerms offer={offer}/>
      <p class="advice" role="status">{advice(offer, @schedule)}</p>
      <Buttons entry={entry} offer={offer} on.revise={on.revise()}/>
    </div>
    <History offer={offer} editor="You"/>
  </article>
}

fn advice(offer: Offer, schedule: Schedule) -> Text {
  if offer.status.is_open() and schedule.obstacle(offer.slot()) is some(obstacle) {
    return "{wording.explain(obstacle)} {wording.way_out(schedule, offer.slot())}"
  }

  match offer.status {
    :waiting =>
      "The translator hasn't answered yet. The month isn't held for you until they accept."
    :suggested(month) => "The translator suggests {months.name(month)} in place of {months.name(offer.terms.slot.month)}. If you agree, the poem is yours on these terms. The month isn't held until you do."
    :accepted => "The poem is yours on these terms."
    :declined => "The translator declined this offer."
    :withdrawn => "You withdrew this offer."
    :released => "You released the poem, and its months are free for others."
    :cancelled => "The translator cancelled this deal, and its months are free for others."
  }
}

view Buttons(entry: Entry, offer: Offer, on.revise) {
  live decision = calls.deciding_on(offer_form.version_of(entry))
  live schedule = entry.poem.schedule

  <div class="row">
    if offer.status is :suggested(month) and offer.can_go_ahead(@schedule) {
      <button class="primary" on.click={await Server.offers.agree(@decision.seen)}>
        "Agree to {months.name(month)}"
      </button>
    }
    if offer.status.is_open() {
      <button on.click={on.revise()}>"Revise offer"</button>
      <button class="ghost" on.click={await Server.offers.withdraw(@decision.seen)}>
        "Withdraw"
      </button>
    } else if offer.can_be_undone(@schedule.this_month) {
      <button on.click={if await confirm_release() { await Server.offers.release(@decision.seen) }}>
        "Release the poem"
      </button>
    } else if offer.status.has_ended() and entry.poem.is_open {
      <button on.click={on.revise()}>"Make another offer"</button>
    }
  </div>
}

fn confirm_release() -> Bool {
  await dialog.confirm(
    "Release this poem?",
    detail: "You give up your right to print it, and other magazines can have your months.",
    accept: "Release",
    is_destructive: true,
  )
}
