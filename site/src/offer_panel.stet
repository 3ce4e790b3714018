// One offer on the translator's desk, with their answers to it.
import calls
import locale
import widgets/dialog
import ../../share/months { Month }
import ../../share/schedule { Schedule }
import ../../share/wording
import ../../src/answers
import ../../src/desk { DeskOffer, DeskPoem }
import ./answer_dialogs { CancelDialog, DeclineDialog, SuggestDialog }
import ./disabled_editors { DisabledBadge }
import ./money
import ./offer_parts { History, OfferTerms }
import ./rivals { RivalList }
import ./standing { TranslatorBadge }

// Anyone can type a magazine's name, but `email` is an address that they've shown is theirs.
pub view OfferPanel(desk_poem: DeskPoem, chosen: DeskOffer, email: Str) {
  live offer = chosen.offer

  <article class="card offer">
    <div class="stack">
      <hgroup>
        <div class="row">
          <h2><cite>{@offer.terms.magazine}</cite></h2>
          <TranslatorBadge standing={standing.of(@offer.summary(), desk_poem.poem.schedule)}/>
          if disabled_editors.has(chosen.editor_id) { <DisabledBadge/> }
        </div>
        <p>"{chosen.editor_name} · " <a href="mailto:{email}">{email}</a></p>
      </hgroup>
      <OfferTerms offer={@offer}/>
      if @offer.status.is_open() {
        <Outlook desk_poem={desk_poem} chosen={chosen}/>
        <Answers desk_poem={desk_poem} chosen={chosen}/>
      } else if disabled_editors.has(chosen.editor_id)
          and @offer.can_be_undone(desk_poem.poem.schedule.this_month) {
        <CancelButton chosen={chosen}/>
      }
    </div>
    <History offer={@offer} editor={chosen.editor_name}/>
  </article>
}

// Says what stands in an open offer's way, or else what it would rule out.
view Outlook(desk_poem: DeskPoem, chosen: DeskOffer) {
  (schedule, slot) = (desk_poem.poem.schedule, chosen.offer.slot())

  if schedule.obstacle(slot) is some(obstacle) {
    <p class="alert advice">
      "{rivals.explain_by_name(desk_poem, obstacle)} {wording.way_out(schedule, slot)}"
    </p>
  } else {
    <RivalList
      deal={if chosen.offer.status is :waiting { "Accepting" } else { "Their agreeing" }}
      schedule={schedule}
      slot={slot}
      rivals={rivals.of_offer(desk_poem, chosen)}
    />
  }
}

view Answers(desk_poem: DeskPoem, chosen: DeskOffer) {
  live offer = chosen.offer
  live schedule = desk_poem.poem.schedule
  live accepting = calls.deciding_on(chosen.acceptance)
  live answering = calls.deciding_on(chosen.acceptance.offer)
  live is_disabled = disabled_editors.has(chosen.editor_id)
  live may_deal = not chosen.is_own and not @is_disabled
  var is_suggesting = false
  var is_declining = false

  if chosen.is_own { <p class="muted">{wording.own_offer}</p> }
  if @is_disabled { <p class="muted">{wording.disabled_editor}</p> }
  <div class="row">
    if @may_deal and @offer.status is :waiting and @offer.can_go_ahead(@schedule) {
      <button
        class="primary"
        on.click={
          if await confirm_accepting(desk_poem, chosen) {
            await Server.answers.accept(@accepting.seen)
          }
        }
      >
        "Accept offer"
      </button>
    }
    if @may_deal and rivals.best_other_month(desk_poem, chosen) is not none {
      <button class.primary={not @offer.can_go_ahead(@schedule)} on.click={@is_suggesting = true}>
        "Suggest a month"
      </button>
    }
    if @offer.status is :suggested(_) {
      <button on.click={await Server.answers.take_back(@answering.seen)}>
        "Take back suggestion"
      </button>
    }
    <button class="ghost" on.click={@is_declining = true}>"Decline"</button>
  </div>
  if @is_suggesting {
    <SuggestDialog
      desk_poem={desk_poem}
      chosen={chosen}
      seen={@answering.seen}
      on.close={@is_suggesting = false}
    />
  }
  if @is_declining {
    <DeclineDialog
      magazine={@offer.terms.magazine}
      seen={@answering.seen}
      on.close={@is_declining = false}
    />
  }
}

view CancelButton(chosen: DeskOffer) {
  live decision = calls.deciding_on(chosen.acceptance.offer)
  var is_cancelling = false

  <div class="row"><button on.click={@is_cancelling = true}>"Cancel this deal"</button></div>
  if @is_cancelling {
    <CancelDialog
      magazine={chosen.offer.terms.magazine}
      seen={@decision.seen}
      on.close={@is_cancelling = false}
    />
  }
}

fn confirm_accepting(desk_poem: DeskPoem, chosen: DeskOffer) -> Bool {
  terms = chosen.offer.terms
  named = rivals.of_offer(desk_poem, chosen).map(rival => rivals.name_and_fee(rival))
  cost = if named.is_empty() { "" } else { " It rules out {locale.list(named)}." }
  await dialog.confirm(
    "Promise “{desk_poem.poem.title}” to {terms.magazine}?",
    detail: "They pay {money.text(terms.fee)} for {wording.describe(terms.slot)}.{cost} {way_back(terms.slot.month, desk_poem.poem.schedule)}",
    accept: "Accept",
  )
}

// Says whether a deal for this month could be undone.
fn way_back(month: Month, schedule: Schedule) -> Text {
  // The schedule is only sent again after a change, so its month may have ended since.
  this_month = max(schedule.this_month, months.at(Clock.now()))
  if month <= this_month {
    return "{months.name(month)} has begun, so accepting is final."
  }

  "Only they can undo this, unless their account is disabled. It can be undone only until {months.name(month)} begins."
}
