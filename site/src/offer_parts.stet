// An offer's terms and its history, which both sides see alike.
import widgets/relative_time { RelativeTime }
import ../../share/months
import ../../share/negotiation { Move, Offer }
import ../../share/wording
import ./money
import ./terms { TermsList }

pub view OfferTerms(offer: Offer) {
  <TermsList
    fee={offer.terms.fee}
    slot={offer.slot()}
    month_label={if offer.status is :suggested(_) { "Suggested month" } else { "Publication" }}
    first_label="Must be first"
  />
}

// `editor` is what to call that side. Translators can share a desk, and a move doesn't record which
// of them made it, so none is called "You". The newest is first.
pub view History(offer: Offer, editor: Str) {
  <ol class="history" aria-label="History">
    for i, step in reverse offer.history key i {
      who = if step.move.is_translators() { "The translator" } else { editor }
      <li>
        <p>"{who} {what_was_done(step.move)}."</p>
        if not step.message.is_blank() { <blockquote>{step.message}</blockquote> }
        <small class="muted"><RelativeTime at={step.at} is_past={true}/></small>
      </li>
    }
  </ol>
}

fn what_was_done(move: Move) -> Text {
  match move {
    :propose(terms) => "offered {money.text(terms.fee)} for {wording.describe(terms.slot)}"
    :accept => "accepted the offer"
    :suggest(month) => "suggested {months.name(month)}"
    :take_back => "took back the suggestion"
    :decline => "declined the offer"
    :agree => "agreed to the suggested month"
    :withdraw => "withdrew the offer"
    :release => "released the poem"
    :cancel => "cancelled the deal"
  }
}
