// What the translator reads: every offer, and what accepting it would rule out.
import server/backend { Now, Staff }
import ../share/negotiation { Offer }
import ../share/schedule { Schedule }
import ./access
import ./account
import ./catalog { PoemCard }
import ./poems
import ./state { Poem, State }

pub data OfferVersion { poem_id: Text, editor_id: Text, revision: Int }

// All that a decision to accept depends on. If a better offer arrives that it would rule out, this
// changes, and the translator has to look again.
pub data Acceptance { offer: OfferVersion, rules_out: List<OfferVersion> }

pub data DeskOffer {
  key editor_id: Text,
  editor_name: Text,
  is_own: Bool,  // if the reader made it before they became a translator
  offer: Offer,
  acceptance: Acceptance,
}

pub data DeskPoem { poem: PoemCard, offers: List<DeskOffer> }

export query overview(staff: Staff, db: State, now: Now) -> List<DeskPoem> {
  db.poems_by_title().map(((id, saved)) => DeskPoem(db, staff, id, saved, now))
}

export query poem(staff: Staff, db: State, now: Now, id: Text) -> DeskPoem {
  DeskPoem(db, staff, id, poems.find(db, id), now)
}

fn DeskPoem.new(db: State, staff: Staff, id: Str, saved: Poem, now: Moment) -> DeskPoem {
  card = PoemCard(db, id, saved, now)
  by_editor = access.offers_for(db, staff, id)
  offers = by_editor.map(((editor_id, offer)) => DeskOffer {
    editor_id,
    editor_name: account.name_of(db, editor_id),
    is_own: access.is_own_offer(staff.id, editor_id),
    offer,
    acceptance: Acceptance(card.schedule, id, editor_id, offer, by_editor),
  })

  DeskPoem {
    poem: card,
    offers: offers.sorted_by(it => (it.offer.slot().month, it.offer.history[0].at)),
  }
}

pub fn Acceptance.new(
  schedule: Schedule,
  poem_id: Str,
  editor_id: Str,
  offer: Offer,
  by_editor: [(Text, Offer)],
) -> Acceptance {
  rivals =
    by_editor.filter(((id, other)) => id != editor_id and offer.would_rule_out(other, schedule))
  Acceptance {
    offer: OfferVersion(poem_id, editor_id, offer),
    rules_out: rivals.map(((id, other)) => OfferVersion(poem_id, id, other)),
  }
}

pub fn OfferVersion.new(poem_id: Str, editor_id: Str, offer: Offer) -> OfferVersion {
  OfferVersion { poem_id, editor_id, revision: offer.revision() }
}
