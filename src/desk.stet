// What the translator reads: every offer, what accepting it would rule out, and the records.
import server/backend { Now, Staff }
import ../share/fees { Fee }
import ../share/negotiation { Message, Offer, Summary }
import ../share/outside { Details, Record }
import ../share/schedule { Schedule }
import ../share/slots { Slot }
import ../share/wording
import ./access
import ./account
import ./catalog { PoemCard }
import ./poems
import ./state { OfferKey, Poem, PoemName, State }

pub data OfferVersion { poem_id: Text, editor_id: Text, revision: Int }

// All that a decision to accept depends on. `rules_out` is the offer's rivals, so if a better offer
// arrives that it would rule out, this changes, and the translator has to look again.
pub data Acceptance { offer: OfferVersion, rules_out: List<OfferVersion> }

pub data Decline { key editor_id: Text, revision: Int, message: Message }

// A poem's offers that are ruled out already, in order of editor. This is all that a decision to
// decline them depends on.
pub data RuledOut { poem_id: Text, declines: List<Decline> }

pub data DeskOffer {
  key editor_id: Text,
  editor_name: Text,
  is_own: Bool,  // if the reader made it before they became a translator
  offer: Offer,
  acceptance: Acceptance,
}

pub data DeskRecord { key id: Text, record: Record }

pub data DeskPoem {
  poem: PoemCard,
  former_names: List<PoemName>,
  offers: List<DeskOffer>,
  ruled_out: RuledOut,
  records: List<DeskRecord>,
}

pub data ListedOffer { key editor_id: Text, offer: Summary }

pub data ListedRecord { key id: Text, magazine: Text, fee: Fee?, slot: Slot }

// `records` leaves out those that have been removed.
pub data PoemOverview {
  poem: PoemCard,
  offers: List<ListedOffer>,
  records: List<ListedRecord>,
  has_had_record: Bool,
}

// Anyone can add offers to this, so each has a row of a fixed size. Its history and its rivals are
// left for the query on one poem.
export query overview(staff: Staff, db: State, now: Now) -> List<PoemOverview> {
  claim succeeds and every listed in result { listed.is_true_to(db, now) }
  claim if succeeds {
    every id: Text {
      db.poems.row(id) is none or any listed in result { listed.poem.id == id }
    }
  }

  db.poems_by_title().map(((id, saved)) => PoemOverview(db, staff, id, saved, now))
}

fn PoemOverview.new(db: State, staff: Staff, id: Str, saved: Poem, now: Moment) -> PoemOverview {
  claim result.poem.id == id
  claim if db.poems.row(id) == saved { result.is_true_to(db, now) }

  in_order = access.offers_for(db, staff, id).sorted_by(((_, offer)) => place_in_list(offer))
  records = records_by_month(db, staff, id)
  PoemOverview {
    poem: PoemCard(db, id, saved, now),
    offers: in_order.map(((editor_id, offer)) => ListedOffer { editor_id, offer: offer.summary() }),
    records: records.filter(it => not it.record.is_removed).map(it => ListedRecord(it)),
    has_had_record: not records.is_empty(),
  }
}

fn ListedRecord.new(row: DeskRecord) -> ListedRecord {
  Details { magazine, fee, slot, .. } = row.record.details
  ListedRecord { id: row.id, magazine, fee, slot }
}

fn place_in_list(offer: Offer) -> (Int, Moment) { (offer.slot().month, offer.history[0].at) }

export query poem(staff: Staff, db: State, now: Now, id: Text) -> DeskPoem {
  claim succeeds == (db.poems.row(id) is not none)
  claim if succeeds { result.poem.id == id and result.is_true_to(db, now) }

  DeskPoem(db, staff, id, poems.find(db, id), now)
}

fn DeskPoem.new(db: State, staff: Staff, id: Str, saved: Poem, now: Moment) -> DeskPoem {
  claim result.poem.id == id
  claim if db.poems.row(id) == saved { result.is_true_to(db, now) }

  card = PoemCard(db, id, saved, now)
  by_editor = access.offers_for(db, staff, id)
  offers = by_editor.map(((editor_id, offer)) => DeskOffer {
    editor_id,
    editor_name: account.name_of(db, editor_id),
    is_own: access.is_own_offer(staff.id, editor_id),
    offer,
    acceptance: Acceptance(card.schedule, id, editor_id, offer, by_editor),
  })

  prove if db.poems.row(id) == saved {
    every (editor_id, offer) in by_editor {
      Acceptance(card.schedule, id, editor_id, offer, by_editor).is_true_to(db, now)
    }
  }

  DeskPoem {
    poem: card,
    former_names: db.former_names_of(id).map(it => it.name),
    offers: offers.sorted_by(it => place_in_list(it.offer)),
    ruled_out: RuledOut(card, by_editor),
    records: records_by_month(db, staff, id),
  }
}

fn records_by_month(db: State, staff: Staff, poem_id: Str) -> List<DeskRecord> {
  rows = access.records_for(db, staff, poem_id).map(((id, record)) => DeskRecord { id, record })
  rows.sorted_by(it => it.record.details.slot.month)
}

pub fn Acceptance.new(
  schedule: Schedule,
  poem_id: Str,
  editor_id: Str,
  offer: Offer,
  by_editor: [(Text, Offer)],
) -> Acceptance {
  claim result.offer == OfferVersion { poem_id, editor_id, revision: offer.revision() }
  claim if by_editor.strictly_sorted((a, b) => a.0 < b.0) {
    result.rules_out.strictly_sorted((a, b) => a.editor_id < b.editor_id)
  }

  claim every version: OfferVersion {
    result.rules_out.has(version) == any (id, other) in by_editor {
      version == OfferVersion { poem_id, editor_id: id, revision: other.revision() }
        and id != editor_id
        and offer.would_rule_out(other, schedule)
    }
  }

  rivals =
    by_editor.filter(((id, other)) => id != editor_id and offer.would_rule_out(other, schedule))
  Acceptance {
    offer: OfferVersion(poem_id, editor_id, offer),
    rules_out: rivals.map(((id, other)) => OfferVersion(poem_id, id, other)),
  }
}

pub fn RuledOut.new(poem: PoemCard, by_editor: [(Text, Offer)]) -> RuledOut {
  claim result.poem_id == poem.id
  claim if by_editor.strictly_sorted((a, b) => a.0 < b.0) {
    result.declines.strictly_sorted((a, b) => a.editor_id < b.editor_id)
  }

  claim every decline: Decline {
    result.declines.has(decline) == any (id, offer) in by_editor {
      decline.editor_id == id and decline.is_for(offer, poem.schedule, poem.is_open)
    }
  }

  RuledOut {
    poem_id: poem.id,
    declines: by_editor.filter_map(((editor_id, offer)) => decline_for(poem, editor_id, offer)),
  }
}

fn decline_for(poem: PoemCard, editor_id: Str, offer: Offer) -> Decline? {
  if not offer.status.is_open() { return none }
  message = try wording.why_declined(poem.schedule, offer.slot(), poem.is_open)
  Decline { editor_id, revision: offer.revision(), message }
}

pub fn OfferVersion.new(poem_id: Str, editor_id: Str, offer: Offer) -> OfferVersion {
  OfferVersion { poem_id, editor_id, revision: offer.revision() }
}

// ## What the desk has to say, for claims

pub spec fn OfferVersion.key(self) -> OfferKey { (@poem_id, @editor_id) }

// It's for a poem that exists, and for the offer as that is now.
pub spec fn OfferVersion.is_current(self, db: State) -> Bool {
  db.poems.row(@poem_id) is not none and db.offer_at(@key())?.revision() == @revision
}

// It's for the offer as that is now, and lists every rival and nothing else, by editor.
pub spec fn Acceptance.is_true_to(self, db: State, now: Moment) -> Bool {
  @offer.is_current(db)
    and @rules_out.strictly_sorted((a, b) => a.editor_id < b.editor_id)
    and every other: OfferVersion {
      @rules_out.has(other)
        == (other.is_current(db) and db.are_rivals(@offer.key(), other.key(), now))
    }
}

// It's for the open offer as that is now, and its message is the one for this schedule.
pub spec fn Decline.is_for(self, offer: Offer, schedule: Schedule, is_poem_open: Bool) -> Bool {
  @revision == offer.revision()
    and offer.wanted_slot() is some(slot)
    and wording.why_declined(schedule, slot, is_poem_open) == @message
}

// It lists each of the poem's ruled-out offers and nothing else, by editor. The messages come from
// the schedule that editors are sent.
pub spec fn RuledOut.is_true_to(self, db: State, now: Moment) -> Bool {
  db.poems.row(@poem_id) is some(poem)
    and @declines.strictly_sorted((a, b) => a.editor_id < b.editor_id)
    and every decline: Decline {
      @declines.has(decline)
        == (db.is_ruled_out((@poem_id, decline.editor_id), now)
          and db.offer_at((@poem_id, decline.editor_id)) is some(offer)
          and decline.is_for(offer, db.schedule_of(@poem_id, poem, now), poem.is_open))
    }
}

// It has the months that are free, and a summary of each saved offer.
spec fn PoemOverview.is_true_to(self, db: State, now: Moment) -> Bool {
  @poem.is_true_to(db, now)
    and (every row in @offers {
      db.offer_at((@poem.id, row.editor_id)) is some(saved) and row.offer.is_of(saved)
    })
    and every key: OfferKey {
      if key.0 == @poem.id and db.offer_at(key) is not none {
        any row in @offers { row.editor_id == key.1 }
      }
    }
}

// It has the months that are free, the offers that are ruled out, and each saved offer with what
// accepting it would rule out.
spec fn DeskPoem.is_true_to(self, db: State, now: Moment) -> Bool {
  @poem.is_true_to(db, now)
    and @ruled_out.poem_id == @poem.id
    and @ruled_out.is_true_to(db, now)
    and (every row in @offers {
      db.offer_at((@poem.id, row.editor_id)) == row.offer
        and row.acceptance.offer.key() == (@poem.id, row.editor_id)
        and row.acceptance.is_true_to(db, now)
    })
    and every key: OfferKey {
      if key.0 == @poem.id and db.offer_at(key) is not none {
        any row in @offers { row.editor_id == key.1 }
      }
    }
}

// So the desk's version is the only one that's true, and nothing else about it can be refused.
pub proof fn true_acceptances_agree(one: Acceptance, other: Acceptance, db: State, now: Moment) {
  require one.is_true_to(db, now) and other.is_true_to(db, now) and one.offer == other.offer

  claim one == other

  same_members_sorted(one.rules_out, other.rules_out, (a, b) => a.editor_id < b.editor_id)
}

pub proof fn true_lists_agree(one: RuledOut, other: RuledOut, db: State, now: Moment) {
  require one.is_true_to(db, now) and other.is_true_to(db, now) and one.poem_id == other.poem_id

  claim one == other

  same_members_sorted(one.declines, other.declines, (a, b) => a.editor_id < b.editor_id)
}
