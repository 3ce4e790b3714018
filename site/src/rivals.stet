// What a deal or a record would cost the translator: its rivals, which are the open offers that it
// would rule out.
import icons { Icon }
import ../../share/months { Month }
import ../../share/negotiation { Offer }
import ../../share/schedule { Obstacle, Schedule }
import ../../share/slots { Slot }
import ../../share/wording
import ../../src/desk { DeskOffer, DeskPoem, ListedOffer, PoemOverview }
import ./disabled_editors
import ./money

// These are the ones that the server will check the translator was shown.
pub fn of_offer(desk_poem: DeskPoem, chosen: DeskOffer) -> List<DeskOffer> {
  claim every row: DeskOffer {
    result.has(row)
      == (desk_poem.offers.has(row) and chosen.acceptance.rules_out.has(row.acceptance.offer))
  }

  desk_poem.offers.filter(other => chosen.acceptance.rules_out.has(other.acceptance.offer))
}

// The same, if the chosen offer were moved to another month.
pub fn in_month(desk_poem: DeskPoem, chosen: DeskOffer, month: Month) -> List<DeskOffer> {
  spec schedule = desk_poem.poem.schedule
  spec mine = Slot { ..chosen.offer.terms.slot, month }
  claim every row: DeskOffer {
    result.has(row)
      == (desk_poem.offers.has(row)
        and row.editor_id != chosen.editor_id
        and row.offer.wanted_slot() is some(theirs)
        and schedule.has_room_for(mine)
        and schedule.has_room_for(theirs)
        and not (slots.respects(mine, theirs) and slots.respects(theirs, mine)))
  }

  moved = Offer { ..chosen.offer, status: :suggested(month) }
  desk_poem.offers.filter(other => {
    other.editor_id != chosen.editor_id
      and moved.would_rule_out(other.offer, desk_poem.poem.schedule)
  })
}

// The same for a record in this slot. `schedule` is the poem's, without that record.
pub fn of_record(desk_poem: DeskPoem, schedule: Schedule, slot: Slot) -> List<DeskOffer> {
  claim every row: DeskOffer {
    result.has(row)
      == (desk_poem.offers.has(row)
        and row.offer.wanted_slot() is some(theirs)
        and schedule.has_room_for(theirs)
        and not (slots.respects(slot, theirs) and slots.respects(theirs, slot)))
  }

  desk_poem.offers.filter(row => {
    row.offer.status.is_open() and schedule.would_rule_out(slot, row.offer.slot())
  })
}

// The overview isn't sent each offer's rivals, so it counts them.
pub fn count_for(listed: PoemOverview, chosen: ListedOffer) -> Int {
  listed.offers.count(other => {
    other.editor_id != chosen.editor_id
      and chosen.offer.would_rule_out(other.offer, listed.poem.schedule)
  })
}

// Of the other months that work for an offer, gives the nearest among those that rule out fewest.
pub fn best_other_month(desk_poem: DeskPoem, chosen: DeskOffer) -> Month? {
  spec schedule = desk_poem.poem.schedule
  spec slot = chosen.offer.terms.slot
  claim if result is some(month) { month != slot.month and schedule.has_room_in(month, slot) }
  claim if result is none {
    every month: Month { month == slot.month or not schedule.has_room_in(month, slot) }
  }

  asked = chosen.offer.terms.slot
  others = desk_poem.poem.schedule.months_for(asked).filter(month => month != asked.month)
  others.min_by(month => (in_month(desk_poem, chosen, month).size, (month - asked.month).abs()))
}

// Says why a slot can't be promised, and names the magazine that's in the way.
pub fn explain_by_name(desk_poem: DeskPoem, obstacle: Obstacle) -> Text {
  :magazine(_, theirs) = obstacle else return wording.explain(obstacle)
  if desk_poem.records.first_where(it => it.record.held_slot() == theirs) is some(row) {
    return wording.explain(obstacle, holder: row.record.details.magazine)
  }

  holder = desk_poem.offers.first_where(it => it.offer.promised_slot() == theirs)
    else panic("every promise is a record or an accepted offer")
  wording.explain(obstacle, holder: holder.offer.terms.magazine)
}

// As in "Granta ($80)".
pub fn name_and_fee(rival: DeskOffer) -> Text {
  "{rival.offer.terms.magazine} ({money.text(rival.offer.terms.fee)})"
}

// Lists the rivals that a deal on `slot` would rule out, and where each could go instead. `deal`
// begins the sentence, as "Accepting" does, and `kind` says what sort of offers they are.
pub view RivalList(
  deal: Str,
  schedule: Schedule,
  slot: Slot,
  rivals: List<DeskOffer>,
  kind: Str = "other",
) {
  live afterward = schedule.with_promise(slot)

  if rivals.is_empty() {
    <p class="verdict clear"><Icon name={icons.check}/>"{deal} rules out no {kind} offer."</p>
    return
  }
  <div class="rivals">
    <p class="verdict">
      <Icon name={icons.ban}/>
      "{deal} rules out {rivals.size.with_noun("{kind} offer", "{kind} offers")}."
    </p>
    <ul>
      for rival in rivals {
        <li>
          <strong>{name_and_fee(rival)}</strong>
          {disabled_editors.note(rival.editor_id)}
          match @afterward.nearest_month_for(rival.offer.slot()) {
            some(
              month
            ) => " could move from {months.name(rival.offer.slot().month)} to {months.name(month)}."
            none => " would have no month left."
          }
        </li>
      }
    </ul>
  </div>
}
