// How an offer may change. These rules compare it before and after a change, and don't use the
// table of moves in negotiation.stet, which they check.
part of state

fn offer_rules(before: State, after: State, edit tx: Tx) {
  (user_id, by_translator, this_month) = (tx.user_id, is_by_translator(tx), months.at(tx.now))

  var kept = tx.keeps_rule(
    "an offer stays its editor's, and is never deleted",
    offers_keep_their_editors(before, after),
  )
  proved require kept

  kept = tx.keeps_rule(
    "only its editor sets an offer's terms",
    all_offer_changes(before, after, user_id, it => it.has_editors_terms()),
  )
  proved require kept

  kept = tx.keeps_rule(
    "only the translator suggests a month",
    all_offer_changes(before, after, user_id, it => it.has_translators_suggestion(by_translator)),
  )
  proved require kept

  kept = tx.keeps_rule(
    "a deal takes both sides",
    all_offer_changes(before, after, user_id, it => it.has_consent_for_deal(by_translator)),
  )
  proved require kept

  kept = tx.keeps_rule(
    "a disabled editor gets no acceptance or suggestion",
    all_offer_changes(before, after, user_id, it => it.spares_disabled_editor(tx.members)),
  )
  proved require kept

  kept = tx.keeps_rule(
    "a deal stands unless it's duly released or cancelled",
    all_offer_changes(
      before,
      after,
      user_id,
      it => it.leaves_deal_standing(by_translator, tx.members, this_month),
    ),
  )
  proved require kept

  kept = tx.keeps_rule(
    "only its editor reopens an offer that has ended",
    all_offer_changes(before, after, user_id, it => it.leaves_ended_offer_to_editor()),
  )
  proved require kept

  kept = tx.keeps_rule(
    "an offer that changes gets a new revision",
    all_offer_changes(before, after, user_id, it => it.has_new_revision()),
  )
  proved require kept

  kept = tx.keeps_rule(
    "an offer's earlier history never changes",
    all_offer_changes(before, after, user_id, it => it.keeps_earlier_history()),
  )
  proved require kept

  kept = tx.keeps_rule(
    "no deal is made for a month that has passed",
    new_deals_are_in_time(before, after, this_month),
  )
  proved require kept
}

fn offers_keep_their_editors(before: State, after: State) -> Bool {
  after.offers.all_changes(before.offers, (key, _, stored) => stored?.owner == key.1)
}

fn new_deals_are_in_time(before: State, after: State, this_month: Month) -> Bool {
  after.promises.all_changes(before.promises, (key, old_slot, new_slot) => {
    month = new_slot?.month else return true
    month >= this_month or old_slot?.month == month or after.records.has(key)
  })
}

data OfferChange { was: Offer?, is_now: Offer, by_its_editor: Bool, editor_id: Text }

fn all_offer_changes(
  before: State,
  after: State,
  user_id: Str,
  rule: fn(OfferChange) -> Bool,
) -> Bool {
  after.offers.all_changes(before.offers, (key, old_row, new_row) => {
    is_now = opened(new_row) else return true
    rule(OfferChange {
      was: opened(old_row),
      is_now,
      by_its_editor: key.1 == user_id,
      editor_id: key.1,
    })
  })
}

fn OfferChange.has_editors_terms(self) -> Bool { @by_its_editor or @was?.terms == @is_now.terms }

// An editor who has been made a translator is still the editor of their own offers.
fn OfferChange.is_by_other_side(self, by_translator: Bool) -> Bool {
  by_translator and not @by_its_editor
}

// Nor can an editor change their terms and keep a suggestion that was made for the old ones.
fn OfferChange.has_translators_suggestion(self, by_translator: Bool) -> Bool {
  @is_now.status is not :suggested(_)
    or (@is_by_other_side(by_translator) and @was?.terms == @is_now.terms)
}

fn OfferChange.has_consent_for_deal(self, by_translator: Bool) -> Bool {
  if @is_now.status is not :accepted { return true }
  earlier = @was else return false
  match earlier.status {
    :waiting => @is_by_other_side(by_translator) and @is_now.terms == earlier.terms
    :suggested(month) => @by_its_editor
      and @is_now.terms == Terms { ..earlier.terms, slot: Slot { ..earlier.terms.slot, month } }
    else => false
  }
}

// They couldn't sign in to print the poem, or to release it.
fn OfferChange.spares_disabled_editor(self, accounts: members.Members) -> Bool {
  @by_its_editor
    or @is_now.status is not :accepted | :suggested(_)
    or not @has_disabled_editor(accounts)
}

fn OfferChange.has_disabled_editor(self, accounts: members.Members) -> Bool {
  accounts.get(@editor_id)?.disabled == true
}

// Otherwise the translator could put a withdrawn offer back to waiting, and then accept it.
fn OfferChange.leaves_ended_offer_to_editor(self) -> Bool {
  @by_its_editor or @was?.status is not some(:declined | :withdrawn | :released | :cancelled)
}

// An answer from an out-of-date screen is only noticed by its revision.
fn OfferChange.has_new_revision(self) -> Bool { @is_now.revision() > (@was?.revision() else 0) }

fn OfferChange.keeps_earlier_history(self) -> Bool {
  earlier = @was?.history else return true
  earlier.size <= @is_now.history.size and @is_now.history[..earlier.size] == earlier
}

fn OfferChange.leaves_deal_standing(
  self,
  by_translator: Bool,
  accounts: members.Members,
  this_month: Month,
) -> Bool {
  earlier = @was else return true
  if earlier.status is not :accepted { return true }
  this_month < earlier.terms.slot.month and match @is_now.status {
    :released => @by_its_editor
    :cancelled => by_translator and @has_disabled_editor(accounts)
    else => false
  }
}
