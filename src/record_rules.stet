// How a record of an outside printing is saved, and how it may change. The rules don't use the
// code in records.stet, which they check.
part of state

// Translators share the desk, so a record belongs to no account.
const records_owner = "the desk"

// A record is only ever saved here, so that its months are held until it's removed.
pub fn State.save_record(edit self, key: RecordKey, record: Record) {
  claim @has_only_recorded(old self, key, record)

  if @offers.has(key) { panic("a record's id is no account's") }
  @records.put(key, Private(records_owner, record))
  match record.held_slot() {
    some(slot) => @promises.put(key, slot)
    none => @promises.remove(key)
  }
}

fn record_rules(before: State, after: State, edit tx: Tx) {
  (now, this_month) = (tx.now, months.at(tx.now))

  var kept =
    tx.keeps_rule("a record isn't deleted, nor changed once removed", records_stay(before, after))
  proved require kept

  kept = tx.keeps_rule(
    "each change adds one line to a record's history",
    all_record_changes(before, after, it => it.adds_one_line(now)),
  )
  proved require kept

  kept = tx.keeps_rule(
    "a begun record keeps its months unless it's mistaken",
    all_record_changes(before, after, it => it.keeps_begun_months(this_month)),
  )
  proved require kept
}

fn records_stay(before: State, after: State) -> Bool {
  after.records.all_changes(before.records, (_, old_row, new_row) => {
    new_row is not none and opened(old_row)?.is_removed != true
  })
}

data RecordChange { was: Record?, is_now: Record }

fn all_record_changes(before: State, after: State, rule: fn(RecordChange) -> Bool) -> Bool {
  after.records.all_changes(before.records, (_, old_row, new_row) => {
    is_now = opened(new_row) else return true
    rule(RecordChange { was: opened(old_row), is_now })
  })
}

fn RecordChange.adds_one_line(self, now: Moment) -> Bool {
  (earlier, history) = (@was?.history else [], @is_now.history)
  history.size == earlier.size + 1
    and history[..earlier.size] == earlier
    and history[earlier.size].at == now
}

// The poem may be in print by then, and with its months freed it could be promised as a first.
fn RecordChange.keeps_begun_months(self, this_month: Month) -> Bool {
  earlier = @was?.details.slot else return true
  this_month < earlier.month
    or (@is_now.details.slot == earlier and not @is_now.is_removed)
    or @is_now.history.last()?.is_mistaken == true
}
