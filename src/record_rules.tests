// These break each rule on purpose, with the helpers in state.tests.
import ../share/outside { Line }
import ../share/samples { first, reprint }

test "a record isn't deleted, nor changed once it's removed" {
  removed = recorded_state(is_removed: true)
  expect broken_rule(from: each(recorded_state(), copy removed), db => db.records.remove(manoa))
    .contains("isn't deleted")
  again = next_record(removed, reprint("2027-10", 2), is_removed: each(true, false))
  expect broken_rule(from: removed, db => db.save_record(manoa, again)).contains("once removed")
}

test "each change adds one dated line to a record's history" {
  moved = next_record(recorded_state(), reprint("2027-12"))
  (earlier, added) = (moved.history[0], moved.history[1])
  history: List<Line> = each(
    [earlier],
    [added, added],
    [earlier, added, added],
    [earlier, Line { ..added, at: added.at - 1h }],
  )

  expect broken_rule(from: recorded_state(), db => db.save_record(manoa, Record {
    ..moved,
    history,
  })).contains("adds one line")
}

test "a record whose month has begun keeps its months unless it's said to be mistaken" {
  (today, is_mistaken) = (each("2027-09-30", "2027-10-01"), each(true, false))
  (slot, is_removed) = each(
    (reprint("2027-12", 2), false),
    (reprint("2027-10", 1), false),
    (first("2027-10", 2), false),
    (reprint("2027-10", 2), true),
  )

  var before = recorded_state()
  force_offer(edit before, "ann", :released, anns_terms())
  changed = next_record(before, slot, today, is_removed, is_mistaken)
  expect broken_rule(
    by: user("translator", today: today),
    from: before,
    db => db.save_record(manoa, changed),
  )
    == if today == "2027-09-30" or is_mistaken {
      ""
    } else {
      "a begun record keeps its months unless it's mistaken"
    }

  expect broken_rule(
    by: user("translator", today: today),
    from: before,
    db => db.save_record(manoa, next_record(before, reprint("2027-10", 2), today)),
  ) == ""
}
