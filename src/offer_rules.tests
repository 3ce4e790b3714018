// These break each rule on purpose, with the helpers in state.tests.
import ../share/samples { month, reprint, terms_for }

test "an offer stays its editor's, and is never deleted" {
  anns = Offer { terms: anns_terms(), status: :accepted, history: [] }
  expect broken_rule(by: user("ann"), db => db.offers.remove(("road", "ann")))
    .contains("never deleted")
  expect broken_rule(db => db.offers.put(("road", "ann"), Private("bo", anns)))
    .contains("stays its editor's")
}

test "only its editor sets an offer's terms" {
  dearer = terms_for(bos_terms().slot, dollars: 900)
  expect broken_rule(by: user("bo"), db => force_offer(edit db, "bo", :waiting, dearer)) == ""
  expect broken_rule(db => force_offer(edit db, each("bo", "di"), :waiting, dearer))
    .contains("only its editor")
}

test "only the translator suggests a month" {
  suggested = Status.suggested(month("2028-06"))
  expect broken_rule(db => force_offer(edit db, "bo", suggested, bos_terms())) == ""
  expect broken_rule(by: user("bo"), db => force_offer(edit db, "bo", suggested, bos_terms()))
    .contains("suggests")
  expect broken_rule(by: user("cy"), db => force_offer(edit db, "cy", suggested, bos_terms()))
    .contains("suggests")
}

test "a deal takes both sides" {
  expect broken_rule(db => force_offer(edit db, "bo", :accepted, bos_terms())) == ""
  expect broken_rule(by: user("bo"), db => force_offer(edit db, "bo", :accepted, bos_terms()))
    .contains("both sides")
  expect broken_rule(by: user("di"), db => force_offer(edit db, "di", :accepted, bos_terms()))
    .contains("both sides")

  expect broken_rule(
    by: user("cy"),
    db => force_offer(edit db, "cy", :accepted, terms_for(reprint("2028-06"))),
  ) == ""
  not_suggested = each(
    terms_for(reprint("2028-07")),
    terms_for(reprint("2028-06", 1)),
    terms_for(reprint("2028-06"), dollars: 1),
  )
  expect broken_rule(by: user("cy"), db => force_offer(edit db, "cy", :accepted, not_suggested))
    .contains("both sides")
}

test "one account can't be both sides" {
  (status, rule) = each((Status.accepted, "both sides"), (:suggested(month("2028-06")), "suggests"))
  expect broken_rule(
    by: user("cy", is_promoted: true),
    db => force_offer(edit db, "bo", status, bos_terms()),
  ) == ""
  expect broken_rule(
    by: user("bo", is_promoted: true),
    db => force_offer(edit db, "bo", status, bos_terms()),
  ).contains(rule)
}

test "a deal stands unless its editor releases it in time" {
  expect broken_rule(by: user("ann"), db => force_offer(edit db, "ann", :released, anns_terms()))
    == ""
  (user_id, status, today) = each(
    ("translator", Status.released, "2027-03-01"),
    ("translator", Status.declined, "2027-03-01"),
    ("ann", Status.cancelled, "2027-03-01"),
    ("ann", Status.waiting, "2027-03-01"),
    ("ann", Status.released, "2027-06-01"),
  )
  expect broken_rule(
    by: user(user_id, today: today),
    db => force_offer(edit db, "ann", status, anns_terms()),
  ).contains("a deal stands")
}

// Gives the id of a real account, since only that can be disabled.
fn add_editor(edit tx: Tx, is_disabled: Bool) -> Text {
  editor = members.add_account(edit tx, "ida@example.com", members.no_password(), database)
  if is_disabled {
    members.disable(edit tx, editor.id, members.allowed_by_app(), database)
  }

  editor.id
}

fn state_with_offer(editor_id: Str, status: Status) -> State {
  var sample = sample_state()
  force_offer(edit sample, editor_id, status, bos_terms())
  sample
}

test "a disabled editor gets no acceptance or suggestion" {
  (status, is_disabled) =
    (each(Status.accepted, :suggested(month("2028-06")), :declined), each(true, false))
  var tx = user("translator")
  id = add_editor(edit tx, is_disabled)
  broken = broken_rule(
    by: tx,
    from: state_with_offer(id, :waiting),
    db => force_offer(edit db, id, status, bos_terms()),
  )
  if is_disabled and status is not :declined {
    expect broken.contains("a disabled editor")
  } else {
    expect broken == ""
  }
}

test "the translator can only end a deal by cancelling it in time, while its editor is disabled" {
  (status, is_disabled) = (each(Status.cancelled, :released, :declined), each(true, false))
  today = each("2027-08-31", "2027-09-01")
  var tx = user("translator", today: today)
  id = add_editor(edit tx, is_disabled)
  broken = broken_rule(
    by: tx,
    from: state_with_offer(id, :accepted),
    db => force_offer(edit db, id, status, bos_terms()),
  )
  if status is :cancelled and is_disabled and today == "2027-08-31" {
    expect broken == ""
  } else {
    expect broken.contains("a deal stands")
  }
}

test "the translator can't reopen a deal that was cancelled" {
  var tx = user("translator")
  id = add_editor(edit tx, is_disabled: each(true, false))
  broken = broken_rule(
    by: tx,
    from: state_with_offer(id, :cancelled),
    db => force_offer(edit db, id, :waiting, bos_terms()),
  )
  expect broken.contains("reopens")
}

test "only its editor reopens an offer that has ended" {
  editor_id = each("eve", "flo", "gil", "hal")
  expect broken_rule(
    by: user(editor_id),
    db => force_offer(edit db, editor_id, :waiting, bos_terms()),
  ) == ""
  reopened = each(Status.waiting, :suggested(month("2028-06")))
  expect broken_rule(db => force_offer(edit db, editor_id, reopened, bos_terms()))
    .contains("reopens")
}

test "an offer that changes gets a new revision" {
  saved = opened(sample_state().offers.get(("road", "bo"))) else panic("it's there")
  cheaper = Offer { ..saved, terms: terms_for(bos_terms().slot, dollars: 1) }
  expect broken_rule(by: user("bo"), db => db.save_offer(("road", "bo"), cheaper))
    .contains("new revision")
}

test "an offer's earlier history never changes" {
  saved = opened(sample_state().offers.get(("road", "bo"))) else panic("it's there")
  (proposed, declined) = (saved.history[0], Event { ..saved.history[0], move: :decline })
  history: List<Event> = each(
    [proposed, declined],
    [declined, proposed],
    [Event { ..proposed, message: "Reworded" }, declined],
    [Event { ..proposed, at: proposed.at + 1h }, declined],
  )

  rewritten = Offer { ..saved, status: :declined, history }
  expect broken_rule(
    by: user(each("translator", "bo")),
    db => db.save_offer(("road", "bo"), rewritten),
  ) == if history[0] == proposed { "" } else { "an offer's earlier history never changes" }
}

test "no deal is made for a month that has passed" {
  today = each("2027-09-30", "2027-10-01")
  broken = broken_rule(
    by: user("translator", today: today),
    db => force_offer(edit db, "bo", :accepted, bos_terms()),
  )
  expect broken.contains("has passed") == (today == "2027-10-01")
}
