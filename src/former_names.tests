// These break each rule on purpose, with the helpers in state.tests.

fn by_kim(titles: [Title]) -> List<FormerName> {
  titles.map(title => FormerName {
    name: PoemName { title, poet: "Kim Sowol" },
    editor_ids: ["ann"],
  })
}

test "a poem keeps each name that it's had since its first offer" {
  var before = sample_state()
  before.former_names.put("road", by_kim(["The Path"]))
  road = poem_in("azaleas")
  renamed = each(Poem { ..road, title: "The Way" }, Poem { ..road, poet: "Kim So-wol" })
  kept = each(by_kim(["The Path", "The Road"]), by_kim(["The Path"]), by_kim(["The Road"]))
  broken = broken_rule(from: before, db => {
    db.poems.put("road", renamed)
    db.former_names.put("road", kept)
  })

  expect if kept.size == 2 { broken == "" } else { broken.contains("keeps each name") }
  expect broken_rule(from: before, db => db.former_names.remove("road")).contains("keeps each name")
}

test "no poem takes another's former name" {
  var before = sample_state()
  before.former_names.put("road", by_kim(["The Road", "The Path"]))
  before.poems.put("spare", Poem { ..poem_in("azaleas"), title: "Spare" })
  path = Poem { ..poem_in("azaleas"), title: "the  path" }
  expect broken_rule(from: before, db => db.poems.put("road", path)) == ""
  expect broken_rule(from: before, db => db.poems.put(each("spare", "new"), path))
    .contains("another's former name")
}

test "neither of two poems that share a former name takes it back" {
  var before = sample_state()
  before.poems.put("spare", Poem { ..poem_in("azaleas"), title: "Spare" })
  before.former_names.put("road", by_kim(["“The Path”", "«The Path»"]))
  before.former_names.put("spare", by_kim(["‘The Path’"]))
  path = Poem { ..poem_in("azaleas"), title: "“The Path”" }
  expect broken_rule(from: before, db => db.save_poem(each("road", "spare"), path))
    .contains("another's former name")
}
