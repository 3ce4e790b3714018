// These tests break each rule in `State.rules` on purpose. The mutations never do, so nothing else
// would notice if a rule were weakened or removed.

fn is_allowed(user_id: Str, role: Int = 0, make_edit: fn(edit State)) -> Bool {
  var before = State {}
  before.books.put("azaleas", book)
  before.poems.put("road", poem)
  var after = copy before, tx = saved_state.fake_tx(user_id, Moment.epoch(), role)
  make_edit(edit after)
  saved_state.run_rules(before, after, edit tx)
  tx.broken_rule is none
}

test "only the translator can set someone else's name" {
  expect is_allowed("ann", current => current.names.put("ann", "Ann"))
  expect not is_allowed("bo", current => current.names.put("ann", "Ann"))
  expect is_allowed("bo", Role.translator.rank(), current => current.names.put("ann", "Ann"))
}

const book = Book { title: "Azaleas", date: time.date(Moment.epoch()) }

const poem = Poem {
  title: "The Road",
  original_title: "",
  poet: "Kim Sowol",
  blurb: "",
  book_id: "azaleas",
  is_open: true,
}

test "only the translator can change a book or a poem" {
  role = each(Role.editor, Role.translator)
  is_translator = role is :translator
  expect is_allowed("bo", role.rank(), current => current.books.put("2", book)) == is_translator
  expect is_allowed("bo", role.rank(), current => current.poems.remove("road")) == is_translator
}

test "every poem is in a book" {
  rank = Role.translator.rank()
  expect not is_allowed("bo", rank, current => current.books.remove("azaleas"))
  expect not is_allowed("bo", rank, current => current.poems.put("road", Poem {
    ..poem,
    book_id: "2",
  }))
}
