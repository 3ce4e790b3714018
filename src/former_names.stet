// The titles and poets that a poem has had since its first offer or record. Each stays its own,
// since a second listing under one of them could be promised to another magazine.
part of state

// `editor_ids` are those who had made an offer when the poem last gave the name up.
pub data FormerName { name: PoemName, editor_ids: List<Text> }

fn FormerName.key(self) -> NameKey { @name.key() }

// Two poems can share a name here, if an earlier version took its spellings for different names.
pub data FormerNameIndexes { name: store.Index<NameKey> }

pub FormerNameIndexes is store.Indexes<Text, List<FormerName>> {
  fn add_keys(edit self, _poem_id: Text, names: List<FormerName>) {
    claim every key: NameKey {
      @name.has(key) == ((old @name).has(key) or any former in names { former.key() == key })
    }

    for done, name in names {
      invariant every key: NameKey {
        @name.has(key)
          == ((old @name).has(key) or any former in names[..done] { former.key() == key })
      }

      @name.add(name.key())
    }
  }
}

// Gives the id of a poem, other than this one, that once had the name.
pub fn State.other_formerly_named(self, poem_id: Str, key: NameKey) -> Text? {
  claim if result is some(other_id) {
    other_id != poem_id and @was_named(other_id, key)
  } else {
    every id: Text { id == poem_id or not @was_named(id, key) }
  }

  @former_names.all_with_key(it => it.name, key).keys().first_where(id => id != poem_id)
}

pub fn State.former_names_of(self, poem_id: Str) -> List<FormerName> {
  @former_names.get(poem_id) else []
}

// A poem is only ever saved here, so that a name which it gives up is recorded.
pub fn State.save_poem(edit self, id: Str, poem: Poem) {
  claim @poems.row(id) == poem

  if @poems.get(id) is some(was)
      and (@offers.count_under(id) > 0 or @records.count_under(id) > 0)
      and was.name_key() != poem.name_key() {
    editor_ids = @offers.all().under(id).keys().map(key => key.1)
    new_key = poem.name_key()
    var names = @former_names_of(id).filter(it => it.key() != new_key)
    names.push(FormerName { name: was.name(), editor_ids })
    @former_names.put(id, names)
  }

  @poems.put(id, poem)
}

// ## The rules

fn former_name_rules(before: State, after: State, edit tx: Tx) {
  var kept = tx.keeps_rule(
    "a poem keeps each name it's had since its first offer or record",
    poems_hold_their_names(before, after),
  )
  proved require kept

  kept = tx.keeps_rule("no poem takes another's former name", new_names_are_free(before, after))
  proved require kept
}

fn poems_hold_their_names(before: State, after: State) -> Bool {
  after.poems.all_changes(before.poems, (id, old_poem, _) => {
    was = old_poem else return true
    before.offers.count_under(id) + before.records.count_under(id) == 0
      or after.holds_name(id, was.name_key())
  })
    and after.former_names.all_changes(before.former_names, (id, old_names, _) => {
      (old_names else []).all(name => after.holds_name(id, name.key()))
    })
}

fn new_names_are_free(before: State, after: State) -> Bool {
  after.poems.all_changes(before.poems, (id, old_poem, new_poem) => {
    key = new_poem?.name_key() else return true
    old_poem?.name_key() == key or after.other_formerly_named(id, key) is none
  })
}

fn State.holds_name(self, poem_id: Str, key: NameKey) -> Bool {
  claim result == (@poems.row(poem_id)?.name_key() == key or @was_named(poem_id, key))

  @poems.get(poem_id)?.name_key() == key or @former_names_of(poem_id).any(name => name.key() == key)
}
