// The titles and poets that a poem has had since its first offer. Each stays its own, since a
// second listing under one of them could be promised to another magazine.
part of state

pub data FormerNameIndexes { name: store.Index<NameKey> }

pub FormerNameIndexes is store.Indexes<Text, List<PoemName>> {
  fn add_keys(edit self, _poem_id: Text, names: List<PoemName>) {
    claim every key: NameKey {
      @name.has(key) == ((old @name).has(key) or any former in names { former.key() == key })
    }

    for done, name in names {
      invariant every key: NameKey {
        @name.has(key)
          == ((old @name).has(key) or any former in names[..done] { former.key() == key })
      }

      @name.add_unique(name.key())
    }
  }
}

fn State.has_former_name(self, poem_id: Str, key: NameKey) -> Bool {
  claim result == @was_named(poem_id, key)

  @former_names.get(poem_id) is some(names) and names.any(name => name.key() == key)
}

// Gives the id of the poem that once had this name.
pub fn State.formerly_named(self, key: NameKey) -> Text? {
  claim every poem_id: Text { (result == poem_id) == @was_named(poem_id, key) }

  @former_names.find(it => it.name, key).map(found => found.0)
}

// A poem is only ever saved here, so that a name which it gives up is recorded.
pub fn State.save_poem(edit self, id: Str, poem: Poem) {
  if @poems.get(id) is some(was)
      and @offers.count_under(id) > 0
      and was.name_key() != poem.name_key()
      and not @has_former_name(id, was.name_key()) {
    @former_names.put(id, (@former_names.get(id) else []) + [was.name()])
  }

  @poems.put(id, poem)
}
