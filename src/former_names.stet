// The titles and poets that a poem has had since its first offer. Each stays its own, since a
// second listing under one of them could be promised to another magazine.
part of state

pub data FormerNameIndexes { name: store.Index<NameKey> }

pub FormerNameIndexes is store.Indexes<Text, List<PoemName>> {
  fn add_keys(edit self, _poem_id: Text, names: List<PoemName>) {
    claim every key: NameKey {
      @name.has(key) == ((old @name).has(key) or any former in names { former.key() == key })
    }

    for done, name in names {
      invariant every key: NameKey {
        @name.has(key)
          == ((old @name).has(key) or any former in names[..done] { former.key() == key })
      }

      @name.add_unique(name.key())
    }
  }
}

fn State.has_former_name(self, poem_id: Str, key: NameKey) -> Bool {
  @former_names.get(poem_id) is some(names) and names.any(name => name.key() == key)
}

// Gives the id of the poem that once had this name.
pub fn State.formerly_named(self, key: NameKey) -> Text? {
  claim every poem_id: Text { (result == poem_id) == @has_former_name(poem_id, key) }

  @former_names.find(it => it.name, key).map(found => found.0)
}
