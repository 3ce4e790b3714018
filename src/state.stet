// What the server saves, and the rules that it follows. Rows are held in memory, and each change is
// synced to a log on disk before the reply is sent.
part book_rules
part facts
part former_names
part offer_rules
part promises
part record_rules

import calls
import text_search
import time
import server/members
import server/private_rows { Private }
import server/saved_state { Checks, Tx }
import server/store
import ../share/months { Month }
import ../share/negotiation { Event, Message, Offer, Status, Terms }
import ../share/outside { Record }
import ../share/schedule { Schedule }
import ../share/slots { ExclusiveMonths, Slot }
import ../share/spelling
import ../share/wording
import ./roles { Role }

// A form shows the message that follows each `where`.
pub type UserName = Text
  where not it.is_blank() and it.char_count() <= 100, "Enter a name of up to 100 characters."

pub type Title = Text
  where not it.is_blank() and it.char_count() <= 200, "Enter a title of up to 200 characters."

pub type OriginalTitle = Text where it.char_count() <= 200, "Keep the title to 200 characters."

pub type PoetName = Text
  where not it.is_blank() and it.char_count() <= 100,
    "Enter the poet's name, in up to 100 characters."

pub type Blurb = Text where it.char_count() <= 600, "Keep this to 600 characters."

pub data Book {
  title: Title,
  date: time.Date,
  exclusive_months: ExclusiveMonths = 0,
  is_published: Bool = false,  // on the translator's word
}

pub data Poem {
  title: Title,
  original_title: OriginalTitle,
  poet: PoetName,
  blurb: Blurb,
  book_id: Text,
  is_open: Bool,  // to new offers
}

pub data PoemName { title: Title, poet: PoetName }

// Two poems with the same key are taken to be the same poem.
pub type NameKey = (Text, Text)

pub fn PoemName.key(self) -> NameKey { (spelling.as_read(@title), spelling.as_read(@poet)) }
pub fn Poem.name(self) -> PoemName { PoemName { title: @title, poet: @poet } }
pub fn Poem.name_key(self) -> NameKey { @name().key() }

pub data PoemIndexes { book: store.Index<Text>, name: store.Index<(Text, Text)> }

pub PoemIndexes is store.Indexes<Text, Poem> {
  fn add_keys(edit self, _id: Text, poem: Poem) {
    @book.add(poem.book_id)
    @name.add_unique(poem.name_key())
  }
}

// A poem's id and then an editor's. Each editor has at most one offer for a poem.
pub type OfferKey = (Text, Text)

// A poem's id and then a record's own.
pub type RecordKey = (Text, Text)

// An offer's key or a record's. The two never share one.
pub type HolderKey = (Text, Text)

pub type State {
  pub names: store.Table<Text, UserName> = store.Table(),                           // by user id
  pub books: store.Table<Text, Book> = store.Table(),                               // by id
  pub poems: store.Table<Text, Poem, store.InMemory, PoemIndexes> = store.Table(),  // by id

  // By poem id, the names that it has given up since its first offer or record, oldest first.
  pub former_names: store.Table<Text, List<FormerName>, store.InMemory, FormerNameIndexes> =
    store.Table(),

  // Each belongs to its editor, and only access.stet and the rules below can look inside one.
  pub offers: store.Table<OfferKey, Private<Offer>> = store.Table(),

  // The printings that were arranged outside the desk, which are as private as offers.
  pub records: store.Table<RecordKey, Private<Record>> = store.Table(),

  // The months that each accepted offer holds, and each record that hasn't been removed. This is
  // all that other editors learn of either.
  pub promises: store.Table<HolderKey, Slot> = store.Table(),
}

pub State is store.Tables

pub fn State.book_of(self, poem: Poem) -> Book {
  @books.get(poem.book_id) else panic("a poem's book exists")
}

pub fn State.poems_by_title(self) -> List<(Text, Poem)> {
  @poems.all().to_list().sorted_by(((_, poem)) => text_search.fold(poem.title))
}

// Looks inside a private row. Only the rules and the claims may, as main.stet makes sure.
fn opened<T: Copy>(row: Private<T>?) -> T? {
  stored = try row
  stored.read(private_rows.read_as(stored.owner))
}

// Gives a poem's rows in a table of offers, records or promises, in the order of their keys.
pub fn rows_for_poem<T: Copy + Owned>(
  table: store.Table<HolderKey, T>,
  poem_id: Str,
) -> List<(HolderKey, T)> {
  spec wanted = table.entries().filter(it => it.0.0 == poem_id)
  claim identical(result, wanted)
  claim every (key, row) in result { key.0 == poem_id and table.row(key) == row }
  claim every key: HolderKey {
    if key.0 == poem_id and table.row(key) is some(row) { result.has((key, row)) }
  }

  rows = table.all().under(poem_id).to_list()
  prove wanted.strictly_sorted((a, b) => a.0.1 < b.0.1)
  prove every it in rows { wanted.has(it) }

  proof same_members_sorted(rows, wanted, (a, b) => a.0.1 < b.0.1)
  rows
}

pub const database = saved_state.Database<State>.new()

// Users sign in with an email address that they've shown is theirs. Their session is in a cookie.
pub const store_options: saved_state.Options = saved_state.Options {
  members: members.Options {
    token_transport: :cookie,
    names: :confirmed_emails,
    top_role: Role.translator.rank(),  // so that a translator who leaves can be removed by another
  },

  // Declining the ruled-out offers rewrites them all in one change, and a poem's screen can show
  // more of them than the default of 64 MiB.
  max_change_bytes: 128 << 20,
}

pub State is saved_state.Stored {
  keeps_members = true
  keeps_jobs = true
  staff_role = Role.translator.rank()  // The lowest rank for an export that takes `Staff`.

  // This runs after every change, whichever mutation, job or sign-up made it. If a rule is broken,
  // nothing is saved. The rules here say who may change each table, and the parts say how.
  fn rules(before: State, after: State, edit tx: Tx) {
    State { names, books, poems, former_names: _, offers, records, promises: _ } = after
    by_translator = is_by_translator(tx)

    only_own_name = names.all_changes(before.names, (member_id, _, _) => member_id == tx.user_id)
    tx.guard_rule("only the translator can set someone else's name", only_own_name or by_translator)

    no_book_or_poem = books.all_changes(before.books, (_, _, _) => false)
      and poems.all_changes(before.poems, (_, _, _) => false)
    var kept = tx.keeps_rule(
      "only the translator can change a book or a poem",
      no_book_or_poem or by_translator,
    )
    proved require kept

    only_own_offers = offers.all_changes(before.offers, (key, _, _) => key.1 == tx.user_id)
    kept = tx.keeps_rule("an editor can't change another's offer", only_own_offers or by_translator)
    proved require kept

    no_record = records.all_changes(before.records, (_, _, _) => false)
    kept =
      tx.keeps_rule("only the translator makes or changes a record", no_record or by_translator)
    proved require kept

    // The routes only have to prove these because this function has a `proved require` of its own.
    book_and_poem_rules(before, after, edit tx)
    former_name_rules(before, after, edit tx)
    offer_rules(before, after, edit tx)
    record_rules(before, after, edit tx)
  }

  // These run after every change too, and a new release tests them on all of the saved rows.
  fn invariants(before: State, after: State, edit checks: Checks) {
    kept = checks.keeps_rule("every poem is in a book", poems_have_books(before, after))
    proved require kept

    promise_invariants(before, after, edit checks)

    // Those only look at the rows that have changed. This shows that they're enough.
    proved require if before.is_sound() and checks.have_passed() { after.is_sound() }
  }
}

fn is_by_translator(tx: Tx) -> Bool { tx.role >= Role.translator.rank() }
