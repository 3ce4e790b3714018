// What the server saves, and the rules that it follows. Rows are held in memory, and each change is
// synced to a log on disk before the reply is sent.
part agreements
part facts
part former_names
part promises
part record_rules

import calls
import text_search
import time
import unicode
import server/members
import server/private_rows { Private }
import server/saved_state
import server/store
import ../share/months { Month }
import ../share/negotiation { Event, Message, Offer, Status, Terms }
import ../share/outside { Record }
import ../share/quotes
import ../share/schedule { Schedule }
import ../share/slots { ExclusiveMonths, Slot }
import ../share/wording
import ./roles { Role }

// A form shows the message that follows each `where`.
pub type UserName = Text
  where not it.is_blank() and it.char_count() <= 100, "Enter a name of up to 100 characters."

pub type Title = Text
  where not it.is_blank() and it.char_count() <= 200, "Enter a title of up to 200 characters."

pub type OriginalTitle = Text where it.char_count() <= 200, "Keep the title to 200 characters."

pub type PoetName = Text
  where not it.is_blank() and it.char_count() <= 100,
    "Enter the poet's name, in up to 100 characters."

pub type Blurb = Text where it.char_count() <= 600, "Keep this to 600 characters."

pub data Book {
  title: Title,
  date: time.Date,
  exclusive_months: ExclusiveMonths = 0,
  is_published: Bool = false,  // on the translator's word
}

pub data Poem {
  title: Title,
  original_title: OriginalTitle,
  poet: PoetName,
  blurb: Blurb,
  book_id: Text,
  is_open: Bool,  // to new offers
}

pub data PoemName { title: Title, poet: PoetName }

// Two poems with the same key are taken to be the same poem.
pub type NameKey = (Text, Text)

pub fn PoemName.key(self) -> NameKey { (as_read(@title), as_read(@poet)) }
pub fn Poem.name(self) -> PoemName { PoemName { title: @title, poet: @poet } }
pub fn Poem.name_key(self) -> NameKey { @name().key() }

// Leaves out what depends on the keyboard, or can't be seen on a page.
pub fn as_read(typed: Str) -> Text {
  // NFKC breaks some marks in two, such as ´, and brings others out of a letter, such as ŉ.
  normal = quotes.straightened(unicode.nfkc(quotes.straightened(typed)))
  var plain = ""
  for character in normal.chars {
    match character {
      '‐' => plain.add("-")
      else => if not unicode.is_default_ignorable(character) { plain.push_char(character) }
    }
  }

  unicode.name_key(unicode.words(plain).join(" "))
}

pub data PoemIndexes { book: store.Index<Text>, name: store.Index<(Text, Text)> }

pub PoemIndexes is store.Indexes<Text, Poem> {
  fn add_keys(edit self, _id: Text, poem: Poem) {
    @book.add(poem.book_id)
    @name.add_unique(poem.name_key())
  }
}

// A poem's id and then an editor's. Each editor has at most one offer for a poem.
pub type OfferKey = (Text, Text)

// A poem's id and then a record's own.
pub type RecordKey = (Text, Text)

// An offer's key or a record's. The two never share one.
pub type HolderKey = (Text, Text)

pub type State {
  pub names: store.Table<Text, UserName> = store.Table(),                           // by user id
  pub books: store.Table<Text, Book> = store.Table(),                               // by id
  pub poems: store.Table<Text, Poem, store.InMemory, PoemIndexes> = store.Table(),  // by id

  // By poem id, the names that it has given up since its first offer or record, oldest first.
  pub former_names: store.Table<Text, List<FormerName>, store.InMemory, FormerNameIndexes> =
    store.Table(),

  // Each belongs to its editor, and only access.stet and the rules below can look inside one.
  pub offers: store.Table<OfferKey, Private<Offer>> = store.Table(),

  // The printings that were arranged outside the desk, which are as private as offers.
  pub records: store.Table<RecordKey, Private<Record>> = store.Table(),

  // The months that each accepted offer holds, and each record that hasn't been removed. This is
  // all that other editors learn of either.
  pub promises: store.Table<HolderKey, Slot> = store.Table(),
}

pub State is store.Tables

pub fn State.book_of(self, poem: Poem) -> Book {
  @books.get(poem.book_id) else panic("a poem's book exists")
}

pub fn State.poems_by_title(self) -> List<(Text, Poem)> {
  @poems.all().to_list().sorted_by(((_, poem)) => text_search.fold(poem.title))
}

// Gives a poem's rows in a table of offers, records or promises, in the order of their keys.
pub fn rows_for_poem<T: Copy + Owned>(
  table: store.Table<HolderKey, T>,
  poem_id: Str,
) -> List<(HolderKey, T)> {
  spec wanted = table.entries().filter(it => it.0.0 == poem_id)
  claim identical(result, wanted)
  claim every (key, row) in result { key.0 == poem_id and table.row(key) == row }
  claim every key: HolderKey {
    if key.0 == poem_id and table.row(key) is some(row) { result.has((key, row)) }
  }

  rows = table.all().under(poem_id).to_list()
  prove rows.strictly_sorted((a, b) => a.0.1 < b.0.1)
  prove wanted.strictly_sorted((a, b) => a.0.1 < b.0.1)
  prove every it in rows { wanted.has(it) }
  prove every it in wanted { it.0.0 == poem_id and table.row(it.0) == it.1 }
  prove every key: HolderKey {
    if key.0 == poem_id and table.row(key) is some(row) { rows.has((key, row)) }
  }

  prove every it in wanted { rows.has(it) }
  proof same_members_sorted(rows, wanted, (a, b) => a.0.1 < b.0.1)
  rows
}

pub const database = saved_state.Database<State>.new()

// Users sign in with an email address that they've shown is theirs. Their session is in a cookie.
pub const store_options: saved_state.Options = saved_state.Options {
  members: members.Options {
    token_transport: :cookie,
    names: :confirmed_emails,
    top_role: Role.translator.rank(),  // so that a translator who leaves can be removed by another
  },

  // Declining the ruled-out offers rewrites them all in one change, and a poem's screen can show
  // more of them than the default of 64 MiB.
  max_change_bytes: 128 << 20,
}

pub State is saved_state.Stored {
  keeps_members = true
  keeps_jobs = true
  staff_role = Role.translator.rank()  // The lowest rank for an export that takes `Staff`.

  // This runs after every change, whichever mutation, job or sign-up made it. If a rule is broken,
  // nothing is saved. state.tests breaks each rule on purpose.
  fn rules(before: State, after: State, edit tx: saved_state.Tx) {
    State { names, books, poems, former_names, offers, records, promises } = after
    is_translator = tx.role >= Role.translator.rank()

    only_own_name = names.all_changes(before.names, (member_id, _, _) => member_id == tx.user_id)
    tx.guard_rule("only the translator can set someone else's name", only_own_name or is_translator)

    list_is_untouched = books.all_changes(before.books, (_, _, _) => false)
      and poems.all_changes(before.poems, (_, _, _) => false)
    kept_list = tx.keeps_rule(
      "only the translator can change a book or a poem",
      list_is_untouched or is_translator,
    )
    proved require kept_list

    are_kept = offers.all_changes(before.offers, (key, _, stored) => stored?.owner == key.1)
    kept_offers = tx.keeps_rule("an offer stays its editor's, and is never deleted", are_kept)
    proved require kept_offers

    wanted_poems_stay = poems.all_changes(before.poems, (id, _, poem) => {
      poem is not none or offers.count_under(id) + records.count_under(id) == 0
    })

    kept_poems =
      tx.keeps_rule("a poem that has had an offer or a record isn't deleted", wanted_poems_stay)
    proved require kept_poems

    published_books_stay = books.all_changes(before.books, (_, old_book, new_book) => {
      (some(was), some(book)) = (old_book, new_book) else return true
      not was.is_published or (book.is_published and book.date == was.date)
    })

    kept_published =
      tx.keeps_rule("a published book keeps its mark and its date", published_books_stay)
    proved require kept_published

    today = time.date(tx.now)
    printed_poems_stay = poems.all_changes(before.poems, (_, old_poem, new_poem) => {
      (some(was), some(poem)) = (old_poem, new_poem) else return true
      book = before.books.get(was.book_id) else return true
      poem.book_id == was.book_id or (today <= book.date and not book.is_published)
    })

    kept_printed = tx.keeps_rule("a poem doesn't move out of a printed book", printed_poems_stay)
    proved require kept_printed

    names_stay = poems.all_changes(before.poems, (id, old_poem, _) => {
      was = old_poem else return true
      before.offers.count_under(id) + before.records.count_under(id) == 0
        or after.holds_name(id, was.name_key())
    })
      and former_names.all_changes(before.former_names, (id, old_names, _) => {
        (old_names else []).all(name => after.holds_name(id, name.key()))
      })

    kept_names =
      tx.keeps_rule("a poem keeps each name it's had since its first offer or record", names_stay)
    proved require kept_names

    names_are_own = poems.all_changes(before.poems, (id, old_poem, new_poem) => {
      key = new_poem?.name_key() else return true
      old_poem?.name_key() == key or after.other_formerly_named(id, key) is none
    })

    kept_own_names = tx.keeps_rule("no poem takes another's former name", names_are_own)
    proved require kept_own_names

    own_offers_only = offers.all_changes(before.offers, (key, _, _) => key.1 == tx.user_id)
    kept_own_offers =
      tx.keeps_rule("an editor can't change another's offer", own_offers_only or is_translator)
    proved require kept_own_offers

    (user_id, this_month) = (tx.user_id, months.at(tx.now))
    editors_terms = all_offer_changes(before, after, user_id, it => it.has_editors_terms())
    kept_terms = tx.keeps_rule("only its editor sets an offer's terms", editors_terms)
    proved require kept_terms

    true_suggestions =
      all_offer_changes(before, after, user_id, it => it.has_translators_suggestion(is_translator))
    kept_suggestions = tx.keeps_rule("only the translator suggests a month", true_suggestions)
    proved require kept_suggestions

    both_agreed =
      all_offer_changes(before, after, user_id, it => it.has_consent_for_deal(is_translator))
    kept_consent = tx.keeps_rule("a deal takes both sides", both_agreed)
    proved require kept_consent

    are_spared =
      all_offer_changes(before, after, user_id, it => it.spares_disabled_editor(tx.members))
    kept_spared = tx.keeps_rule("a disabled editor gets no acceptance or suggestion", are_spared)
    proved require kept_spared

    deals_stand = all_offer_changes(
      before,
      after,
      user_id,
      it => it.leaves_deal_standing(is_translator, tx.members, this_month),
    )
    kept_deals = tx.keeps_rule("a deal stands unless it's duly released or cancelled", deals_stand)
    proved require kept_deals

    stay_ended = all_offer_changes(before, after, user_id, it => it.leaves_ended_offer_to_editor())
    kept_ended = tx.keeps_rule("only its editor reopens an offer that has ended", stay_ended)
    proved require kept_ended

    are_revised = all_offer_changes(before, after, user_id, it => it.has_new_revision())
    kept_revisions = tx.keeps_rule("an offer that changes gets a new revision", are_revised)
    proved require kept_revisions

    history_stays = all_offer_changes(before, after, user_id, it => it.keeps_earlier_history())
    kept_history = tx.keeps_rule("an offer's earlier history never changes", history_stays)
    proved require kept_history

    not_past = promises.all_changes(before.promises, (key, old_slot, new_slot) => {
      month = new_slot?.month else return true
      month >= this_month or old_slot?.month == month or records.has(key)
    })

    kept_not_past = tx.keeps_rule("no deal is made for a month that has passed", not_past)
    proved require kept_not_past

    by_translator = records.all_changes(before.records, (_, _, _) => is_translator)
    kept_recorder = tx.keeps_rule("only the translator makes or changes a record", by_translator)
    proved require kept_recorder

    records_stay = records.all_changes(before.records, (_, old_row, new_row) => {
      new_row is not none and opened(old_row)?.is_removed != true
    })

    kept_records = tx.keeps_rule("a record isn't deleted, nor changed once removed", records_stay)
    proved require kept_records

    now = tx.now
    are_logged = all_record_changes(before, after, it => it.adds_one_line(now))
    kept_lines = tx.keeps_rule("each change adds one line to a record's history", are_logged)
    proved require kept_lines

    begun_stay = all_record_changes(before, after, it => it.keeps_begun_months(this_month))
    kept_begun = tx.keeps_rule("a begun record keeps its months unless it's mistaken", begun_stay)
    proved require kept_begun
  }

  // These run after every change too, and a new release tests them on all of the saved rows.
  fn invariants(before: State, after: State, edit checks: saved_state.Checks) {
    State { books, poems, offers, records, promises, .. } = after

    has_book = poems.all_new_values(before.poems, poem => poem.book_id, id => books.has(id))
      and books.all_changes(before.books, (id, _, _) => {
        books.has(id) or poems.count_by(it => it.book, id) == 0
      })

    kept_has_book = checks.keeps_rule("every poem is in a book", has_book)
    proved require kept_has_book

    are_matched = offers.all_changes(before.offers, (key, _, _) => after.promise_matches(key))
      and records.all_changes(before.records, (key, _, _) => after.promise_matches(key))
      and promises.all_changes(before.promises, (key, _, _) => after.promise_matches(key))
    kept_matched =
      checks.keeps_rule("the promises are the accepted offers and the records", are_matched)
    proved require kept_matched

    promises_fit = promises.all_changes(before.promises, (key, _, slot) => {
      if slot is some(promised) { after.has_place_for(key, promised) } else { true }
    })

    kept_promises_fit =
      checks.keeps_rule("a promise clashes with no other, nor with the book", promises_fit)
    proved require kept_promises_fit

    poems_fit = poems.all_changes(before.poems, (id, _, poem) => after.book_suits(id, poem))
    kept_poems_fit = checks.keeps_rule("moving or deleting a poem breaks no promise", poems_fit)
    proved require kept_poems_fit

    books_fit = books.all_changes(before.books, (id, old_book, new_book) => {
      (some(was), some(book)) = (old_book, new_book) else return true
      book.slot() == was.slot() or after.promise_broken_by_moving(id, book) is none
    })

    kept_books_fit = checks.keeps_rule("moving a book breaks no promise", books_fit)
    proved require kept_books_fit

    // A new release starts from an empty `before`, and this walk is what tests its saved promises.
    checks.guard_rule(
      "the saved promises fit",
      before.promises.size() > 0 or after.has_place_for_all(),
    )

    // The rules above only look at the rows that have changed. This shows that they're enough.
    proved require if before.is_sound() and checks.have_passed() { after.is_sound() }
  }
}
