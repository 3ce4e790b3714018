// The lines in which a book thanks the magazines that printed its poems before it. Each name is
// single-spaced, as the page shows it, since a line break would start a line that's no magazine's.
import text_search
import server/backend { Now, Staff }
import ../share/months { Month }
import ../share/spelling
import ../share/wording
import ./access
import ./books
import ./state { PoemName, State }

data Printing { magazine: Text, month: Month, poem: PoemName }

export query for_book(staff: Staff, db: State, now: Now, id: Text) -> List<Text> {
  book_month = books.find(db, id).slot().month
  var printings = List<Printing>()
  for (poem_id, poem) in db.poems.all_with_key(it => it.book, id).to_list() {
    // These are the deals, and the records that haven't been removed.
    for (key, slot) in db.promises.all().under(poem_id).to_list() {
      if slot.month > book_month { continue }
      magazine = spelling.single_spaced(access.holder_name(db, staff, key))
      printings.push(Printing { magazine, month: slot.month, poem: poem.name() })
    }
  }

  lines_for(printings, months.at(now))
}

fn lines_for(printings: [Printing], this_month: Month) -> List<Text> {
  grouped(printings, it => alphabetical(it.magazine)).map(in_magazine => {
    magazine = earliest(in_magazine).magazine
    by_poem = grouped(in_magazine, it => (alphabetical(it.poem.title), alphabetical(it.poem.poet)))
    "{magazine}: {by_poem.map(of_poem => credit(earliest(of_poem), this_month)).join("; ")}"
  })
}

fn credit(printing: Printing, this_month: Month) -> Text {
  PoemName { title, poet } = printing.poem
  name = wording.title_and_poet(spelling.single_spaced(title), spelling.single_spaced(poet))
  if printing.month > this_month { "{name} (forthcoming)" } else { name }
}

fn earliest(group: [Printing]) -> Printing {
  group.min_by(it => (it.month, it.magazine[..])) else panic("a group isn't empty")
}

// Puts together the printings that have the same key, and gives the groups in their keys' order.
fn grouped<K: Key + Ordered + Copy + Owned>(
  printings: [Printing],
  key_of: fn(Printing) -> K,
) -> List<List<Printing>> {
  var groups = Map<K, List<Printing>>()
  for printing in printings { groups.get_or_insert(key_of(printing), []).push(printing) }
  groups.keys().sorted().filter_map(key => groups.get(key))
}

// Two names have the same key just if they'd be the same title. Accents only decide a tie, so that
// "Éclat" comes before "Granta".
fn alphabetical(name: Str) -> (Text, Text) {
  plain = spelling.as_read(name)
  (text_search.fold(plain), plain)
}
