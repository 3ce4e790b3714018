// How far a book can move, and what moving it would do to the offers for its poems.
import locale
import ../../share/months { Month }
import ../../share/negotiation { Summary }
import ../../share/slots { Slot }
import ../../src/desk { PoemOverview }
import ./disabled_editors
import ./standing

// Says how far the book could be brought forward, if a promise is what would stop it.
pub view RoomToMove(contents: List<PoemOverview>) {
  schedule = contents.first()?.poem.schedule else return
  promised = contents.flat_map(it => it.poem.schedule.promised)
  closed = last_closed_month(schedule.book, promised, schedule.this_month) else return

  <p class="room">
    if closed + 1 == schedule.book.month {
      "Your promises leave no room to bring it forward a month."
    } else {
      "Your promises let you bring it forward as far as {months.name(closed + 1)}."
    }
  </p>
}

// Gives the latest of the coming months before the book's in which it would break a promise.
fn last_closed_month(book: Slot, promised: [Slot], this_month: Month) -> Month? {
  for month in reverse this_month..book.month {
    if not promised.all(slot => slots.are_compatible(slot, book.moved_to(month))) { return month }
  }

  none
}

// Warns of what would happen if the book took the slot that's being typed.
pub view MoveWarning(contents: List<PoemOverview>, book: Slot) {
  live broken = in_the_way(contents, book, (offer, _) => offer.status is :accepted)
    + records_in_the_way(contents, book)
  live rivals = in_the_way(contents, book, (offer, it) => offer.can_go_ahead(it.poem.schedule))

  if not @broken.is_empty() {
    <p class="alert danger" role="status">
      "This would break your promise to {locale.list(@broken)}."
    </p>
  } else if not @rivals.is_empty() {
    <p class="alert warning" role="status">"This would rule out {locale.list(@rivals)}."</p>
  }
}

fn in_the_way(
  contents: [PoemOverview],
  book: Slot,
  counts: fn(Summary, PoemOverview) -> Bool,
) -> List<Text> {
  var names = List<Text>()
  for it in contents {
    for row in it.offers {
      if counts(row.offer, it) and not slots.are_compatible(row.offer.slot, book) {
        note = disabled_editors.note(row.editor_id)
        names.push("{row.offer.magazine}{note} for “{it.poem.title}”")
      }
    }
  }

  names
}

fn records_in_the_way(contents: [PoemOverview], book: Slot) -> List<Text> {
  contents.flat_map(it => {
    it.records
      .filter(row => not slots.are_compatible(row.slot, book))
      .map(row => "{standing.record_name(row.magazine)} for “{it.poem.title}”")
  })
}
