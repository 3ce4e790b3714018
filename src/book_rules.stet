// How books and poems may change. These don't use the code in books.stet and poems.stet, which they
// check.
part of state

fn book_and_poem_rules(before: State, after: State, edit tx: Tx) {
  var kept = tx.keeps_rule(
    "a poem that has had an offer or a record isn't deleted",
    wanted_poems_stay(before, after),
  )
  proved require kept

  kept = tx.keeps_rule(
    "a published book keeps its mark and its date",
    published_books_stay(before, after),
  )
  proved require kept

  kept = tx.keeps_rule(
    "a poem doesn't move out of a printed book",
    printed_poems_stay(before, after, time.date(tx.now)),
  )
  proved require kept
}

fn wanted_poems_stay(before: State, after: State) -> Bool {
  after.poems.all_changes(before.poems, (id, _, poem) => {
    poem is not none or after.offers.count_under(id) + after.records.count_under(id) == 0
  })
}

fn published_books_stay(before: State, after: State) -> Bool {
  after.books.all_changes(before.books, (_, old_book, new_book) => {
    (some(was), some(book)) = (old_book, new_book) else return true
    not was.is_published or (book.is_published and book.date == was.date)
  })
}

fn printed_poems_stay(before: State, after: State, today: time.Date) -> Bool {
  after.poems.all_changes(before.poems, (_, old_poem, new_poem) => {
    (some(was), some(poem)) = (old_poem, new_poem) else return true
    book = before.books.get(was.book_id) else return true
    poem.book_id == was.book_id or (today <= book.date and not book.is_published)
  })
}

// It's inline so that the proof of `is_sound` can see into it.
inline fn poems_have_books(before: State, after: State) -> Bool {
  after.poems.all_new_values(before.poems, poem => poem.book_id, id => after.books.has(id))
    and after.books.all_changes(before.books, (id, _, _) => {
      after.books.has(id) or after.poems.count_by(it => it.book, id) == 0
    })
}
