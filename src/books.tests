import tasks
import test_tabs { css }
import server/scenarios { anonymous, wait }
import ../share/samples { day, first, reprint }
import ./helpers {
  accept_from, add_book, add_poem, book_with_id, change_poem, joined, move_book, offer, publish,
  translator, translator_on,
}
import ./main { play }

test "only the translator can list or change books" with scenarios {
  play(() => {
    (desk, ann) = (translator(), joined("ann"))
    book = book_with_id(desk, add_book(desk, "Azaleas", "2028-03-14"))
    change = Edit.of(book.details, BookDetails { ..book.details, title: "Mine" })
    expect anonymous().send(Server.books.list()) fails e and e.kind is :signed_out
    expect ann.send(Server.books.list()) fails e and e.kind is :forbidden
    expect ann.send(Server.books.add(book.details)) fails e and e.kind is :forbidden
    expect ann.send(Server.books.update(book.id, change, false)) fails e and e.kind is :forbidden
    expect ann.send(Server.books.mark_published(Seen.of(book))) fails e and e.kind is :forbidden
    expect ann.send(Server.books.delete(Seen.of(book))) fails e and e.kind is :forbidden
  })
}

test "a book's date is from today to ten years ahead" with scenarios {
  play(() => {
    desk = translator()
    id = add_book(desk, "Azaleas", "2027-03-01")
    move_book(desk, id, "2037-03-01")
    expect add_book(desk, "Late", "2027-02-28") fails e and e.message == "That date has passed."
    expect move_book(desk, id, "2027-02-28") fails e and e.message == "That date has passed."
    expect move_book(desk, id, "2037-03-02") fails e and e.message.contains("ten years")
  })
}

test "a book whose date has passed can be renamed or put off" with scenarios {
  play(() => {
    desk = translator()
    id = add_book(desk, "Azalias", "2027-03-01")
    wait(48h)
    seen = book_with_id(desk, id).details
    _ = desk.send(
      Server.books.update(id, Edit.of(seen, BookDetails { ..seen, title: "Azaleas" }), false)
    )
    move_book(desk, id, "2027-09-01", is_not_out: true)
    expect book_with_id(desk, id).details
      == BookDetails { title: "Azaleas", date: day("2027-09-01") }
  })
}

test "a book that may be in print isn't put off unasked, to let a magazine be first"
    with scenarios {
  play(() => {
    (book, road) = book_for_march_10()
    desk = translator_on("2027-03-11")
    expect move_book(desk, book, "2028-03-10") fails e and e.message.contains("hasn't come out")
    expect offer(joined("ann"), road, first("2027-06", 3)) fails e
      and e.message.contains("before the book's")
  })
}

test "a late book is put off once the translator confirms that it isn't out"
    with scenarios, test_tabs {
  play(() => {
    (book, road) = book_for_march_10()
    desk = translator_on("2027-03-11")
    tab = desk.open_tab("/desk")
    question: List<Text> = ["Azaleas was due on March 10, 2027. Has it come out?"]
    expect tab.texts(css(".out-question p")) == question
    tab.click("Put it off in Books")
    expect tab.texts(css(".book .out-question p")) == question
    tab.click("Put it off: Azaleas")
    tab.type("Publication date", "2027-09-10")
    tab.click("Save")
    expect tab.is_visible("To put this book off, confirm that it hasn't come out.")
    expect book_with_id(desk, book).details.date == day("2027-03-10")

    tab.click("This book hasn't come out, so it can be put off")
    tab.click("Save")
    expect book_with_id(desk, book).details.date == day("2027-09-10")
    expect not tab.is_visible("Has it come out?")
    tab.click("Desk")
    expect not tab.is_visible("Has it come out?")
    offer(joined("ann"), road, first("2027-06", 3))
    accept_from(desk, road, "ann")
  })
}

// Returns the ids of a book that's dated 10 March 2027, and of its poem.
fn book_for_march_10() -> (Text, Text) {
  desk = translator()
  book = add_book(desk, "Azaleas", "2027-03-10")
  (book, add_poem(desk, book, "The Road"))
}

test "the translator adds, edits and deletes books, which are listed by date"
    with scenarios, test_tabs {
  play(() => {
    desk = translator()
    _ = add_book(desk, "Azaleas", "2028-03-14")
    tab = desk.open_tab("/books")
    tab.click("Add a book")
    tab.type("Title", "Sky, Wind and Stars")
    tab.type("Publication date", "2026-10-05")
    tab.click("Add book")
    expect tab.is_visible("That date has passed.")
    tab.type("Publication date", "2027-10-05")
    tab.click("Add book")
    expect tab.texts(css(".book h2")) == ["Sky, Wind and Stars", "Azaleas"]

    tab.click("Edit Azaleas")
    tab.type("The book's own exclusive months", "6")
    tab.click("Save")
    expect tab.texts(css(".book hgroup p"))
      == ["October 5, 2027", "March 14, 2028 · exclusive for 6 months"]

    tab.click("Delete Azaleas")
    tab.click("Delete")
    expect tab.texts(css(".book h2")) == ["Sky, Wind and Stars"]
  })
}

// ## Published books

test "a book can be marked as published from its date, which then holds it and its poems"
    with scenarios {
  play(() => {
    (book, road) = book_for_march_10()
    expect publish(translator_on("2027-03-09"), book) fails e
      and e.message == "A book can't be marked as published before its date."
    desk = translator_on("2027-03-10")
    publish(desk, book)

    seen = book_with_id(desk, book).details
    corrected = BookDetails { ..seen, title: "Azalea Flowers", exclusive_months: 1 }
    _ = desk.send(Server.books.update(book, Edit.of(seen, corrected), false))
    _ = add_poem(desk, book, "Invocation")
    expect book_with_id(desk, book)
      == ListedBook { id: book, details: corrected, stage: :published }

    expect move_book(desk, book, "2028-03-10", is_not_out: each(false, true)) fails e
      and e.message == "This book has been published, so its date can't change."
    later = add_book(desk, "Selected Poems", "2028-06-10")
    expect change_poem(desk, road, it => it.book_id = later) fails e
      and e.message == "This poem has already appeared in “Azalea Flowers”."

    ann = joined("ann")
    expect offer(ann, road, first("2027-06")) fails e and e.message.contains("before the book's")
    offer(ann, road, reprint("2027-06"))
    accept_from(desk, road, "ann")
  })
}

test "marking a book takes a confirmation, and is only asked for once its date has passed"
    with scenarios, test_tabs {
  (today, screen) =
    each(("2027-03-10", "/books"), ("2027-03-11", "/books"), ("2027-03-11", "/desk"))
  play(() => {
    book = add_book(translator(), "Azaleas", "2027-03-10")
    _ = add_book(translator(), "Winter", "2027-03-12")
    desk = translator_on(today)
    tab = desk.open_tab(screen)
    expect tab.count(css(".out-question")) == if today == "2027-03-11" { 1 } else { 0 }
    expect not tab.is_visible("Mark as published: Winter")

    tab.click("Mark as published: Azaleas")
    expect tab.has_text(css("dialog"), "This is final. Its date stays March 10, 2027")
    tab.click("Cancel")
    expect book_with_id(desk, book).stage != :published
    tab.click("Mark as published: Azaleas")
    tab.click("It's published")
    expect tab.count(css(".out-question")) == 0

    tab.visit("/books")
    expect tab.texts(css(".book .badge")) == ["Published"]
    tab.click("Edit Azaleas")
    expect tab.is_disabled("Publication date")
  })
}

test "a date that's being typed goes back if the book is marked meanwhile"
    with scenarios, test_tabs {
  play(() => {
    desk = translator()
    book = add_book(desk, "Azaleas", "2027-03-01")
    tab = desk.open_tab("/books")
    tab.click("Edit Azaleas")
    tab.type("Publication date", "2027-09-10")
    publish(desk, book)
    wait(15s)
    expect tab.value("Publication date") == "2027-03-01"
  })
}

test "of marking a book and putting it off at once, one goes through" with scenarios {
  play(() => {
    (id, _) = book_for_march_10()
    desk = translator_on("2027-03-11")
    book = book_with_id(desk, id)
    later = BookDetails { ..book.details, date: day("2028-03-10") }
    simulate(only: [], () => {
      replies = tasks.map_index(2, i => if i == 0 {
        desk.post_call(Server.books.mark_published(Seen.of(book)))
      } else {
        desk.post_call(Server.books.update(id, Edit.of(book.details, later), true))
      })

      saved = book_with_id(desk, id)
      is_published = saved.stage is :published
      expect replies.map(reply => reply.status())
        == if is_published { [200, 400] } else { [400, 200] }
      expect saved.details == if is_published { book.details } else { later }
    })
  })
}
