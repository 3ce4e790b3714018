import test_tabs { css }
import server/scenarios { TestClient, anonymous, wait }
import ../share/months { day }
import ../share/slots { first }
import ./account { joined, translator, translator_on }
import ./answers { accept_from }
import ./main { play }
import ./offers { offer }
import ./poems { add_poem }

// Returns the new book's id.
pub fn add_book(desk: TestClient, title: Title, date: Str) -> Text {
  desk.send(Server.books.add(BookDetails { title, date: day(date) }))
}

pub fn book_with_id(desk: TestClient, id: Str) -> ListedBook {
  desk.send(Server.books.list()).first_where(book => book.id == id)
    else panic("there's no such book")
}

pub fn move_book(
  desk: TestClient,
  id: Str,
  date: Str,
  exclusive_months: ExclusiveMonths = 0,
  is_not_out: Bool = false,
) {
  seen = book_with_id(desk, id).details
  moved = BookDetails { ..seen, date: day(date), exclusive_months }
  _ = desk.send(Server.books.update(id, Edit.of(seen, moved), is_not_out))
}

test "only the translator can list or change books" with scenarios {
  play(() => {
    (desk, ann) = (translator(), joined("ann"))
    book = book_with_id(desk, add_book(desk, "Azaleas", "2028-03-14"))
    change = Edit.of(book.details, BookDetails { ..book.details, title: "Mine" })
    expect anonymous().send(Server.books.list()) fails e and e.kind is :signed_out
    expect ann.send(Server.books.list()) fails e and e.kind is :forbidden
    expect ann.send(Server.books.add(book.details)) fails e and e.kind is :forbidden
    expect ann.send(Server.books.update(book.id, change, false)) fails e and e.kind is :forbidden
    expect ann.send(Server.books.delete(Seen.of(book))) fails e and e.kind is :forbidden
  })
}

test "a book's date is from today to ten years ahead" with scenarios {
  play(() => {
    desk = translator()
    id = add_book(desk, "Azaleas", "2027-03-01")
    move_book(desk, id, "2037-03-01")
    expect add_book(desk, "Late", "2027-02-28") fails e and e.message == "That date has passed."
    expect move_book(desk, id, "2027-02-28") fails e and e.message == "That date has passed."
    expect move_book(desk, id, "2037-03-02") fails e and e.message.contains("ten years")
  })
}

test "a book whose date has passed can be renamed or put off" with scenarios {
  play(() => {
    desk = translator()
    id = add_book(desk, "Azalias", "2027-03-01")
    wait(48h)
    seen = book_with_id(desk, id).details
    _ = desk.send(
      Server.books.update(id, Edit.of(seen, BookDetails { ..seen, title: "Azaleas" }), false)
    )
    move_book(desk, id, "2027-09-01", is_not_out: true)
    expect book_with_id(desk, id).details
      == BookDetails { title: "Azaleas", date: day("2027-09-01") }
  })
}

test "a book that may be in print isn't put off unasked, to let a magazine be first"
    with scenarios {
  play(() => {
    (book, road) = book_for_march_10()
    desk = translator_on("2027-03-11")
    expect move_book(desk, book, "2028-03-10") fails e and e.message.contains("hasn't come out")
    expect offer(joined("ann"), road, first("2027-06", 3)) fails e
      and e.message.contains("before the book's")
  })
}

test "a late book is put off once the translator confirms that it isn't out"
    with scenarios, test_tabs {
  play(() => {
    (book, road) = book_for_march_10()
    desk = translator_on("2027-03-11")
    tab = desk.open_tab("/books")
    tab.click("Edit Azaleas")
    tab.type("Publication date", "2027-09-10")
    tab.click("Save")
    expect tab.is_visible("To put this book off, confirm that it hasn't come out.")
    expect book_with_id(desk, book).details.date == day("2027-03-10")

    tab.click("This book hasn't come out, so it can be put off")
    tab.click("Save")
    expect book_with_id(desk, book).details.date == day("2027-09-10")
    offer(joined("ann"), road, first("2027-06", 3))
    accept_from(desk, road, "ann")
  })
}

// Returns the ids of a book that's dated 10 March 2027, and of its poem.
fn book_for_march_10() -> (Text, Text) {
  desk = translator()
  book = add_book(desk, "Azaleas", "2027-03-10")
  (book, add_poem(desk, book, "The Road"))
}

test "the translator adds, edits and deletes books, which are listed by date"
    with scenarios, test_tabs {
  play(() => {
    desk = translator()
    _ = add_book(desk, "Azaleas", "2028-03-14")
    tab = desk.open_tab("/books")
    tab.click("Add a book")
    tab.type("Title", "Sky, Wind and Stars")
    tab.type("Publication date", "2026-10-05")
    tab.click("Add book")
    expect tab.is_visible("That date has passed.")
    tab.type("Publication date", "2027-10-05")
    tab.click("Add book")
    expect tab.texts(css(".book h2")) == ["Sky, Wind and Stars", "Azaleas"]

    tab.click("Edit Azaleas")
    tab.type("The book's own exclusive months", "6")
    tab.click("Save")
    expect tab.texts(css(".book hgroup p"))
      == ["October 5, 2027", "March 14, 2028 · exclusive for 6 months"]

    tab.click("Delete Azaleas")
    tab.click("Delete")
    expect tab.texts(css(".book h2")) == ["Sky, Wind and Stars"]
  })
}
