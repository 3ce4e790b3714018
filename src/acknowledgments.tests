import test_tabs { css }
import server/scenarios { TestClient }
import ../share/samples { month, reprint }
import ./helpers {
  accept_from, add_book, add_poem, change_poem, joined, offer, own_version, record, remove_record,
  signed_in, translator, translator_on,
}
import ./main { play }
import ./offers

fn lines_of(desk: TestClient, book_id: Str) -> List<Text> {
  desk.send(Server.acknowledgments.for_book(book_id))
}

// Returns the book's id.
fn much_printed_book(desk: TestClient) -> Text {
  book = add_book(desk, "Azaleas", "2028-03-14")
  road = add_poem(desk, book, "The Road")
  flower = add_poem(desk, book, "Flower", poet: "Kim Chun-su")
  portrait = add_poem(desk, book, "Self-Portrait", poet: "Yun Dong-ju")
  record(desk, road, "Azalea", reprint("2025-05"))
  record(desk, road, "Azalea", reprint("2027-10"))
  record(desk, flower, "azalea", reprint("2027-03"))
  record(desk, flower, "Manoa", reprint("2026-01"))
  remove_record(desk, flower, "Manoa", is_mistaken: true)
  record(desk, portrait, "Poetry", reprint("2028-04"))
  offer(joined("bo"), portrait, reprint("2027-07"), magazine: "Brick")
  offer(joined("ann"), road, reprint("2027-06"), magazine: "Granta")
  accept_from(desk, road, "ann")
  book
}

const azaleas_line = "Azalea: “Flower” by Kim Chun-su; “The Road” by Kim Sowol"

test "a book thanks each magazine once, for its deals and records, and only the translator reads it"
    with scenarios {
  play(() => {
    book = much_printed_book(translator())
    expect lines_of(signed_in("ann"), book) fails e and e.kind is :forbidden
    expect lines_of(translator_on("2027-05-31"), book)
      == [azaleas_line, "Granta: “The Road” by Kim Sowol (forthcoming)"]
    expect lines_of(translator_on("2027-06-01"), book)
      == [azaleas_line, "Granta: “The Road” by Kim Sowol"]
  })
}

test "the acknowledgments cover the book's own month, and follow a poem's title and its book"
    with scenarios {
  play(() => {
    (desk, ann) = (translator(), joined("ann"))
    (book, other) =
      (add_book(desk, "Azaleas", "2028-03-14"), add_book(desk, "Winter", "2028-02-01"))
    road = add_poem(desk, book, "The Road")
    offer(ann, road, reprint("2027-06"), magazine: "Granta")
    accept_from(desk, road, "ann")
    ann.send(Server.offers.release(own_version(ann, road)))
    record(desk, road, " The\nParis  Review ", reprint("2028-03"))
    record(desk, road, "the paris review", reprint("2028-04"))
    change_poem(desk, road, it => it.title = "The\r\nWay")
    expect lines_of(desk, book) == ["The Paris Review: “The Way” by Kim Sowol (forthcoming)"]

    record(desk, road, "Manoa", reprint("2026-01"))
    change_poem(desk, road, it => it.book_id = copy other)
    expect lines_of(desk, book).is_empty()
    expect lines_of(desk, other) == ["Manoa: “The Way” by Kim Sowol"]
  })
}

test "a magazine has one line, whichever mark was typed for its apostrophe" with scenarios {
  play(() => {
    desk = translator()
    book = add_book(desk, "Azaleas", "2028-03-14")
    flower = add_poem(desk, book, "Flower", poet: "Kim Ch'un-su")
    record(desk, add_poem(desk, book, "The Road"), "Ch'ŏngju Review", reprint("2020-05"))
    record(desk, flower, "Ch\u{2bb}ŏngju Review", reprint("2021-05"))
    expect lines_of(desk, book)
      == ["Ch'ŏngju Review: “Flower” by Kim Ch'un-su; “The Road” by Kim Sowol"]
  })
}

test "Books gives the acknowledgments to copy, or says that there are none"
    with scenarios, test_tabs {
  play(() => {
    desk = translator()
    _ = much_printed_book(desk)
    _ = add_book(desk, "Winter", "2028-06-01")
    tab = desk.open_tab("/books")
    tab.click("Acknowledgments for Winter")
    expect tab.has_text(css("dialog"), "There's nothing to list.") and not tab.is_visible("Copy")
    tab.click("Close")

    tab.click("Acknowledgments for Azaleas")
    text = "{azaleas_line}\nGranta: “The Road” by Kim Sowol (forthcoming)"
    expect tab.value("Text to copy") == text
    tab.click("Copy")
    expect tab.copied() == text and tab.is_visible("Copied.")
  })
}

// ## Compiling them by hand

// These are in alphabetical order, and so are each one's spellings by Unicode.
const magazines: List<List<Text>> = [
  ["AZALEA", "Azalea", "azalea"],
  ["brick"],
  ["Eclat"],
  ["Éclat", "éclat"],
  ["Poetry", "Ｐoetry"],
  ["Poetry London"],
  ["Zoe's", "Zoe’s"],
]

const poem_names: List<PoemName> = [
  PoemName { title: "flower", poet: "Yun Dong-ju" },
  PoemName { title: "Ŏmma", poet: "Kim Sowol" },
  PoemName { title: "The Road", poet: "kim Sowol" },
  PoemName { title: "the road", poet: "Yun Dong-ju" },
  PoemName { title: "The Road Home", poet: "Han Yong-un" },
]

type MagazineNumber = Int where 0 <= it < 7
type PoemNumber = Int where 0 <= it < 5
type Ahead = Int where -2 <= it <= 2

data Card { magazine: MagazineNumber, way: u8, poem: PoemNumber, ahead: Ahead }

fn Card.spelling(self) -> Text { magazines[@magazine][Int(@way) % magazines[@magazine].size] }

fn by_hand(cards: [Card]) -> List<Text> {
  var lines = List<Text>()
  for number, spellings in magazines {
    pile = cards.filter(card => card.magazine == number)
    soonest = pile.map(card => card.ahead).min() else continue
    heading =
      spellings.filter(it => pile.any(card => card.ahead == soonest and card.spelling() == it))[0]
    var credits = List<Text>()
    for poem, name in poem_names {
      if not pile.any(card => card.poem == poem) { continue }
      is_out = pile.any(card => card.poem == poem and card.ahead <= 0)
      credits.push("“{name.title}” by {name.poet}{if is_out { "" } else { " (forthcoming)" }}")
    }

    lines.push("{heading}: {credits.join("; ")}")
  }

  lines
}

test "the lines are those that would be compiled by hand" (cards: List<Card>) {
  march = month("2027-03")
  printings = cards.map(card => Printing {
    magazine: card.spelling(),
    month: march + card.ahead,
    poem: poem_names[card.poem],
  })

  expect lines_for(printings, march) == by_hand(cards)
}
