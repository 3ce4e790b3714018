import test_tabs { BrowserTab, css }
import server/rules
import server/saved_state
import server/scenarios { TestClient, kill, main_host, move_clock, start, wait }
import ../share/samples { first, reprint }
import ./books
import ./catalog
import ./fixtures { list_the_road, much_wanted_poem, promised_poem }
import ./helpers {
  accept_from, add_book, add_poem, book_with_id, change_poem, joined, offer, offer_from,
  poem_with_id, publish, record, remove_record, signed_in, translator, translator_on,
}
import ./main { play }
import ./state { FormerName, PoemName, database }

test "only the translator can change the list of poems" with scenarios {
  play(() => {
    (desk, ann) = (translator(), joined("ann"))
    poem = poem_with_id(desk, add_poem(desk, add_book(desk, "Azaleas", "2028-03-14"), "The Road"))
    change = Edit.of(poem.details, PoemDetails { ..poem.details, is_open: false })
    expect ann.send(Server.poems.list()) fails e and e.kind is :forbidden
    expect ann.send(Server.poems.add(poem.details)) fails e and e.kind is :forbidden
    expect ann.send(Server.poems.update(poem.id, change, none)) fails e and e.kind is :forbidden
    expect ann.send(Server.poems.delete(Seen.of(poem))) fails e and e.kind is :forbidden
  })
}

test "a poem can't be listed twice, though two poets can share a title" with scenarios {
  play(() => {
    desk = translator()
    book = add_book(desk, "Azaleas", "2028-03-14")
    _ = add_poem(desk, book, "The Road")
    other = add_poem(desk, book, "The Road", poet: "Yun Dong-ju")
    expect add_poem(desk, book, " the road") fails e and e.message.contains("already listed")
    expect change_poem(desk, other, poem => poem.poet = "KIM SOWOL") fails e
      and e.message.contains("already listed")
  })
}

test "a second space or a phone's apostrophe doesn't make another poem" with scenarios {
  play(() => {
    desk = translator()
    book = add_book(desk, "Azaleas", "2028-03-14")
    _ = add_poem(desk, book, "Mother's Road")
    expect add_poem(desk, book, each("Mother's  Road", "Mother’s Road")) fails e
      and e.message.contains("already listed")
  })
}

test "another style of quotes doesn't make another poem, though leaving them out does"
    with scenarios {
  play(() => {
    desk = translator()
    book = add_book(desk, "Azaleas", "2028-03-14")
    song = add_poem(desk, book, "Song of “Arirang”")
    for quoted in [
      "‘Arirang’", "'Arirang'", "„Arirang“", "‚Arirang‘", "«Arirang»", "‹Arirang›",
      "「Arirang」", "『Arirang』", "〈Arirang〉", "《Arirang》",
    ] {
      expect add_poem(desk, book, "Song of {quoted}") fails e
        and e.message.contains("already listed")
    }

    _ = add_poem(desk, book, "Song of Arirang")
    offer(joined("ann"), song, first("2027-06"))
    change_poem(desk, song, it => it.title = "Arirang Pass")
    expect add_poem(desk, book, "Song of ‘Arirang’") fails e
      and e.message.contains("already listed this poem, as “Arirang Pass”")
  })
}

test "another mark for an apostrophe doesn't make another poet" with scenarios {
  play(() => {
    desk = translator()
    book = add_book(desk, "Azaleas", "2028-03-14")
    _ = add_poem(desk, book, "Flower", poet: "Kim Ch'un-su")
    for mark in "\u{2bb}\u{2be}\u{2bf}\u{60}\u{b4}\u{2032}".chars {
      expect add_poem(desk, book, "Flower", poet: "Kim Ch{mark}un-su") fails e
        and e.message.contains("already listed")
    }
  })
}

test "a poem always has a book" with scenarios {
  play(() => {
    desk = translator()
    book = book_with_id(desk, add_book(desk, "Azaleas", "2028-03-14"))
    poem = poem_with_id(desk, add_poem(desk, book.id, "The Road"))
    expect desk.send(Server.books.delete(Seen.of(book))) fails e
      and e.message == "This book still has poems. Move or delete them first."
    desk.send(Server.poems.delete(Seen.of(poem)))
    desk.send(Server.books.delete(Seen.of(book)))
    expect add_poem(desk, book.id, "The Road") fails e
      and e.message == "That book has been deleted."
  })
}

test "a poem can't leave a book that has come out" with scenarios {
  play(() => {
    desk = translator()
    poem = add_poem(desk, add_book(desk, "Azaleas", "2027-03-01"), "The Road")
    later = add_book(desk, "Selected Poems", "2029-01-01")
    wait(24h)
    expect change_poem(desk, poem, it => it.book_id = later) fails e
      and e.message == "This poem has already appeared in “Azaleas”."
  })
}

test "a poem stays in its book once the date has passed" with scenarios {
  play(() => {
    book = add_book(translator(), "Azaleas", "2027-03-10")
    road = add_poem(translator(), book, "The Road")
    desk = translator_on("2027-03-11")
    later = add_book(desk, "Selected Poems", "2028-06-10")
    expect change_poem(desk, road, it => it.book_id = later) fails e and e.kind is :invalid
    expect poem_with_id(desk, road).details.book_id == book
  })
}

test "the translator adds, moves, closes and deletes poems" with scenarios, test_tabs {
  play(() => {
    desk = translator()
    _ = add_poem(desk, add_book(desk, "Azaleas", "2028-03-14"), "The Road")
    _ = add_book(desk, "Selected Poems", "2029-01-01")
    tab = desk.open_tab("/books")
    tab.click("Add a poem to Azaleas")
    tab.type("Title", "invocation")
    tab.type("Korean title", "초혼")
    tab.type("Poet", "Kim Sowol")
    tab.click("Add poem")
    expect tab.texts(css(".book .poem-title")) == ["invocation", "The Road"]
    expect tab.texts(css(".book li small")) == ["Kim Sowol · 초혼", "Kim Sowol"]

    tab.click("Edit invocation")
    tab.type("Book", "Selected Poems")
    tab.click("Open to new offers")
    tab.click("Save")
    expect tab.texts(css(".book .poem-title")) == ["The Road", "invocation"]
    expect tab.count(css(".badge", text: "Closed to new offers")) == 1

    tab.click("Delete The Road")
    tab.click("Delete")
    expect tab.texts(css(".book .poem-title")) == ["invocation"]
  })
}

// ## Moving into a printed book

// Leaves the form open, with new words for editors and "Spring Snow" chosen.
fn moving_the_road(desk: TestClient) -> BrowserTab {
  tab = desk.open_tab("/books")
  tab.click("Edit The Road")
  tab.type("A few words for editors", "Seven stanzas")
  tab.type("Book", "Spring Snow")
  tab
}

const question = "Move this poem into “Spring Snow”?"

test "an edit that moves a poem into a published book is only saved once it's confirmed"
    with scenarios, test_tabs {
  play(() => {
    desk = translator()
    (road, snow) = (list_the_road(desk), add_book(desk, "Spring Snow", "2027-03-01"))
    publish(desk, snow)
    (was, tab) = (poem_with_id(desk, road).details, moving_the_road(desk))
    tab.click("Save")
    expect tab.is_visible(question)
    expect tab.screen().contains("a poem can't be moved out of a printed book")
    tab.click("Don't move it")
    expect poem_with_id(desk, road).details == was

    tab.click("Save")
    tab.click("Move it")
    expect poem_with_id(desk, road).details
      == PoemDetails { ..was, blurb: "Seven stanzas", book_id: snow }
    expect tab.count(css("dialog")) == 0

    tab.click("Edit The Road")
    tab.type("Title", "The Way")
    tab.click("Save")
    expect poem_with_id(desk, road).details.title == "The Way"
  })
}

test "a move into an unmarked book is asked about from the day after its date"
    with scenarios, test_tabs {
  play(() => {
    road = list_the_road(translator())
    snow = add_book(translator(), "Spring Snow", "2027-03-01")
    has_passed = each(false, true)
    desk = if has_passed { translator_on("2027-03-02") } else { translator() }
    tab = moving_the_road(desk)
    tab.click("Save")
    expect tab.is_visible(question) == has_passed
    expect (poem_with_id(desk, road).details.book_id != snow) == has_passed
  })
}

test "a book that comes out while the form is open is asked about too" with scenarios, test_tabs {
  play(() => {
    desk = translator()
    (road, snow) = (list_the_road(desk), add_book(desk, "Spring Snow", "2027-03-01"))
    (was, tab) = (poem_with_id(desk, road).details, moving_the_road(desk))
    if each(true, false) { publish(desk, snow) } else { move_clock(15h) }
    tab.click("Save")
    expect tab.is_visible(question) and poem_with_id(desk, road).details == was
    tab.click("Move it")
    expect poem_with_id(desk, road).details.book_id == snow
  })
}

test "the server only takes a confirmation for the book that's chosen, and none for a new poem"
    with scenarios {
  play(() => {
    desk = translator()
    (road, snow) = (list_the_road(desk), add_book(desk, "Spring Snow", "2027-03-01"))
    publish(desk, snow)
    _ = add_poem(desk, snow, "Invocation")
    was = poem_with_id(desk, road).details
    change = Edit.of(was, PoemDetails { ..was, title: "The Way", book_id: snow })
    expect desk.send(Server.poems.update(road, change, each(none, some(was.book_id)))) fails e
      and e.message == question
    expect poem_with_id(desk, road).details == was
  })
}

test "a move that would break a promise is refused without asking" with scenarios, test_tabs {
  play(() => {
    desk = translator()
    _ = promised_poem(desk)
    publish(desk, add_book(desk, "Spring Snow", "2027-03-01"))
    tab = moving_the_road(desk)
    tab.click("Save")
    expect tab.has_text(css("dialog"), "The book would break a promise.")
      and not tab.is_visible(question)
  })
}

// ## Retitling

test "a promised poem can't be listed again under its old title" with scenarios {
  play(() => {
    desk = translator()
    road = list_the_road(desk)
    offer(joined("ann"), road, first("2027-06"))
    accept_from(desk, road, "ann")
    change_poem(desk, road, it => it.title = "The Way")
    expect add_poem(desk, poem_with_id(desk, road).details.book_id, "The Road") fails e
      and e.message.contains("“The Way”")
  })
}

test "a poem's former names stay taken, except by itself, also after a restart" with scenarios {
  play(() => {
    desk = translator()
    book = add_book(desk, "Azaleas", "2028-03-14")
    (road, other) = (add_poem(desk, book, "The Road"), add_poem(desk, book, "Invocation"))
    offer(joined("ann"), road, first("2027-06"))
    change_poem(desk, road, it => it.title = "The Way")
    expect add_poem(desk, book, "the  road") fails e and e.message.contains("as “The Way” by Kim")
    expect change_poem(desk, other, it => it.title = "the  road") fails e
      and e.message.contains("as “The Way” by Kim")
    _ = add_poem(desk, book, "The Road", poet: "Yun Dong-ju")

    change_poem(desk, road, it => it.title = "The way")
    change_poem(desk, road, it => it.title = "The Road")
    kill()
    start([])
    expect add_poem(desk, book, "The Way") fails e and e.message.contains("as “The Road” by Kim")

    change_poem(desk, road, it => it.poet = "Kim So-wol")
    expect add_poem(desk, book, "The Road") fails e and e.message.contains("by Kim So-wol")
  })
}

test "a title that was given up before the first offer is free" with test_tabs, scenarios {
  play(() => {
    desk = translator()
    road = list_the_road(desk)
    change_poem(desk, road, it => it.title = "The Way")
    offer(joined("ann"), road, first("2027-06"))
    _ = add_poem(desk, poem_with_id(desk, road).details.book_id, "The Road")
    expect formerly("admin", road) is none and formerly("ann", road) is none
  })
}

test "from its first record on, a poem can't be deleted and its titles stay its own"
    with scenarios, test_tabs {
  play(() => {
    desk = translator()
    road = list_the_road(desk)
    record(desk, road, "Manoa", reprint("2027-06"))
    if each(true, false) { remove_record(desk, road, "Manoa") }
    expect desk.send(Server.poems.delete(Seen.of(poem_with_id(desk, road)))) fails e
      and e.message.contains("has a record of an outside printing, so it can't be deleted")
    change_poem(desk, road, it => it.title = "The Way")
    expect add_poem(desk, poem_with_id(desk, road).details.book_id, "The Road") fails e
      and e.message.contains("as “The Way” by Kim Sowol")
    offer(joined("ann"), road, reprint("2027-09"))
    expect formerly("admin", road) == "Formerly “The Road” by Kim Sowol."
    expect formerly("ann", road) is none
  })
}

// Gives what the poem's page says to this person about its former names.
fn formerly(name: Str, poem_id: Str) -> Text? {
  screen = if name == "admin" { "desk" } else { "poems" }
  tab = signed_in(name).open_tab("/{screen}/{poem_id}")
  expect tab.count(css(".poem-header")) == 1
  lines = tab.texts(css(".former-names"))
  tab.close()
  lines.first()
}

test "former names are shown to the translator, and to the editors who had offered by then"
    with scenarios, test_tabs {
  play(() => {
    desk = translator()
    road = much_wanted_poem(desk)
    change_poem(desk, road, it => it.title = "The Way")
    change_poem(desk, road, it => it.title = "The way")
    for name in ["admin", "ann", "bo", "cy"] {
      expect formerly(name, road) == "Formerly “The Road” by Kim Sowol."
    }

    dee = signed_in("dee")
    expect formerly("dee", road) is none
    expect not dee.post_call(Server.catalog.list()).contains("The Road")

    offer(dee, road, reprint("2028-06"))
    change_poem(desk, road, it => it.title = "The Road")
    for name in ["admin", "ann", "dee"] {
      expect formerly(name, road) == "Formerly “The way” by Kim Sowol."
    }

    change_poem(desk, road, it => it.poet = "Kim So-wol")
    for name in ["admin", "dee"] {
      expect formerly(name, road) == "Formerly “The way” by Kim Sowol and “The Road” by Kim Sowol."
    }
  })
}

// ## Copies that an earlier version listed

// Gives the ids of “Song of “Arirang”” and of a copy, which was retitled before the upgrade as
// README.md says. Ann has a deal for the first, and Bo for the second.
fn upgraded_copies(desk: TestClient) -> (Text, Text) {
  book = add_book(desk, "Azaleas", "2028-03-14")
  (kept, retitled) =
    (add_poem(desk, book, "Song of “Arirang”"), add_poem(desk, book, "Arirang (2)"))
  for (name, id) in [("ann", kept), ("bo", retitled)] {
    offer(joined(name), id, first("2027-06"))
    accept_from(desk, id, name)
  }

  // No call to this version can give a poem another's name as a former one.
  former = FormerName {
    name: PoemName { title: "Song of ‘Arirang’", poet: "Kim Sowol" },
    editor_ids: [offer_from(desk, retitled, "bo").editor_id],
  }

  kill()
  main_host().run_function(() => {
    with saved_state.Store = database.open(state.store_options) {
      database.change(rules.no_caller(), (db, _) => db.former_names.put(retitled, [former]))
    }
  })

  start([])
  (kept, retitled)
}

test "both copies can be edited after the upgrade, and their shared title stays taken"
    with scenarios, test_tabs {
  play(() => {
    desk = translator()
    (kept, retitled) = upgraded_copies(desk)
    for id in [kept, retitled] { change_poem(desk, id, it => it.is_open = false) }
    expect change_poem(desk, retitled, it => it.title = "Song of ‘Arirang’") fails e
      and e.message.contains("as “Song of “Arirang””")

    change_poem(desk, kept, it => it.title = "Arirang Pass")
    kill()
    start([])
    expect formerly("ann", kept) == "Formerly “Song of “Arirang”” by Kim Sowol."
    expect formerly("bo", retitled) == "Formerly “Song of ‘Arirang’” by Kim Sowol."
    expect add_poem(desk, poem_with_id(desk, kept).details.book_id, "Song of «Arirang»") fails e
      and e.message.contains("already listed")
    for id in [kept, retitled] {
      expect change_poem(desk, id, it => it.title = "Song of “Arirang”") fails e
        and e.message.contains("already listed")
    }
  })
}
