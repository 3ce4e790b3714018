// What editors see of the poems.
import test_tabs { css }
import server/scenarios { TestClient, wait }
import ../share/samples { first, reprint }
import ./answers
import ./fixtures { list_the_road }
import ./helpers {
  accept_from, add_book, add_poem, change_poem, joined, months_under, move_book, offer, own_version,
  poem_with_id, record, translator, version_from,
}
import ./main { play }
import ./offers

test "an editor who comes before any poems are listed is told so" with scenarios, test_tabs {
  play(() => {
    tab = joined("ann").open_tab("/")
    expect tab.address() == "/poems"
    expect tab.is_visible("The translator hasn't listed any poems yet.")
  })
}

test "the catalog shows which months are unavailable, and who could still be first"
    with scenarios, test_tabs {
  play(() => {
    (desk, ann, bo) = (translator(), joined("ann"), joined("bo"))
    book = add_book(desk, "Azaleas", "2028-01-14")
    road = add_poem(desk, book, "The Road")
    night = add_poem(desk, book, "Counting the Stars", poet: "Yun Dong-ju")
    _ = add_poem(desk, book, "Invocation")
    offer(ann, road, first("2027-05", 3))
    offer(ann, night, reprint("2027-10", 2))
    offer(bo, road, reprint("2027-06"))
    accept_from(desk, road, "ann")
    accept_from(desk, night, "ann")

    tab = bo.open_tab("/poems")
    expect tab.texts(css(".tile h2")) == ["Counting the Stars", "Invocation", "The Road"]
    expect tab.texts(css(".availability")) == [
      "You could be first, up to September 2027.",
      "You could be first, up to December 2027.",
      "Available to reprint from August 2027.",
    ]
    expect tab.texts(css(".strip .closed")) == ["Oct", "Nov", "Mar", "Apr", "May", "Jun", "Jul"]
    expect tab.texts(css(".strip .book-month")) == ["Jan", "Jan", "Jan"]
    expect tab.texts(css(".tile .badge")) == ["Month not available"]

    tab.click("Only poems I could print first")
    expect tab.texts(css(".tile h2")) == ["Counting the Stars", "Invocation"]
    tab.type("Search", "sowol")
    expect tab.texts(css(".tile h2")) == ["Invocation"]
    tab.type("Search", "road")
    expect tab.is_visible("No poem matches that.")
  })
}

test "a search finds a title or a poet whatever the style of its quotes" with scenarios, test_tabs {
  play(() => {
    desk = translator()
    book = add_book(desk, "Azaleas", "2028-03-14")
    _ = add_poem(desk, book, "Song of “Arirang”")
    _ = add_poem(desk, book, "Flower", poet: "Kim Ch\u{2bb}un-su")
    tab = joined("ann").open_tab("/poems")
    tab.type("Search", "ch’un")
    expect tab.texts(css(".tile h2")) == ["Flower"]
    tab.type("Search", "「Arirang」")
    expect tab.texts(css(".tile h2")) == ["Song of “Arirang”"]
  })
}

test "a poem's timeline shows an editor what's taken, and not by whom" with scenarios, test_tabs {
  play(() => {
    (desk, ann, bo) = (translator(), joined("ann"), joined("bo"))
    road = list_the_road(desk)
    offer(ann, road, first("2027-06", 3), magazine: "Granta", amount: 4321)
    offer(joined("cy"), road, reprint("2028-06"), magazine: "Ploughshares")
    accept_from(desk, road, "ann")

    tab = bo.open_tab("/poems")
    tab.click("The Road")
    expect tab.texts(css(".track .label small")) == ["The book · Mar 14, 2028", "June 2027 · first"]
    expect months_under(tab, ".book-track .dot") == "March 2028"
    expect months_under(tab, ".book-track .closed") == "March to August 2027"
    expect months_under(tab, ".other-track .lead") == "March to June 2027"
    expect months_under(tab, ".other-track .dot") == "June 2027"
    expect months_under(tab, ".other-track .bar") == "June to August 2027"
    expect tab.texts(css(".axis b")).filter(year => year != "") == ["2027", "2028"]
    for secret in ["Granta", "Ploughshares", "4321"] {
      expect not tab.received_text().contains(secret)
    }

    own = ann.open_tab("/poems/{road}")
    expect own.count(css(".other-track")) == 0
    expect months_under(own, ".own-track .promised .bar") == "June to August 2027"
  })
}

test "months that have gone by are left off the timeline" with scenarios, test_tabs {
  play(() => {
    desk = translator()
    road = list_the_road(desk)
    offer(joined("ann"), road, first("2027-03", 4))
    accept_from(desk, road, "ann")
    wait(24h * 62)
    tab = joined("bo").open_tab("/poems/{road}")
    expect tab.texts(css(".month.now")) == ["2027 May"]
    expect tab.count(css(".other-track .dot")) == 0 and tab.count(css(".other-track .lead")) == 0

    // May and June are left, in the two columns that were March's and April's.
    expect months_under(tab, ".other-track .bar") == "March to April 2027"
  })
}

test "promises are listed by month, which says nothing about who joined first" with scenarios {
  play(() => {
    (desk, ann, bo) = (translator(), joined("ann"), joined("bo"))
    road = list_the_road(desk)
    (early, late) = (reprint("2027-05"), reprint("2027-09"))
    (anns, bos) = each((early, late), (late, early))
    offer(ann, road, anns)
    offer(bo, road, bos)
    for name in ["ann", "bo"] { accept_from(desk, road, name) }
    expect joined("cy").send(Server.catalog.entry(road)).poem.schedule.promised == [early, late]
  })
}

test "the timeline shades a bare first publication and the book's months, and reaches a late offer"
    with scenarios, test_tabs {
  play(() => {
    (desk, bo) = (translator(), joined("bo"))
    road = list_the_road(desk)
    move_book(desk, poem_with_id(desk, road).details.book_id, "2028-03-14", exclusive_months: 2)
    offer(bo, road, reprint("2029-06", 3))
    tab = bo.open_tab("/poems/{road}")
    expect months_under(tab, ".own-track .closed") == "March to April 2028"
    expect months_under(tab, ".own-track .bar") == "June to August 2029"

    offer(joined("ann"), road, first("2027-06"))
    accept_from(desk, road, "ann")
    tab.reload()
    expect months_under(tab, ".own-track .closed:first-child") == "March to June 2027"
  })
}

test "an editor sees a promise for the very months that they wanted" with scenarios, test_tabs {
  play(() => {
    (desk, bo) = (translator(), joined("bo"))
    road = list_the_road(desk)
    for editor in [joined("ann"), copy bo] { offer(editor, road, reprint("2027-06", 2)) }
    accept_from(desk, road, "ann")
    expect bo.open_tab("/poems/{road}").texts(css(".other-track small")) == ["June 2027"]
  })
}

test "a closed poem stays in its editor's catalog, with no way to offer again"
    with scenarios, test_tabs {
  play(() => {
    (desk, ann) = (translator(), joined("ann"))
    road = list_the_road(desk)
    offer(ann, road, first("2027-06"))
    ann.send(Server.offers.withdraw(own_version(ann, road)))
    change_poem(desk, road, poem => poem.is_open = false)
    tab = ann.open_tab("/poems")
    expect tab.texts(css(".availability")) == ["Closed to new offers."]
    tab.click("The Road")
    expect tab.is_visible("You withdrew this offer.") and tab.count(css(".offer button")) == 0
    expect joined("bo").open_tab("/poems/{road}").is_visible("That poem isn't on offer.")
  })
}

test "the translator's preview of a poem has no form" with scenarios, test_tabs {
  play(() => {
    desk = translator()
    road = list_the_road(desk)
    tab = desk.open_tab("/poems/{road}")
    expect tab.is_visible("This is what editors see, with a form for their offer here.")
    expect tab.count(css("form")) == 0
    expect joined("ann").open_tab("/poems/{road}").count(css("form")) == 1
  })
}

// ## "Only poems I could print first"

// Gives what the only poem's card says to this editor, and whether the switch leaves it listed.
fn card_for(editor: TestClient) -> (Text, Bool) {
  tab = editor.open_tab("/poems")
  says = tab.texts(css(".availability")).join("")
  tab.click("Only poems I could print first")
  is_listed = tab.is_visible("The Road")
  expect tab.is_visible("No poem matches that.") != is_listed
  tab.close()
  (says, is_listed)
}

test "a closed poem could only be printed first by an editor whose offer is still open"
    with scenarios, test_tabs {
  play(() => {
    (desk, ann, bo) = (translator(), joined("ann"), joined("bo"))
    road = list_the_road(desk)
    offer(ann, road, first("2027-06"))
    offer(bo, road, reprint("2027-06"))
    desk.send(Server.answers.decline(version_from(desk, road, "ann"), ""))
    change_poem(desk, road, poem => poem.is_open = false)
    expect card_for(ann) == ("Closed to new offers.", false)
    expect card_for(bo)
      == (
        "Closed to new offers, but you can revise yours. You could be first, up to February 2028.",
        true,
      )
  })
}

test "a card invites no offer from an editor who has a deal, or has sent all 30"
    with scenarios, test_tabs {
  play(() => {
    (desk, ann, bo, cy) = (translator(), joined("ann"), joined("bo"), joined("cy"))
    road = list_the_road(desk)
    offer(ann, road, reprint("2027-09"))
    accept_from(desk, road, "ann")
    expect card_for(ann) == ("You have a deal for this poem.", false)
    expect card_for(bo) == ("You could be first, up to August 2027.", true)

    for _ in 0..29 { offer(cy, road, first("2027-06")) }
    expect card_for(cy) == card_for(bo)
    offer(cy, road, first("2027-06"))
    expect card_for(cy) == ("You've sent 30 offers for this poem, which is the limit.", false)
    desk.send(Server.answers.decline(version_from(desk, road, "cy"), ""))
    expect card_for(cy) == ("You've sent 30 offers for this poem, which is the limit.", false)
  })
}

test "the switch is kept in the address, as only_unpublished" with scenarios, test_tabs {
  play(() => {
    desk = translator()
    road = list_the_road(desk)
    _ = add_poem(desk, poem_with_id(desk, road).details.book_id, "Flower")
    record(desk, road, "Manoa", reprint("2025-05"))
    tab = joined("ann").open_tab("/poems?only_unpublished=true")
    expect tab.is_checked("Only poems I could print first")
    expect tab.texts(css(".tile h2")) == ["Flower"]

    tab.click("Only poems I could print first")
    expect tab.address() == "/poems" and tab.texts(css(".tile h2")) == ["Flower", "The Road"]
    tab.click("Only poems I could print first")
    expect tab.address() == "/poems?only_unpublished=true"
  })
}

test "a card says when no month is left, or that a closed poem is closed despite a deal"
    with scenarios, test_tabs {
  play(() => {
    (desk, ann) = (translator(), joined("ann"))
    road = list_the_road(desk)
    if each(true, false) {
      record(desk, road, "Manoa", first("2028-02"))
      move_book(desk, poem_with_id(desk, road).details.book_id, "2028-03-14", exclusive_months: 36)
      expect card_for(ann) == ("Not available in the next three years.", false)
    } else {
      offer(ann, road, reprint("2028-04"))
      accept_from(desk, road, "ann")
      change_poem(desk, road, poem => poem.is_open = false)
      expect card_for(ann) == ("Closed to new offers.", false)
    }
  })
}
