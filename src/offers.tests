import test_tabs { css }
import server/scenarios { anonymous, becomes_true, wait }
import ../share/samples { first, reprint }
import ./catalog
import ./fixtures { list_the_road }
import ./helpers {
  accept_from, add_book, add_poem, change_poem, joined, months_under, offer, own_offer, own_version,
  poem_with_id, proposal, translator,
}
import ./main { play }
import ./poems

test "an editor makes an offer, revises it, withdraws it and makes it again" with scenarios {
  play(() => {
    (road, ann) = (list_the_road(translator()), joined("ann"))
    offer(ann, road, first("2027-06", 3))
    offer(ann, road, first("2027-07", 3), amount: 150)
    expect own_offer(ann, road)?.terms.slot == first("2027-07", 3)
    expect own_offer(ann, road)?.terms.fee == Fee { amount: 150, currency: :usd }

    ann.send(Server.offers.withdraw(own_version(ann, road)))
    expect ann.send(Server.offers.withdraw(own_version(ann, road))) fails e
      and e.message == "This offer has been withdrawn."
    offer(ann, road, reprint("2028-06"))
    expect own_offer(ann, road)?.status == :waiting and own_offer(ann, road)?.revision() == 4
  })
}

test "an offer that couldn't be accepted is refused, with the reason" with scenarios {
  play(() => {
    (road, ann) = (list_the_road(translator()), joined("ann"))
    for (slot, reason) in [
      (reprint("2027-02"), "That month has passed."),
      (reprint("2030-03"), "That's more than three years away."),
      (first("2028-03"), "A first publication has to be in a month before the book's."),
      (reprint("2028-01", 3), "The exclusive months would run into the book."),
    ] {
      expect offer(ann, road, slot) fails e and e.message == reason
    }

    expect own_offer(ann, road) is none
  })
}

test "an offer needs a month, and won have no fractions" with scenarios {
  play(() => {
    (road, ann) = (list_the_road(translator()), joined("ann"))
    (seen, good) = (own_version(ann, road), proposal(first("2027-06")))
    expect ann.send(Server.offers.propose(seen, Proposal { ..good, month: none })) fails e
      and e.message == "Choose a publication month."
    in_won = Proposal { ..good, amount: 100.50, currency: :krw }
    expect ann.send(Server.offers.propose(seen, in_won)) fails e and e.message.contains("whole")
  })
}

test "an editor's other tab can't overwrite or withdraw an offer that it hasn't shown"
    with scenarios {
  play(() => {
    (road, ann) = (list_the_road(translator()), joined("ann"))
    stale = own_version(ann, road)
    offer(ann, road, first("2027-06"))
    expect ann.send(Server.offers.propose(stale, proposal(first("2027-07")))) fails e
      and e.message.contains("has changed since you saw it")
    expect ann.send(Server.offers.withdraw(stale)) fails e and e.code == "changed_elsewhere"
  })
}

test "only editors make offers, and each reaches only their own" with scenarios {
  play(() => {
    (desk, ann, bo) = (translator(), joined("ann"), joined("bo"))
    road = list_the_road(desk)
    offer(ann, road, first("2027-06"))
    expect offer(desk, road, first("2027-06")) fails e and e.kind is :forbidden
    expect anonymous().send(Server.catalog.list()) fails e and e.kind is :signed_out
    expect own_offer(bo, road) is none
    expect bo.send(Server.offers.withdraw(own_version(bo, road))) fails e and e.kind is :not_found
  })
}

test "a closed poem takes no new offers, but one that's open can still be revised" with scenarios {
  play(() => {
    (desk, ann, bo) = (translator(), joined("ann"), joined("bo"))
    road = list_the_road(desk)
    offer(ann, road, first("2027-06"))
    stale = own_version(bo, road)
    change_poem(desk, road, poem => poem.is_open = false)
    expect bo.send(Server.catalog.list()).is_empty() and ann.send(Server.catalog.list()).size == 1
    expect bo.send(Server.offers.propose(stale, proposal(first("2027-06")))) fails e
      and e.message == "That poem isn't on offer."

    offer(ann, road, first("2027-07"))
    ann.send(Server.offers.withdraw(own_version(ann, road)))
    expect offer(ann, road, first("2027-07")) fails e and e.message.contains("closed to new offers")
  })
}

test "an editor can't revise an offer without end, but can still withdraw it" with scenarios {
  play(() => {
    (road, ann) = (list_the_road(translator()), joined("ann"))
    for _ in 0..30 { offer(ann, road, first("2027-06")) }
    expect offer(ann, road, first("2027-06")) fails e and e.message.contains("the limit")
    ann.send(Server.offers.withdraw(own_version(ann, road)))
  })
}

test "a poem that has had an offer can't be deleted" with scenarios {
  play(() => {
    desk = translator()
    road = list_the_road(desk)
    offer(joined("ann"), road, first("2027-06"))
    expect desk.send(Server.poems.delete(Seen.of(poem_with_id(desk, road)))) fails e
      and e.message.contains("has had an offer")
  })
}

// ## Through the page

test "the months that an editor can choose follow their terms" with scenarios, test_tabs {
  play(() => {
    desk = translator()
    road = list_the_road(desk)
    offer(joined("ann"), road, reprint("2027-06", 2))
    accept_from(desk, road, "ann")
    tab = joined("bo").open_tab("/poems/{road}")
    expect tab.texts(css(".month-picker .closed")) == ["Jun", "Jul"]

    tab.click("May 2027")
    expect tab.is_visible("You're asking for publication in May 2027, not exclusive.")
    tab.type("Exclusive months", "2")
    expect tab.texts(css(".month-picker .closed")) == ["May", "Jun", "Jul", "Feb", "Mar"]
    expect tab.texts(css(".reasons li")) == [
      "May 2027: Another magazine prints it in June 2027, during those exclusive months.",
      "June to July 2027: Another magazine has it exclusively for June to July 2027.",
      "February to March 2028: The exclusive months would run into the book.",
    ]
    expect tab.is_disabled("February 2028") and tab.is_enabled("February 2029")
    expect tab.texts(css(".alert")) == [
      "May 2027 won't work. Another magazine prints it in June 2027, during those exclusive months.",
    ]
    expect months_under(tab, ".own-track .ruled_out .bar") == "May to June 2027"

    tab.click("We must be the first to print it")
    expect tab.texts(css(".month-picker label:not(.closed)")) == ["Mar", "Apr"]
  })
}

test "an editor's mistakes are explained, and their offer is sent once on a bad network"
    with scenarios, test_tabs {
  play(() => {
    (road, ann) = (list_the_road(translator()), joined("ann"))
    tab = ann.open_tab("/poems/{road}")
    tab.type("Magazine", "Poetry London")
    tab.type("Fee", "-5")
    tab.type("Currency", "Pounds")
    tab.type("Exclusive months", "3")
    tab.click("We must be the first to print it")
    tab.click("Send offer")
    expect tab.is_visible("Enter a fee from 0 to 100,000,000.")
    tab.type("Fee", "75.50")
    tab.click("Send offer")
    expect tab.is_visible("Choose a publication month.")

    tab.click("November 2027")
    tab.set_network(each(:ok, :lost_request(1), :lost_reply(1)))
    tab.click("Send offer")
    wait(45s)
    fee = Fee { amount: 75.50, currency: :gbp }
    expect own_offer(ann, road)?.terms
      == Terms { magazine: "Poetry London", fee, slot: first("2027-11", 3) }
    expect own_offer(ann, road)?.revision() == 1 and not tab.is_visible("Send offer")
  })
}

test "an offer's form refuses a blank magazine and a long message" with scenarios, test_tabs {
  play(() => {
    (road, ann) = (list_the_road(translator()), joined("ann"))
    tab = ann.open_tab("/poems/{road}")
    tab.type("Magazine", " ")
    tab.type("Fee", "100")
    tab.type("Message to the translator", "길".repeat(1_001))
    tab.click("October 2027")
    tab.click("Send offer")
    expect tab.texts(css(".field-error")) == [
      "Enter your magazine's name, in up to 100 characters.",
      "Keep the message to 1,000 characters.",
    ]
    expect own_offer(ann, road) is none
  })
}

test "a month that's taken while an editor is typing closes, and their typing stays"
    with scenarios, test_tabs {
  play(() => {
    (desk, bo) = (translator(), joined("bo"))
    road = list_the_road(desk)
    offer(
      bo,
      add_poem(desk, poem_with_id(desk, road).details.book_id, "Invocation"),
      first("2027-06"),
      magazine: "Granta",
    )
    offer(joined("ann"), road, first("2027-06", 3))
    tab = bo.open_tab("/poems/{road}")
    expect tab.value("Magazine") == "Granta" and tab.value("Fee") == ""
    tab.type("Fee", "80")
    tab.click("July 2027")
    accept_from(desk, road, "ann")
    expect becomes_true(15s, () => tab.is_disabled("July 2027"))
    tab.click("Send offer")
    expect tab.texts(css(".form-error"))
      == ["Another magazine has it exclusively for June to August 2027."]
    expect tab.value("Fee") == "80"
  })
}

test "a revision starts from the offer's terms, and a new offer from the latest magazine"
    with scenarios, test_tabs {
  play(() => {
    (desk, ann) = (translator(), joined("ann"))
    book = add_book(desk, "Azaleas", "2028-03-14")
    ids = ["Invocation", "Longing", "The Road"].map(title => add_poem(desk, book, title))
    in_euros = Proposal { ..proposal(first("2027-06", 3), "Old Review", 45.50), currency: :eur }
    ann.send(Server.offers.propose(own_version(ann, ids[0]), in_euros))
    wait(1h)
    offer(ann, ids[1], reprint("2027-06"), magazine: "New Review")

    tab = ann.open_tab("/poems/{ids[2]}")
    expect tab.value("Magazine") == "New Review"
    tab.visit("/poems/{ids[0]}")
    tab.click("Revise offer")
    tab.click("Send offer")
    expect own_offer(ann, ids[0])?.revision() == 2
      and own_offer(ann, ids[0])?.terms == in_euros.terms()
  })
}
