// One poem on the translator's desk. records.tests has the forms for its records.
import test_tabs { BrowserTab, css }
import server/scenarios { becomes_true, move_clock, wait }
import ../../share/samples { first, reprint }
import ../answers
import ../fixtures { contested_poem, list_the_road, promised_poem }
import ../helpers {
  accept_from, agree, disable, enable, invited, joined, months_under, offer, offer_from,
  own_version, record, signed_in, statuses, suggest_to, translator, translator_on, version_from,
}
import ../main { play }
import ../offers

test "an editor who opens the translator's screen is refused" with scenarios, test_tabs {
  play(() => {
    road = contested_poem(translator())
    tab = joined("mal").open_tab("/desk/{road}")
    expect tab.is_visible("Go to the first page") and not tab.received_text().contains("Granta")
  })
}

test "an offer's terms and a record's each have their own labels" with scenarios, test_tabs {
  play(() => {
    desk = translator()
    road = list_the_road(desk)
    offer(joined("ann"), road, first("2027-06", 3), magazine: "Granta")
    record(desk, road, "Manoa", reprint("2027-10", 2))
    tab = desk.open_tab("/desk/{road}")
    expect tab.texts(css(".offer dt")) == ["Fee", "Publication", "Exclusive", "Must be first"]
    expect tab.texts(css(".offer dd")) == ["$100", "June 2027", "June to August 2027", "Yes"]
    expect tab.texts(css(".record dt")) == ["Fee", "Publication", "Exclusive", "Promised first"]
    expect tab.texts(css(".record dd"))
      == ["None", "October 2027", "October to November 2027", "No"]

    suggest_to(desk, road, "ann", "2027-05")
    tab.reload()
    expect tab.texts(css(".offer dt")) == ["Fee", "Suggested month", "Exclusive", "Must be first"]
  })
}

// ## Accepting

test "choosing an offer shows the months that it would close and the offers that it rules out"
    with scenarios, test_tabs {
  play(() => {
    desk = translator()
    tab = desk.open_tab("/desk/{contested_poem(desk)}")
    expect tab.texts(css(".offer-track .label")) == [
      "Granta $300 · Waiting for you",
      "Poetry $120 · Would be ruled out",
      "Azalea $75.50 · Would be ruled out",
      "Asymptote $0 · Waiting for you",
    ]
    expect months_under(tab, ".selected .would-close") == "March to August 2027"
    expect months_under(tab, ".would-lose .bar") == "August to September 2027"
    expect tab.texts(css(".verdict, .rivals li")) == [
      "Accepting rules out 2 other offers.",
      "Poetry ($120) would have no month left.",
      "Azalea ($75.50) could move from August 2027 to September 2027.",
    ]
    expect tab.is_visible("ann · ann@example.com")

    tab.click("Azalea")
    expect tab.texts(css(".would-lose button")) == ["Granta"]
    expect months_under(tab, ".selected .would-close") == "August to September 2027"
    expect tab.texts(css(".rivals li")) == ["Granta ($300) could move from June 2027 to May 2027."]
    tab.click("Asymptote")
    expect tab.texts(css(".verdict")) == ["Accepting rules out no other offer."]
    expect tab.count(css(".would-lose, .track .would-close")) == 0
  })
}

test "the translator accepts one offer, and declines another that it ruled out"
    with scenarios, test_tabs {
  play(() => {
    desk = translator()
    road = contested_poem(desk)
    tab = desk.open_tab("/desk/{road}")
    tab.click("Accept offer")
    expect tab.has_text(css("dialog"), "It rules out Poetry ($120) and Azalea ($75.50).")
    tab.click("Accept")
    expect tab.texts(css(".offer-track small"))
      == ["$300 · Accepted", "$120 · Ruled out", "$75.50 · Ruled out", "$0 · Waiting for you"]
    expect tab.texts(css(".offer h2")) == ["Granta"] and tab.count(css(".offer button")) == 0

    tab.click("Poetry")
    expect tab.texts(css(".advice"))
      == ["Granta has been promised first publication. No other month works on these terms."]
    expect tab.texts(css(".offer button")) == ["Decline"]
    tab.click("Decline")
    tab.type("Message to the editor", "It's gone, I'm afraid.")
    tab.click("Decline offer")
    expect tab.texts(css(".ended button")) == ["Poetry"] and tab.count(css(".offer-track")) == 3
    expect offer_from(desk, road, "cy").offer.history.last()?.message == "It's gone, I'm afraid."
  })
}

test "the confirmation says that a deal for this month is final, or how long a later one isn't"
    with scenarios, test_tabs {
  play(() => {
    desk = translator()
    road = list_the_road(desk)
    (slot, detail) = each(
      (
        first("2027-03", 12),
        "They pay $100 for first publication in March 2027, exclusive through February 2028. March 2027 has begun, so accepting is final.",
      ),
      (
        first("2027-04", 11),
        "They pay $100 for first publication in April 2027, exclusive through February 2028. Only they can undo this, unless their account is disabled. It can be undone only until April 2027 begins.",
      ),
    )

    offer(joined("ann"), road, slot)
    tab = desk.open_tab("/desk/{road}")
    tab.click("Accept offer")
    expect tab.texts(css("dialog p")) == [detail]
  })
}

test "the confirmation says that a deal can be undone just if the server would let it be"
    with scenarios, test_tabs {
  set_time_limit(2m)
  play(() => {
    road = list_the_road(translator())
    (month, has_page_stayed_open) = each(
      ("2027-03", false),
      ("2027-04", false),
      ("2027-04", true),
      ("2027-05", true),
      ("2028-03", false),
    )
    offer(joined("ann"), road, reprint(month))
    desk = translator_on("2027-03-31")
    tab = desk.open_tab("/desk/{road}")
    if has_page_stayed_open { move_clock(24h) }
    tab.click("Accept offer")
    says_final = tab.has_text(css("dialog"), "final")
    expect tab.has_text(css("dialog"), "undo") != says_final
    tab.click("Accept")
    expect statuses(desk, road) == [:accepted]

    ann = signed_in("ann")
    undoing = if each(true, false) {
      ann.post_call(Server.offers.release(own_version(ann, road)))
    } else {
      disable(desk, "ann")
      desk.post_call(Server.answers.cancel(version_from(desk, road, "ann"), "It has closed"))
    }

    expect undoing.status() == if says_final { 400 } else { 200 }
  })
}

test "a better offer that arrives while the translator is confirming stops the acceptance once"
    with scenarios, test_tabs {
  play(() => {
    desk = translator()
    road = list_the_road(desk)
    offer(joined("ann"), road, first("2027-06"), magazine: "Granta")
    tab = desk.open_tab("/desk/{road}")
    tab.click("Accept offer")
    offer(joined("bo"), road, first("2027-04"), magazine: "Poetry", amount: 900)
    expect becomes_true(15s, () => tab.count(css(".offer-track")) == 2)
    tab.click("Accept")
    expect offer_from(desk, road, "ann").offer.status == :waiting
    expect tab.has_text(css("body"), "has changed since")

    tab.click("Accept offer")
    expect tab.has_text(css("dialog"), "It rules out Poetry ($900).")
    tab.click("Accept")
    expect offer_from(desk, road, "ann").offer.status == :accepted
  })
}

// ## Suggesting a month

test "the month that's suggested first is the nearest that rules nothing out"
    with scenarios, test_tabs {
  play(() => {
    desk = translator()
    road = contested_poem(desk)
    tab = desk.open_tab("/desk/{road}")
    tab.click("Azalea")
    tab.click("Suggest a month")
    expect tab.is_checked("September 2027") and tab.is_disabled("August 2027")
    expect tab.texts(css("dialog .costly")) == ["Mar", "Apr", "May", "Jun", "Jul", "Apr", "May"]
    expect tab.texts(css("dialog .closed")) == ["Aug", "Feb", "Mar"]
    tab.click("April 2028")
    expect tab.texts(css("dialog .rivals li"))
      == ["Asymptote ($0) could move from May 2028 to June 2028."]

    tab.click("October 2027")
    tab.type("Message to the editor", "Could you wait until autumn?")
    tab.click("Send suggestion")
    expect offer_from(desk, road, "bo").offer.history.last()?.message
      == "Could you wait until autumn?"
    expect months_under(tab, ".selected .suggested .bar") == "October to November 2027"
    expect tab.texts(css(".verdict")) == ["Their agreeing rules out no other offer."]
    expect tab.texts(css(".offer button")) == ["Suggest a month", "Take back suggestion", "Decline"]

    tab.click("Take back suggestion")
    expect months_under(tab, ".selected .offered .bar") == "August to September 2027"
  })
}

// ## Cancelling a deal

test "the translator cancels a deal with a reason, and its fee leaves the totals"
    with scenarios, test_tabs {
  play(() => {
    road = promised_poem(translator())
    disable(translator(), "ann")
    desk = translator_on("2027-05-31")
    tab = desk.open_tab("/desk")
    expect tab.texts(css(".stats dd")) == ["0", "0", "1 of 1", "$100"]
    tab.click("The Road")
    tab.click("Cancel this deal")
    tab.type("Reason", each(Text(""), " \u{3000}", "길".repeat(1_001)))
    tab.click("Cancel the deal")
    expect tab.is_visible("Give a reason, in up to 1,000 characters.")

    tab.type("Reason", "The magazine has closed")
    tab.click("Cancel the deal")
    expect tab.texts(css(".offer .badge")) == ["Cancelled", "Editor disabled"]
    expect tab.texts(css(".history p, .history blockquote"))[..2]
      == ["The translator cancelled the deal.", "The magazine has closed"]
    expect tab.count(css(".offer button, .offer-track")) == 0
    tab.click("Desk")
    expect tab.texts(css(".stats dd")) == ["0", "0", "0 of 1", "0"]
    tab.click("Offers")
    expect tab.is_visible("Cancelled") and tab.count(css(".agreed")) == 0

    enable(desk, "ann")
    own = signed_in("ann").open_tab("/poems/{road}")
    expect own.texts(css(".offer .badge, .offer button, .history blockquote"))
      == ["Cancelled", "Make another offer", "The magazine has closed"]
  })
}

test "a deal whose month has begun has no button to cancel it" with scenarios, test_tabs {
  play(() => {
    road = promised_poem(translator())
    disable(translator(), "ann")
    tab = translator_on("2027-06-01").open_tab("/desk/{road}")
    expect tab.texts(css(".offer .badge, .offer button")) == ["Accepted", "Editor disabled"]
  })
}

// ## The history

test "a translator isn't told that they accepted an offer which another translator did"
    with scenarios, test_tabs {
  play(() => {
    (desk, (partner, _)) = (translator(), invited("pat", :translator))
    road = list_the_road(desk)
    offer(joined("ann"), road, first("2027-06"))
    accept_from(partner, road, "ann")
    expect desk.open_tab("/desk/{road}").texts(css(".history p"))[0]
      == "The translator accepted the offer."
  })
}

test "a history says \"You\" only of the reader's own moves, for every kind of move"
    with scenarios, test_tabs {
  play(() => {
    (desk, ann, (partner, _)) = (translator(), joined("ann"), invited("pat", :translator))
    road = list_the_road(desk)
    offer(ann, road, first("2027-06"))
    suggest_to(partner, road, "ann", "2027-07")
    partner.send(Server.answers.take_back(version_from(desk, road, "ann")))
    partner.send(Server.answers.decline(version_from(desk, road, "ann"), ""))
    offer(ann, road, first("2027-06"))
    ann.send(Server.offers.withdraw(own_version(ann, road)))
    offer(ann, road, first("2027-06"))
    accept_from(partner, road, "ann")
    ann.send(Server.offers.release(own_version(ann, road)))
    offer(ann, road, first("2027-06"))
    suggest_to(partner, road, "ann", "2027-07")
    agree(ann, road)

    (onlooker, editor) = (desk.open_tab("/desk/{road}"), ann.open_tab("/poems/{road}"))
    expect onlooker.count(css(".history p")) == 12 and own_moves(onlooker).is_empty()
    expect own_moves(editor)
      == ["offered", "offered", "withdrew", "offered", "released", "offered", "agreed"]
  })
}

// Gives the verb of each line in the history that begins with "You", oldest first.
fn own_moves(tab: BrowserTab) -> List<Text> {
  lines = tab.texts(css(".history p")).reversed()
  lines.filter_map(line => line.strip_prefix("You ").map(rest => Text(rest.cut(' ').0)))
}
