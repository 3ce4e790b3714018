// What the translator sees and does on the page.
import test_tabs { BrowserTab, css }
import server/scenarios { TestClient, becomes_true, move_clock, wait }
import ../share/samples { first, reprint }
import ./answers
import ./fixtures {
  busy_desk, contested_poem, list_the_road, poem_with_late_offers, promised_poem, recorded_poem,
}
import ./helpers {
  accept_from, agree, disable, enable, invited, joined, months_under, move_book_of, offer,
  offer_from, own_version, proposal, signed_in, statuses, suggest_to, translator, translator_on,
  version_from,
}
import ./main { play }
import ./offers

test "choosing an offer shows the months that it would close and the offers that it rules out"
    with scenarios, test_tabs {
  play(() => {
    desk = translator()
    tab = desk.open_tab("/desk/{contested_poem(desk)}")
    expect tab.texts(css(".offer-track .label")) == [
      "Granta $300 · Waiting for you",
      "Poetry $120 · Would be ruled out",
      "Azalea $75.50 · Would be ruled out",
      "Asymptote $0 · Waiting for you",
    ]
    expect months_under(tab, ".selected .would-close") == "March to August 2027"
    expect months_under(tab, ".would-lose .bar") == "August to September 2027"
    expect tab.texts(css(".verdict, .rivals li")) == [
      "Accepting rules out 2 other offers.",
      "Poetry ($120) would have no month left.",
      "Azalea ($75.50) could move from August 2027 to September 2027.",
    ]
    expect tab.is_visible("ann · ann@example.com")

    tab.click("Azalea")
    expect tab.texts(css(".would-lose button")) == ["Granta"]
    expect months_under(tab, ".selected .would-close") == "August to September 2027"
    expect tab.texts(css(".rivals li")) == ["Granta ($300) could move from June 2027 to May 2027."]
    tab.click("Asymptote")
    expect tab.texts(css(".verdict")) == ["Accepting rules out no other offer."]
    expect tab.count(css(".would-lose, .track .would-close")) == 0
  })
}

test "the translator accepts one offer, and declines another that it ruled out"
    with scenarios, test_tabs {
  play(() => {
    desk = translator()
    road = contested_poem(desk)
    tab = desk.open_tab("/desk/{road}")
    tab.click("Accept offer")
    expect tab.has_text(css("dialog"), "It rules out Poetry ($120) and Azalea ($75.50).")
    tab.click("Accept")
    expect tab.texts(css(".offer-track small"))
      == ["$300 · Accepted", "$120 · Ruled out", "$75.50 · Ruled out", "$0 · Waiting for you"]
    expect tab.texts(css(".offer h2")) == ["Granta"] and tab.count(css(".offer button")) == 0

    tab.click("Poetry")
    expect tab.texts(css(".advice"))
      == ["Granta has been promised first publication. No other month works on these terms."]
    expect tab.texts(css(".offer button")) == ["Decline"]
    tab.click("Decline")
    tab.type("Message to the editor", "It's gone, I'm afraid.")
    tab.click("Decline offer")
    expect tab.texts(css(".ended button")) == ["Poetry"] and tab.count(css(".offer-track")) == 3
    expect offer_from(desk, road, "cy").offer.history.last()?.message == "It's gone, I'm afraid."
  })
}

test "the month that's suggested first is the nearest that rules nothing out"
    with scenarios, test_tabs {
  play(() => {
    desk = translator()
    road = contested_poem(desk)
    tab = desk.open_tab("/desk/{road}")
    tab.click("Azalea")
    tab.click("Suggest a month")
    expect tab.is_checked("September 2027") and tab.is_disabled("August 2027")
    expect tab.texts(css("dialog .costly")) == ["Mar", "Apr", "May", "Jun", "Jul", "Apr", "May"]
    expect tab.texts(css("dialog .closed")) == ["Aug", "Feb", "Mar"]
    tab.click("April 2028")
    expect tab.texts(css("dialog .rivals li"))
      == ["Asymptote ($0) could move from May 2028 to June 2028."]

    tab.click("October 2027")
    tab.type("Message to the editor", "Could you wait until autumn?")
    tab.click("Send suggestion")
    expect offer_from(desk, road, "bo").offer.history.last()?.message
      == "Could you wait until autumn?"
    expect months_under(tab, ".selected .suggested .bar") == "October to November 2027"
    expect tab.texts(css(".verdict")) == ["Their agreeing rules out no other offer."]
    expect tab.texts(css(".offer button")) == ["Suggest a month", "Take back suggestion", "Decline"]

    tab.click("Take back suggestion")
    expect months_under(tab, ".selected .offered .bar") == "August to September 2027"
  })
}

test "the confirmation says that a deal for this month is final, or how long a later one isn't"
    with scenarios, test_tabs {
  play(() => {
    desk = translator()
    road = list_the_road(desk)
    (slot, detail) = each(
      (
        first("2027-03", 12),
        "They pay $100 for first publication in March 2027, exclusive through February 2028. March 2027 has begun, so accepting is final.",
      ),
      (
        first("2027-04", 11),
        "They pay $100 for first publication in April 2027, exclusive through February 2028. Only they can undo this, unless their account is disabled. It can be undone only until April 2027 begins.",
      ),
    )

    offer(joined("ann"), road, slot)
    tab = desk.open_tab("/desk/{road}")
    tab.click("Accept offer")
    expect tab.texts(css("dialog p")) == [detail]
  })
}

test "the confirmation says that a deal can be undone just if the server would let it be"
    with scenarios, test_tabs {
  set_time_limit(2m)
  play(() => {
    road = list_the_road(translator())
    (month, has_page_stayed_open) = each(
      ("2027-03", false),
      ("2027-04", false),
      ("2027-04", true),
      ("2027-05", true),
      ("2028-03", false),
    )
    offer(joined("ann"), road, reprint(month))
    desk = translator_on("2027-03-31")
    tab = desk.open_tab("/desk/{road}")
    if has_page_stayed_open { move_clock(24h) }
    tab.click("Accept offer")
    says_final = tab.has_text(css("dialog"), "final")
    expect tab.has_text(css("dialog"), "undo") != says_final
    tab.click("Accept")
    expect statuses(desk, road) == [:accepted]

    ann = signed_in("ann")
    undoing = if each(true, false) {
      ann.post_call(Server.offers.release(own_version(ann, road)))
    } else {
      disable(desk, "ann")
      desk.post_call(Server.answers.cancel(version_from(desk, road, "ann"), "It has closed"))
    }

    expect undoing.status() == if says_final { 400 } else { 200 }
  })
}

test "a better offer that arrives while the translator is confirming stops the acceptance once"
    with scenarios, test_tabs {
  play(() => {
    desk = translator()
    road = list_the_road(desk)
    offer(joined("ann"), road, first("2027-06"), magazine: "Granta")
    tab = desk.open_tab("/desk/{road}")
    tab.click("Accept offer")
    offer(joined("bo"), road, first("2027-04"), magazine: "Poetry", amount: 900)
    expect becomes_true(15s, () => tab.count(css(".offer-track")) == 2)
    tab.click("Accept")
    expect offer_from(desk, road, "ann").offer.status == :waiting
    expect tab.has_text(css("body"), "has changed since")

    tab.click("Accept offer")
    expect tab.has_text(css("dialog"), "It rules out Poetry ($900).")
    tab.click("Accept")
    expect offer_from(desk, road, "ann").offer.status == :accepted
  })
}

test "a translator isn't told that they accepted an offer which another translator did"
    with scenarios, test_tabs {
  play(() => {
    (desk, (partner, _)) = (translator(), invited("pat", :translator))
    road = list_the_road(desk)
    offer(joined("ann"), road, first("2027-06"))
    accept_from(partner, road, "ann")
    expect desk.open_tab("/desk/{road}").texts(css(".history p"))[0]
      == "The translator accepted the offer."
  })
}

test "a history says \"You\" only of the reader's own moves, for every kind of move"
    with scenarios, test_tabs {
  play(() => {
    (desk, ann, (partner, _)) = (translator(), joined("ann"), invited("pat", :translator))
    road = list_the_road(desk)
    offer(ann, road, first("2027-06"))
    suggest_to(partner, road, "ann", "2027-07")
    partner.send(Server.answers.take_back(version_from(desk, road, "ann")))
    partner.send(Server.answers.decline(version_from(desk, road, "ann"), ""))
    offer(ann, road, first("2027-06"))
    ann.send(Server.offers.withdraw(own_version(ann, road)))
    offer(ann, road, first("2027-06"))
    accept_from(partner, road, "ann")
    ann.send(Server.offers.release(own_version(ann, road)))
    offer(ann, road, first("2027-06"))
    suggest_to(partner, road, "ann", "2027-07")
    agree(ann, road)

    (onlooker, editor) = (desk.open_tab("/desk/{road}"), ann.open_tab("/poems/{road}"))
    expect onlooker.count(css(".history p")) == 12 and own_moves(onlooker).is_empty()
    expect own_moves(editor)
      == ["offered", "offered", "withdrew", "offered", "released", "offered", "agreed"]
  })
}

// Gives the verb of each line in the history that begins with "You", oldest first.
fn own_moves(tab: BrowserTab) -> List<Text> {
  lines = tab.texts(css(".history p")).reversed()
  lines.filter_map(line => line.strip_prefix("You ").map(rest => Text(rest.cut(' ').0)))
}

test "an editor who opens the translator's screen is refused" with scenarios, test_tabs {
  play(() => {
    road = contested_poem(translator())
    tab = joined("mal").open_tab("/desk/{road}")
    expect tab.is_visible("Go to the first page") and not tab.received_text().contains("Granta")
  })
}

test "a new desk says where to begin" with scenarios, test_tabs {
  play(() => {
    tab = translator().open_tab("/")
    tab.click("List your poems")
    expect tab.address() == "/books"
  })
}

test "the desk adds up the deals, and lists what needs an answer, soonest first"
    with scenarios, test_tabs {
  play(() => {
    desk = translator()
    _ = busy_desk(desk)
    tab = desk.open_tab("/")
    expect tab.texts(css(".stats dd")) == ["4", "1", "1 of 3", "$150.25 + ₩200,000"]
    expect tab.texts(css(".inbox a, .inbox .badge")) == [
      "Asymptote wants “Counting the Stars”", "Needs another month",
      "Granta wants “The Road”", "Rules out 1 offer",
      "Poetry wants “The Road”", "Rules out 1 offer",
      "Asymptote wants “The Road”", "Rules out nothing",
    ]
    expect tab.texts(css(".poem-track .label")) == [
      "Counting the Stars Granta · Azalea · 1 open offer",
      "Winter No open offers",
      "The Road 4 open offers",
    ]
    expect months_under(tab, ".poem-track .promised .bar") == "May to June 2027"
    expect months_under(tab, ".poem-track .suggested .bar") == "October to November 2027"
    expect months_under(tab, ".poem-track:last-child .book .dot") == "March 2028"
    expect tab.count(css(".poem-track .offered")) == 3

    tab.click("Poetry wants “The Road”")
    expect tab.texts(css(".offer h2")) == ["Poetry"]
  })
}

test "the translator sees how far a book can move, and what a new date would cost"
    with scenarios, test_tabs {
  play(() => {
    desk = translator()
    _ = busy_desk(desk)
    tab = desk.open_tab("/books")
    expect tab.texts(css(".room"))
      == ["Your promises let you bring it forward as far as July 2027."]
    expect tab.texts(css(".placed")) == ["Granta · Azalea · 1 open offer", "4 open offers"]
    expect tab.is_visible("Delete Winter") and not tab.is_visible("Delete The Road")

    tab.click("Edit Azaleas")
    expect tab.count(css("dialog .alert")) == 0
    tab.type("The book's own exclusive months", "3")
    expect tab.texts(css("dialog .alert")) == ["This would rule out Asymptote for “The Road”."]
    tab.type("The book's own exclusive months", "0")
    tab.type("Publication date", "2027-07-20")
    expect tab.texts(css("dialog .alert"))
      == ["This would rule out Granta for “The Road” and Poetry for “The Road”."]
    tab.click("Cancel")

    tab.click("Edit Sky, Wind and Stars")
    tab.type("Publication date", "2027-06-30")
    expect tab.texts(css("dialog .alert"))
      == ["This would break your promise to Granta for “Counting the Stars”."]
    tab.click("Save")
    expect tab.has_text(css(".field-error"), "The book would break a promise.")
    tab.type("Publication date", "2027-07-01")
    tab.click("Save")
    expect tab.texts(css(".room")) == ["Your promises leave no room to bring it forward a month."]
  })
}

test "the ledger lists every offer, and an editor's table only their own"
    with scenarios, test_tabs {
  play(() => {
    desk = translator()
    _ = busy_desk(desk)
    tab = desk.open_tab("/ledger")
    expect tab.texts(css("tbody .badge")) == [
      "Released", "Ruled out", "Accepted", "Waiting for you", "Waiting for you", "Accepted",
      "Month suggested", "Waiting for you",
    ]
    expect tab.texts(css(".agreed strong")) == ["$150.25 + ₩200,000"]
    tab.type("Search", "granta")
    expect tab.texts(css(".agreed strong")) == ["$150.25"]
    tab.click("The Road")
    expect tab.texts(css(".offer h2")) == ["Granta"]

    own = signed_in("bo").open_tab("/offers")
    expect own.texts(css("tbody td")) == [
      "Counting the Stars", "Azalea", "Accepted", "No", "Sep 2027", "0", "₩200,000",
      "The Road", "Azalea", "New month suggested", "No", "Oct 2027", "2", "$75.50",
    ]
    own.click("The Road")
    expect own.is_visible("Agree to October 2027")
    expect joined("ed").open_tab("/offers").has_text(css("main"), "You haven't made an offer yet.")
  })
}

test "once the books are out, the deals still count and old offers can only move"
    with scenarios, test_tabs {
  play(() => {
    road = busy_desk(translator())
    wait(24h * 400)  // It's now April 2028.
    tab = translator().open_tab("/desk")
    expect tab.texts(css(".stats dd")) == ["5", "0", "1 of 3", "$150.25 + ₩200,000"]
    expect tab.texts(css(".inbox .badge")) == [
      "Needs another month",
      "No month works",
      "No month works",
      "Needs another month",
      "Rules out nothing",
    ]
    tab.click("Azalea wants “The Road”")
    expect tab.texts(css(".advice"))
      == ["That month has passed. The nearest month that works is April 2028."]
    tab.click("Books")
    expect tab.count(css(".book")) == 2 and tab.count(css(".room")) == 0

    editor = joined("ed").open_tab("/poems")
    expect editor.texts(css(".availability"))
      == List.filled(3, Text("Available to reprint from April 2028."))
    editor.visit("/poems/{road}")
    editor.click("We must be the first to print it")
    expect editor.count(css(".month-picker .closed")) == 36
  })
}

// ## Disabled editors

test "a disabled editor's offer is marked, and can only be declined until they're enabled"
    with scenarios, test_tabs {
  play(() => {
    desk = translator()
    road = list_the_road(desk)
    offer(joined("ann"), road, first("2027-06", 3), magazine: "Granta")
    offer(joined("bo"), road, reprint("2027-07"))
    disable(desk, "ann")
    tab = desk.open_tab("/desk/{road}")
    expect tab.texts(css(".offer .badge")) == ["Waiting for you", "Editor disabled"]
    expect tab.texts(css(".offer button")) == ["Decline"]
    expect tab.has_text(css(".offer"), "This editor's account is disabled.")

    tab.click("Azalea")
    expect tab.texts(css(".offer-track .label"))
      == ["Granta $100 · Would be ruled out (editor disabled)", "Azalea $100 · Waiting for you"]
    expect tab.texts(css(".rivals li"))
      == ["Granta ($100) (editor disabled) could move from June 2027 to April 2027."]

    tab.click("Granta")
    enable(desk, "ann")
    expect becomes_true(15s, () => not tab.has_text(css("main"), "disabled"))
    expect tab.texts(css(".offer button")) == ["Accept offer", "Suggest a month", "Decline"]
  })
}

test "Desk, Offers and Books mark a disabled editor's offers and deals" with scenarios, test_tabs {
  play(() => {
    desk = translator()
    _ = busy_desk(desk)
    disable(desk, "ann")
    tab = desk.open_tab("/desk")
    expect tab.texts(css(".inbox a, .inbox .danger")) == [
      "Asymptote wants “Counting the Stars”", "Needs another month",
      "Granta wants “The Road”", "Editor disabled",
      "Poetry wants “The Road”",
      "Asymptote wants “The Road”",
    ]
    (stars, road) =
      ("Granta (editor disabled) · Azalea · 1 open offer", "4 open offers (1 editor disabled)")
    expect tab.texts(css(".poem-track small")) == [stars, "No open offers", road]

    tab.click("Offers")
    expect tab.count(css(".badge", text: "Editor disabled")) == 2
    tab.type("Search", "granta")
    expect tab.texts(css("tbody .badge"))
      == ["Accepted", "Editor disabled", "Waiting for you", "Editor disabled"]

    tab.click("Books")
    expect tab.texts(css(".placed")) == [stars, road]
    tab.click("Edit Sky, Wind and Stars")
    tab.type("Publication date", "2027-06-30")
    expect tab.texts(css("dialog .alert"))
      == ["This would break your promise to Granta (editor disabled) for “Counting the Stars”."]
  })
}

test "the translator cancels a deal with a reason, and its fee leaves the totals"
    with scenarios, test_tabs {
  play(() => {
    road = promised_poem(translator())
    disable(translator(), "ann")
    desk = translator_on("2027-05-31")
    tab = desk.open_tab("/desk")
    expect tab.texts(css(".stats dd")) == ["0", "0", "1 of 1", "$100"]
    tab.click("The Road")
    tab.click("Cancel this deal")
    tab.type("Reason", each(Text(""), " \u{3000}", "길".repeat(1_001)))
    tab.click("Cancel the deal")
    expect tab.is_visible("Give a reason, in up to 1,000 characters.")

    tab.type("Reason", "The magazine has closed")
    tab.click("Cancel the deal")
    expect tab.texts(css(".offer .badge")) == ["Cancelled", "Editor disabled"]
    expect tab.texts(css(".history p, .history blockquote"))[..2]
      == ["The translator cancelled the deal.", "The magazine has closed"]
    expect tab.count(css(".offer button, .offer-track")) == 0
    tab.click("Desk")
    expect tab.texts(css(".stats dd")) == ["0", "0", "0 of 1", "0"]
    tab.click("Offers")
    expect tab.is_visible("Cancelled") and tab.count(css(".agreed")) == 0

    enable(desk, "ann")
    own = signed_in("ann").open_tab("/poems/{road}")
    expect own.texts(css(".offer .badge, .offer button, .history blockquote"))
      == ["Cancelled", "Make another offer", "The magazine has closed"]
  })
}

test "a deal whose month has begun has no button to cancel it" with scenarios, test_tabs {
  play(() => {
    road = promised_poem(translator())
    disable(translator(), "ann")
    tab = translator_on("2027-06-01").open_tab("/desk/{road}")
    expect tab.texts(css(".offer .badge, .offer button")) == ["Accepted", "Editor disabled"]
  })
}

// ## Records

test "the timelines name each record, and the totals count those that aren't removed"
    with scenarios, test_tabs {
  play(() => {
    desk = translator()
    _ = recorded_poem(desk)
    tab = desk.open_tab("/desk")
    expect tab.texts(css(".stats dd")) == ["0", "0", "1 of 2", "$100.50"]
    expect tab.texts(css(".poem-track small")) == [
      "Azalea (Outside the desk) · Manoa (Outside the desk) · Brick (Outside the desk)",
      "Printed by Azalea in May 2025 and Manoa in January 2027",
      "No open offers",
    ]
    expect months_under(tab, `[aria-label^="Manoa"] .bar`) == "March to April 2027"
    expect months_under(tab, `[aria-label^="Brick"] .bar`) == "June to July 2029"

    tab.click("The Road")
    expect tab.texts(css(".record-track .label")) == [
      "Azalea Outside the desk · May 2025",
      "Manoa Outside the desk · January 2027",
      "Brick Outside the desk · June 2029",
    ]
    expect months_under(tab, `[aria-label^="Brick"] .bar`) == "June to July 2029"
    expect tab.count(css(".record-track .dot")) == 1
    tab.click("Desk")
    tab.click("Winter")
    expect tab.count(css(".record-track")) == 0
  })
}

test "the timelines give an earlier deal's month in words" with scenarios, test_tabs {
  play(() => {
    _ = promised_poem(translator())
    is_past = each(false, true)
    tab = translator_on(if is_past { "2027-07-01" } else { "2027-06-30" }).open_tab("/desk")
    expect tab.texts(css(".earlier")).first()
      == if is_past { some(Text("Printed by Azalea in June 2027")) } else { none }
    tab.click("The Road")
    expect tab.texts(css(".offer-track small"))
      == [if is_past { "$100 · Accepted · June 2027" } else { "$100 · Accepted" }]
  })
}

test "Books warns of a record that's in a book's way, and doesn't offer to delete its poem"
    with scenarios, test_tabs {
  play(() => {
    desk = translator()
    _ = recorded_poem(desk)
    tab = desk.open_tab("/books")
    expect not tab.is_visible("Delete The Road") and not tab.is_visible("Delete Winter")
    expect tab.texts(css(".room")) == ["Your promises let you bring it forward as far as May 2027."]
    tab.click("Edit Azaleas")
    tab.type("Publication date", "2027-04-30")
    expect tab.texts(css("dialog .alert"))
      == ["This would break your promise to Manoa (Outside the desk) for “The Road”."]
    tab.type("Publication date", "2027-06-01")
    expect tab.count(css("dialog .alert")) == 0
  })
}

// ## Size

type Revisions = Int where 1 <= it <= 4
type MessageSize = Int where 0 <= it <= 1_000

data Bidder { revisions: Revisions, message_size: MessageSize, is_first: Bool }

type Bidders = List<Bidder> where it.size <= 6

fn overview_bytes(desk: TestClient) -> Int { desk.post_call(Server.desk.overview()).body.size }

// The overview has every poem, so whatever it sends for an offer is multiplied many times.
test "an offer adds one short row to the overview, whatever its history and its rivals" (
  bidders: Bidders,
) with scenarios {
  set_time_limit(3m)
  play(() => {
    desk = translator()
    road = list_the_road(desk)
    with_no_offers = overview_bytes(desk)
    offer(joined("ann"), road, reprint("2027-06"))
    plain_row = overview_bytes(desk) - with_no_offers + 1  // with a comma
    for i, bidder in bidders {
      editor = joined("ed{i}")
      sent = offers.Proposal {
        ..proposal(reprint("2027-06")),
        is_first: bidder.is_first,
        message: "x".repeat(bidder.message_size),
      }

      for _ in 0..bidder.revisions {
        editor.send(Server.offers.propose(own_version(editor, road), sent))
      }
    }

    expect desk.send(Server.desk.overview())[0].offers.size == bidders.size + 1
    expect overview_bytes(desk) - with_no_offers <= plain_row * (bidders.size + 1)
  })
}

// ## Declining the ruled-out offers together

fn decline_buttons(tab: BrowserTab) -> List<Text> {
  tab.texts(css("button")).filter(label => label.contains("ruled-out"))
}

test "one button declines the ruled-out offers, once the translator has seen their messages"
    with scenarios, test_tabs {
  play(() => {
    desk = translator()
    road = poem_with_late_offers(desk)
    tab = desk.open_tab("/desk/{road}")
    expect decline_buttons(tab).is_empty()
    move_book_of(desk, road, "2027-12-14")
    expect becomes_true(15s, () => decline_buttons(tab) == ["Decline 2 ruled-out offers"])
    tab.click("Decline 2 ruled-out offers")
    tab.click("Cancel")
    expect statuses(desk, road) == [:waiting, :waiting, :waiting]

    tab.click("Decline 2 ruled-out offers")
    to_ann = "A first publication has to be in a month before the book's. The nearest month that works is November 2027."
    expect tab.texts(css(".declines p, .declines blockquote")) == [
      "Azalea ($100) · bo",
      "The exclusive months would run into the book. The nearest month that works is August 2027.",
      "Granta ($100) · ann",
      to_ann,
    ]
    tab.click("Decline them all")
    expect tab.count(css("dialog")) == 0 and decline_buttons(tab).is_empty()
    expect tab.texts(css(".ended button")) == ["Azalea", "Granta"]
    expect tab.texts(css(".offer-track .label")) == ["Poetry $100 · Waiting for you"]

    anns = signed_in("ann").open_tab("/poems/{road}")
    expect anns.texts(css(".offer .badge, .history blockquote")) == ["Declined", to_ann]
    expect anns.is_visible("Make another offer")
  })
}

test "the list marks a disabled editor, and names no magazine in their message"
    with scenarios, test_tabs {
  play(() => {
    desk = translator()
    road = list_the_road(desk)
    offer(joined("ann"), road, first("2027-06"), magazine: "Granta")
    offer(joined("bo"), road, first("2027-07"), magazine: "Poetry")
    disable(desk, "bo")
    tab = desk.open_tab("/desk/{road}")
    tab.click("Accept offer")
    tab.click("Accept")
    tab.click("Decline 1 ruled-out offer")
    expect tab.texts(css(".declines p, .declines blockquote")) == [
      "Poetry ($100) · bo (editor disabled)",
      "Another magazine has been promised first publication. No other month works on these terms.",
    ]
    tab.click("Decline them all")
    expect statuses(desk, road) == [:accepted, :declined]
  })
}

test "a list that changes while the translator is confirming stops them once"
    with scenarios, test_tabs {
  (date, left) = each(("2027-12-14", 1), ("2027-11-14", 2), ("2028-03-14", 0))
  play(() => {
    desk = translator()
    road = poem_with_late_offers(desk)
    move_book_of(desk, road, "2027-12-14")
    tab = desk.open_tab("/desk/{road}")
    tab.click("Decline 2 ruled-out offers")
    listed = tab.texts(css(".declines li"))
    if left == 1 { offer(signed_in("bo"), road, reprint("2027-08", 4)) }
    move_book_of(desk, road, date)
    expect becomes_true(15s, () => tab.texts(css(".declines li")) != listed)
    tab.click("Decline them all")
    expect tab.has_text(css("dialog"), "has changed since you opened it. Please check it")
    expect statuses(desk, road) == [:waiting, :waiting, :waiting]

    expect tab.count(css(".declines li")) == left
    expect tab.is_visible("No offer is ruled out now.") == (left == 0)
    tab.click("Decline them all")
    expect statuses(desk, road).count(it => it is :declined) == left
  })
}

test "a confirmation that arrives after the month has turned is refused, and the list is redrawn"
    with scenarios, test_tabs {
  play(() => {
    road = list_the_road(translator())
    offer(joined("ann"), road, reprint("2027-03"))
    _ = translator_on("2027-04-30")
    wait(23h + 59m)
    tab = translator().open_tab("/desk/{road}")
    tab.click("Decline 1 ruled-out offer")
    expect tab.texts(css(".declines blockquote"))
      == ["That month has passed. The nearest month that works is April 2027."]
    wait(55s)
    tab.set_network(:offline)
    tab.click("Decline them all")
    wait(10s)
    tab.set_network(:ok)
    wait(15s)
    expect tab.has_text(css("dialog"), "Look at them again first.")
    expect tab.texts(css(".declines blockquote"))
      == ["That month has passed. The nearest month that works is May 2027."]
    tab.click("Decline them all")
    expect statuses(translator(), road) == [:declined]
  })
}
