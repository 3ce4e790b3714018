// The button on a poem's screen that declines its ruled-out offers together.
import test_tabs { BrowserTab, css }
import server/scenarios { becomes_true, wait }
import ../../share/samples { first, reprint }
import ../fixtures { list_the_road, poem_with_late_offers }
import ../helpers {
  disable, joined, move_book_of, offer, signed_in, statuses, translator, translator_on,
}
import ../main { play }

fn decline_buttons(tab: BrowserTab) -> List<Text> {
  tab.texts(css("button")).filter(label => label.contains("ruled-out"))
}

test "one button declines the ruled-out offers, once the translator has seen their messages"
    with scenarios, test_tabs {
  play(() => {
    desk = translator()
    road = poem_with_late_offers(desk)
    tab = desk.open_tab("/desk/{road}")
    expect decline_buttons(tab).is_empty()
    move_book_of(desk, road, "2027-12-14")
    expect becomes_true(15s, () => decline_buttons(tab) == ["Decline 2 ruled-out offers"])
    tab.click("Decline 2 ruled-out offers")
    tab.click("Cancel")
    expect statuses(desk, road) == [:waiting, :waiting, :waiting]

    tab.click("Decline 2 ruled-out offers")
    to_ann = "A first publication has to be in a month before the book's. The nearest month that works is November 2027."
    expect tab.texts(css(".declines p, .declines blockquote")) == [
      "Azalea ($100) · bo",
      "The exclusive months would run into the book. The nearest month that works is August 2027.",
      "Granta ($100) · ann",
      to_ann,
    ]
    tab.click("Decline them all")
    expect tab.count(css("dialog")) == 0 and decline_buttons(tab).is_empty()
    expect tab.texts(css(".ended button")) == ["Azalea", "Granta"]
    expect tab.texts(css(".offer-track .label")) == ["Poetry $100 · Waiting for you"]

    anns = signed_in("ann").open_tab("/poems/{road}")
    expect anns.texts(css(".offer .badge, .history blockquote")) == ["Declined", to_ann]
    expect anns.is_visible("Make another offer")
  })
}

test "the list marks a disabled editor, and names no magazine in their message"
    with scenarios, test_tabs {
  play(() => {
    desk = translator()
    road = list_the_road(desk)
    offer(joined("ann"), road, first("2027-06"), magazine: "Granta")
    offer(joined("bo"), road, first("2027-07"), magazine: "Poetry")
    disable(desk, "bo")
    tab = desk.open_tab("/desk/{road}")
    tab.click("Accept offer")
    tab.click("Accept")
    tab.click("Decline 1 ruled-out offer")
    expect tab.texts(css(".declines p, .declines blockquote")) == [
      "Poetry ($100) · bo (editor disabled)",
      "Another magazine has been promised first publication. No other month works on these terms.",
    ]
    tab.click("Decline them all")
    expect statuses(desk, road) == [:accepted, :declined]
  })
}

test "a list that changes while the translator is confirming stops them once"
    with scenarios, test_tabs {
  (date, left) = each(("2027-12-14", 1), ("2027-11-14", 2), ("2028-03-14", 0))
  play(() => {
    desk = translator()
    road = poem_with_late_offers(desk)
    move_book_of(desk, road, "2027-12-14")
    tab = desk.open_tab("/desk/{road}")
    tab.click("Decline 2 ruled-out offers")
    listed = tab.texts(css(".declines li"))
    if left == 1 { offer(signed_in("bo"), road, reprint("2027-08", 4)) }
    move_book_of(desk, road, date)
    expect becomes_true(15s, () => tab.texts(css(".declines li")) != listed)
    tab.click("Decline them all")
    expect tab.has_text(css("dialog"), "has changed since you opened it. Please check it")
    expect statuses(desk, road) == [:waiting, :waiting, :waiting]

    expect tab.count(css(".declines li")) == left
    expect tab.is_visible("No offer is ruled out now.") == (left == 0)
    tab.click("Decline them all")
    expect statuses(desk, road).count(it => it is :declined) == left
  })
}

test "a confirmation that arrives after the month has turned is refused, and the list is redrawn"
    with scenarios, test_tabs {
  play(() => {
    road = list_the_road(translator())
    offer(joined("ann"), road, reprint("2027-03"))
    _ = translator_on("2027-04-30")
    wait(23h + 59m)
    tab = translator().open_tab("/desk/{road}")
    tab.click("Decline 1 ruled-out offer")
    expect tab.texts(css(".declines blockquote"))
      == ["That month has passed. The nearest month that works is April 2027."]
    wait(55s)
    tab.set_network(:offline)
    tab.click("Decline them all")
    wait(10s)
    tab.set_network(:ok)
    wait(15s)
    expect tab.has_text(css("dialog"), "Look at them again first.")
    expect tab.texts(css(".declines blockquote"))
      == ["That month has passed. The nearest month that works is May 2027."]
    tab.click("Decline them all")
    expect statuses(translator(), road) == [:declined]
  })
}
