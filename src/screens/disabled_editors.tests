// How each of the translator's screens marks a disabled editor.
import test_tabs { css }
import server/scenarios { becomes_true }
import ../../share/samples { first, reprint }
import ../fixtures { busy_desk, list_the_road }
import ../helpers { disable, enable, fill_in_record, joined, offer, translator }
import ../main { play }

test "a disabled editor's offer is marked, and can only be declined until they're enabled"
    with scenarios, test_tabs {
  play(() => {
    desk = translator()
    road = list_the_road(desk)
    offer(joined("ann"), road, first("2027-06", 3), magazine: "Granta")
    offer(joined("bo"), road, reprint("2027-07"))
    disable(desk, "ann")
    tab = desk.open_tab("/desk/{road}")
    expect tab.texts(css(".offer .badge")) == ["Waiting for you", "Editor disabled"]
    expect tab.texts(css(".offer button")) == ["Decline"]
    expect tab.has_text(css(".offer"), "This editor's account is disabled.")

    tab.click("Azalea")
    expect tab.texts(css(".offer-track .label"))
      == ["Granta $100 · Would be ruled out (editor disabled)", "Azalea $100 · Waiting for you"]
    expect tab.texts(css(".rivals li"))
      == ["Granta ($100) (editor disabled) could move from June 2027 to April 2027."]

    tab.click("Granta")
    enable(desk, "ann")
    expect becomes_true(15s, () => not tab.has_text(css("main"), "disabled"))
    expect tab.texts(css(".offer button")) == ["Accept offer", "Suggest a month", "Decline"]
  })
}

test "Desk, Offers and Books mark a disabled editor's offers and deals" with scenarios, test_tabs {
  play(() => {
    desk = translator()
    _ = busy_desk(desk)
    disable(desk, "ann")
    tab = desk.open_tab("/desk")
    expect tab.texts(css(".inbox a, .inbox .danger")) == [
      "Asymptote wants “Counting the Stars”", "Needs another month",
      "Granta wants “The Road”", "Editor disabled",
      "Poetry wants “The Road”",
      "Asymptote wants “The Road”",
    ]
    (stars, road) =
      ("Granta (editor disabled) · Azalea · 1 open offer", "4 open offers (1 editor disabled)")
    expect tab.texts(css(".poem-track small")) == [stars, "No open offers", road]

    tab.click("Offers")
    expect tab.count(css(".badge", text: "Editor disabled")) == 2
    tab.type("Search", "granta")
    expect tab.texts(css("tbody .badge"))
      == ["Accepted", "Editor disabled", "Waiting for you", "Editor disabled"]

    tab.click("Books")
    expect tab.texts(css(".placed")) == [stars, road]
    tab.click("Edit Sky, Wind and Stars")
    tab.type("Publication date", "2027-06-30")
    expect tab.texts(css("dialog .alert"))
      == ["This would break your promise to Granta (editor disabled) for “Counting the Stars”."]
  })
}

test "the forms for a suggestion and a record mark a disabled rival, until they're enabled"
    with scenarios, test_tabs {
  play(() => {
    desk = translator()
    road = list_the_road(desk)
    offer(joined("ann"), road, first("2027-06", 3), magazine: "Granta")
    offer(joined("bo"), road, reprint("2027-10"))
    disable(desk, "ann")
    marked = "Granta ($100) (editor disabled) could move from June 2027 to April 2027."
    tab = desk.open_tab("/desk/{road}")
    tab.click("Azalea")
    tab.click("Suggest a month")
    tab.click("July 2027")
    expect tab.texts(css("dialog .verdict, dialog .rivals li"))
      == ["Their agreeing rules out 1 other offer.", marked]
    tab.click("Cancel")

    fill_in_record(tab, "Manoa", "July", "2027", "0")
    expect tab.texts(css("dialog .verdict, dialog .rivals li"))
      == ["Saving rules out 1 open offer.", marked]
    desk.open_tab("/people").click("Enable ann@example.com")
    expect becomes_true(15s, () => {
      tab.texts(css("dialog .rivals li"))
        == ["Granta ($100) could move from June 2027 to April 2027."]
    })
  })
}
