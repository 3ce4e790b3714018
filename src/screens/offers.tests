// The tables of offers: the translator's ledger, and an editor's own.
import test_tabs { css }
import server/scenarios
import ../fixtures { busy_desk }
import ../helpers { joined, signed_in, translator }
import ../main { play }

test "the ledger lists every offer, and an editor's table only their own"
    with scenarios, test_tabs {
  play(() => {
    desk = translator()
    _ = busy_desk(desk)
    tab = desk.open_tab("/ledger")
    expect tab.texts(css("tbody .badge")) == [
      "Released", "Ruled out", "Accepted", "Waiting for you", "Waiting for you", "Accepted",
      "Month suggested", "Waiting for you",
    ]
    expect tab.texts(css(".agreed strong")) == ["$150.25 + ₩200,000"]
    tab.type("Search", "granta")
    expect tab.texts(css(".agreed strong")) == ["$150.25"]
    tab.click("The Road")
    expect tab.texts(css(".offer h2")) == ["Granta"]

    own = signed_in("bo").open_tab("/offers")
    expect own.texts(css("tbody td")) == [
      "Counting the Stars", "Azalea", "Accepted", "No", "Sep 2027", "0", "₩200,000",
      "The Road", "Azalea", "New month suggested", "No", "Oct 2027", "2", "$75.50",
    ]
    own.click("The Road")
    expect own.is_visible("Agree to October 2027")
    expect joined("ed").open_tab("/offers").has_text(css("main"), "You haven't made an offer yet.")
  })
}
