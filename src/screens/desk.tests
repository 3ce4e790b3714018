// Desk, which is the translator's first screen.
import test_tabs { css }
import server/scenarios { wait }
import ../fixtures { busy_desk }
import ../helpers { joined, months_under, translator }
import ../main { play }

test "a new desk says where to begin" with scenarios, test_tabs {
  play(() => {
    tab = translator().open_tab("/")
    tab.click("List your poems")
    expect tab.address() == "/books"
  })
}

test "the desk adds up the deals, and lists what needs an answer, soonest first"
    with scenarios, test_tabs {
  play(() => {
    desk = translator()
    _ = busy_desk(desk)
    tab = desk.open_tab("/")
    expect tab.texts(css(".stats dd")) == ["4", "1", "1 of 3", "$150.25 + ₩200,000"]
    expect tab.texts(css(".inbox a, .inbox .badge")) == [
      "Asymptote wants “Counting the Stars”", "Needs another month",
      "Granta wants “The Road”", "Rules out 1 offer",
      "Poetry wants “The Road”", "Rules out 1 offer",
      "Asymptote wants “The Road”", "Rules out nothing",
    ]
    expect tab.texts(css(".poem-track .label")) == [
      "Counting the Stars Granta · Azalea · 1 open offer",
      "Winter No open offers",
      "The Road 4 open offers",
    ]
    expect months_under(tab, ".poem-track .promised .bar") == "May to June 2027"
    expect months_under(tab, ".poem-track .suggested .bar") == "October to November 2027"
    expect months_under(tab, ".poem-track:last-child .book .dot") == "March 2028"
    expect tab.count(css(".poem-track .offered")) == 3

    tab.click("Poetry wants “The Road”")
    expect tab.texts(css(".offer h2")) == ["Poetry"]
  })
}

test "once the books are out, the deals still count and old offers can only move"
    with scenarios, test_tabs {
  play(() => {
    road = busy_desk(translator())
    wait(24h * 400)  // It's now April 2028.
    tab = translator().open_tab("/desk")
    expect tab.texts(css(".stats dd")) == ["5", "0", "1 of 3", "$150.25 + ₩200,000"]
    expect tab.texts(css(".inbox .badge")) == [
      "Needs another month",
      "No month works",
      "No month works",
      "Needs another month",
      "Rules out nothing",
    ]
    tab.click("Azalea wants “The Road”")
    expect tab.texts(css(".advice"))
      == ["That month has passed. The nearest month that works is April 2028."]
    tab.click("Books")
    expect tab.count(css(".book")) == 2 and tab.count(css(".room")) == 0

    editor = joined("ed").open_tab("/poems")
    expect editor.texts(css(".availability"))
      == List.filled(3, Text("Available to reprint from April 2028."))
    editor.visit("/poems/{road}")
    editor.click("We must be the first to print it")
    expect editor.count(css(".month-picker .closed")) == 36
  })
}
