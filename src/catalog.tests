// What editors see of the poems.
import test_tabs { css }
import server/scenarios
import ../share/slots { first, reprint }
import ./account { joined, translator }
import ./answers { accept_from }
import ./books { add_book }
import ./main { play }
import ./offers { offer }
import ./poems { add_poem }

test "an editor who comes before any poems are listed is told so" with scenarios, test_tabs {
  play(() => {
    tab = joined("ann").open_tab("/")
    expect tab.address() == "/poems"
    expect tab.is_visible("The translator hasn't listed any poems yet.")
  })
}

test "the catalog shows which months are unavailable, and who could still be first"
    with scenarios, test_tabs {
  play(() => {
    (desk, ann, bo) = (translator(), joined("ann"), joined("bo"))
    book = add_book(desk, "Azaleas", "2028-01-14")
    road = add_poem(desk, book, "The Road")
    night = add_poem(desk, book, "Counting the Stars", poet: "Yun Dong-ju")
    _ = add_poem(desk, book, "Invocation")
    offer(ann, road, first("2027-05", 3))
    offer(ann, night, reprint("2027-10", 2))
    offer(bo, road, reprint("2027-06"))
    accept_from(desk, road, "ann")
    accept_from(desk, night, "ann")

    tab = bo.open_tab("/poems")
    expect tab.texts(css(".tile h2")) == ["Counting the Stars", "Invocation", "The Road"]
    expect tab.texts(css(".availability")) == [
      "You could be first, up to September 2027.",
      "You could be first, up to December 2027.",
      "Available to reprint from August 2027.",
    ]
    expect tab.texts(css(".strip .closed")) == ["Oct", "Nov", "Mar", "Apr", "May", "Jun", "Jul"]
    expect tab.texts(css(".strip .book-month")) == ["Jan", "Jan", "Jan"]
    expect tab.texts(css(".tile .badge")) == ["Month not available"]

    tab.click("Only poems I could print first")
    expect tab.texts(css(".tile h2")) == ["Counting the Stars", "Invocation"]
    tab.type("Search", "sowol")
    expect tab.texts(css(".tile h2")) == ["Invocation"]
    tab.type("Search", "road")
    expect tab.is_visible("No poem matches that.")
  })
}
