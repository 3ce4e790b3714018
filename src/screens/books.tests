// What Books says about the promises and offers that are in a book's way.
import test_tabs { css }
import server/scenarios
import ../fixtures { busy_desk, recorded_poem }
import ../helpers { translator }
import ../main { play }

test "the translator sees how far a book can move, and what a new date would cost"
    with scenarios, test_tabs {
  play(() => {
    desk = translator()
    _ = busy_desk(desk)
    tab = desk.open_tab("/books")
    expect tab.texts(css(".room"))
      == ["Your promises let you bring it forward as far as July 2027."]
    expect tab.texts(css(".placed")) == ["Granta · Azalea · 1 open offer", "4 open offers"]
    expect tab.is_visible("Delete Winter") and not tab.is_visible("Delete The Road")

    tab.click("Edit Azaleas")
    expect tab.count(css("dialog .alert")) == 0
    tab.type("The book's own exclusive months", "3")
    expect tab.texts(css("dialog .alert")) == ["This would rule out Asymptote for “The Road”."]
    tab.type("The book's own exclusive months", "0")
    tab.type("Publication date", "2027-07-20")
    expect tab.texts(css("dialog .alert"))
      == ["This would rule out Granta for “The Road” and Poetry for “The Road”."]
    tab.click("Cancel")

    tab.click("Edit Sky, Wind and Stars")
    tab.type("Publication date", "2027-06-30")
    expect tab.texts(css("dialog .alert"))
      == ["This would break your promise to Granta for “Counting the Stars”."]
    tab.click("Save")
    expect tab.has_text(css(".field-error"), "The book would break a promise.")
    tab.type("Publication date", "2027-07-01")
    tab.click("Save")
    expect tab.texts(css(".room")) == ["Your promises leave no room to bring it forward a month."]
  })
}

test "Books warns of a record that's in a book's way, and doesn't offer to delete its poem"
    with scenarios, test_tabs {
  play(() => {
    desk = translator()
    _ = recorded_poem(desk)
    tab = desk.open_tab("/books")
    expect not tab.is_visible("Delete The Road") and not tab.is_visible("Delete Winter")
    expect tab.texts(css(".room")) == ["Your promises let you bring it forward as far as May 2027."]
    tab.click("Edit Azaleas")
    tab.type("Publication date", "2027-04-30")
    expect tab.texts(css("dialog .alert"))
      == ["This would break your promise to Manoa (Outside the desk) for “The Road”."]
    tab.type("Publication date", "2027-06-01")
    expect tab.count(css("dialog .alert")) == 0
  })
}
