// How the timelines on Desk and on a poem's screen show records and earlier deals.
import test_tabs { css }
import server/scenarios
import ../fixtures { promised_poem, recorded_poem }
import ../helpers { months_under, translator, translator_on }
import ../main { play }

test "the timelines name each record, and the totals count those that aren't removed"
    with scenarios, test_tabs {
  play(() => {
    desk = translator()
    _ = recorded_poem(desk)
    tab = desk.open_tab("/desk")
    expect tab.texts(css(".stats dd")) == ["0", "0", "1 of 2", "$100.50"]
    expect tab.texts(css(".poem-track small")) == [
      "Azalea (Outside the desk) · Manoa (Outside the desk) · Brick (Outside the desk)",
      "Printed by Azalea in May 2025 and Manoa in January 2027",
      "No open offers",
    ]
    expect months_under(tab, `[aria-label^="Manoa"] .bar`) == "March to April 2027"
    expect months_under(tab, `[aria-label^="Brick"] .bar`) == "June to July 2029"

    tab.click("The Road")
    expect tab.texts(css(".record-track .label")) == [
      "Azalea Outside the desk · May 2025",
      "Manoa Outside the desk · January 2027",
      "Brick Outside the desk · June 2029",
    ]
    expect months_under(tab, `[aria-label^="Brick"] .bar`) == "June to July 2029"
    expect tab.count(css(".record-track .dot")) == 1
    tab.click("Desk")
    tab.click("Winter")
    expect tab.count(css(".record-track")) == 0
  })
}

test "the timelines give an earlier deal's month in words" with scenarios, test_tabs {
  play(() => {
    _ = promised_poem(translator())
    is_past = each(false, true)
    tab = translator_on(if is_past { "2027-07-01" } else { "2027-06-30" }).open_tab("/desk")
    expect tab.texts(css(".earlier")).first()
      == if is_past { some(Text("Printed by Azalea in June 2027")) } else { none }
    tab.click("The Road")
    expect tab.texts(css(".offer-track small"))
      == [if is_past { "$100 · Accepted · June 2027" } else { "$100 · Accepted" }]
  })
}
