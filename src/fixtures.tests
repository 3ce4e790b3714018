// The desks that scenes start from. Each lists "The Road" by Kim Sowol, and returns that poem's id.
// A fixture that only one file needs is in that file.
import server/scenarios { TestClient }
import ../share/samples { first, reprint }
import ./answers
import ./helpers {
  accept_from, add_book, add_poem, joined, offer, own_version, poem_with_id, proposal, record,
  remove_record, signed_in, suggest_to, version_from,
}
import ./offers { Proposal }

// Its book, "Azaleas", comes out on 14 March 2028.
pub fn list_the_road(desk: TestClient) -> Text {
  add_poem(desk, add_book(desk, "Azaleas", "2028-03-14"), "The Road")
}

// Ann is to be first in June 2027, with 3 exclusive months.
pub fn promised_poem(desk: TestClient) -> Text {
  road = list_the_road(desk)
  offer(joined("ann"), road, first("2027-06", 3))
  accept_from(desk, road, "ann")
  road
}

// Granta's offer clashes with Azalea's and with Poetry's, and Asymptote's with none of them.
pub fn contested_poem(desk: TestClient) -> Text {
  road = list_the_road(desk)
  offer(joined("ann"), road, first("2027-06", 3), magazine: "Granta", amount: 300)
  offer(joined("bo"), road, reprint("2027-08", 2), magazine: "Azalea", amount: 75.50)
  offer(joined("cy"), road, first("2027-07"), magazine: "Poetry", amount: 120)
  offer(joined("di"), road, reprint("2028-05"), magazine: "Asymptote", amount: 0)
  road
}

// Ann has a deal, Bo's offer is waiting, Cy's was declined, and Dee has made none.
pub fn much_wanted_poem(desk: TestClient) -> Text {
  road = list_the_road(desk)
  for name in ["ann", "bo", "cy"] { offer(joined(name), road, first("2027-06")) }
  _ = joined("dee")
  accept_from(desk, road, "ann")
  desk.send(Server.answers.decline(version_from(desk, road, "cy"), ""))
  road
}

// Moving the book to December 2027 rules out Ann's offer and Bo's, but not Cy's.
pub fn poem_with_late_offers(desk: TestClient) -> Text {
  road = list_the_road(desk)
  offer(joined("ann"), road, first("2028-01"), magazine: "Granta")
  offer(joined("bo"), road, reprint("2027-10", 4), magazine: "Azalea")
  offer(joined("cy"), road, reprint("2027-06"), magazine: "Poetry")
  road
}

// Ann's offer for July is waiting, and Cy's for September. Bo offered October, and has been
// suggested August.
pub fn poem_with_summer_offers(desk: TestClient) -> Text {
  road = list_the_road(desk)
  offer(joined("ann"), road, reprint("2027-07"), magazine: "Granta")
  offer(joined("bo"), road, reprint("2027-10"), magazine: "Brick")
  offer(joined("cy"), road, reprint("2027-09"), magazine: "Poetry")
  suggest_to(desk, road, "bo", "2027-08")
  road
}

// "The Road" was in Azalea in 2025, is exclusive to Manoa until April, and will be in Brick after
// the book. The only record of "Winter" has been removed.
pub fn recorded_poem(desk: TestClient) -> Text {
  road = list_the_road(desk)
  winter = add_poem(desk, poem_with_id(desk, road).details.book_id, "Winter")
  record(desk, road, "Brick", reprint("2029-06", 2), amount: 20.50)
  record(desk, road, "Azalea", first("2025-05", 12), amount: 80)
  record(desk, road, "Manoa", reprint("2027-01", 4))
  record(desk, winter, "Poetry", reprint("2027-06"), amount: 999)
  remove_record(desk, winter, "Poetry")
  road
}

// Besides the contested poem, one is placed twice, once for won, and one has no offers. Azalea has
// been suggested October, and a $999 deal has been released.
pub fn busy_desk(desk: TestClient) -> Text {
  road = contested_poem(desk)
  (ann, bo, cy) = (signed_in("ann"), signed_in("bo"), signed_in("cy"))
  book = add_book(desk, "Sky, Wind and Stars", "2027-12-01")
  stars = add_poem(desk, book, "Counting the Stars", poet: "Yun Dong-ju")
  _ = add_poem(desk, book, "Winter", poet: "Yun Dong-ju")
  offer(cy, stars, first("2027-04"), magazine: "Poetry", amount: 999)
  accept_from(desk, stars, "cy")
  cy.send(Server.offers.release(own_version(cy, stars)))

  in_won = Proposal { ..proposal(reprint("2027-09"), "Azalea", 200_000), currency: :krw }
  bo.send(Server.offers.propose(own_version(bo, stars), in_won))
  offer(ann, stars, first("2027-05", 2), magazine: "Granta", amount: 150.25)
  offer(signed_in("di"), stars, reprint("2027-04"), magazine: "Asymptote", amount: 20)
  for name in ["ann", "bo"] { accept_from(desk, stars, name) }
  suggest_to(desk, road, "bo", "2027-10")
  road
}
