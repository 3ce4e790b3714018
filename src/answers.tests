import calls { Edit }
import tasks
import server/scenarios { TestClient, kill, start, wait }
import ../share/months { day }
import ../share/slots { first, reprint }
import ./account { joined, signed_in, translator, translator_on }
import ./books { BookDetails, add_book, book_with_id, move_book }
import ./desk { DeskOffer }
import ./main { play }
import ./moves { suggest_to }
import ./offers { list_the_road, offer, own_offer, own_version, proposal }
import ./people { disable, enable, invited }
import ./poems { change_poem, poem_with_id }
import ./catalog

// Finds an offer on the translator's desk by its editor's name.
pub fn offer_from(desk: TestClient, poem_id: Str, name: Str) -> DeskOffer {
  offers = desk.send(Server.desk.poem(poem_id)).offers
  offers.first_where(it => it.editor_name == name) else panic("they've made no offer")
}

pub fn accept_from(desk: TestClient, poem_id: Str, name: Str) {
  desk.send(Server.answers.accept(Seen.of(offer_from(desk, poem_id, name).acceptance)))
}

pub fn version_from(desk: TestClient, poem_id: Str, name: Str) -> Seen<OfferVersion> {
  Seen.of(offer_from(desk, poem_id, name).acceptance.offer)
}

fn ruled_out_by(desk: TestClient, poem_id: Str, name: Str) -> List<Text> {
  rules_out = offer_from(desk, poem_id, name).acceptance.rules_out
  offers = desk.send(Server.desk.poem(poem_id)).offers
  offers.filter(it => rules_out.has(it.acceptance.offer)).map(it => it.editor_name)
}

test "an acceptance rules out just the offers that the desk said it would" with scenarios {
  play(() => {
    desk = translator()
    (road, ed) = (list_the_road(desk), joined("ed"))
    offer(joined("ann"), road, first("2027-06", 3))
    offer(joined("bo"), road, reprint("2027-04"))
    offer(joined("cy"), road, reprint("2027-08", 1))
    offer(joined("di"), road, reprint("2027-09", 6))
    offer(ed, road, first("2027-05"))
    ed.send(Server.offers.withdraw(own_version(ed, road)))
    expect ruled_out_by(desk, road, "ann") == ["bo", "cy"]
    expect ruled_out_by(desk, road, "bo") == ["ann"]
    expect ruled_out_by(desk, road, "di").is_empty() and ruled_out_by(desk, road, "ed").is_empty()

    accept_from(desk, road, "ann")
    expect accept_from(desk, road, "bo") fails e
      and e.message == "Another magazine has been promised first publication, in June 2027."
    expect accept_from(desk, road, "cy") fails e
      and e.message == "Another magazine has it exclusively for June to August 2027."
    expect accept_from(desk, road, "ed") fails e and e.message == "This offer has been withdrawn."
    accept_from(desk, road, "di")
    expect ed.send(Server.catalog.entry(road)).poem.schedule.promised
      == [first("2027-06", 3), reprint("2027-09", 6)]
  })
}

test "an offer is ruled out whatever it pays" with scenarios {
  play(() => {
    desk = translator()
    road = list_the_road(desk)
    offer(joined("ann"), road, first("2027-06"), amount: 0)
    offer(joined("bo"), road, first("2027-07"), amount: 100_000_000)
    expect ruled_out_by(desk, road, "ann") == ["bo"] and ruled_out_by(desk, road, "bo") == ["ann"]
  })
}

test "an offer that has been revised isn't accepted or declined unread" with scenarios {
  play(() => {
    (desk, ann) = (translator(), joined("ann"))
    road = list_the_road(desk)
    offer(ann, road, first("2027-06"), amount: 300)
    seen = offer_from(desk, road, "ann").acceptance
    offer(ann, road, first("2027-06"), amount: 3)
    expect desk.send(Server.answers.accept(Seen.of(seen))) fails e and e.message == offer_changed
    expect desk.send(Server.answers.decline(Seen.of(seen.offer), "")) fails e
      and e.message == offer_changed
  })
}

test "a new offer only stops an acceptance that would rule it out" with scenarios {
  play(() => {
    (desk, bo) = (translator(), joined("bo"))
    road = list_the_road(desk)
    offer(joined("ann"), road, first("2027-06"))
    accepting = Server.answers.accept(Seen.of(offer_from(desk, road, "ann").acceptance))
    offer(bo, road, first("2027-09"), amount: 900)
    expect desk.send(accepting) fails e and e.message == wording.rivals_changed
    offer(bo, road, reprint("2027-09"), amount: 900)
    desk.send(accepting)
  })
}

test "of three acceptances at once that each need to be first, one goes through" with scenarios {
  play(() => {
    desk = translator()
    (road, names) = (list_the_road(desk), ["ann", "bo", "cy"])
    for name in names { offer(joined(name), road, first("2027-06")) }
    seen = names.map(name => Seen.of(offer_from(desk, road, name).acceptance))
    simulate(only: [], () => {
      replies = tasks.map_index(3, i => desk.post_call(Server.answers.accept(seen[i])))
      expect replies.count(reply => reply.status() == 200) == 1
      expect replies.count(reply => reply.contains("has been promised first publication")) == 2
    })
  })
}

test "of an acceptance and a clashing move of the book at once, one goes through" with scenarios {
  play(() => {
    desk = translator()
    road = list_the_road(desk)
    offer(joined("ann"), road, first("2027-06"))
    book = book_with_id(desk, poem_with_id(desk, road).details.book_id)
    sooner = BookDetails { ..book.details, date: day("2027-05-01") }
    moving = Server.books.update(book.id, Edit.of(book.details, sooner), false)
    accepting = Server.answers.accept(Seen.of(offer_from(desk, road, "ann").acceptance))
    simulate(only: [], () => {
      replies = tasks.map_index(2, i => if i == 0 {
        desk.post_call(accepting)
      } else {
        desk.post_call(moving)
      })

      saved = desk.send(Server.desk.poem(road))
      is_accepted = saved.offers[0].offer.status is :accepted
      expect replies.map(reply => reply.status())
        == if is_accepted { [200, 400] } else { [400, 200] }
      expect saved.poem.book_date == if is_accepted { book.details.date } else { sooner.date }
    })
  })
}

test "an offer that's revised as it's accepted is never a deal on the new terms" with scenarios {
  play(() => {
    (desk, ann) = (translator(), joined("ann"))
    road = list_the_road(desk)
    offer(ann, road, first("2027-06"), amount: 300)
    revising = Server.offers.propose(own_version(ann, road), proposal(first("2027-06"), amount: 3))
    accepting = Server.answers.accept(Seen.of(offer_from(desk, road, "ann").acceptance))
    simulate(only: [], () => {
      replies = tasks.map_index(2, i => if i == 0 {
        desk.post_call(accepting)
      } else {
        ann.post_call(revising)
      })

      saved = own_offer(ann, road) else panic("she made one")
      is_accepted = saved.status is :accepted
      expect replies.map(reply => reply.status())
        == if is_accepted { [200, 400] } else { [400, 200] }
      expect replies.count(reply => reply.contains("changed_elsewhere")) == 1
      expect saved.terms.fee.amount == if is_accepted { 300 } else { 3 }
    })
  })
}

test "an acceptance is saved once, through a crash or a failing disk" with scenarios {
  set_time_limit(3m)
  play(() => {
    (desk, ann) = (translator(), joined("ann"))
    road = list_the_road(desk)
    offer(ann, road, first("2027-06", 3))
    accepting = Server.answers.accept(Seen.of(offer_from(desk, road, "ann").acceptance))
    same_call = desk.with_header("idempotency-key", "accept-ann")
    _ = simulate(() => same_call.post_call(accepting))
    same_call.send(accepting)
    kill()
    start([])
    entry = ann.send(Server.catalog.entry(road))
    expect entry.own_offer?.revision() == 2
      and entry.poem.schedule.promised == [first("2027-06", 3)]
  })
}

test "an offer whose month has gone by can't be accepted" with scenarios {
  play(() => {
    road = list_the_road(translator())
    offer(joined("ann"), road, first("2027-03"))
    wait(24h * 31)
    expect accept_from(translator(), road, "ann") fails e and e.message == "That month has passed."
  })
}

test "an editor can't answer an offer, read the desk, or change a deal" with scenarios {
  play(() => {
    (desk, ann) = (translator(), joined("ann"))
    road = list_the_road(desk)
    offer(ann, road, first("2027-06"))
    seen = offer_from(desk, road, "ann").acceptance
    expect ann.send(Server.answers.accept(Seen.of(seen))) fails e and e.kind is :forbidden
    expect ann.send(Server.answers.decline(Seen.of(seen.offer), "")) fails e
      and e.kind is :forbidden
    expect ann.send(Server.desk.overview()) fails e and e.kind is :forbidden
    expect ann.send(Server.desk.poem(road)) fails e and e.kind is :forbidden

    accept_from(desk, road, "ann")
    expect offer(ann, road, first("2027-06"), amount: 1) fails e and e.message.contains("accepted")
    expect desk.send(Server.answers.decline(version_from(desk, road, "ann"), "")) fails e
      and e.message.contains("accepted")
    expect own_offer(ann, road)?.status == :accepted
  })
}

test "the book can't move so that it breaks a promise" with scenarios {
  play(() => {
    desk = translator()
    road = list_the_road(desk)
    book = poem_with_id(desk, road).details.book_id
    offer(joined("ann"), road, first("2027-06", 3))
    offer(joined("bo"), road, reprint("2028-06"), magazine: "Asymptote")
    accept_from(desk, road, "ann")
    accept_from(desk, road, "bo")

    to_azalea = "You've promised “The Road” to Azalea for first publication in June 2027, exclusive through August 2027."
    expect move_book(desk, book, each("2027-05-31", "2027-08-31")) fails e
      and e.message.contains(to_azalea)
    expect move_book(desk, book, "2028-03-14", exclusive_months: 4) fails e
      and e.message.contains("to Asymptote for publication in June 2028")
    pamphlet = add_book(desk, "Pamphlet", "2027-07-01")
    expect change_poem(desk, road, poem => poem.book_id = pamphlet) fails e
      and e.message.contains(to_azalea)
    move_book(desk, book, "2027-09-01")
  })
}

test "moving the book up can rule out an offer that's waiting" with scenarios {
  play(() => {
    desk = translator()
    road = list_the_road(desk)
    offer(joined("ann"), road, first("2027-10"))
    move_book(desk, poem_with_id(desk, road).details.book_id, "2027-10-31")
    expect accept_from(desk, road, "ann") fails e and e.message.contains("before the book's")
  })
}

// ## Disabled editors

test "a disabled editor's offer can't be accepted or suggested a month until they're enabled"
    with scenarios {
  play(() => {
    desk = translator()
    road = list_the_road(desk)
    offer(joined("ann"), road, first("2027-06", 3))
    offer(joined("bo"), road, reprint("2027-07"))
    disable(desk, "ann")
    expect accept_from(desk, road, "ann") fails e and e.message.contains("account is disabled")
    expect suggest_to(desk, road, "ann", "2027-10") fails e
      and e.message.contains("account is disabled")
    expect ruled_out_by(desk, road, "bo") == ["ann"]

    enable(desk, "ann")
    accept_from(desk, road, "ann")
  })
}

test "of two translators who cancel a deal at once, one goes through" with scenarios {
  play(() => {
    desks = [translator(), invited("pat", :translator).0]
    road = promised_poem(desks[0])
    disable(desks[0], "ann")
    cancelling = Server.answers.cancel(version_from(desks[0], road, "ann"), "It has closed")
    simulate(only: [], () => {
      replies = tasks.map_index(2, i => desks[i].post_call(cancelling))
      expect replies.map(reply => reply.status()).sorted() == [200, 400]
      expect offer_from(desks[0], road, "ann").offer.history.map(it => it.message)
        == ["", "", "It has closed"]
    })
  })
}

pub fn cancel_with(desk: TestClient, poem_id: Str, name: Str) {
  desk.send(Server.answers.cancel(version_from(desk, poem_id, name), "The magazine has closed"))
}

// Ann is to be first in June 2027, with 3 exclusive months.
pub fn promised_poem(desk: TestClient) -> Text {
  road = list_the_road(desk)
  offer(joined("ann"), road, first("2027-06", 3))
  accept_from(desk, road, "ann")
  road
}

test "cancelling a disabled editor's deal frees its months, and leaves no trace for others"
    with scenarios {
  play(() => {
    road = promised_poem(translator())
    expect cancel_with(translator(), road, "ann") fails e
      and e.message == "A deal can only be cancelled while its editor's account is disabled."
    disable(translator(), "ann")
    expect offer(joined("bo"), road, reprint("2027-07")) fails e
      and e.message.contains("exclusively")

    (desk, bo) = (translator_on("2027-05-31"), signed_in("bo"))
    expect bo.send(Server.answers.cancel(version_from(desk, road, "ann"), "Mine")) fails e
      and e.kind is :forbidden
    var freed = bo.send(Server.catalog.entry(road))
    freed.poem.schedule.promised.clear()
    cancel_with(desk, road, "ann")
    expect bo.send(Server.catalog.entry(road)) == freed
    offer(bo, road, first("2027-07"))
  })
}

test "a deal can't be cancelled once its month has begun" with scenarios {
  play(() => {
    road = promised_poem(translator())
    disable(translator(), "ann")
    expect cancel_with(translator_on("2027-06-01"), road, "ann") fails e
      and e.message.contains("too late to cancel")
  })
}
