import calls { Edit }
import tasks
import server/scenarios { TestClient, checkpoint, kill, start, wait }
import ../share/negotiation { Status }
import ../share/samples { day, first, reprint }
import ./books { BookDetails }
import ./catalog
import ./desk { Decline }
import ./fixtures { list_the_road, poem_with_late_offers, promised_poem }
import ./helpers {
  accept_from, add_book, add_poem, book_with_id, cancel_with, change_poem, decline_all, disable,
  enable, invited, joined, mail_to, move_book, move_book_of, offer, offer_from, own_offer,
  own_version, poem_with_id, proposal, record, records_of, ruled_out_for, signed_in, statuses,
  suggest_to, translator, translator_on, version_from,
}
import ./main { play }
import ./offers

fn rivals_of(desk: TestClient, poem_id: Str, name: Str) -> List<Text> {
  rules_out = offer_from(desk, poem_id, name).acceptance.rules_out
  offers = desk.send(Server.desk.poem(poem_id)).offers
  offers.filter(it => rules_out.has(it.acceptance.offer)).map(it => it.editor_name)
}

test "an acceptance rules out just the offers that the desk said it would" with scenarios {
  play(() => {
    desk = translator()
    (road, ed) = (list_the_road(desk), joined("ed"))
    offer(joined("ann"), road, first("2027-06", 3))
    offer(joined("bo"), road, reprint("2027-04"))
    offer(joined("cy"), road, reprint("2027-08", 1))
    offer(joined("di"), road, reprint("2027-09", 6))
    offer(ed, road, first("2027-05"))
    ed.send(Server.offers.withdraw(own_version(ed, road)))
    expect rivals_of(desk, road, "ann") == ["bo", "cy"]
    expect rivals_of(desk, road, "bo") == ["ann"]
    expect rivals_of(desk, road, "di").is_empty() and rivals_of(desk, road, "ed").is_empty()

    accept_from(desk, road, "ann")
    expect accept_from(desk, road, "bo") fails e
      and e.message == "Another magazine has been promised first publication, in June 2027."
    expect accept_from(desk, road, "cy") fails e
      and e.message == "Another magazine has it exclusively for June to August 2027."
    expect accept_from(desk, road, "ed") fails e and e.message == "This offer has been withdrawn."
    accept_from(desk, road, "di")
    expect ed.send(Server.catalog.entry(road)).poem.schedule.promised
      == [first("2027-06", 3), reprint("2027-09", 6)]
  })
}

test "an offer is ruled out whatever it pays" with scenarios {
  play(() => {
    desk = translator()
    road = list_the_road(desk)
    offer(joined("ann"), road, first("2027-06"), amount: 0)
    offer(joined("bo"), road, first("2027-07"), amount: 100_000_000)
    expect rivals_of(desk, road, "ann") == ["bo"] and rivals_of(desk, road, "bo") == ["ann"]
  })
}

test "an offer that has been revised isn't accepted or declined unread" with scenarios {
  play(() => {
    (desk, ann) = (translator(), joined("ann"))
    road = list_the_road(desk)
    offer(ann, road, first("2027-06"), amount: 300)
    seen = offer_from(desk, road, "ann").acceptance
    offer(ann, road, first("2027-06"), amount: 3)
    expect desk.send(Server.answers.accept(Seen.of(seen))) fails e and e.message == offer_changed
    expect desk.send(Server.answers.decline(Seen.of(seen.offer), "")) fails e
      and e.message == offer_changed
  })
}

test "a new offer only stops an acceptance that would rule it out" with scenarios {
  play(() => {
    (desk, bo) = (translator(), joined("bo"))
    road = list_the_road(desk)
    offer(joined("ann"), road, first("2027-06"))
    accepting = Server.answers.accept(Seen.of(offer_from(desk, road, "ann").acceptance))
    offer(bo, road, first("2027-09"), amount: 900)
    expect desk.send(accepting) fails e and e.message == wording.rivals_changed
    offer(bo, road, reprint("2027-09"), amount: 900)
    desk.send(accepting)
  })
}

test "of three acceptances at once that each need to be first, one goes through" with scenarios {
  play(() => {
    desk = translator()
    (road, names) = (list_the_road(desk), ["ann", "bo", "cy"])
    for name in names { offer(joined(name), road, first("2027-06")) }
    seen = names.map(name => Seen.of(offer_from(desk, road, name).acceptance))
    simulate(only: [], () => {
      replies = tasks.map_index(3, i => desk.post_call(Server.answers.accept(seen[i])))
      expect replies.count(reply => reply.status() == 200) == 1
      expect replies.count(reply => reply.contains("has been promised first publication")) == 2
    })
  })
}

test "of an acceptance and a clashing move of the book at once, one goes through" with scenarios {
  play(() => {
    desk = translator()
    road = list_the_road(desk)
    offer(joined("ann"), road, first("2027-06"))
    book = book_with_id(desk, poem_with_id(desk, road).details.book_id)
    sooner = BookDetails { ..book.details, date: day("2027-05-01") }
    moving = Server.books.update(book.id, Edit.of(book.details, sooner), false)
    accepting = Server.answers.accept(Seen.of(offer_from(desk, road, "ann").acceptance))
    simulate(only: [], () => {
      replies = tasks.map_index(2, i => if i == 0 {
        desk.post_call(accepting)
      } else {
        desk.post_call(moving)
      })

      saved = desk.send(Server.desk.poem(road))
      is_accepted = saved.offers[0].offer.status is :accepted
      expect replies.map(reply => reply.status())
        == if is_accepted { [200, 400] } else { [400, 200] }
      expect saved.poem.book_date == if is_accepted { book.details.date } else { sooner.date }
    })
  })
}

test "an offer that's revised as it's accepted is never a deal on the new terms" with scenarios {
  play(() => {
    (desk, ann) = (translator(), joined("ann"))
    road = list_the_road(desk)
    offer(ann, road, first("2027-06"), amount: 300)
    revising = Server.offers.propose(own_version(ann, road), proposal(first("2027-06"), amount: 3))
    accepting = Server.answers.accept(Seen.of(offer_from(desk, road, "ann").acceptance))
    simulate(only: [], () => {
      replies = tasks.map_index(2, i => if i == 0 {
        desk.post_call(accepting)
      } else {
        ann.post_call(revising)
      })

      saved = own_offer(ann, road) else panic("she made one")
      is_accepted = saved.status is :accepted
      expect replies.map(reply => reply.status())
        == if is_accepted { [200, 400] } else { [400, 200] }
      expect replies.count(reply => reply.contains("changed_elsewhere")) == 1
      expect saved.terms.fee.amount == if is_accepted { 300 } else { 3 }
    })
  })
}

test "an acceptance is saved once, through a crash or a failing disk" with scenarios {
  set_time_limit(3m)
  play(() => {
    (desk, ann) = (translator(), joined("ann"))
    road = list_the_road(desk)
    offer(ann, road, first("2027-06", 3))
    accepting = Server.answers.accept(Seen.of(offer_from(desk, road, "ann").acceptance))
    same_call = desk.with_header("idempotency-key", "accept-ann")
    _ = simulate(() => same_call.post_call(accepting))
    same_call.send(accepting)
    kill()
    start([])
    entry = ann.send(Server.catalog.entry(road))
    expect entry.own_offer?.revision() == 2
      and entry.poem.schedule.promised == [first("2027-06", 3)]
  })
}

test "an offer whose month has gone by can't be accepted" with scenarios {
  play(() => {
    road = list_the_road(translator())
    offer(joined("ann"), road, first("2027-03"))
    wait(24h * 31)
    expect accept_from(translator(), road, "ann") fails e and e.message == "That month has passed."
  })
}

test "an editor can't answer an offer, read the desk, or change a deal" with scenarios {
  play(() => {
    (desk, ann) = (translator(), joined("ann"))
    road = list_the_road(desk)
    offer(ann, road, first("2027-06"))
    seen = offer_from(desk, road, "ann").acceptance
    expect ann.send(Server.answers.accept(Seen.of(seen))) fails e and e.kind is :forbidden
    expect ann.send(Server.answers.decline(Seen.of(seen.offer), "")) fails e
      and e.kind is :forbidden
    expect ann.send(Server.desk.overview()) fails e and e.kind is :forbidden
    expect ann.send(Server.desk.poem(road)) fails e and e.kind is :forbidden

    accept_from(desk, road, "ann")
    expect offer(ann, road, first("2027-06"), amount: 1) fails e and e.message.contains("accepted")
    expect desk.send(Server.answers.decline(version_from(desk, road, "ann"), "")) fails e
      and e.message.contains("accepted")
    expect own_offer(ann, road)?.status == :accepted
  })
}

test "the book can't move so that it breaks a promise" with scenarios {
  play(() => {
    desk = translator()
    road = list_the_road(desk)
    book = poem_with_id(desk, road).details.book_id
    offer(joined("ann"), road, first("2027-06", 3))
    offer(joined("bo"), road, reprint("2028-06"), magazine: "Asymptote")
    accept_from(desk, road, "ann")
    accept_from(desk, road, "bo")

    to_azalea = "You've promised “The Road” to Azalea for first publication in June 2027, exclusive through August 2027."
    expect move_book(desk, book, each("2027-05-31", "2027-08-31")) fails e
      and e.message.contains(to_azalea)
    expect move_book(desk, book, "2028-03-14", exclusive_months: 4) fails e
      and e.message.contains("to Asymptote for publication in June 2028")
    pamphlet = add_book(desk, "Pamphlet", "2027-07-01")
    expect change_poem(desk, road, poem => poem.book_id = pamphlet) fails e
      and e.message.contains(to_azalea)
    move_book(desk, book, "2027-09-01")
  })
}

test "moving the book up can rule out an offer that's waiting" with scenarios {
  play(() => {
    desk = translator()
    road = list_the_road(desk)
    offer(joined("ann"), road, first("2027-10"))
    move_book(desk, poem_with_id(desk, road).details.book_id, "2027-10-31")
    expect accept_from(desk, road, "ann") fails e and e.message.contains("before the book's")
  })
}

// ## Disabled editors

test "a disabled editor's offer can't be accepted or suggested a month until they're enabled"
    with scenarios {
  play(() => {
    desk = translator()
    road = list_the_road(desk)
    offer(joined("ann"), road, first("2027-06", 3))
    offer(joined("bo"), road, reprint("2027-07"))
    disable(desk, "ann")
    expect accept_from(desk, road, "ann") fails e and e.message.contains("account is disabled")
    expect suggest_to(desk, road, "ann", "2027-10") fails e
      and e.message.contains("account is disabled")
    expect rivals_of(desk, road, "bo") == ["ann"]

    enable(desk, "ann")
    accept_from(desk, road, "ann")
  })
}

test "of two translators who cancel a deal at once, one goes through" with scenarios {
  play(() => {
    desks = [translator(), invited("pat", :translator).0]
    road = promised_poem(desks[0])
    disable(desks[0], "ann")
    cancelling = Server.answers.cancel(version_from(desks[0], road, "ann"), "It has closed")
    simulate(only: [], () => {
      replies = tasks.map_index(2, i => desks[i].post_call(cancelling))
      expect replies.map(reply => reply.status()).sorted() == [200, 400]
      expect offer_from(desks[0], road, "ann").offer.history.map(it => it.message)
        == ["", "", "It has closed"]
    })
  })
}

test "cancelling a disabled editor's deal frees its months, and leaves no trace for others"
    with scenarios {
  play(() => {
    road = promised_poem(translator())
    expect cancel_with(translator(), road, "ann") fails e
      and e.message == "A deal can only be cancelled while its editor's account is disabled."
    disable(translator(), "ann")
    expect offer(joined("bo"), road, reprint("2027-07")) fails e
      and e.message.contains("exclusively")

    (desk, bo) = (translator_on("2027-05-31"), signed_in("bo"))
    expect bo.send(Server.answers.cancel(version_from(desk, road, "ann"), "Mine")) fails e
      and e.kind is :forbidden
    var freed = bo.send(Server.catalog.entry(road))
    freed.poem.schedule.promised.clear()
    cancel_with(desk, road, "ann")
    expect bo.send(Server.catalog.entry(road)) == freed
    offer(bo, road, first("2027-07"))
  })
}

test "a deal can't be cancelled once its month has begun" with scenarios {
  play(() => {
    road = promised_poem(translator())
    disable(translator(), "ann")
    expect cancel_with(translator_on("2027-06-01"), road, "ann") fails e
      and e.message.contains("too late to cancel")
  })
}

// ## Declining the ruled-out offers together

// Gives the message that the editor reads, or none unless their offer has been declined.
fn declined_with(name: Str, poem_id: Str) -> Text? {
  own = try own_offer(signed_in(name), poem_id)
  if own.status is :declined { own.history.last()?.message } else { none }
}

const declined_mail = "Your offer for “The Road” has been declined."

test "the ruled-out offers are declined and mailed once, with messages that then stay as they are"
    with scenarios {
  play(() => {
    desk = translator()
    road = poem_with_late_offers(desk)
    expect ruled_out_for(desk, road).declines.is_empty()
    move_book_of(desk, road, "2027-12-14")
    since = checkpoint()
    decline_all(desk, road)
    expect statuses(desk, road) == [:declined, :declined, :waiting]
    expect ruled_out_for(desk, road).declines.is_empty()
    for name in ["ann", "bo"] {
      expect mail_to(name, since) == some([declined_mail, "https://app.example/poems/{road}"])
    }

    expect mail_to("cy", since) is none

    move_book_of(desk, road, "2028-03-14")
    kill()
    start([])
    expect declined_with("ann", road)
      == "A first publication has to be in a month before the book's. The nearest month that works is November 2027."
    expect declined_with("bo", road)
      == "The exclusive months would run into the book. The nearest month that works is August 2027."
  })
}

test "an editor whose month has passed keeps their offer for another poem, and can offer again"
    with scenarios {
  play(() => {
    (road, ann) = (list_the_road(translator()), joined("ann"))
    flower = add_poem(translator(), poem_with_id(translator(), road).details.book_id, "Flower")
    for id in [road, flower] { offer(ann, id, reprint("2027-03")) }
    desk = translator_on("2027-04-01")
    decline_all(desk, road)
    expect declined_with("ann", road)
      == "That month has passed. The nearest month that works is April 2027."
    expect statuses(desk, flower) == [:waiting]

    offer(signed_in("ann"), road, reprint("2027-04"))
    again = offer_from(desk, road, "ann").offer
    expect again.status == :waiting and again.history.size == 3
  })
}

test "an offer that has been suggested a month is judged by that month" with scenarios {
  play(() => {
    desk = translator()
    road = list_the_road(desk)
    offer(joined("ann"), road, reprint("2027-06", 2))
    suggest_to(desk, road, "ann", "2028-01")
    offer(joined("bo"), road, first("2028-02"))
    suggest_to(desk, road, "bo", "2027-05")
    move_book_of(desk, road, "2028-02-14")
    decline_all(desk, road)
    expect declined_with("ann", road)
      == "The exclusive months would run into the book. The nearest month that works is December 2027."
    expect offer_from(desk, road, "bo").offer.status is :suggested(_)
  })
}

test "an editor is told when no other month works" with scenarios {
  play(() => {
    desk = translator()
    road = list_the_road(desk)
    offer(joined("ann"), road, first("2027-04"))
    move_book_of(desk, road, "2027-03-20")
    decline_all(desk, road)
    expect declined_with("ann", road)
      == "A first publication has to be in a month before the book's. No other month works on these terms."
  })
}

test "a closed poem's editors are told that it's closed, and a disabled one isn't mailed"
    with scenarios {
  play(() => {
    road = list_the_road(translator())
    for name in ["ann", "bo"] { offer(joined(name), road, reprint("2027-03")) }
    desk = translator_on("2027-04-01")
    change_poem(desk, road, it => it.is_open = false)
    disable(desk, "bo")
    since = checkpoint()
    decline_all(desk, road)
    expect mail_to("ann", since)?.first() == declined_mail and mail_to("bo", since) is none

    enable(desk, "bo")
    for name in ["ann", "bo"] {
      expect declined_with(name, road)
        == "That month has passed. This poem is closed to new offers."
    }
  })
}

test "a message names neither a deal's magazine nor a record's, and both stay as they were"
    with scenarios {
  play(() => {
    desk = translator()
    road = list_the_road(desk)
    offer(joined("ann"), road, first("2027-06", 3), magazine: "Granta")
    offer(joined("bo"), road, reprint("2027-07"))
    offer(joined("cy"), road, reprint("2027-12"))
    accept_from(desk, road, "ann")
    record(desk, road, "Manoa", reprint("2027-11", 2), rules_out: ["cy"])
    (deal, recorded) = (offer_from(desk, road, "ann"), records_of(desk, road))
    decline_all(desk, road)
    expect declined_with("bo", road)
      == "Another magazine has it exclusively for June to August 2027. The nearest month that works is September 2027."
    expect declined_with("cy", road)
      == "Another magazine has it exclusively for November to December 2027. The nearest month that works is January 2028."
    expect offer_from(desk, road, "ann") == deal and records_of(desk, road) == recorded
  })
}

type Meanwhile =
  | bo_revises
  | book_moves_back
  | nearest_months_change
  | poem_closes
  | cy_is_ruled_out

test "nobody is declined or mailed if the ruled-out offers or their messages have changed"
    with scenarios {
  meanwhile = each(Meanwhile.all)
  play(() => {
    desk = translator()
    road = poem_with_late_offers(desk)
    move_book_of(desk, road, "2027-12-14")
    declining = Server.answers.decline_ruled_out(Seen.of(ruled_out_for(desk, road)))
    match meanwhile {
      :bo_revises => offer(signed_in("bo"), road, reprint("2027-08", 4))
      :book_moves_back => move_book_of(desk, road, "2028-03-14")
      :nearest_months_change => move_book_of(desk, road, "2027-11-14")
      :poem_closes => change_poem(desk, road, it => it.is_open = false)
      :cy_is_ruled_out => record(desk, road, "Manoa", reprint("2027-06", 1), rules_out: ["cy"])
    }

    since = checkpoint()
    expect desk.send(declining) fails e and e.message == ruled_out_changed
    expect statuses(desk, road) == [:waiting, :waiting, :waiting]
    expect mail_to("ann", since) is none and mail_to("bo", since) is none
  })
}

test "a change that leaves the ruled-out offers and their messages alone doesn't stop it"
    with scenarios {
  play(() => {
    desk = translator()
    road = poem_with_late_offers(desk)
    move_book_of(desk, road, "2027-12-14")
    declining = Server.answers.decline_ruled_out(Seen.of(ruled_out_for(desk, road)))
    move_book_of(desk, road, "2027-12-31")
    offer(signed_in("cy"), road, reprint("2027-07"))
    desk.send(declining)
    expect statuses(desk, road) == [:declined, :declined, :waiting]
  })
}

test "only the translator can decline them, and only with the desk's own list" with scenarios {
  play(() => {
    desk = translator()
    road = poem_with_late_offers(desk)
    move_book_of(desk, road, "2027-12-14")
    shown = ruled_out_for(desk, road)
    expect signed_in("cy").send(Server.answers.decline_ruled_out(Seen.of(shown))) fails e
      and e.kind is :forbidden

    (one, other) = (shown.declines[0], shown.declines[1])
    cys = Decline { ..one, editor_id: offer_from(desk, road, "cy").editor_id }
    forged: List<List<Decline>> = [
      [],
      [one],
      [one, other, cys],
      [one, Decline { ..other, message: "No." }],
    ]
    for declines in forged {
      seen = Seen.of(RuledOut { poem_id: road, declines })
      expect desk.send(Server.answers.decline_ruled_out(seen)) fails e
        and e.message == ruled_out_changed
    }

    expect statuses(desk, road) == [:waiting, :waiting, :waiting]
  })
}

test "if an editor revises as the ruled-out offers are declined, all are declined or none"
    with scenarios {
  play(() => {
    desk = translator()
    (road, bo) = (poem_with_late_offers(desk), signed_in("bo"))
    move_book_of(desk, road, "2027-12-14")
    declining = Server.answers.decline_ruled_out(Seen.of(ruled_out_for(desk, road)))
    revising = Server.offers.propose(own_version(bo, road), proposal(reprint("2027-08", 4)))
    simulate(only: [], () => {
      replies = tasks.map_index(2, i => if i == 0 {
        desk.post_call(declining)
      } else {
        bo.post_call(revising)
      })

      codes = replies.map(reply => reply.status())
      expect codes.sorted() == [200, 400]
      both: Status = if codes[0] == 200 { :declined } else { :waiting }
      expect statuses(desk, road) == [both, both, :waiting]
    })
  })
}

test "the ruled-out offers are declined together and once, through a crash or a failing disk"
    with scenarios {
  set_time_limit(3m)
  play(() => {
    desk = translator()
    road = poem_with_late_offers(desk)
    move_book_of(desk, road, "2027-12-14")
    declining = Server.answers.decline_ruled_out(Seen.of(ruled_out_for(desk, road)))
    same_call = desk.with_header("idempotency-key", "decline-both")
    _ = simulate(() => same_call.post_call(declining))
    expect statuses(desk, road).count(it => it is :declined) is 0 | 2
    same_call.send(declining)
    kill()
    start([])
    expect statuses(desk, road) == [:declined, :declined, :waiting]
    expect ["ann", "bo", "cy"].map(name => offer_from(desk, road, name).offer.revision())
      == [2, 2, 1]
  })
}
