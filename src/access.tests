import calls { Seen }
import server/access_test { Customer }
import server/scenarios { Reply, TestClient, anonymous }
import server/two_worlds
import ../share/fees { Amount }
import ../share/outside { RecordInput }
import ../share/samples { first, reprint }
import ./answers
import ./catalog
import ./desk { OfferVersion }
import ./fixtures { list_the_road }
import ./helpers {
  add_book, add_poem, agree, change_poem, decline_all, input_for, invited, joined, offer,
  offer_from, own_version, poem_with_id, proposal, record, record_in, suggest_to, translator,
  version_from,
}
import ./main { play }
import ./offers
import ./people
import ./poems
import ./records

// This fails if an editor can see or change what's another's, or use what's only for the
// translator. It finds each export by itself.
test "each route keeps editors apart" with scenarios {
  set_time_limit(5m)
  access_test.run(play_with_poems, set_up_editor, [
    :shared("/_calls/account/join"),
    :shared("/_calls/reset/*"),
    // Any editor may read a poem and make an offer for it.
    :shared_input("/_calls/catalog/entry", "id"),
    :shared_input("/_calls/offers/*", "poem_id"),
  ])
}

fn play_with_poems(scene: fn()) {
  play(() => {
    desk = translator()
    book = add_book(desk, "Azaleas", "2028-03-14")
    for title in ["Invocation", "Mountain Flowers", "The Road"] { _ = add_poem(desk, book, title) }
    scene()
  })
}

// This is called for each of two editors, on one server. It makes each kind of move, since the test
// can't work out which version of an offer to send.
fn set_up_editor(name: Str) -> Customer {
  (editor, signed_out, desk) = (joined(name), joined("old-{name}"), translator())
  expect signed_out.post("/_calls/sign_out", "").status() == 204
  (leaver, leaver_id) = invited("left-{name}", :translator)

  ids = desk.send(Server.poems.list()).map(poem => poem.id)
  for id in ids {
    offer(editor, id, reprint("2027-06"), magazine: "The {name} Review")
  }

  desk.send(Server.answers.decline(version_from(desk, ids[0], name), "Sorry, {name}"))
  offer(editor, ids[0], reprint("2027-06"), magazine: "The {name} Review")
  editor.send(Server.offers.withdraw(own_version(editor, ids[0])))
  offer(editor, ids[0], reprint("2027-06"), magazine: "The {name} Review")
  for id in ids[1..] {
    suggest_to(desk, id, name, "2027-07", message: "Dear {name}")
  }

  agree(editor, ids[2])
  editor.send(Server.offers.release(own_version(editor, ids[2])))

  spare = add_poem(desk, poem_with_id(desk, ids[0]).details.book_id, "Spare")
  desk.send(Server.poems.delete(Seen.of(poem_with_id(desk, spare))))

  Customer {
    people: [editor],
    staff: [copy desk],
    staff_only: [
      "/_calls/acknowledgments/*", "/_calls/answers/*", "/_calls/books/*", "/_calls/desk/*",
      "/_calls/people/*", "/_calls/poems/*", "/_calls/records/*",
    ],
    refused: [(signed_out, "/_calls/account/my_name /_calls/catalog/* /_calls/offers/*")],
    leavers: [(leaver, desk.new_call(Server.people.set_disabled(leaver_id, true)))],
  }
}

// ## Secrets
// Each of these plays a scene twice, changing only a secret, and fails if any route then sends an
// outsider something different.

test "an editor can't tell that another has made an offer" with scenarios {
  set_time_limit(5m)
  two_worlds.run(play, worlds => {
    (desk, ann, bo) = (translator(), joined("ann"), joined("bo"))
    road = list_the_road(desk)
    offering = Server.offers.propose(own_version(ann, road), proposal(first("2027-06", 3)))
    _ = worlds.secretly(owner: desk, outsiders: [bo, anonymous()], () => ann.post_call(offering))
    offer(bo, road, first("2027-06", 3))
  })
}

test "a poem's former title doesn't tell an editor that another made an offer first"
    with scenarios {
  set_time_limit(5m)
  two_worlds.run(play, worlds => {
    (desk, ann, bo) = (translator(), joined("ann"), joined("bo"))
    road = list_the_road(desk)
    offering = Server.offers.propose(own_version(ann, road), proposal(first("2027-06", 3)))
    _ = worlds.secretly(owner: desk, outsiders: [bo], () => ann.post_call(offering))
    change_poem(desk, road, it => it.title = "The Way")
    offer(bo, road, first("2027-06", 3))
    change_poem(desk, road, it => it.title = "The Path")
    _ = bo.send(Server.catalog.entry(road))
  })
}

test "an editor can't tell who holds a promise, or what they pay" with scenarios {
  set_time_limit(5m)
  two_worlds.run(play, worlds => {
    (desk, ann, bo, cy) = (translator(), joined("ann"), joined("bo"), joined("cy"))
    road = list_the_road(desk)
    _ = worlds.secretly_either(
      owner: desk,
      outsiders: [bo, anonymous()],
      () => make_deal(desk, ann, road, "ann", 100),
      () => make_deal(desk, cy, road, "cy", 950),
    )

    expect offer(bo, road, reprint("2027-07")) fails _
    offer(bo, road, reprint("2027-09"))
    suggest_to(desk, road, "bo", "2027-10")
    agree(bo, road)
    bo.send(Server.offers.release(own_version(bo, road)))
  })
}

fn make_deal(desk: TestClient, editor: TestClient, poem_id: Str, name: Str, fee: Amount) -> Reply {
  offer(editor, poem_id, first("2027-06", 3), magazine: "The {name} Review", amount: fee)
  desk.post_call(Server.answers.accept(Seen.of(offer_from(desk, poem_id, name).acceptance)))
}

test "an editor can't tell a record from another editor's deal" with scenarios {
  set_time_limit(5m)
  two_worlds.run(play, worlds => {
    (desk, ann, bo) = (translator(), joined("ann"), joined("bo"))
    road = list_the_road(desk)
    input = RecordInput { ..input_for("Manoa", first("2027-06", 3)), amount: 80, note: "By mail" }
    _ = worlds.secretly_either(
      owner: desk,
      outsiders: [bo],
      () => desk.post_call(Server.records.add(road, Seen.of([]), input)),
      () => make_deal(desk, ann, road, "ann", 100),
    )

    expect offer(bo, road, reprint("2027-07")) fails _
    offer(bo, road, reprint("2027-09"))
    change_poem(desk, road, it => it.title = "The Way")
    _ = bo.send(Server.catalog.entry(road))
  })
}

test "the message that declines a ruled-out offer doesn't tell who or what is in its way"
    with scenarios {
  set_time_limit(5m)
  two_worlds.run(play, worlds => {
    (desk, ann, bo) = (translator(), joined("ann"), joined("bo"))
    road = list_the_road(desk)
    offer(bo, road, reprint("2027-07"))
    rivals: Seen<List<OfferVersion>> = Seen.of([version_from(desk, road, "bo").value])
    input = input_for("Manoa", first("2027-06", 3))
    _ = worlds.secretly_either(
      owner: desk,
      outsiders: [bo],
      () => desk.post_call(Server.records.add(road, rivals, input)),
      () => make_deal(desk, ann, road, "ann", 100),
    )

    decline_all(desk, road)
    expect bo.send(Server.catalog.entry(road)).own_offer?.status == :declined
  })
}

test "an editor can't tell that a record has been removed, even by the poem's former title"
    with scenarios {
  set_time_limit(5m)
  two_worlds.run(play, worlds => {
    (desk, bo) = (translator(), joined("bo"))
    road = list_the_road(desk)
    _ = worlds.secretly(owner: desk, outsiders: [bo], () => {
      record(desk, road, "Manoa", first("2027-06", 3))
      desk.post_call(Server.records.remove(record_in(desk, road, "Manoa").1, false))
    })

    change_poem(desk, road, it => it.title = "The Way")
    offer(bo, road, first("2027-06", 3))
    _ = bo.send(Server.catalog.entry(road))
  })
}

test "only the translator can tell what an editor's name and address are" with scenarios {
  set_time_limit(5m)
  two_worlds.run(play, worlds => {
    (desk, (bo, _)) = (translator(), invited("bo"))
    road = list_the_road(desk)
    _ = worlds.secretly_either(
      owner: desk,
      outsiders: [bo, anonymous()],
      () => desk.post_call(Server.people.invite("Ann", "ann@example.com", :editor)),
      () => desk.post_call(Server.people.invite("Amy", "amy@example.com", :editor)),
    )

    offer(bo, road, first("2027-06"))
  })
}
