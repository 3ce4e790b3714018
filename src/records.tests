import tasks
import test_tabs { css }
import server/scenarios { becomes_true, checkpoint, kill, start, wait }
import ../share/outside { Magazine, Note }
import ../share/samples { first, reprint }
import ./answers
import ./desk
import ./fixtures { list_the_road, poem_with_summer_offers, promised_poem }
import ./helpers {
  accept_from, add_book, agree, change_poem, change_record, fill_in_record, input_for, invited,
  joined, move_book, offer, offer_from, own_version, poem_with_id, record, record_in, records_of,
  remove_record, showing, signed_in, translator, translator_on,
}
import ./main { play }
import ./offers

test "a poem that was printed in 2025 can only be reprinted, and editors aren't told where"
    with scenarios, test_tabs {
  play(() => {
    (desk, ann) = (translator(), joined("ann"))
    road = list_the_road(desk)
    since = checkpoint()
    note = "Contract in the blue folder"
    record(desk, road, "Azalea", first("2025-05", 12), amount: 80, note: note)
    wait(30s)
    for name in ["admin", "ann"] {
      expect since.outgoing_calls("MAIL {name}@example.com").is_empty()
    }

    expect offer(ann, road, first("2027-06"), magazine: "Granta") fails e
      and e.message == "Another magazine has been promised first publication."
    offer(ann, road, reprint("2027-06"), magazine: "Granta")
    accept_from(desk, road, "ann")

    if each(false, true) {
      kill()
      start([])
    }

    fee = Fee { amount: 80, currency: :usd }
    expect records_of(desk, road).map(it => it.record.details)
      == [Details { magazine: "Azalea", slot: first("2025-05", 12), fee, note }]
    expect desk.open_tab("/desk").texts(css(".stats dd")) == ["0", "0", "1 of 1", "$180"]
    expect joined("bo").open_tab("/poems").texts(css(".availability"))
      == ["Available to reprint from March 2027."]
    tab = ann.open_tab("/poems")
    expect tab.texts(css(".availability")) == ["You have a deal for this poem."]
    tab.click("The Road")
    expect tab.texts(css(".other-track .label")) == ["Another magazine May 2025 · first"]
    received = tab.received_text()
    expect not received.contains("\"Azalea\"") and not received.contains("blue folder")
    expect received.contains("\"amount\":100") and not received.contains("\"amount\":80")
  })
}

test "a record's exclusive months keep out offers and other records, even in the past"
    with scenarios {
  play(() => {
    (desk, ann) = (translator(), joined("ann"))
    road = list_the_road(desk)
    record(desk, road, "Granta", reprint("2027-01", 6))
    expect offer(ann, road, reprint("2027-06")) fails e
      and e.message == "Another magazine has it exclusively for January to June 2027."
    offer(ann, road, reprint("2027-07"))
    expect offer(ann, road, reprint("2026-06")) fails e and e.message == "That month has passed."
    expect record(desk, road, each("Manoa", "Granta"), reprint("2027-02")) fails e
      and e.message == "Granta has it exclusively for January to June 2027."
    expect record(desk, road, "Manoa", reprint("2026-12", 2)) fails e
      and e.message == "Granta prints it in January 2027, during those exclusive months."
    record(desk, road, "Manoa", reprint("2026-12", 1))
  })
}

test "a record can be for any month from January 1900 to the last that an offer can"
    with scenarios {
  play(() => {
    desk = translator()
    road = list_the_road(desk)
    record(desk, road, "Manoa", reprint("1900-01"))
    record(desk, road, "Manoa", reprint("2030-02"))
    expect record(desk, road, "Manoa", reprint("2030-03")) fails e
      and e.message == "That's more than three years away."
    input = `{"magazine": "Manoa", "month_of_year": 12, "year": 1899}`
    reply = desk.post(
      "/_calls/records/add",
      `{"poem_id": "` + road + `", "rules_out": [], "input": ` + input + "}",
    )
    expect reply.contains("from 1900 on") and records_of(desk, road).size == 2
  })
}

test "a record can't take a deal's months until the poem is released" with scenarios {
  play(() => {
    (desk, ann) = (translator(), joined("ann"))
    road = list_the_road(desk)
    offer(ann, road, first("2027-06", 3), magazine: "Granta")
    accept_from(desk, road, "ann")
    expect record(desk, road, "Manoa", reprint("2025-05")) fails e
      and e.message == "Granta has been promised first publication, in June 2027."
    expect record(desk, road, "Manoa", reprint("2027-08")) fails e
      and e.message == "Granta has it exclusively for June to August 2027."
    record(desk, road, "Manoa", reprint("2027-09"))
    ann.send(Server.offers.release(own_version(ann, road)))
    record(desk, road, "Manoa", reprint("2025-05"))
  })
}

test "a record and the book stay out of each other's way" with scenarios {
  play(() => {
    desk = translator()
    road = list_the_road(desk)
    (book, sooner) =
      (poem_with_id(desk, road).details.book_id, add_book(desk, "Winter", "2028-01-10"))
    expect record(desk, road, "Manoa", reprint("2027-12", 4)) fails e
      and e.message
        == "The exclusive months would run into the book. “Azaleas” is dated March 2028."
    record(desk, road, "Manoa", reprint("2027-12", 3))
    expect move_book(desk, book, "2028-02-14") fails e and e.message.contains("to Manoa for")
    expect change_poem(desk, road, it => it.book_id = copy sooner) fails e
      and e.message.contains("to Manoa for")
    move_book(desk, book, "2028-04-14")

    later = translator_on("2029-01-01")
    expect record(later, road, "Brick", reprint("2028-03", 2)) fails e
      and e.message.contains("“Azaleas” is dated April 2028.")
  })
}

test "a record is only saved by someone who has seen each offer that it rules out"
    with scenarios, test_tabs {
  play(() => {
    desk = translator()
    road = poem_with_summer_offers(desk)
    offer(joined("dee"), road, reprint("2027-08"))
    before = desk.send(Server.desk.poem(road)).offers.map(it => it.offer)
    expect record(desk, road, "Manoa", reprint("2027-06", 3), rules_out: ["ann", "bo"]) fails e
      and e.message == wording.rivals_changed
    record(desk, road, "Manoa", reprint("2027-06", 3), rules_out: ["ann", "bo", "dee"])

    expect desk.send(Server.desk.poem(road)).offers.map(it => it.offer) == before
    expect accept_from(desk, road, "ann") fails e and e.message.contains("exclusively")
    expect agree(signed_in("bo"), road) fails e and e.message.contains("exclusively")
    accept_from(desk, road, "cy")
    tab = desk.open_tab("/desk/{road}")
    tab.click("Granta")
    expect tab.has_text(css(".advice"), "Manoa has it exclusively for June to August 2027.")
  })
}

test "of a record and a clashing acceptance that are sent at once, one goes through"
    with scenarios {
  play(() => {
    desk = translator()
    road = poem_with_summer_offers(desk)
    input = input_for("Manoa", reprint("2027-06", 3))
    recording = Server.records.add(road, showing(desk, road, ["ann", "bo"]), input)
    accepting = Server.answers.accept(Seen.of(offer_from(desk, road, "ann").acceptance))
    simulate(only: [], () => {
      replies = tasks.map_index(2, i => {
        if i == 0 { desk.post_call(recording) } else { desk.post_call(accepting) }
      })

      expect replies.count(reply => reply.status() == 200) == 1
      expect replies.all(reply => reply.status() < 500)
      expect desk.send(Server.desk.poem(road)).poem.schedule.promised.size == 1
    })
  })
}

test "a record's fee can't be a fraction of a won, and its poem has to exist" with scenarios {
  play(() => {
    desk = translator()
    road = list_the_road(desk)
    input = RecordInput { ..input_for("Manoa", reprint("2025-05")), amount: 0.50, currency: :krw }
    expect desk.send(Server.records.add(road, Seen.of([]), input)) fails e
      and e.message == "Enter a whole number of won."
    expect record(desk, "lost", "Manoa", reprint("2025-05")) fails e and e.kind is :not_found
  })
}

test "a poem can have 20 records, not counting removed ones" with scenarios {
  play(() => {
    desk = translator()
    road = list_the_road(desk)
    for _ in 0..20 { record(desk, road, "Manoa", reprint("2025-05")) }
    expect record(desk, road, "Brick", reprint("2025-05")) fails e
      and e.message == "This poem has 20 records, which is the limit."
    change_record(desk, road, "Manoa", it => it.magazine = "Granta")
    remove_record(desk, road, "Granta", is_mistaken: true)
    record(desk, road, "Brick", reprint("2025-05"))
    expect record(desk, road, "Brick", reprint("2025-05")) fails e and e.message.contains("limit")
  })
}

// ## Correcting

test "once its month has begun, a record's months only change if it's said to be mistaken"
    with scenarios {
  play(() => {
    road = list_the_road(translator())
    record(translator(), road, "Granta", first("2027-06", 3), amount: 50)
    change_record(translator_on("2027-05-31"), road, "Granta", it => it.month_of_year = 7)
    desk = translator_on("2027-07-01")
    change_record(desk, road, "Granta", it => it.amount = 60)
    expect change_record(desk, road, "Granta", it => it.month_of_year = 9) fails e
      and e.message.contains("To change its months, confirm that the record was mistaken.")
    expect change_record(desk, road, "Granta", it => it.exclusive_months = 1) fails e
      and e.message.contains("confirm")
    expect change_record(desk, road, "Granta", it => it.is_first = false) fails e
      and e.message.contains("confirm")
    expect remove_record(desk, road, "Granta") fails e
      and e.message.contains("To remove it, confirm")
    ann = joined("ann")
    expect offer(ann, road, first("2027-08")) fails _

    remove_record(desk, road, "Granta", is_mistaken: true)
    (removed, _) = record_in(desk, road, "Granta")
    expect removed.is_removed
    expect removed.history.map(it => it.is_mistaken) == [false, false, false, true]
    offer(ann, road, first("2027-08"))
    expect change_record(desk, road, "Granta", it => it.note = "Oops") fails e
      and e.message.contains("has been removed")
    expect remove_record(desk, road, "Granta", is_mistaken: true) fails e
      and e.message.contains("has been removed")
  })
}

test "a record can move over its own months, but not another's, even if it was mistaken"
    with scenarios {
  play(() => {
    desk = translator()
    road = list_the_road(desk)
    record(desk, road, "Granta", reprint("2027-04", 3))
    record(desk, road, "Manoa", reprint("2027-09"))
    change_record(desk, road, "Granta", it => it.year = 2025)
    expect change_record(desk, road, "Granta", it => it.month_of_year = 5) fails _
    change_record(desk, road, "Granta", it => it.month_of_year = 5, is_mistaken: true)
    expect change_record(
      desk,
      road,
      "Granta",
      it => it.exclusive_months = 29,
      is_mistaken: true,
    ) fails e and e.message == "Manoa prints it in September 2027, during those exclusive months."
    expect desk.send(Server.desk.poem(road)).poem.schedule.promised
      == [reprint("2025-05", 3), reprint("2027-09")]
  })
}

test "changing a record's months takes the offers that it then rules out, and a correction doesn't"
    with scenarios {
  play(() => {
    desk = translator()
    road = poem_with_summer_offers(desk)
    record(desk, road, "Manoa", reprint("2027-06", 3), rules_out: ["ann", "bo"])
    change_record(desk, road, "Manoa", it => it.note = "Proofs are due in April")
    expect change_record(desk, road, "Manoa", it => it.month_of_year = 8, rules_out: [
      "ann", "bo",
    ]) fails e and e.message == wording.rivals_changed
    change_record(desk, road, "Manoa", it => it.month_of_year = 8, rules_out: ["bo", "cy"])
    accept_from(desk, road, "ann")
  })
}

test "a change from an out-of-date screen is refused, even if the record is back as it was"
    with scenarios {
  play(() => {
    desk = translator()
    road = list_the_road(desk)
    record(desk, road, "Granta", reprint("2027-06"))
    (saved, seen) = record_in(desk, road, "Granta")
    change_record(desk, road, "Granta", _ => {})
    expect record_in(desk, road, "Granta").0 == saved

    change_record(desk, road, "Granta", it => it.amount = 60)
    if each(true, false) { change_record(desk, road, "Granta", it => it.amount = none) }
    was = RecordInput(saved.details)
    stale = Server.records.update(
      seen,
      Seen.of([]),
      Edit.of(was, RecordInput { ..was, note: "Hm" }),
      false,
    )
    expect desk.send(stale) fails e and e.message.contains("has changed since you saw it")
    expect desk.send(Server.records.remove(seen, false)) fails e
      and e.message.contains("has changed since you saw it")
  })
}

test "of two translators who change a record at once, one is refused" with scenarios {
  play(() => {
    desks = [translator(), invited("pat", :translator).0]
    road = list_the_road(desks[0])
    record(desks[0], road, "Granta", reprint("2027-06"))
    (saved, seen) = record_in(desks[0], road, "Granta")
    was = RecordInput(saved.details)
    moved = Edit.of(was, RecordInput { ..was, month_of_year: 7 })
    simulate(only: [], () => {
      replies = tasks.map_index(2, i => {
        if i == 0 {
          desks[i].post_call(Server.records.update(seen, Seen.of([]), moved, false))
        } else {
          desks[i].post_call(Server.records.remove(seen, false))
        }
      })

      expect replies.count(reply => reply.status() == 200) == 1
      expect replies.count(reply => reply.contains("has changed since you saw it")) == 1
      expect record_in(desks[0], road, "Granta").0.history.size == 2
    })
  })
}

test "an editor can't make, change or remove a record, nor is a deal taken for one" with scenarios {
  play(() => {
    desk = translator()
    road = promised_poem(desk)
    ann = signed_in("ann")
    input = input_for("Manoa", reprint("2027-10"))
    _ = desk.send(Server.records.add(road, Seen.of([]), input))
    (_, seen) = record_in(desk, road, "Manoa")
    expect ann.send(Server.records.add(road, Seen.of([]), input)) fails e and e.kind is :forbidden
    expect ann.send(Server.records.update(seen, Seen.of([]), Edit.of(input, input), true)) fails e
      and e.kind is :forbidden
    expect ann.send(Server.records.remove(seen, true)) fails e and e.kind is :forbidden

    deal = RecordVersion { poem_id: road, id: offer_from(desk, road, "ann").editor_id, revision: 2 }
    expect desk.send(Server.records.remove(Seen.of(deal), true)) fails e and e.kind is :not_found
  })
}

// ## On the page

test "the translator records a printing, and is told what's in the way of another"
    with scenarios, test_tabs {
  play(() => {
    desk = translator()
    road = list_the_road(desk)
    change_poem(desk, road, it => it.is_open = false)
    tab = desk.open_tab("/desk/{road}")
    fill_in_record(tab, "Azalea", "May", "2025", "12")
    tab.click("It was promised first publication")
    tab.type("Fee", "80")
    tab.type("Note", "Contract in the blue folder")
    expect tab.texts(css(".verdict")) == ["Saving rules out no open offer."]
    tab.click("Save record")
    expect tab.texts(css(".record h3, .record .badge, .record dd, .record .note")) == [
      "Azalea",
      "Outside the desk",
      "$80",
      "May 2025",
      "May 2025 to April 2026",
      "Yes",
      "Contract in the blue folder",
    ]

    fill_in_record(tab, "Manoa", "April", "2026", "0")
    expect tab.texts(css("dialog .alert"))
      == ["Azalea has it exclusively for May 2025 to April 2026."]
    tab.type("Year", "2027")
    tab.type("Exclusive months", "12")
    expect tab.has_text(css("dialog .alert"), "“Azaleas” is dated March 2028.")
    tab.type("Year", "1899")
    tab.click("Save record")
    expect tab.is_visible("Enter a year from 1900 on, in four digits.")
    tab.type("Year", "2026")
    tab.type("Month", "May")
    tab.click("Save record")
    expect tab.texts(css(".record dd"))[4..] == ["None", "May 2026", "May 2026 to April 2027", "No"]
  })
}

test "of two records in the way, the form names the earlier month and a refusal the older record"
    with scenarios, test_tabs {
  play(() => {
    desk = translator()
    road = list_the_road(desk)
    record(desk, road, "Manoa", reprint("2027-09"))
    record(desk, road, "Brick", reprint("2027-05"))
    tab = desk.open_tab("/desk/{road}")
    fill_in_record(tab, "Granta", "October", "2027", "0")
    tab.click("It was promised first publication")
    expect tab.texts(css("dialog .alert"))
      == ["Brick has it in May 2027, so this wouldn't be first."]
    tab.click("Save record")
    expect tab.texts(css("dialog .form-error"))
      == ["Manoa has it in September 2027, so this wouldn't be first."]
  })
}

test "a record's form refuses a blank magazine and a long note" with scenarios, test_tabs {
  play(() => {
    desk = translator()
    road = list_the_road(desk)
    tab = desk.open_tab("/desk/{road}")
    fill_in_record(tab, " ", "October", "2027", "0")
    tab.type("Note", "길".repeat(1_001))
    tab.click("Save record")
    expect tab.texts(css(".field-error")) == [
      "Enter the magazine's name, in up to 100 characters.",
      "Keep the note to 1,000 characters.",
    ]
    expect records_of(desk, road).is_empty()
  })
}

test "an offer that arrives while a record is being filled in stops the save once"
    with scenarios, test_tabs {
  play(() => {
    desk = translator()
    road = poem_with_summer_offers(desk)
    tab = desk.open_tab("/desk/{road}")
    fill_in_record(tab, "Manoa", "June", "2027", "3")
    expect tab.texts(css("dialog .verdict, dialog .rivals strong"))
      == ["Saving rules out 2 open offers.", "Granta ($100)", "Brick ($100)"]
    if each(true, false) {
      offer(joined("dee"), road, reprint("2027-08"), magazine: "Azalea", amount: 900)
      expect becomes_true(15s, () => tab.count(css("dialog .rivals li")) == 3)
      tab.click("Save record")
      expect records_of(desk, road).is_empty() and tab.has_text(css("dialog"), "has changed since")
    }

    tab.click("Save record")
    expect records_of(desk, road).size == 1
    expect tab.texts(css(".offer-track small"))[..2] == ["$100 · Ruled out", "$100 · Ruled out"]
  })
}

test "a record is moved, corrected and removed, and its history says what changed"
    with scenarios, test_tabs {
  play(() => {
    road = list_the_road(translator())
    record(translator(), road, "Granta", first("2027-06", 3), amount: 50)
    may = translator_on("2027-05-31").open_tab("/desk/{road}")
    may.click("Correct Granta, June 2027")
    may.type("Month", "July")
    expect may.count(css("dialog .alert")) == 0 and not may.has_text(css("dialog"), "mistaken")
    may.click("Save record")
    may.close()

    tab = translator_on("2027-07-01").open_tab("/desk/{road}")
    tab.click("Correct Granta, July 2027")
    tab.type("Fee", "60")
    tab.click("Save record")
    tab.click("Remove Granta, July 2027")
    expect tab.has_text(css("dialog"), "Its month has begun, so the poem may be in print.")
    tab.click("It was mistaken")
    expect tab.texts(css(".record .badge, .record button")) == ["Removed"]
    expect tab.texts(css(".record .history li")) == [
      "Removed the record. The translator confirmed that it was mistaken. July 1, 2027",
      "Changed the fee from $50 to $60. July 1, 2027",
      "Changed the month from June 2027 to July 2027. May 31, 2027",
      "Recorded Granta for first publication in June 2027, exclusive through August 2027. March 1, 2027",
    ]
    tab.click("Desk")
    expect tab.texts(css(".stats dd")) == ["0", "0", "0 of 1", "0"]
  })
}

test "the form asks whether a record was mistaken before it changes months that have begun"
    with scenarios, test_tabs {
  play(() => {
    desk = translator()
    road = poem_with_summer_offers(desk)
    record(desk, road, "Manao", reprint("2027-03", 5), amount: 50, rules_out: ["ann"])
    tab = desk.open_tab("/desk/{road}")
    tab.click("Correct Manao, March 2027")
    tab.type("Magazine", "Manoa")
    tab.type("Fee", "")
    tab.type("Note", "Unpaid")
    expect tab.count(css("dialog .verdict")) == 0
    tab.type("Exclusive months", "6")
    tab.click("It was promised first publication")
    expect tab.texts(css("dialog .rivals strong")) == ["Granta ($100)", "Brick ($100)"]
    tab.click("Save record")
    expect tab.has_text(css("dialog"), "confirm that the record was mistaken")
    tab.click("This record was mistaken, so its months can change though they've begun")
    tab.click("Save record")
    expect tab.texts(css(".record .history p"))[0]
      == "Changed the magazine from Manao to Manoa, the exclusive months from 5 to 6, “first” from no to yes, the fee from $50 to none, and the note from none to “Unpaid”. The translator confirmed that it was mistaken."
  })
}

test "another translator's change stops a correction or a removal once" with scenarios, test_tabs {
  play(() => {
    (desk, (partner, _)) = (translator(), invited("pat", :translator))
    road = list_the_road(desk)
    record(desk, road, "Granta", reprint("2027-06"))
    tab = desk.open_tab("/desk/{road}")
    tab.click("Correct Granta, June 2027")
    tab.type("Note", "Signed")
    change_record(partner, road, "Granta", it => it.amount = 70)
    expect becomes_true(15s, () => tab.is_visible("$70"))
    tab.click("Save record")
    expect record_in(desk, road, "Granta").0.details.note == ""
    tab.click("Save record")
    expect tab.texts(css(".record dd, .record .note")) == ["$70", "June 2027", "No", "No", "Signed"]

    tab.click("Remove Granta, June 2027")
    change_record(partner, road, "Granta", it => it.amount = 80)
    expect becomes_true(15s, () => tab.is_visible("$80"))
    tab.click("Remove it")
    expect not record_in(desk, road, "Granta").0.is_removed
    tab.click("Remove Granta, June 2027")
    tab.click("Remove it")
    expect tab.is_visible("Removed")
  })
}

test "a removal that's confirmed as the month begins isn't taken for a mistake"
    with scenarios, test_tabs {
  play(() => {
    road = list_the_road(translator())
    record(translator(), road, "Granta", reprint("2027-06"))
    _ = translator_on("2027-05-31")
    wait(24h - 1m)
    tab = translator().open_tab("/desk/{road}")
    tab.click("Remove Granta, June 2027")
    wait(2m)
    tab.click("Remove it")
    expect tab.has_text(css("body"), "confirm that the record was mistaken")
    tab.click("Remove Granta, June 2027")
    tab.click("It was mistaken")
    expect tab.is_visible("Removed")
  })
}
