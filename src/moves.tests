// Suggesting a month, agreeing to one, and releasing a poem, each of which involves both sides.
import tasks
import test_tabs { css }
import server/scenarios { TestClient, becomes_true, wait }
import ../share/samples { first, month, reprint }
import ./answers { Suggestion }
import ./fixtures { list_the_road }
import ./helpers {
  accept_from, agree, joined, offer, offer_from, own_offer, own_version, signed_in, suggest_to,
  translator, version_from,
}
import ./main { play }
import ./offers
import ./people
import ./roles { Role }

test "a ruled-out offer is moved to a month that works, and the editor agrees" with scenarios {
  play(() => {
    (desk, bo) = (translator(), joined("bo"))
    road = list_the_road(desk)
    offer(joined("ann"), road, first("2027-06", 3))
    offer(bo, road, reprint("2027-07", 2))
    accept_from(desk, road, "ann")
    expect suggest_to(desk, road, "bo", "2027-08") fails e and e.message.contains("exclusively")
    expect suggest_to(desk, road, "bo", "2028-02") fails e and e.message.contains("into the book")
    expect agree(bo, road) fails e and e.message.contains("No other month is being suggested")

    suggest_to(desk, road, "bo", "2027-09")
    expect accept_from(desk, road, "bo") fails e and e.message.contains("Take back your suggestion")
    agree(bo, road)
    expect own_offer(bo, road)?.promised_slot() == reprint("2027-09", 2)
  })
}

test "a suggestion has to be for another month, and only the translator makes one" with scenarios {
  play(() => {
    (desk, ann) = (translator(), joined("ann"))
    road = list_the_road(desk)
    offer(ann, road, first("2027-06"))
    expect suggest_to(desk, road, "ann", "2027-06") fails e and e.message.contains("asked for")
    expect desk.send(Server.answers.suggest(version_from(desk, road, "ann"), Suggestion {})) fails e
      and e.message == "Choose a month to suggest."
    suggesting = Server.answers.suggest(version_from(desk, road, "ann"), Suggestion {
      month: month("2027-07"),
    })

    expect ann.send(suggesting) fails e and e.kind is :forbidden
    desk.send(suggesting)
    expect ann.send(Server.answers.take_back(version_from(desk, road, "ann"))) fails e
      and e.kind is :forbidden
  })
}

test "an editor can't agree to a suggestion that has been changed or taken back" with scenarios {
  play(() => {
    (desk, ann) = (translator(), joined("ann"))
    road = list_the_road(desk)
    offer(ann, road, first("2027-06"))
    suggest_to(desk, road, "ann", "2027-07")
    agreeing = Server.offers.agree(own_version(ann, road))
    if each(true, false) {
      suggest_to(desk, road, "ann", "2028-01")
    } else {
      desk.send(Server.answers.take_back(version_from(desk, road, "ann")))
    }

    expect ann.send(agreeing) fails e and e.message.contains("has changed since you saw it")
  })
}

test "declining an offer adds a line to its history, and leaves the others alone" with scenarios {
  play(() => {
    desk = translator()
    road = list_the_road(desk)
    offer(joined("ann"), road, first("2027-06"))
    suggest_to(desk, road, "ann", "2027-07", message: "July?")
    earlier = offer_from(desk, road, "ann").offer.history
    desk.send(Server.answers.decline(version_from(desk, road, "ann"), ""))
    history = offer_from(desk, road, "ann").offer.history
    expect history.map(it => it.message) == ["", "July?", ""] and history[..2] == earlier
  })
}

test "a suggestion holds no months, and an acceptance warns that it would end one" with scenarios {
  play(() => {
    (desk, ann) = (translator(), joined("ann"))
    road = list_the_road(desk)
    offer(ann, road, reprint("2027-04"))
    offer(joined("bo"), road, reprint("2027-09", 2))
    suggest_to(desk, road, "ann", "2027-10")
    expect offer_from(desk, road, "bo").acceptance.rules_out
      == [offer_from(desk, road, "ann").acceptance.offer]
    accept_from(desk, road, "bo")
    expect agree(ann, road) fails e
      and e.message == "Another magazine has it exclusively for September to October 2027."
  })
}

test "of two editors who agree to clashing months at once, one gets the poem" with scenarios {
  play(() => {
    (desk, editors) = (translator(), [joined("ann"), joined("bo")])
    road = list_the_road(desk)
    for editor in editors { offer(editor, road, reprint("2027-04", 2)) }
    suggest_to(desk, road, "ann", "2027-09")
    suggest_to(desk, road, "bo", "2027-10")
    agreeing = Server.offers.agree(own_version(editors[0], road))
    simulate(only: [], () => {
      replies = tasks.map_index(2, i => editors[i].post_call(agreeing))
      expect replies.count(reply => reply.status() == 200) == 1
      expect editors.count(editor => own_offer(editor, road)?.status == :accepted) == 1
    })
  })
}

test "releasing a poem frees its months, until the publication month begins" with scenarios {
  play(() => {
    (desk, ann) = (translator(), joined("ann"))
    road = list_the_road(desk)
    offer(ann, road, first("2027-06", 3))
    offer(joined("bo"), road, first("2027-04"))
    expect ann.send(Server.offers.release(own_version(ann, road))) fails e
      and e.message.contains("nothing to release")
    accept_from(desk, road, "ann")
    ann.send(Server.offers.release(own_version(ann, road)))
    accept_from(desk, road, "bo")

    wait(24h * 31)
    bo = signed_in("bo")
    expect bo.send(Server.offers.release(own_version(bo, road))) fails e
      and e.message.contains("too late to release")
  })
}

// ## An editor who has been made a translator

fn set_role(desk: TestClient, poem_id: Str, name: Str, role: Role) {
  desk.send(Server.people.set_role(offer_from(desk, poem_id, name).editor_id, role))
}

test "an editor who is made a translator can't accept their own offer, or suggest it a month"
    with scenarios {
  play(() => {
    (desk, ann) = (translator(), joined("ann"))
    road = list_the_road(desk)
    offer(ann, road, first("2027-06"))
    offer(joined("bo"), road, reprint("2027-09"))
    set_role(desk, road, "ann", :translator)
    expect accept_from(ann, road, "ann") fails e and e.kind is :forbidden
    expect suggest_to(ann, road, "ann", "2027-07") fails e and e.kind is :forbidden
    expect offer(ann, road, first("2027-07")) fails e and e.kind is :forbidden

    accept_from(ann, road, "bo")
    accept_from(desk, road, "ann")
    expect own_offer(ann, road)?.promised_slot() == first("2027-06")
  })
}

test "a translator's own offer can only be declined on their desk" with scenarios, test_tabs {
  play(() => {
    (desk, ann) = (translator(), joined("ann"))
    road = list_the_road(desk)
    offer(ann, road, first("2027-06"))
    set_role(desk, road, "ann", :translator)
    expect desk.open_tab("/desk/{road}").texts(css(".offer button"))
      == ["Accept offer", "Suggest a month", "Decline"]

    tab = ann.open_tab("/desk/{road}")
    expect tab.texts(css(".offer button")) == ["Decline"]
    expect tab.is_visible("This is your own offer, so only another translator can make the deal.")
    tab.click("Decline")
    tab.click("Decline offer")
    expect own_offer(ann, road)?.status == :declined
  })
}

// ## On the editor's page

test "an editor reads a suggestion, agrees to it, and later releases the poem"
    with scenarios, test_tabs {
  play(() => {
    (desk, ann) = (translator(), joined("ann"))
    road = list_the_road(desk)
    offer(ann, road, first("2027-06", 3), amount: 75.50)
    tab = ann.open_tab("/poems/{road}")
    expect tab.texts(css(".terms dd")) == ["$75.50", "June 2027", "June to August 2027", "Yes"]

    suggest_to(desk, road, "ann", "2027-11", message: "It's an autumn poem.")
    expect becomes_true(15s, () => tab.is_visible("New month suggested"))
    expect tab.texts(css(".terms dd"))
      == ["$75.50", "November 2027", "November 2027 to January 2028", "Yes"]
    tab.click("Agree to November 2027")
    expect tab.texts(css(".history p, .history blockquote")) == [
      "You agreed to the suggested month.",
      "The translator suggested November 2027.",
      "It's an autumn poem.",
      "You offered $75.50 for first publication in June 2027, exclusive through August 2027.",
    ]
    expect tab.texts(css(".offer button")) == ["Release the poem"]

    tab.click("Release the poem")
    tab.click("Release")
    expect tab.texts(css(".offer button")) == ["Make another offer"]
    expect tab.count(css(".own-track, .other-track")) == 0
  })
}

test "an editor whose month has gone is told why, and revises their offer"
    with scenarios, test_tabs {
  play(() => {
    (desk, bo) = (translator(), joined("bo"))
    road = list_the_road(desk)
    offer(joined("ann"), road, first("2027-06", 3))
    offer(bo, road, reprint("2027-04", 2), magazine: "Granta", amount: 80)
    suggest_to(desk, road, "bo", "2027-07")
    accept_from(desk, road, "ann")

    tab = bo.open_tab("/poems/{road}")
    expect tab.texts(css(".advice")) == [
      "Another magazine has it exclusively for June to August 2027. The nearest month that works is September 2027.",
    ]
    expect tab.texts(css(".offer button")) == ["Revise offer", "Withdraw"]
    tab.click("Revise offer")
    expect tab.value("Magazine") == "Granta" and tab.value("Exclusive months") == "2"
    tab.click("September 2027")
    tab.click("Send offer")
    expect tab.texts(css(".terms dd"))
      == ["$80", "September 2027", "September to October 2027", "No"]
    tab.click("Withdraw")
    expect tab.texts(css(".offer .badge")) == ["Withdrawn"]
  })
}

test "an acceptance closes the form in which the editor was revising" with scenarios, test_tabs {
  play(() => {
    (desk, ann) = (translator(), joined("ann"))
    road = list_the_road(desk)
    offer(ann, road, first("2027-03"))
    tab = ann.open_tab("/poems/{road}")
    tab.click("Revise offer")
    accept_from(desk, road, "ann")
    expect becomes_true(15s, () => tab.is_visible("The poem is yours on these terms."))
    expect tab.count(css(".offer button")) == 0  // Its month has begun, so it can't be released.
  })
}
