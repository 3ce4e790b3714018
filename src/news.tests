import server/scenarios { anonymous, checkpoint, last_as_reply, set_peer, wait }
import ../share/samples { first, reprint }
import ./account
import ./acknowledgments
import ./answers
import ./desk
import ./fixtures { list_the_road, much_wanted_poem, promised_poem }
import ./helpers {
  accept_from, add_book, add_poem, agree, cancel_with, change_poem, disable, id_of, invited, joined,
  mail_to, mailed_code, offer, offer_from, signed_in, suggest_to, translator, version_from,
}
import ./main { play }
import ./people
import ./reset
import ./roles { Role }

test "each side is mailed the other's move, and other editors hear nothing" with scenarios {
  play(() => {
    (desk, ann, bo) = (translator(), joined("ann"), joined("bo"))
    road = list_the_road(desk)
    offer(bo, road, first("2027-05"))
    wait(30s)

    at_start = checkpoint()
    offer(ann, road, first("2027-06"))
    desk_link = "https://app.example/desk/{road}?editor={offer_from(desk, road, "ann").editor_id}"
    expect mail_to("admin", at_start) == some(["An offer for “The Road”.", desk_link])

    after_offer = checkpoint()
    suggest_to(desk, road, "ann", "2027-07")
    agree(ann, road)
    expect mail_to("ann", at_start) == some([
      "The translator suggests another month for “The Road”.",
      "https://app.example/poems/{road}",
    ])
    expect mail_to("admin", after_offer)
      == some(["An editor has agreed to your month for “The Road”.", desk_link])
    expect mail_to("bo", at_start) is none
  })
}

test "a refused move sends no mail, and nor does one to an editor who is disabled" with scenarios {
  play(() => {
    (desk, ann) = (translator(), joined("ann"))
    road = list_the_road(desk)
    offer(ann, road, first("2027-06"))
    since = checkpoint()
    expect suggest_to(desk, road, "ann", "2028-03") fails _
    expect mail_to("ann", since) is none
    desk.send(Server.people.set_disabled(offer_from(desk, road, "ann").editor_id, true))
    desk.send(Server.answers.decline(version_from(desk, road, "ann"), ""))
    expect mail_to("ann", since) is none
  })
}

test "a disabled editor is mailed that their deal is cancelled, but not why, and nothing else"
    with scenarios {
  play(() => {
    desk = translator()
    road = promised_poem(desk)
    wait(30s)
    since = checkpoint()
    disable(desk, "ann")
    change_poem(desk, road, it => it.poet = "Kim So-wol")
    cancel_with(desk, road, "ann")
    expect mail_to("ann", since) == some([
      "The translator has cancelled your deal for “The Road”.",
      "https://app.example/poems/{road}",
    ])
  })
}

test "a new title is mailed to each editor with an open or accepted offer" with scenarios {
  play(() => {
    desk = translator()
    road = much_wanted_poem(desk)
    offer(joined("ed"), road, reprint("2027-08"))
    suggest_to(desk, road, "ed", "2027-09")
    wait(30s)

    since = checkpoint()
    change_poem(desk, road, it => it.title = "The Way")
    change_poem(desk, road, it => it.title = "The way")
    change_poem(desk, road, it => it.original_title = "길")
    for name in ["ann", "bo", "ed"] {
      expect mail_to(name, since) == some([
        "“The Road” by Kim Sowol is now “The Way” by Kim Sowol.",
        "https://app.example/poems/{road}",
      ])
    }

    for name in ["cy", "dee", "admin"] { expect mail_to(name, since) is none }
  })
}

test "a title with a line break is mailed on one line" with scenarios {
  play(() => {
    (desk, ann) = (translator(), joined("ann"))
    poem = add_poem(desk, add_book(desk, "Azaleas", "2028-03-14"), "길\r\nThe Road")
    since = checkpoint()
    offer(ann, poem, first("2027-06"))
    expect mail_to("admin", since)?.first() == "An offer for “길 The Road”."
    change_poem(desk, poem, it => it.poet = "김소월\nKim Sowol")
    expect mail_to("ann", since)?.first()
      == "“길 The Road” by Kim Sowol is now “길 The Road” by 김소월 Kim Sowol."
  })
}

test "a subject keeps a title's wide space, though the acknowledgments don't" with scenarios {
  play(() => {
    (desk, ann) = (translator(), joined("ann"))
    book = add_book(desk, "Azaleas", "2028-03-14")
    poem = add_poem(desk, book, "Mountain\u{3000}Flowers")
    since = checkpoint()
    offer(ann, poem, reprint("2027-09"), magazine: "Granta")
    accept_from(desk, poem, "ann")
    wait(30s)
    expect last_as_reply(since.outgoing_calls("MAIL admin@example.com")).header("subject")
      == "An offer for “Mountain\u{3000}Flowers”"
    expect desk.send(Server.acknowledgments.for_book(book))
      == ["Granta: “Mountain Flowers” by Kim Sowol (forthcoming)"]
  })
}

test "mail that's held up isn't sent to a translator who has since been made an editor"
    with scenarios {
  play(() => {
    (desk, ann, (_, bo_id)) = (translator(), joined("ann"), invited("bo", :translator))
    road = list_the_road(desk)
    set_peer("smtp", :down)
    offer(ann, road, first("2027-06"))
    wait(30s)
    desk.send(Server.people.set_role(bo_id, :editor))
    since = checkpoint()
    set_peer("smtp", :ok)
    wait(20m)
    expect mail_to("admin", since) is not none and mail_to("bo", since) is none
  })
}

test "an address that was invited as a translator hears of no offers until it has accepted"
    with scenarios {
  play(() => {
    (desk, ann) = (translator(), joined("ann"))
    road = list_the_road(desk)
    desk.send(Server.people.invite("Bo", "typo@example.com", :translator))
    wait(each(1m, 24h * 8))
    since = checkpoint()
    offer(ann, road, first("2027-06"))
    expect mail_to("admin", since) is not none and mail_to("typo", since) is none
  })
}

type Accepts = before_move | after_move | not_at_all

fn can_open_desk(name: Str) -> Bool {
  signing_in = Server.account.sign_in("{name}@example.com", "a-password")
  anonymous().post_call(signing_in).status() == 200
    and signed_in(name).post_call(Server.desk.overview()).status() == 200
}

test "news for the translators reaches just those who could open the desk, and still can"
    with scenarios {
  set_time_limit(3m)
  invited_as = each(Role.editor, Role.translator)
  accepts = each(Accepts.before_move, :after_move, :not_at_all)
  play(() => {
    (desk, ann, at_start) = (translator(), joined("ann"), checkpoint())
    road = list_the_road(desk)
    desk.send(Server.people.invite("Bo", "bo@example.com", invited_as))
    (bo_id, code) = (id_of(desk, "bo"), mailed_code("bo", at_start))
    accepting = Server.reset.set_password(code, "a-password")
    if accepts is :before_move { anonymous().send(accepting) }
    could_open_desk = can_open_desk("bo")

    set_peer("smtp", :down)
    offer(ann, road, first("2027-06"))
    wait(30s)
    if accepts is :after_move { anonymous().send(accepting) }
    desk.send(Server.people.set_role(bo_id, each(Role.editor, Role.translator)))
    if each(false, true) { desk.send(Server.people.set_disabled(bo_id, true)) }

    since = checkpoint()
    set_peer("smtp", :ok)
    wait(20m)
    was_told = since.outgoing_calls("MAIL bo@example.com").any(it => it.contains("The Road"))
    expect was_told == (could_open_desk and can_open_desk("bo"))
  })
}
