import tasks
import test_tabs { css, open_tab }
import server/scenarios {
  TestClient, anonymous, checkpoint, consistently, kill, start, stored_rows,
}
import ./account
import ./helpers {
  disable, enable, id_of, invited, link_from, mailed_code, signed_in, translator, use_link,
}
import ./main { play }
import ./people
import ./reset
import ./roles { Role }

test "the translator invites another, demotes them, and disables them" with scenarios, test_tabs {
  play(() => {
    (office, since) = (translator().open_tab("/account"), checkpoint())
    office.click("People")
    office.type("Their name", "ann")
    office.type("Their email", "ann@example.com")
    office.type("Their role", "translator")
    office.click("Invite")
    anonymous().send(Server.reset.set_password(mailed_code("ann", since), "a-password"))

    ann = signed_in("ann")
    expect ann.send(Server.people.list()).size == 2
    office.click("Make ann@example.com editor")
    expect ann.send(Server.people.list()) fails e and e.kind is :forbidden
    office.click("Disable ann@example.com")
    expect ann.send(Server.people.list()) fails e and e.kind is :signed_out
  })
}

test "the translator is asked before an editor is shown everyone's offers"
    with scenarios, test_tabs {
  play(() => {
    ((ann, _), tab) = (invited("ann"), translator().open_tab("/people"))
    tab.click("Make ann@example.com translator")
    expect ann.send(Server.people.list()) fails e and e.kind is :forbidden
    tab.click("Make translator")
    expect ann.send(Server.people.list()).size == 2
  })
}

test "an editor can't invite anyone, give a role or disable an account" with scenarios {
  play(() => {
    ((ann, ann_id), (_, bo_id)) = (invited("ann"), invited("bo"))
    inviting = Server.people.invite("cy", "cy@example.com", :editor)
    expect ann.send(inviting) fails e and e.kind is :forbidden
    expect ann.send(Server.people.set_role(ann_id, :translator)) fails e and e.kind is :forbidden
    expect ann.send(Server.people.set_disabled(bo_id, true)) fails e and e.kind is :forbidden
  })
}

test "a translator can disable another, even the first, but not themselves" with scenarios {
  play(() => {
    ((ann, ann_id), first) = (invited("ann", :translator), translator())
    ann.send(Server.people.set_disabled(id_of(ann, "admin"), true))
    expect first.send(Server.people.list()) fails e and e.kind is :signed_out
    expect ann.send(Server.people.set_disabled(ann_id, true)) fails e and e.kind is :forbidden
  })
}

// ## Invitations to be a translator

fn listed_names(desk: TestClient) -> List<Text> {
  desk.send(Server.people.list()).map(it => it.name).sorted()
}

test "disabling or demoting a translator ends every invitation to be one" with scenarios {
  play(() => {
    (desk, (pat, pat_id)) = (translator(), invited("pat", :translator))
    (sams, anns) = (link_from(pat, "sam", :translator), link_from(pat, "ann", :editor))
    umas = link_from(pat, "uma", :editor)
    pat.send(Server.people.set_role(id_of(pat, "uma"), :translator))
    vals = link_from(desk, "val", :translator)

    desk.send(
      each(Server.people.set_disabled(pat_id, true), Server.people.set_role(pat_id, :editor))
    )
    for link in [sams, umas, vals] { expect use_link(link) fails _ }
    expect listed_names(desk) == ["Translator", "ann", "pat"]

    since = checkpoint()
    for name in ["sam", "uma", "val", "admin"] {
      anonymous().send(Server.reset.send_link("{name}@example.com"))
    }

    _ = mailed_code("admin", since)
    expect consistently(20s, () => since.outgoing_calls("MAIL").size == 1)
    use_link(anns)

    enable(desk, "pat")
    desk.send(Server.people.set_role(pat_id, :translator))
    expect listed_names(desk) == ["Translator", "ann", "pat"]
    new_link = link_from(desk, "val", :translator)
    for link in [sams, umas, vals] { expect use_link(link) fails _ }
    use_link(new_link)
    expect signed_in("val").send(Server.account.my_role()) == :translator
  })
}

test "disabling an editor, or a translator who hasn't joined, ends nobody else's invitation"
    with scenarios {
  play(() => {
    (desk, _) = (translator(), invited("ann"))
    (_, vals) = (link_from(desk, "sam", :translator), link_from(desk, "val", :translator))
    disable(desk, each("ann", "sam"))
    use_link(vals)
    expect signed_in("val").send(Server.account.my_role()) == :translator
  })
}

test "People says that invitations end, and drops them from its list" with scenarios, test_tabs {
  play(() => {
    _ = link_from(invited("pat", :translator).0, "sam", :translator)
    tab = translator().open_tab("/people")
    expect tab.has_text(css("main"), "also ends every unaccepted invitation to be a translator")
    expect tab.count(css(".people li")) == 3
    tab.click("Disable pat@example.com")
    expect tab.texts(css(".people li small"))
      == ["admin@example.com · translator", "pat@example.com · translator, disabled"]
  })
}

test "an invitation that's accepted as a translator is disabled is either whole or gone"
    with scenarios {
  play(() => {
    (desk, (pat, pat_id)) = (translator(), invited("pat", :translator))
    link = link_from(pat, "sam", :translator)
    simulate(only: [], () => {
      replies = tasks.map_index(2, i => if i == 0 {
        anonymous().post_call(Server.reset.set_password(link, "a-password"))
      } else {
        desk.post_call(Server.people.set_disabled(pat_id, true))
      })

      expect replies[1].status() == 200
      expect replies[0].status() == if listed_names(desk).has("sam") { 200 } else { 400 }
    })
  })
}

test "a translator who invites while being removed leaves no invitation behind" with scenarios {
  play(() => {
    (desk, (pat, pat_id)) = (translator(), invited("pat", :translator))
    removing =
      each(Server.people.set_disabled(pat_id, true), Server.people.set_role(pat_id, :editor))
    simulate(only: [], () => {
      replies = tasks.map_index(3, i => if i == 0 {
        desk.post_call(removing)
      } else {
        pat.post_call(Server.people.invite("sam", "sam{i}@example.com", :translator))
      })

      expect replies[0].status() == 200 and listed_names(desk) == ["Translator", "pat"]
    })
  })
}

// ## People on paper

type Who = pat | sam | ann | val

type Step =
  | invite(Who, Role, by: Who)
  | accept(Who)
  | set_role(Who, Role)
  | set_disabled(Who, Bool)
  | crash

type Steps = List<Step> where it.size <= 10

data Account { role: Role, has_joined: Bool = false, is_disabled: Bool = false }

// `links` has each code that was mailed, and `live_links` those that should still work.
data Register {
  accounts: Map<Who, Account> = Map(),
  links: List<(Who, Text)> = [],
  live_links: Map<Who, Text> = Map(),
}

// Takes a step on the server and on paper, or skips one that People doesn't offer.
fn Register.take_step(edit self, desk: TestClient, step: Step) {
  match step {
    :invite(who, role, by) => {
      if @accounts.get(who) is some(it) and (it.has_joined or it.is_disabled) { return }
      may_invite = @accounts.get(by) == Account { role: :translator, has_joined: true }
      link = link_from(if may_invite { signed_in(by.name) } else { copy desk }, who.name, role)
      @accounts[who] = Account { role }
      @links.push((who, link))
      @live_links[who] = link
    }
    :accept(who) => for (_, link) in @links.filter(it => it.0 == who) {
      if @live_links.get(who) == link {
        use_link(link)
        @accounts[who].has_joined = true
        _ = @live_links.swap_remove(who)
      } else {
        expect use_link(link) fails _
      }
    }
    :set_role(who, role) => if @accounts.has(who) {
      desk.send(Server.people.set_role(id_of(desk, who.name), role))
      if role is :editor { @shut_out(who) }
      @accounts[who].role = role
    }
    :set_disabled(who, is_disabled) => if @accounts.has(who) {
      desk.send(Server.people.set_disabled(id_of(desk, who.name), is_disabled))
      @accounts[who].is_disabled = is_disabled
      if is_disabled {
        _ = @live_links.swap_remove(who)
        @shut_out(who)
      }
    }
    :crash => {
      kill()
      start([])
    }
  }
}

fn Register.shut_out(edit self, who: Who) {
  if @accounts[who].role is :editor or not @accounts[who].has_joined { return }
  for other in Who.all {
    if @accounts.get(other) is some(it) and it.role is :translator and not it.has_joined {
      _ = @accounts.swap_remove(other)
      _ = @live_links.swap_remove(other)
    }
  }
}

test "the accounts, and the links that work, are those on paper" (steps: Steps) with scenarios {
  set_time_limit(3m)
  opening: List<Step> = [
    :invite(:pat, :translator, by: :pat),
    :accept(:pat),
    :invite(:sam, :translator, by: :pat),
    :invite(:ann, :editor, by: :pat),
  ]

  // Generated steps seldom remove a translator while an invitation is open.
  removal = each(Step.set_disabled(:pat, true), :set_role(:pat, :editor), :set_role(:sam, :editor))

  play(() => {
    desk = translator()
    var register = Register {}
    for step in opening + steps + [removal] + Who.all.map(who => Step.accept(who)) {
      register.take_step(desk, step)
      everyone = desk.send(Server.people.list())
      for who in Who.all {
        listed = everyone.first_where(it => it.email == "{who.name}@example.com")
        expect register.accounts.get(who) == listed.map(it => Account {
          role: it.role,
          has_joined: not it.is_invited,
          is_disabled: it.is_disabled,
        })
      }
    }

    expect stored_rows("names").size == register.accounts.size + 1
  })
}
