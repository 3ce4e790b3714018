import test_tabs { open_tab }
import server/scenarios { TestClient, anonymous, checkpoint }
import ./account { mailed_code, signed_in, translator }
import ./main { play }
import ./people
import ./reset
import ./roles { Role }

// Returns someone whom the translator has invited, and their account's id.
pub fn invited(name: Str, role: Role = :editor) -> (TestClient, Text) {
  (host, since) = (translator(), checkpoint())
  host.send(Server.people.invite(name, "{name}@example.com", role))
  anonymous().send(Server.reset.set_password(mailed_code(name, since), "a-password"))
  (signed_in(name), id_of(host, name))
}

pub fn id_of(staff: TestClient, name: Str) -> Text {
  everyone = staff.send(Server.people.list())
  copy (everyone.first_where(it => it.email == "{name}@example.com") else panic("not listed")).id
}

pub fn disable(desk: TestClient, name: Str) {
  desk.send(Server.people.set_disabled(id_of(desk, name), true))
}

pub fn enable(desk: TestClient, name: Str) {
  desk.send(Server.people.set_disabled(id_of(desk, name), false))
}

test "the translator invites another, demotes them, and disables them" with scenarios, test_tabs {
  play(() => {
    (office, since) = (translator().open_tab("/account"), checkpoint())
    office.click("People")
    office.type("Their name", "ann")
    office.type("Their email", "ann@example.com")
    office.type("Their role", "translator")
    office.click("Invite")
    anonymous().send(Server.reset.set_password(mailed_code("ann", since), "a-password"))

    ann = signed_in("ann")
    expect ann.send(Server.people.list()).size == 2
    office.click("Make ann@example.com editor")
    expect ann.send(Server.people.list()) fails e and e.kind is :forbidden
    office.click("Disable ann@example.com")
    expect ann.send(Server.people.list()) fails e and e.kind is :signed_out
  })
}

test "the translator is asked before an editor is shown everyone's offers"
    with scenarios, test_tabs {
  play(() => {
    ((ann, _), tab) = (invited("ann"), translator().open_tab("/people"))
    tab.click("Make ann@example.com translator")
    expect ann.send(Server.people.list()) fails e and e.kind is :forbidden
    tab.click("Make translator")
    expect ann.send(Server.people.list()).size == 2
  })
}

test "an editor can't invite anyone, give a role or disable an account" with scenarios {
  play(() => {
    ((ann, ann_id), (_, bo_id)) = (invited("ann"), invited("bo"))
    inviting = Server.people.invite("cy", "cy@example.com", :editor)
    expect ann.send(inviting) fails e and e.kind is :forbidden
    expect ann.send(Server.people.set_role(ann_id, :translator)) fails e and e.kind is :forbidden
    expect ann.send(Server.people.set_disabled(bo_id, true)) fails e and e.kind is :forbidden
  })
}

test "a translator can disable another, even the first, but not themselves" with scenarios {
  play(() => {
    ((ann, ann_id), first) = (invited("ann", :translator), translator())
    ann.send(Server.people.set_disabled(id_of(ann, "admin"), true))
    expect first.send(Server.people.list()) fails e and e.kind is :signed_out
    expect ann.send(Server.people.set_disabled(ann_id, true)) fails e and e.kind is :forbidden
  })
}
