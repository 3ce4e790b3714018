import test_tabs { open_tab }
import server/scenarios { TestClient, anonymous, checkpoint, consistently }
import ./account { mailed_code, signed_in, translator }
import ./main { play }
import ./people
import ./reset
import ./roles { Role }

// Returns someone whom the translator has invited, and their account's id.
pub fn invited(name: Str, role: Role = :editor) -> (TestClient, Text) {
  host = translator()
  use_link(link_from(host, name, role))
  (signed_in(name), id_of(host, name))
}

// Invites someone, and returns the code in their link.
fn link_from(host: TestClient, name: Str, role: Role) -> Text {
  since = checkpoint()
  host.send(Server.people.invite(name, "{name}@example.com", role))
  mailed_code(name, since)
}

fn use_link(code: Str) {
  anonymous().send(Server.reset.set_password(code, "a-password"))
}

pub fn id_of(staff: TestClient, name: Str) -> Text {
  everyone = staff.send(Server.people.list())
  copy (everyone.first_where(it => it.email == "{name}@example.com") else panic("not listed")).id
}

pub fn disable(desk: TestClient, name: Str) {
  desk.send(Server.people.set_disabled(id_of(desk, name), true))
}

pub fn enable(desk: TestClient, name: Str) {
  desk.send(Server.people.set_disabled(id_of(desk, name), false))
}

test "the translator invites another, demotes them, and disables them" with scenarios, test_tabs {
  play(() => {
    (office, since) = (translator().open_tab("/account"), checkpoint())
    office.click("People")
    office.type("Their name", "ann")
    office.type("Their email", "ann@example.com")
    office.type("Their role", "translator")
    office.click("Invite")
    anonymous().send(Server.reset.set_password(mailed_code("ann", since), "a-password"))

    ann = signed_in("ann")
    expect ann.send(Server.people.list()).size == 2
    office.click("Make ann@example.com editor")
    expect ann.send(Server.people.list()) fails e and e.kind is :forbidden
    office.click("Disable ann@example.com")
    expect ann.send(Server.people.list()) fails e and e.kind is :signed_out
  })
}

test "the translator is asked before an editor is shown everyone's offers"
    with scenarios, test_tabs {
  play(() => {
    ((ann, _), tab) = (invited("ann"), translator().open_tab("/people"))
    tab.click("Make ann@example.com translator")
    expect ann.send(Server.people.list()) fails e and e.kind is :forbidden
    tab.click("Make translator")
    expect ann.send(Server.people.list()).size == 2
  })
}

test "an editor can't invite anyone, give a role or disable an account" with scenarios {
  play(() => {
    ((ann, ann_id), (_, bo_id)) = (invited("ann"), invited("bo"))
    inviting = Server.people.invite("cy", "cy@example.com", :editor)
    expect ann.send(inviting) fails e and e.kind is :forbidden
    expect ann.send(Server.people.set_role(ann_id, :translator)) fails e and e.kind is :forbidden
    expect ann.send(Server.people.set_disabled(bo_id, true)) fails e and e.kind is :forbidden
  })
}

test "a translator can disable another, even the first, but not themselves" with scenarios {
  play(() => {
    ((ann, ann_id), first) = (invited("ann", :translator), translator())
    ann.send(Server.people.set_disabled(id_of(ann, "admin"), true))
    expect first.send(Server.people.list()) fails e and e.kind is :signed_out
    expect ann.send(Server.people.set_disabled(ann_id, true)) fails e and e.kind is :forbidden
  })
}

// ## Invitations to be a translator

fn listed_names(desk: TestClient) -> List<Text> {
  desk.send(Server.people.list()).map(it => it.name).sorted()
}

test "disabling or demoting a translator ends every invitation to be one" with scenarios {
  play(() => {
    (desk, (pat, pat_id)) = (translator(), invited("pat", :translator))
    (sams, anns) = (link_from(pat, "sam", :translator), link_from(pat, "ann", :editor))
    umas = link_from(pat, "uma", :editor)
    pat.send(Server.people.set_role(id_of(pat, "uma"), :translator))
    vals = link_from(desk, "val", :translator)

    desk.send(
      each(Server.people.set_disabled(pat_id, true), Server.people.set_role(pat_id, :editor))
    )
    for link in [sams, umas, vals] { expect use_link(link) fails _ }
    expect listed_names(desk) == ["Translator", "ann", "pat"]

    since = checkpoint()
    for name in ["sam", "uma", "val", "admin"] {
      anonymous().send(Server.reset.send_link("{name}@example.com"))
    }

    _ = mailed_code("admin", since)
    expect consistently(20s, () => since.outgoing_calls("MAIL").size == 1)
    use_link(anns)

    enable(desk, "pat")
    desk.send(Server.people.set_role(pat_id, :translator))
    expect listed_names(desk) == ["Translator", "ann", "pat"]
    new_link = link_from(desk, "val", :translator)
    for link in [sams, umas, vals] { expect use_link(link) fails _ }
    use_link(new_link)
    expect signed_in("val").send(Server.account.my_role()) == :translator
  })
}

test "disabling an editor, or a translator who hasn't joined, ends nobody else's invitation"
    with scenarios {
  play(() => {
    (desk, _) = (translator(), invited("ann"))
    (_, vals) = (link_from(desk, "sam", :translator), link_from(desk, "val", :translator))
    disable(desk, each("ann", "sam"))
    use_link(vals)
    expect signed_in("val").send(Server.account.my_role()) == :translator
  })
}
