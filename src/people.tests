import test_tabs { open_tab }
import server/scenarios { TestClient, anonymous, checkpoint }
import ./account { email_of, mailed_code, signed_in }
import ./main { play }
import ./people
import ./reset
import ./roles { Role }

// Returns someone whom the admin has invited, and their account's id.
pub fn invited(name: Str, role: Role = :resident) -> (TestClient, Text) {
  (admin, since) = (signed_in("admin"), checkpoint())
  admin.send(Server.people.invite(name, email_of(name), none))
  anonymous().send(Server.reset.set_password(mailed_code(name, since), "a-password"))
  id = id_of(admin, name)
  if role is not :resident { admin.send(Server.people.set_role(id, role)) }
  (signed_in(name), id)
}

pub fn id_of(staff: TestClient, name: Str) -> Text {
  everyone = staff.send(Server.people.list())
  copy (everyone.first_where(it => it.email == email_of(name)) else panic("not listed")).id
}

test "a superintendent invites someone, promotes them, demotes them and disables them"
    with scenarios, test_tabs {
  play(() => {
    (office, since) = (signed_in("admin").open_tab("/people"), checkpoint())
    office.click("Invite someone")
    office.type("Their name", "ann")
    office.type("Their email", "ann@example.com")
    office.click("Invite")
    anonymous().send(Server.reset.set_password(mailed_code("ann", since), "a-password"))

    office.click("Account of ann@example.com")
    office.click("Make superintendent…")
    office.click("Make superintendent")
    ann = signed_in("ann")
    expect ann.send(Server.people.list()).size == 2

    office.click("Account of ann@example.com")
    office.click("Make resident")
    expect ann.send(Server.people.list()) fails e and e.kind is :forbidden

    office.click("Account of ann@example.com")
    office.click("Disable account")
    expect ann.send(Server.people.list()) fails e and e.kind is :signed_out
  })
}

test "a resident can't invite, promote or disable anyone" with scenarios {
  play(() => {
    ((ann, ann_id), (_, bo_id)) = (invited("ann"), invited("bo"))
    for call in [
      Server.people.invite("cy", "cy@example.com", none),
      Server.people.set_role(ann_id, :superintendent),
      Server.people.set_disabled(bo_id, true),
      Server.people.withdraw(bo_id),
    ] {
      expect ann.send(call) fails e and e.kind is :forbidden
    }
  })
}

test "a superintendent can disable another, even the first, but not themselves" with scenarios {
  play(() => {
    ((ann, ann_id), first) = (invited("ann", :superintendent), signed_in("admin"))
    ann.send(Server.people.set_disabled(id_of(ann, "admin"), true))
    expect first.send(Server.people.list()) fails e and e.kind is :signed_out
    expect ann.send(Server.people.set_disabled(ann_id, true)) fails e and e.kind is :forbidden
    expect ann.send(Server.people.set_role(ann_id, :resident)) fails e and e.kind is :forbidden
  })
}
