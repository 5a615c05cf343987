import test_tabs { open_tab }
import server/scenarios { TestClient, anonymous, checkpoint }
import ./helpers/accounts { invited, mailed_code, sets_disabled, signed_in }
import ./main { play }
import ./people
import ./reset

test "an admin invites someone as a manager, demotes them, and disables them"
    with scenarios, test_tabs {
  play(() => {
    (office, since) = (signed_in("admin").open_tab("/account"), checkpoint())
    office.click("People")
    office.click("Invite someone")
    office.type("Their name", "ann")
    office.type("Their email", "ann@example.com")
    office.type("Their role", "manager")
    office.click("Invite")
    anonymous().send(Server.reset.set_password(mailed_code("ann", since), "a-password"))

    ann = signed_in("ann")
    expect ann.send(Server.people.list()).size == 2
    office.click("Change ann@example.com")
    office.click("Make resident")
    expect ann.send(Server.people.list()) fails e and e.kind is :forbidden
    office.click("Change ann@example.com")
    office.click("Disable")
    expect ann.send(Server.people.list()) fails e and e.kind is :signed_out
  })
}

test "inviting someone again from People gives them the role that the form shows"
    with scenarios, test_tabs {
  play(() => {
    admin = signed_in("admin")
    tab = admin.open_tab("/people")
    for role in [Role.manager, :resident] {
      tab.click("Invite someone")
      tab.type("Their name", "Max")
      tab.type("Their email", "max@example.com")
      if role is :manager { tab.type("Their role", "manager") }
      tab.click("Invite")
      expect admin.send(Server.people.list()).map(it => it.role) == [:admin, role]
    }
  })
}

test "a manager can't give a role, or change their equals or an admin" with scenarios {
  play(() => {
    ((ann, _), _) = (invited("ann", :manager), invited("bo", :manager))
    inviting = Server.people.invite("cy", "cy@example.com", :manager)
    expect ann.send(inviting) fails e and e.kind is :forbidden
    for login in ["admin", "ann", "bo"] {
      expect sets_disabled(ann, login, true) fails e and e.kind is :forbidden
    }
  })
}

test "an admin can disable another, even the first, but not themselves" with scenarios {
  play(() => {
    ((ann, _), first) = (invited("ann", :admin), signed_in("admin"))
    sets_disabled(ann, "admin", true)
    expect first.send(Server.people.list()) fails e and e.kind is :signed_out
    expect sets_disabled(ann, "ann", true) fails e and e.kind is :forbidden
  })
}
