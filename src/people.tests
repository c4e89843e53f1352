import test_tabs { open_tab }
import server/scenarios { TestClient, anonymous, checkpoint }
import ./account { mailed_code, signed_in }
import ./main { play }
import ./people
import ./reset
import ./sample { with_sample }
import ./roles { Role }
import ./training

// Returns someone whom the admin has invited, and their account's id.
pub fn invited(name: Str, role: Role = :operator) -> (TestClient, Text) {
  (admin, since) = (signed_in("admin"), checkpoint())
  admin.send(Server.people.invite(name, "{name}@example.com", role))
  anonymous().send(Server.reset.set_password(mailed_code(name, since), "a-password"))
  (signed_in(name), id_of(admin, name))
}

fn id_of(staff: TestClient, name: Str) -> Text {
  everyone = staff.send(Server.people.list())
  copy (everyone.first_where(it => it.email == "{name}@example.com") else panic("not listed")).id
}

test "an admin invites a trainer, makes them an engineer, renames them and disables them"
    with scenarios, test_tabs {
  play(() => {
    (office, since) = (signed_in("admin").open_tab("/account"), checkpoint())
    office.click("People")
    office.click("Invite someone")
    office.type("Their name", "ann")
    office.type("Their email", "ann@example.com")
    office.type("Their role", "trainer")
    office.click("Invite")
    anonymous().send(Server.reset.set_password(mailed_code("ann", since), "a-password"))

    ann = signed_in("ann")
    expect ann.send(Server.account.me()).duties == [:oversee, :train]
    office.click("Manage ann@example.com")
    office.click(test_tabs.role(:menuitemradio, "Engineer"))
    expect ann.send(Server.account.me()).duties == [:oversee, :write_procedures]
    office.click("Manage ann@example.com")
    office.click("Correct their name")
    office.type("Their name", "Ann Lee")
    office.click("Save")
    expect ann.send(Server.account.me()).name == "Ann Lee"
    office.click("Manage ann@example.com")
    office.click("Disable")
    expect ann.send(Server.account.me()) fails e and e.kind is :signed_out
  })
}

test "only an admin lists, invites or changes people" with scenarios {
  play(() => {
    ((ann, _), (_, bo_id)) = (invited("ann", each(:operator, :trainer, :engineer)), invited("bo"))
    inviting = Server.people.invite("cy", "cy@example.com", :operator)
    expect ann.send(inviting) fails e and e.kind is :forbidden
    expect ann.send(Server.people.list()) fails e and e.kind is :forbidden
    expect ann.send(Server.people.set_role(bo_id, :trainer)) fails e and e.kind is :forbidden
    expect ann.send(Server.people.set_disabled(bo_id, true)) fails e and e.kind is :forbidden
  })
}

test "an admin can disable another, even the first, but not themselves" with scenarios {
  play(() => {
    ((ann, ann_id), first) = (invited("ann", :admin), signed_in("admin"))
    ann.send(Server.people.set_disabled(id_of(ann, "admin"), true))
    expect first.send(Server.people.list()) fails e and e.kind is :signed_out
    expect ann.send(Server.people.set_disabled(ann_id, true)) fails e and e.kind is :forbidden
  })
}

test "an invitation can be withdrawn until the person has a training record" with scenarios {
  play(() => {
    admin = with_sample()
    admin.send(Server.people.invite("cy", "cy@example.com", :operator))
    admin.send(Server.people.withdraw(id_of(admin, "cy")))
    expect admin.send(Server.people.withdraw(id_of(admin, "bruno"))) fails e
      and e.message.contains("disable them instead")
    expect admin.send(Server.people.list()).size == 9
  })
}

test "inviting a second person at an address doesn't give them the first one's qualifications"
    with scenarios, test_tabs {
  play(() => {
    admin = with_sample()
    records = admin.send(Server.training.all_records())
    office = admin.open_tab("/people")
    office.click("Invite someone")
    office.type("Their name", "Bruno Alves")
    office.type("Their email", each("bruno@example.com", "Bruno@example.com"))
    office.click("Invite")
    expect admin.send(Server.training.all_records()) == records
    expect office.is_visible("That address belongs to Bruno Carvalho. Each person needs their own.")

    // The same person can still be invited again.
    office.type("Their name", "bruno carvalho")
    office.click("Invite")
    expect office.is_visible("The invitation is on its way.")
    expect admin.send(Server.training.all_records()) == records
  })
}
