import test_tabs { css }
import server/scenarios { TestClient, anonymous, checkpoint }
import ./account { joined, mailed_code, signed_in }
import ./main { play }
import ./people
import ./reset
import ./roles { Role }
import ./board
import ./helpers { march, request, resident }

// Returns someone whom the coordinator has invited, and their account's id.
pub fn invited(name: Str, role: Role = :resident) -> (TestClient, Text) {
  (admin, since) = (signed_in("admin"), checkpoint())
  admin.send(Server.people.invite(name, "{name.lower_ascii()}@example.com", role))
  anonymous().send(Server.reset.set_password(mailed_code(name, since), "a-password"))
  (signed_in(name), id_of(admin, name))
}

pub fn id_of(staff: TestClient, name: Str) -> Text {
  everyone = staff.send(Server.people.list())
  copy (everyone.first_where(it => it.email == "{name.lower_ascii()}@example.com")
    else panic("not listed")).id
}

test "a coordinator invites another, demotes them, and disables them" with scenarios, test_tabs {
  play(() => {
    (office, since) = (signed_in("admin").open_tab("/people"), checkpoint())
    office.click("Invite someone")
    office.type("Their name", "ann")
    office.type("Their email", "ann@example.com")
    office.type("Their role", "Coordinator")
    office.click("Invite")
    anonymous().send(Server.reset.set_password(mailed_code("ann", since), "a-password"))

    ann = signed_in("ann")
    expect ann.send(Server.people.list()).size == 2
    office.click("Change ann@example.com")
    office.click("Make a volunteer")
    expect ann.send(Server.people.list()) fails e and e.kind is :forbidden
    office.click("Change ann@example.com")
    office.click("Disable")
    expect ann.send(Server.people.list()) fails e and e.kind is :signed_out
    expect office.texts(css("tbody tr"))
      == ["ann ann@example.com Volunteer Disabled", "Coordinator admin@example.com Coordinator"]
  })
}

test "an offer to volunteer gives nothing until a coordinator approves it"
    with scenarios, test_tabs {
  play(() => {
    tom = joined("tom")
    tom.open_tab("/").click("Offer to volunteer")
    expect tom.send(Server.account.me()).role is :resident

    (answer, role) = each(("Approve", Role.volunteer), ("Decline", Role.resident))
    signed_in("admin").open_tab("/people").click(answer)
    me = tom.send(Server.account.me())
    expect me.role == role and not me.has_offered
  })
}

test "when two coordinators answer an offer, the first stands and the second is told"
    with scenarios, test_tabs {
  play(() => {
    (tom, (hal, _)) = (joined("tom"), invited("hal", :coordinator))
    tom.send(Server.account.offer_to_volunteer())
    (first, second, role) =
      each(("Decline", "Approve", Role.resident), ("Approve", "Decline", Role.volunteer))
    (quick, slow) = (signed_in("admin").open_tab("/people"), hal.open_tab("/people"))
    slow.set_network(:late_request(2s))
    slow.click(second)
    quick.click(first)
    test_tabs.wait(10s)
    expect tom.send(Server.account.me()).role == role
    expect slow.has_text(css("body"), "That offer has been answered or changed.")
  })
}

test "a volunteer can't invite anyone, give a role or disable an account" with scenarios {
  play(() => {
    (tom, _) = invited("tom", :volunteer)
    expect tom.send(Server.people.invite("cy", "cy@example.com", :resident)) fails e
      and e.kind is :forbidden
    for person in signed_in("admin").send(Server.people.list()) {
      expect tom.send(Server.people.set_role(person.id, :coordinator)) fails e
        and e.kind is :forbidden
      expect tom.send(Server.people.set_disabled(person.id, true)) fails e and e.kind is :forbidden
    }
  })
}

test "a coordinator can disable another, even the first, but not themselves" with scenarios {
  play(() => {
    ((ann, ann_id), first) = (invited("ann", :coordinator), signed_in("admin"))
    ann.send(Server.people.set_disabled(id_of(ann, "admin"), true))
    expect first.send(Server.people.list()) fails e and e.kind is :signed_out
    expect ann.send(Server.people.set_disabled(ann_id, true)) fails e and e.kind is :forbidden
  })
}

test "a coordinator sees the name and phone that someone saves" with scenarios, test_tabs {
  play(() => {
    tab = joined("tom").open_tab("/account")
    tab.type("Name", "Tom Reyes")
    tab.type("Phone (optional)", "555 0101")
    tab.click("Save")
    expect signed_in("admin").open_tab("/people").texts(css("tbody tr"))[1]
      == "Tom Reyes tom@example.com 555 0101 Resident"
  })
}

test "an invitation that's withdrawn no longer works" with scenarios {
  play(() => {
    (admin, since) = (signed_in("admin"), checkpoint())
    admin.send(Server.people.invite("tom", "tom@example.com", :volunteer))
    code = mailed_code("tom", since)
    (_, edith) = resident("Edith")
    admin.send(request(edith, id_of(admin, "tom"), march(9)))
    admin.send(Server.people.withdraw(id_of(admin, "tom")))
    expect admin.send(Server.board.one(edith)).plans.map(row => row.standing) == [:declined]
    expect anonymous().send(Server.reset.set_password(code, "a-password")) fails _
    expect admin.send(Server.board.volunteers()).size == 1
  })
}

test "a request ends if its volunteer is invited again as a resident" with scenarios {
  play(() => {
    (admin, (_, edith)) = (signed_in("admin"), resident("Edith"))
    admin.send(Server.people.invite("tom", "tom@example.com", :volunteer))
    admin.send(request(edith, id_of(admin, "tom"), march(9)))

    role = each(Role.resident, Role.volunteer)
    admin.send(Server.people.invite("Tom Reyes", "tom@example.com", role))
    [row] = admin.send(Server.board.one(edith)).plans else panic("there's one request")
    expect row.volunteer == "Tom Reyes"
    expect row.standing == if role is :resident { :declined } else { :asked }
  })
}
