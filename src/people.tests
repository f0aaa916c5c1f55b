import test_tabs { css, open_tab }
import server/scenarios { TestClient, anonymous, checkpoint }
import ./account { mailed_code, signed_in }
import ./cast
import ./exhibitors { Booth }
import ./main { play }
import ./people
import ./reset
import ./roles { Role }

// Returns someone whom the admin has invited, and their account's id.
pub fn invited(name: Str, role: Role = :member) -> (TestClient, Text) {
  (admin, since) = (signed_in("admin"), checkpoint())
  admin.send(Server.people.invite(name, "{name}@example.com", role))
  anonymous().send(Server.reset.set_password(mailed_code(name, since), "a-password"))
  (signed_in(name), id_of(admin, name))
}

pub fn id_of(staff: TestClient, name: Str) -> Text {
  everyone = staff.send(Server.people.list())
  copy (everyone.first_where(it => it.email == "{name}@example.com") else panic("not listed")).id
}

test "an admin invites someone as staff, demotes them, and disables them"
    with scenarios, test_tabs {
  play(() => {
    (office, since) = (signed_in("admin").open_tab("/account"), checkpoint())
    office.click("People")
    office.click("Invite someone")
    office.type("Their name", "ann")
    office.type("Their email", "ann@example.com")
    office.type("Their role", "staff")
    office.click("Invite")
    anonymous().send(Server.reset.set_password(mailed_code("ann", since), "a-password"))

    ann = signed_in("ann")
    expect ann.send(Server.people.list()).size == 2
    office.click("Change ann@example.com")
    office.click("Make member")
    expect ann.send(Server.people.list()) fails e and e.kind is :forbidden
    office.click("Change ann@example.com")
    office.click("Disable")
    expect ann.send(Server.people.list()) fails e and e.kind is :signed_out
  })
}

test "staff can't give a role, or change their equals or an admin" with scenarios {
  play(() => {
    ((ann, _), _) = (invited("ann", :staff), invited("bo", :staff))
    inviting = Server.people.invite("cy", "cy@example.com", :staff)
    expect ann.send(inviting) fails e and e.kind is :forbidden
    for person in ann.send(Server.people.list()) {
      expect ann.send(Server.people.set_disabled(person.id, true)) fails e and e.kind is :forbidden
    }
  })
}

test "an admin can disable another, even the first, but not themselves" with scenarios {
  play(() => {
    ((ann, ann_id), first) = (invited("ann", :admin), signed_in("admin"))
    ann.send(Server.people.set_disabled(id_of(ann, "admin"), true))
    expect first.send(Server.people.list()) fails e and e.kind is :signed_out
    expect ann.send(Server.people.set_disabled(ann_id, true)) fails e and e.kind is :forbidden
  })
}

test "the list says who is buying, exhibiting or still to choose" with scenarios, test_tabs {
  play(() => {
    organizer = cast.open_show()
    _ = (cast.new_buyer("ann", cast.grocer, [cast.wine]), cast.new_exhibitor("eve", "Alpine Foods"))
    tab = organizer.open_tab("/people")
    expect tab.texts(css("td b")) == ["Admin", "ann", "eve"]
    expect tab.texts(css("td .badge")) == ["Buyer", "Exhibitor"]
    expect tab.is_visible("ann & Co") and tab.is_visible("Alpine Foods")
  })
}

const booth = Booth { company: "Alpine Foods", number: "B12" }

test "an exhibitor can't be made an organizer until she leaves that side"
    with scenarios, test_tabs {
  play(() => {
    (admin, _) = (cast.open_show(), cast.new_exhibitor("eve", "Alpine Foods"))
    id = id_of(admin, "eve")
    why = "An exhibitor's role can't be raised, since organizers can see who every buyer is."
    for role in [Role.staff, :admin] {
      expect admin.send(Server.people.set_role(id, role)) fails e and e.message == why
    }

    expect admin.send(Server.people.invite("eve", "eve@example.com", :staff)) fails e
      and e.message == "That name or email address already has an account."

    tab = admin.open_tab("/people")
    for choice in ["Disable", "Make staff", "Enable"] {
      tab.click("Change eve@example.com")
      tab.click(choice)
      if choice == "Make staff" { expect tab.is_visible(why) }
    }

    eve = signed_in("eve")
    expect eve.send(Server.people.list()) fails e and e.kind is :forbidden

    eve.send(Server.account.leave_side())
    admin.send(Server.people.set_role(id, :staff))
    expect eve.send(Server.people.list()).size == 2
    expect eve.send(Server.exhibitors.join(booth)) fails e and e.kind is :forbidden
  })
}
