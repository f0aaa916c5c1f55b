import calls
import tasks
import test_tabs { css, open_tab }
import server/rules
import server/saved_state
import server/scenarios { TestClient, anonymous, checkpoint }
import ./account { mailed_code, signed_in }
import ./cast
import ./exhibitors { Booth }
import ./main { play, play_with }
import ./people
import ./reset
import ./roles { Role }
import ./rounds

// Returns someone whom the admin has invited, and their account's id.
pub fn invited(name: Str, role: Role = :member) -> (TestClient, Text) {
  (admin, since) = (signed_in("admin"), checkpoint())
  admin.send(Server.people.invite(name, "{name}@example.com", role))
  anonymous().send(Server.reset.set_password(mailed_code(name, since), "a-password"))
  (signed_in(name), id_of(admin, name))
}

pub fn id_of(staff: TestClient, name: Str) -> Text {
  everyone = staff.send(Server.people.list())
  copy (everyone.first_where(it => it.email == "{name}@example.com") else panic("not listed")).id
}

test "an admin invites someone as staff, demotes them, and disables them"
    with scenarios, test_tabs {
  play(() => {
    (office, since) = (signed_in("admin").open_tab("/account"), checkpoint())
    office.click("People")
    office.click("Invite someone")
    office.type("Their name", "ann")
    office.type("Their email", "ann@example.com")
    office.type("Their role", "staff")
    office.click("Invite")
    anonymous().send(Server.reset.set_password(mailed_code("ann", since), "a-password"))

    ann = signed_in("ann")
    expect ann.send(Server.people.list()).size == 2
    office.click("Change ann@example.com")
    office.click("Make member")
    expect ann.send(Server.people.list()) fails e and e.kind is :forbidden
    office.click("Change ann@example.com")
    office.click("Disable")
    expect ann.send(Server.people.list()) fails e and e.kind is :signed_out
  })
}

test "staff can't give a role, or change their equals or an admin" with scenarios {
  play(() => {
    ((ann, _), _) = (invited("ann", :staff), invited("bo", :staff))
    inviting = Server.people.invite("cy", "cy@example.com", :staff)
    expect ann.send(inviting) fails e and e.kind is :forbidden
    for person in ann.send(Server.people.list()) {
      expect ann.send(Server.people.set_disabled(person.id, true)) fails e and e.kind is :forbidden
    }
  })
}

test "an admin can disable another, even the first, but not themselves" with scenarios {
  play(() => {
    ((ann, ann_id), first) = (invited("ann", :admin), signed_in("admin"))
    ann.send(Server.people.set_disabled(id_of(ann, "admin"), true))
    expect first.send(Server.people.list()) fails e and e.kind is :signed_out
    expect ann.send(Server.people.set_disabled(ann_id, true)) fails e and e.kind is :forbidden
  })
}

test "the list says who is buying, exhibiting or still to choose" with scenarios, test_tabs {
  play(() => {
    organizer = cast.open_show()
    _ = (cast.new_buyer("ann", cast.grocer, [cast.wine]), cast.new_exhibitor("eve", "Alpine Foods"))
    tab = organizer.open_tab("/people")
    expect tab.texts(css("td b")) == ["Admin", "ann", "eve"]
    expect tab.texts(css("td .badge")) == ["Buyer", "Exhibitor"]
    expect tab.is_visible("ann & Co") and tab.is_visible("Alpine Foods")
  })
}

const booth = Booth { company: "Alpine Foods", number: "B12" }

test "an exhibitor can't be made an organizer until she leaves that side"
    with scenarios, test_tabs {
  play(() => {
    (admin, _) = (cast.open_show(), cast.new_exhibitor("eve", "Alpine Foods"))
    id = id_of(admin, "eve")
    why = "An exhibitor's role can't be raised, since organizers can see who every buyer is."
    for role in [Role.staff, :admin] {
      expect admin.send(Server.people.set_role(id, role)) fails e and e.message == why
    }

    expect admin.send(Server.people.invite("eve", "eve@example.com", :staff)) fails e
      and e.message == "That name or email address already has an account."

    tab = admin.open_tab("/people")
    for choice in ["Disable", "Make staff", "Enable"] {
      tab.click("Change eve@example.com")
      tab.click(choice)
      if choice == "Make staff" { expect tab.is_visible(why) }
    }

    eve = signed_in("eve")
    expect eve.send(Server.people.list()) fails e and e.kind is :forbidden

    eve.send(Server.account.leave_side())
    admin.send(Server.people.set_role(id, :staff))
    expect eve.send(Server.people.list()).size == 2
    expect eve.send(Server.exhibitors.join(booth)) fails e and e.kind is :forbidden
  })
}

type Step = exhibit | leave | make(Role) | invite_as(Role) | make_while_disabled(Role)

fn exhibits_and_organizes(person: TestClient) -> Bool {
  person.post_call(Server.exhibitors.booth()).status() == 200
    and person.post_call(Server.people.list()).status() == 200
}

test "no order of steps lets an exhibitor open People" (steps: [Step; 6]) with scenarios {
  set_time_limit(2m)
  play(() => {
    (admin, (_, id)) = (signed_in("admin"), invited("eve"))
    var eve = signed_in("eve")
    for step in steps {
      match step {
        :exhibit => _ = eve.post_call(Server.exhibitors.join(booth))
        :leave => eve.send(Server.account.leave_side())
        :make(role) => _ = admin.post_call(Server.people.set_role(id, role))
        :invite_as(role) =>
          _ = admin.post_call(Server.people.invite("eve", "eve@example.com", role))
        :make_while_disabled(role) => {
          admin.send(Server.people.set_disabled(id, true))
          _ = admin.post_call(Server.people.set_role(id, role))
          admin.send(Server.people.set_disabled(id, false))
          eve = signed_in("eve")
        }
      }

      expect not exhibits_and_organizes(eve)
    }
  })
}

test "someone who joins as an exhibitor just as she's made staff gets one or the other"
    with scenarios {
  set_time_limit(2m)
  play(() => {
    (admin, (eve, id)) = (signed_in("admin"), invited("eve"))

    // A slow request is taken for a member's, though the role is given before it's saved.
    (joining, giving) = each((0s, 0s), (2s, 0s), (0s, 2s))
    racing = [
      eve.with_slow_body(joining).new_call(Server.exhibitors.join(booth)),
      admin.with_slow_body(giving).new_call(Server.people.set_role(id, :staff)),
    ]
    simulate(only: [], () => {
      expect tasks.map(racing, call => call.send().status()).sorted() == [200, 403]
    })

    expect not exhibits_and_organizes(eve)
  })
}

// Saves what only an earlier release could.
fn make_exhibitors_admins() {
  {
    with saved_state.Store = database.open(state.store_options) {
      database.change(rules.no_caller(), (db, tx) => {
        for id in db.exhibitors.all().keys() {
          members.set_role(edit tx, id, Role.admin.rank(), members.allowed_by_app(), database)
        }
      })
    }
  } catch _ {
    panic("the store opens, and no rule forbids this")
  }
}

test "an organizer who already exhibits can do both until she's made a member" with scenarios {
  play_with(make_exhibitors_admins, () => {
    (admin, eve) = (cast.open_show(), cast.new_exhibitor("eve", "Alpine Foods", booth: "B12"))
    _ = cast.new_buyer("ann", cast.grocer, [cast.cheese])
    scenarios.kill()
    scenarios.start([])

    _ = cast.post(eve, "Gouda", cast.cheese, [cast.grocer])
    eve.send(Server.rounds.start(1))
    _ = eve.send(Server.exhibitors.update(calls.Edit.of(booth, Booth { ..booth, number: "C7" })))

    id = id_of(admin, "eve")
    admin.send(Server.people.set_role(id, :staff))
    expect exhibits_and_organizes(eve) and not eve.send(Server.account.is_admin())
    expect admin.send(Server.people.set_role(id, :admin)) fails e and e.kind is :forbidden
    admin.send(Server.people.set_role(id, :member))
    expect admin.send(Server.people.set_role(id, :staff)) fails e and e.kind is :forbidden
    expect eve.send(Server.people.list()) fails e and e.kind is :forbidden
  })
}
