// What becomes of an invitation, and of creating an account at an address that has been invited.
import tasks
import test_tabs { open_tab }
import server/scenarios { Reply, TestClient, anonymous, checkpoint, day, wait }
import ../share/joining { anyone_may_join }
import ./account { join_by_form, mailed_code, signed_in }
import ./earlier_releases { play_show_from }
import ./main { play }
import ./people { id_of }
import ./reset
import ./roles { Role }

// Returns the code in her link.
fn invite_zo(admin: TestClient, role: Role) -> Text {
  since = checkpoint()
  admin.send(Server.people.invite("Zo Tpyo", "zo@example.com", role))
  mailed_code("zo", since)
}

fn join_as_zo(code: Text?, password: Str = "a-password") -> Reply {
  anonymous().post_call(Server.account.join("Zo", "Zo@example.com", password, code))
}

fn code_for_zo() -> Text {
  since = checkpoint()
  _ = join_as_zo(none)
  if anyone_may_join { mailed_code("zo", since) } else { "" }
}

fn open_link(code: Str) -> Bool {
  anonymous().post_call(Server.reset.set_password(code, "her-own-password")).status() == 200
}

// Each row that People has for her address.
fn zo_as_listed(admin: TestClient) -> List<Text> {
  rows = admin.send(Server.people.list()).filter(it => it.email.lower_ascii() == "zo@example.com")
  rows.map(it => "{it.name}, {it.role.name}{if it.is_invited { ", invited" } else { "" }}")
}

const use_the_invitation = if anyone_may_join {
  "You've already been invited."
} else {
  "You need an invitation to join."
}

test "someone whose invitation has expired joins as anyone does" with scenarios, test_tabs {
  if not anyone_may_join { return }
  play(() => {
    admin = signed_in("admin")
    link = invite_zo(admin, :staff)
    wait(day * 8)
    expect join_as_zo("k7qm-2x9d-ht4b").contains("That code is wrong")
    expect zo_as_listed(admin) == ["Zo Tpyo, staff, invited"]

    tab = open_tab("/")
    join_by_form(tab, "Zo")
    expect tab.is_visible("Sign out") and not tab.is_visible("People")
    expect zo_as_listed(admin) == ["Zo, member"] and not open_link(link)
    expect scenarios.stored_rows("names").size == 2
  })
}

test "a password that's refused leaves her free to try another" with scenarios {
  if not anyone_may_join { return }
  play(() => {
    admin = signed_in("admin")
    _ = invite_zo(admin, :admin)
    wait(day * 8)
    code = code_for_zo()
    expect join_as_zo(code, password: "short").text_at("field") == "password"
    expect join_as_zo(code).status() == 200 and zo_as_listed(admin) == ["Zo, member"]
  })
}

test "two tries at once make one account" with scenarios {
  if not anyone_may_join { return }
  set_time_limit(2m)
  play(() => {
    admin = signed_in("admin")
    _ = invite_zo(admin, :admin)
    scenarios.move_clock(day * 8)
    code = code_for_zo()
    simulate(only: [], () => {
      expect tasks.map_index(2, _ => join_as_zo(code).status()).sorted() == [200, 400]
    })

    expect zo_as_listed(admin) == ["Zo, member"]
  })
}

test "someone whose invitation is still valid has to use it" with scenarios {
  play(() => {
    admin = signed_in("admin")
    link = invite_zo(admin, :staff)
    wait(each(day, day * 7 - 1m))
    expect join_as_zo(code_for_zo()).contains(use_the_invitation)
    expect open_link(link) and zo_as_listed(admin) == ["Zo Tpyo, staff"]
  })
}

test "withdrawing an invitation ends its link and frees its address, but an account stays"
    with scenarios {
  play(() => {
    admin = signed_in("admin")
    link = invite_zo(admin, :staff)
    admin.send(Server.people.withdraw(id_of(admin, "zo")))
    expect not open_link(link) and zo_as_listed(admin).is_empty()
    expect ["names", "invited_at"].map(name => scenarios.stored_rows(name).size) == [1, 0]

    _ = account.joined("zo")
    expect admin.send(Server.people.withdraw(id_of(admin, "zo"))) fails e
      and e.message == "That account may be in use, so it can't be withdrawn."
    expect zo_as_listed(admin) == ["zo, member"]
  })
}

test "an invitation that an earlier release saved also expires after a week" with scenarios {
  if not anyone_may_join { return }
  play_show_from(:before_ignoring_spacing, () => {
    wait(day * 5 - 1m)
    expect join_as_zo(code_for_zo()).contains(use_the_invitation)
    wait(2m)
    expect join_as_zo(code_for_zo()).status() == 200
    expect zo_as_listed(signed_in("admin")) == ["Zo, member"]
  })
}

type Days = Int where 1 <= it <= 9
type Step = invite(Role) | pass(Days) | ask_for_link | disable | enable | withdraw

// `age` is in days, since it was last sent. Disabling ends its link, and enabling doesn't bring
// that back.
data Invited { role: Role, age: Int = 0, is_disabled: Bool = false, has_link: Bool = true }

fn take_step(admin: TestClient, edit zo: Invited?, step: Step) {
  if step is :invite(role) and zo?.is_disabled != true {
    _ = invite_zo(admin, role)
    zo = Invited { role }
  }

  edit invited = zo else return
  match step {
    :invite(_) => {}
    :pass(days) => {
      scenarios.move_clock(day * days)
      invited.age += days
    }
    :ask_for_link => {
      anonymous().send(Server.reset.send_link("zo@example.com"))
      wait(20s)
    }
    :disable | :enable => {
      invited.is_disabled = step is :disable
      if invited.is_disabled { invited.has_link = false }
      admin.send(Server.people.set_disabled(id_of(admin, "zo"), invited.is_disabled))
    }
    :withdraw => {
      admin.send(Server.people.withdraw(id_of(admin, "zo")))
      zo = none
    }
  }
}

test "whatever became of an invitation, its person can use it for a week, and then join as a member" (
  first_role: Role,
  steps: [Step; 3],
  last_days: Days,
) with scenarios {
  set_time_limit(3m)
  play(() => {
    var zo: Invited? = none
    for step in [:invite(first_role), steps[0], steps[1], steps[2], Step.pass(last_days)] {
      take_step(signed_in("admin"), edit zo, step)
    }

    admin = signed_in("admin")
    was_listed = zo_as_listed(admin)
    expect join_as_zo("k7qm-2x9d-ht4b").status() != 200 and zo_as_listed(admin) == was_listed

    has_joined = join_as_zo(code_for_zo()).status() == 200
    is_valid = zo is some(invited) and invited.age < 7
    expect has_joined == (anyone_may_join and not is_valid and zo?.is_disabled != true)
    expect zo_as_listed(admin) == if has_joined { ["Zo, member"] } else { was_listed }

    if zo is some(invited) and is_valid and invited.has_link {
      since = checkpoint()
      anonymous().send(Server.reset.send_link("zo@example.com"))
      expect open_link(mailed_code("zo", since))
      expect zo_as_listed(admin) == ["Zo Tpyo, {invited.role.name}"]
    }
  })
}
