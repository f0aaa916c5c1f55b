// Creating an account at an address that has been invited.
import test_tabs { open_tab }
import server/scenarios { Reply, TestClient, anonymous, checkpoint, day, wait }
import ../share/joining { anyone_may_join }
import ./account { join_by_form, mailed_code, signed_in }
import ./main { play, play_older_show }
import ./people { id_of }
import ./reset
import ./roles { Role }

// Returns the code in her link.
fn invite_zo(admin: TestClient, role: Role) -> Text {
  since = checkpoint()
  admin.send(Server.people.invite("Zo Tpyo", "zo@example.com", role))
  mailed_code("zo", since)
}

fn join_as_zo(code: Text?, password: Str = "a-password") -> Reply {
  anonymous().post_call(Server.account.join("Zo", "Zo@example.com", password, code))
}

fn code_for_zo() -> Text {
  since = checkpoint()
  _ = join_as_zo(none)
  if anyone_may_join { mailed_code("zo", since) } else { "" }
}

fn open_link(code: Str) -> Bool {
  anonymous().post_call(Server.reset.set_password(code, "her-own-password")).status() == 200
}

// Each row that People has for her address.
fn zo_as_listed(admin: TestClient) -> List<Text> {
  rows = admin.send(Server.people.list()).filter(it => it.email.lower_ascii() == "zo@example.com")
  rows.map(it => "{it.name}, {it.role.name}{if it.is_invited { ", invited" } else { "" }}")
}

const use_the_invitation = if anyone_may_join {
  "You've already been invited."
} else {
  "You need an invitation to join."
}

test "someone whose invitation has expired joins as anyone does" with scenarios, test_tabs {
  if not anyone_may_join { return }
  play(() => {
    admin = signed_in("admin")
    link = invite_zo(admin, :staff)
    wait(day * 8)
    expect join_as_zo("k7qm-2x9d-ht4b").contains("That code is wrong")
    expect join_as_zo(code_for_zo(), password: "short").status() == 400
    expect zo_as_listed(admin) == ["Zo Tpyo, staff, invited"]

    tab = open_tab("/")
    join_by_form(tab, "Zo")
    expect tab.is_visible("Sign out") and not tab.is_visible("People")
    expect zo_as_listed(admin) == ["Zo, member"] and not open_link(link)
    wait(1m)
    expect scenarios.stored_rows("names").size == 2
  })
}

test "someone whose invitation is still valid has to use it" with scenarios {
  play(() => {
    admin = signed_in("admin")
    link = invite_zo(admin, :staff)
    wait(each(day, day * 7 - 1m))
    expect join_as_zo(code_for_zo()).contains(use_the_invitation)
    expect open_link(link) and zo_as_listed(admin) == ["Zo Tpyo, staff"]
  })
}

test "an invitation that an earlier release saved also expires after a week" with scenarios {
  if not anyone_may_join { return }
  play_older_show(() => {
    wait(day * 5 - 1m)
    expect join_as_zo(code_for_zo()).contains(use_the_invitation)
    wait(2m)
    expect join_as_zo(code_for_zo()).status() == 200
    expect zo_as_listed(signed_in("admin")) == ["Zo, member"]
  })
}
