// Scenes run the real main on a simulated network, disk and clock.
import test_tabs { BrowserTab, css, open_tab }
import server/scenarios
import ./account { join_by_form, joined, sign_in_by_form }  // `joined` is for stet eval.

// Starts the server and runs a scene. Put any settings that the server needs here, as in "LIMIT=5".
pub fn play(scene: fn()) {
  play_with(() => {}, scene)
}

// The same, with something to do before each start of the server, or files for its disk.
pub fn play_with(prepare: concurrent fn(), files: [(Str, [u8])] = [], scene: fn()) {
  settings: [Str] = [
    "ADMIN_EMAIL=admin@example.com",
    "ADMIN_PASSWORD=a-password",
    "SMTP={scenarios.mail_relay_address("smtp")}",
    "MAIL_FROM=app@example.com",
    "SITE_URL=https://app.example",
  ]

  scenarios.run(
    () => {
      prepare()
      main()
    },
    settings: settings,
    files: files,
    scene,
  )
}

fn switch_to(tab: BrowserTab, name: Str) {
  tab.click("Sign out")
  sign_in_by_form(tab, name, "a-password")
}

test "README.md's first round runs as it's shown" with scenarios, test_tabs {
  set_time_limit(3m)
  play(() => {
    tab = open_tab("/")
    sign_in_by_form(tab, "admin", "a-password")
    for step in ["Set up the show", "Food and drink", "Sign out"] { tab.click(step) }

    join_by_form(tab, "eve")
    tab.click("I'm exhibiting")
    tab.type("Company", "Alpine Foods")
    tab.type("Booth number", "B12")
    for step in ["Join as an exhibitor", "New pitch"] { tab.click(step) }
    tab.type("Headline", "Gouda")
    tab.type("Pitch", "Come and try it.")
    tab.type("Category", "Cheese")
    for step in ["Rank Grocer", "Post pitch", "Sign out"] { tab.click(step) }

    join_by_form(tab, "ann")
    tab.click("I'm buying")
    tab.type("Company", "Corner Store")
    tab.type("Kind of buyer", "Grocer")
    for step in ["Rank Cheese", "Join as a buyer"] { tab.click(step) }

    switch_to(tab, "admin")
    for step in ["Start round 1", "Start it"] { tab.click(step) }
    expect tab.texts(css(".stats dd"))[..2] == ["1", "1 of 1"]

    switch_to(tab, "ann")
    for step in ["Interested in Gouda", "Shortlist"] { tab.click(step) }
    expect tab.texts(css(".booth-sign")) == ["B12"]

    switch_to(tab, "eve")
    tab.click("Leads")
    expect tab.is_visible("ann@example.com")
  })
}
