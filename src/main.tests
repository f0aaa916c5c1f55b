// Scenes run the real main on a simulated network, disk and clock.
import server/scenarios
import ./account { joined }  // so that stet eval has it

// Starts the server and runs a scene. Put any settings that the server needs here, as in "LIMIT=5".
pub fn play(scene: fn()) {
  play_with(() => {}, scene)
}

// The same, with something to do before each start of the server, or files for its disk.
pub fn play_with(prepare: concurrent fn(), files: [(Str, [u8])] = [], scene: fn()) {
  settings: [Str] = [
    "ADMIN_EMAIL=admin@example.com",
    "ADMIN_PASSWORD=a-password",
    "SMTP={scenarios.mail_relay_address("smtp")}",
    "MAIL_FROM=app@example.com",
    "SITE_URL=https://app.example",
  ]

  scenarios.run(
    () => {
      prepare()
      main()
    },
    settings: settings,
    files: files,
    scene,
  )
}

// The last release that told words apart by their spacing saved these. To `cast.open_show` it adds:
// - the categories "Wine and spirits" and "Wine  and spirits";
// - Eve's two Goudas, with "50% off today." and "50 % off today.", and Ann, who shops for cheese;
// - an invitation for zo@example.com to join the staff, as "Zo Tpyo".
const older_first_file: [u8] = embed "before_lookalikes/state.0"
const older_second_file: [u8] = embed "before_lookalikes/state.1"

pub fn play_older_show(scene: fn()) {
  files: [(Str, [u8])] = [("data/state.0", older_first_file), ("data/state.1", older_second_file)]
  play_with(() => {}, files: files, () => {
    // Every scene gives its calls the same keys, so let the server forget those of the old one.
    scenarios.wait(48h)
    scene()
  })
}
