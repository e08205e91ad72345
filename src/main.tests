// Scenes run the real main on a simulated network, disk and clock.
import server/scenarios
import ./account { joined }  // so that stet eval has it

// The settings that README.md gives for mail, and for a station that has none.
pub fn relay_settings() -> List<Text> {
  [
    "SMTP={scenarios.mail_relay_address("smtp")}",
    "MAIL_FROM=app@example.com",
    "SITE_URL=https://app.example",
  ]
}

pub const no_relay_settings: List<Text> = ["SMTP=none", "HOSTS=nas.lan", "STET_BEHIND_PROXY=none"]

// Starts the server and runs a scene.
pub fn play(scene: fn()) { play_with(relay_settings(), scene) }

// Put any settings that the server always needs here, as in "LIMIT=5".
pub fn play_with(settings: [Text], files: [(Str, [u8])] = [], scene: fn()) {
  all: List<Text> = ["ADMIN_EMAIL=admin@example.com", "ADMIN_PASSWORD=a-password"] + settings
  scenarios.run(main, settings: all.map(it => it[..]), files: files, scene)
}
