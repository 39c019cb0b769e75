// Scenes run the real main on a simulated network, disk and clock.
import server/scenarios
import ./account { joined }  // so that stet eval has it

// Starts the server and runs a scene.
pub fn play(scene: fn()) { scenarios.run(main, settings: scene_settings(), scene) }

// Runs a scene on a disk that has these files. The scene starts the server itself.
pub fn play_on(files: [(Str, [u8])], scene: fn()) {
  scenarios.run(main, autostart: false, settings: scene_settings(), files: files, scene)
}

// Put any settings that the server needs here, as in "LIMIT=5".
fn scene_settings() -> List<Text> {
  [
    "ADMIN_EMAIL=admin@example.com",
    "ADMIN_PASSWORD=a-password",
    "SMTP={scenarios.mail_relay_address("smtp")}",
    "MAIL_FROM=app@example.com",
    "SITE_URL=https://app.example",
  ]
}
