// Scenes run the real main on a simulated network, disk and clock.
import server/scenarios
import ./account { joined, signed_in }  // so that stet eval has them

// Starts the server on an empty disk, and runs a scene.
pub fn play(scene: fn()) { play_with(usual_settings(), [], scene) }

pub fn play_with(settings: [Text], files: [(Str, [u8])], autostart: Bool = true, scene: fn()) {
  scenarios.run(
    main,
    autostart: autostart,
    settings: settings.map(setting => setting[..]),
    files: files,
    scene,
  )
}

// Put any settings that the server needs here, as in "LIMIT=5".
pub fn usual_settings() -> List<Text> {
  [
    "ADMIN_EMAIL=steward@example.com",
    "ADMIN_PASSWORD=a-password",
    "SMTP={scenarios.mail_relay_address("smtp")}",
    "MAIL_FROM=app@example.com",
    "SITE_URL=https://app.example",
  ]
}
