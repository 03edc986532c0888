// Scenes run the real main on a simulated network, disk and clock.
import server/scenarios
import ./account { joined }  // so that stet eval has it

// Starts the server and runs a scene.
pub fn play(scene: fn()) { play_on_files([], scene) }

fn test_settings() -> List<Text> {
  [
    "ADMIN_EMAIL=admin@example.com",
    "ADMIN_PASSWORD=a-password",
    "SMTP={scenarios.mail_relay_address("smtp")}",
    "MAIL_FROM=app@example.com",
    "SITE_URL=https://app.example",
  ]
}

// Like `play`, with those files on the server's disk.
pub fn play_on_files(files: [(Str, [u8])], scene: fn()) {
  scenarios.run(main, settings: test_settings().map(it => it[..]), files: files, scene)
}

// Like `play`, for a `program` that calls `run_main` with providers of its own.
pub fn play_around(program: concurrent fn() -> u8, scene: fn()) {
  scenarios.run(program, settings: test_settings().map(it => it[..]), scene)
}

pub fn run_main() -> u8 { main() }
