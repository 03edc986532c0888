// Scenes run the real main on a simulated network, disk and clock. tips.tests has examples.
import server/scenarios
import ./account { joined }  // so that stet eval has it
import ./board

// Starts the server and runs a scene.
pub fn play(scene: fn()) { play_on([], scene) }

// Runs a scene on a store that was saved, earlier on the scene's first day, by a release that had
// fewer rules (commit 3c87d2e). It has:
// - The moderators mo and nan, and the member bo.
// - The members ann@ and ann+1@, and an invitation for ann+2@, all named "Ann".
// - A tip of Bo's, whose title and airline are each just U+200E.
// - Mo's tip "Gate", which Mo took down after Bo had reported on it.
pub fn play_on_old_store(scene: fn()) { play_on_store(old_log, old_spare_log, old_repeats, scene) }

const old_log: [u8] = embed "old_store/state.0"
const old_spare_log: [u8] = embed "old_store/state.1"
const old_repeats: [u8] = embed "old_store/state.repeats"

// The same, for a store from the last release that had no good runs (commit 9a833ba). It has the
// members ann, bo, cy, di, ed, fy, gus, sam and tia, and four tips that it called dead:
// - A and D have "ann+30 bo+29 cy+28 fy-41 gus-40 di-9 ed-8", as crew.tests writes reports.
// - C has `nine_failures`, and B has those and "ed+20 fy+19 gus+18".
// Sam saved A, B and C, was mailed, and dismissed each warning. Tia saved all four and dismissed
// none, and her mail about D is still waiting for the relay.
pub fn play_on_dead_tips(scene: fn()) {
  play_on_store(dead_tips_log, dead_tips_spare_log, dead_tips_repeats, scene)
}

const dead_tips_log: [u8] = embed "old_store/dead_tips/state.0"
const dead_tips_spare_log: [u8] = embed "old_store/dead_tips/state.1"
const dead_tips_repeats: [u8] = embed "old_store/dead_tips/state.repeats"

// The same, for a store from the last release that took any domain, and overlooked only format
// characters (commit 70caf87). It has:
// - The members max@bücher.example, and mia@example.com with U+FF45 for its "e".
// - The members tom@bücher.example and tom@xn--bcher-kva.example, who are one inbox.
// - The members ann@, named "Ann", and amy@ and bo@, named "Ann" and "Bo" with U+FE0F after them.
// - Invitations for zoe@bücher.example, named "Zoe", and for cy@, whose name is just U+3164.
// - A tip of Bo's, whose title is just U+2800 and whose airline is just U+3164.
pub fn play_on_odd_spellings(scene: fn()) {
  play_on_store(spellings_log, spellings_spare_log, spellings_repeats, () => {
    // so that the store forgets the old scene's idempotency keys, which this one reuses
    scenarios.move_clock(25h)
    scenarios.wait(5s)
    scene()
  })
}

const spellings_log: [u8] = embed "old_store/spellings/state.0"
const spellings_spare_log: [u8] = embed "old_store/spellings/state.1"
const spellings_repeats: [u8] = embed "old_store/spellings/state.repeats"

fn play_on_store(log: [u8], spare_log: [u8], repeats: [u8], scene: fn()) {
  files: [(Str, [u8])] = [
    ("data/state.0", log),
    ("data/state.1", spare_log),
    ("data/state.repeats", repeats),
  ]
  play_on(files, scene)
}

// Put any settings that the server needs here, as in "LIMIT=5".
fn test_settings() -> List<Text> {
  [
    "ADMIN_EMAIL=admin@example.com",
    "ADMIN_PASSWORD=a-password",
    "SMTP={scenarios.mail_relay_address("smtp")}",
    "MAIL_FROM=app@example.com",
    "SITE_URL=https://app.example",
  ]
}

fn play_on(files: [(Str, [u8])], scene: fn()) {
  scenarios.run(main, settings: test_settings().map(it => it[..]), files: files, scene)
}

// Like `play`, for a `program` that calls `run_main` with providers of its own.
pub fn play_around(program: concurrent fn() -> u8, scene: fn()) {
  scenarios.run(program, settings: test_settings().map(it => it[..]), scene)
}

pub fn run_main() -> u8 { main() }

test "a store that an older release saved still opens" with scenarios {
  play_on_old_store(() => {
    expect board.board_titles(account.signed_in("bo")) == ["\u{200E}"]
    expect account.signed_in("nan").send(Server.people.list()).size == 7
  })
}
