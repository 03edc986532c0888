// Scenes that start on a store that an older release saved, earlier on the scene's first day.
import server/scenarios { move_clock, wait }
import ./account { signed_in }
import ./board { board_titles }
import ./main { play_on_files }
import ./people

// Each has its folder in old_store/. Reports are written here as crew.tests writes them.
pub type OldStore =
  // From a release that had no daily limits, and checked no inbox, name or title (commit 3c87d2e):
  // - The moderators mo and nan, and the member bo.
  // - The members ann@ and ann+1@, and an invitation for ann+2@, all named "Ann".
  // - A tip of Bo's, whose title and airline are each just U+200E.
  // - Mo's tip "Gate", which Mo took down after Bo had reported on it.
  | few_rules
  // From the last release that had no good runs (commit 9a833ba). It has the members ann, bo, cy,
  // di, ed, fy, gus, sam and tia, and four tips that it called dead:
  // - A and D have "ann+30 bo+29 cy+28 fy-41 gus-40 di-9 ed-8".
  // - C has `nine_failures`, and B has those and "ed+20 fy+19 gus+18".
  // Sam saved A, B and C, was mailed, and dismissed each warning. Tia saved all four and dismissed
  // none, and her mail about D is still waiting for the relay.
  | dead_tips
  // From the last release that took any domain, and overlooked only format characters (commit
  // 70caf87):
  // - The members max@bücher.example, and mia@example.com with U+FF45 for its "e".
  // - The members tom@bücher.example and tom@xn--bcher-kva.example, who are one inbox.
  // - The members ann@, named "Ann", and amy@ and bo@, named "Ann" and "Bo" with U+FE0F after them.
  // - Invitations for zoe@bücher.example, named "Zoe", and for cy@, whose name is just U+3164.
  // - A tip of Bo's, whose title is just U+2800 and whose airline is just U+3164.
  | odd_spellings
  // From the last release in which each kind of mail had its own type of job (commit 08d8f8b). It
  // has the members ann, bo, cy, di, ed, fy, sam and tia, and three tips:
  // - "App" has "bo-30 cy-30 di+20 ed+19 fy+18". Tia was mailed about its death and its recovery.
  // - "Desk" has "bo-30 cy-30 di+3 ed+2 fy+1". Sam was mailed about its death, and the mail about
  //   its recovery is waiting for the relay.
  // - "Gate" has "bo-9 cy-8". Sam's mail about its death is waiting too.
  | waiting_mail

const saved_files = embed "old_store/"

pub fn play_on(store: OldStore, scene: fn()) {
  files = saved_files.filter_map(((path, bytes)) => {
    path.strip_prefix("{store.name}/").map(name => ("data/{name}", bytes))
  })

  play_on_files(files.map(((path, bytes)) => (path[..], bytes[..])), scene)
}

// A scene's clients make up the same idempotency keys as those of the scene that saved the store,
// so a write could be taken for a repeat. The store forgets those keys after a day.
pub fn play_next_day_on(store: OldStore, scene: fn()) {
  play_on(store, () => {
    skip_a_day()
    scene()
  })
}

pub fn skip_a_day() {
  move_clock(25h)
  wait(5s)
}

test "a store that an older release saved still opens" with scenarios {
  play_on(:few_rules, () => {
    expect board_titles(signed_in("bo")) == ["\u{200E}"]
    expect signed_in("nan").send(Server.people.list()).size == 7
  })
}
