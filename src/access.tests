import calls { Seen }
import server/access_test { Customer }
import server/scenarios { anonymous, served_routes, wait }
import server/two_worlds
import ./account { joined, signed_in }
import ./calendar { play_over_days }
import ./crew { days_ago, on_the_brink }
import ./flags
import ./main { play }
import ./people { id_of, invited }
import ./reports { ShownRuling, reported }
import ./rows { Story, Wording }
import ./saved
import ./strikes
import ./takedowns { put_back_as, take_down_as }
import ./tips { posted, worded }
import ./warnings
import ./recoveries

// This fails if a user can see or change what's another's, or use what's only for staff. It finds
// each export by itself. What members are meant to share is listed here.
test "each route keeps users apart" with scenarios {
  set_time_limit(5m)
  access_test.run(play_over_days, set_up_users, [
    :shared("/_calls/account/join"),
    :shared("/_calls/reset/*"),
    :shared("/_calls/board/page"),
    :shared("/_calls/tips/get"),
    :shared("/_calls/reports/file"),
    :shared_input("/_calls/flags/raise", "report_id"),
    :shared_input("/_calls/saved/set", "tip_id"),
    :shared_reply("/_calls/saved/list"),
  ])
}

test "a moderator who's disabled loses every route that needs an account" with scenarios {
  play(() => {
    (mo, mo_id) = invited("mo", :moderator)
    paths = served_routes().map(route => route.1).filter(path => {
      path.starts_with("/_calls/")
        and path != "/_calls/sign_out"
        and anonymous().post(path, `{}`).status() == 401
    })

    expect paths.has("/_calls/strikes/strike_all") and paths.has("/_calls/takedowns/take_down")
    expect paths.all(path => mo.post(path, `{}`).status() != 401)
    signed_in("admin").send(Server.people.set_disabled(mo_id, true))
    expect paths.all(path => mo.post(path, `{}`).status() == 401)
  })
}

// The first test lets a `:shared` route send anything. This one plays a scene twice, changing only
// a secret, and fails if any route then sends an outsider something different.
test "only staff can tell what a member's email address is" with scenarios {
  set_time_limit(5m)
  two_worlds.run(play_over_days, worlds => {
    (admin, (bo, _)) = (signed_in("admin"), invited("bo"))
    _ = worlds.secretly_either(
      owner: admin,
      outsiders: [bo, anonymous()],
      () => admin.post_call(Server.people.invite("Ann", "ann@example.com", :member)),
      () => admin.post_call(Server.people.invite("Ann", "amy@example.com", :member)),
    )
  })
}

test "nobody can tell what a member has saved, not even an admin" with scenarios {
  set_time_limit(5m)
  two_worlds.run(play_over_days, worlds => {
    (ann, bo) = (joined("ann"), joined("bo"))
    tip = posted(bo, "Gate")
    _ = worlds.secretly(
      owner: ann,
      outsiders: [bo, signed_in("admin"), anonymous()],
      () => ann.post_call(Server.saved.set(tip, true)),
    )
  })
}

// Killing a tip or putting it back brings a round, which adds a job for each saver. Those jobs
// could show in a later reply, or in a later id.
test "nobody can tell that a member was warned of a death, and mailed" with scenarios {
  set_time_limit(5m)
  two_worlds.run(play_over_days, worlds => {
    (ann, bo, cy, admin) = (joined("ann"), joined("bo"), joined("cy"), signed_in("admin"))
    tip = posted(bo, "Gate")
    reported(bo, tip, "2027-02-01", :failed)
    _ = worlds.secretly(
      owner: ann,
      outsiders: [bo, cy, admin],
      () => ann.post_call(Server.saved.set(tip, true)),
    )

    reported(cy, tip, "2027-02-05", :failed)
    wait(1m)
    take_down_as(admin, tip)
    put_back_as(admin, tip)
    _ = posted(bo, "Desk")
  })
}

// Dismissing a warning decides whether the next death is mailed, and so does the setting.
test "nobody can tell that a member has dismissed a warning, or turned off mail" with scenarios {
  set_time_limit(5m)
  is_dismissal = each(true, false)
  two_worlds.run(play_over_days, worlds => {
    var crew = on_the_brink()
    (ann, bo, sam) = (crew.member("ann"), crew.member("bo"), crew.member("sam"))
    fatal = if is_dismissal { some(crew.kill_tip()) } else { none }
    _ = worlds.secretly(
      owner: sam,
      outsiders: [ann, bo, signed_in("admin")],
      () => sam.post_call(
        if is_dismissal {
          Server.warnings.dismiss(crew.tip, 1)
        } else {
          Server.saved.set_wants_mail(false)
        }
      ),
    )

    _ = sam.send(Server.warnings.list())
    if fatal is some(id) { bo.send(Server.reports.withdraw(id)) }
    crew.kill_tip()
    wait(1m)
    _ = posted(ann, "Desk")
  })
}

// A recovery's round adds a job for each saver too, and its mail decides whether a death is mailed.
test "nobody can tell that a member got a notice and its mail, or dismissed it" with scenarios {
  set_time_limit(5m)
  is_dismissal = each(true, false)
  two_worlds.run(play_over_days, worlds => {
    (ann, bo, cy, admin) = (joined("ann"), joined("bo"), joined("cy"), signed_in("admin"))
    (tip, flyers) = (posted(bo, "Gate"), [copy bo, copy cy, copy admin])
    for member in flyers { reported(member, tip, "2027-02-01", :failed) }
    if is_dismissal {
      ann.send(Server.saved.set(tip, true))
      for member in flyers { reported(member, tip, "2027-02-10", :worked) }
    }

    _ = worlds.secretly(
      owner: ann,
      outsiders: [bo, cy, admin],
      () => ann.post_call(
        if is_dismissal { Server.recoveries.dismiss(tip, 1) } else { Server.saved.set(tip, true) }
      ),
    )

    for member in flyers { reported(member, tip, "2027-02-11", :worked) }
    wait(1m)
    take_down_as(admin, tip)
    put_back_as(admin, tip)
    _ = ann.send(Server.recoveries.list())
    _ = posted(bo, "Desk")
  })
}

test "other members can't tell what a struck report's note says" with scenarios {
  set_time_limit(5m)
  two_worlds.run(play_over_days, worlds => {
    (ann, bo, admin) = (joined("ann"), joined("bo"), signed_in("admin"))
    tip = posted(ann, "Gate")
    ann.send(Server.saved.set(tip, true))
    _ = worlds.secretly_either(
      owner: bo,
      outsiders: [ann, anonymous()],
      () => admin.post_call(
        Server.strikes.strike(reported(bo, tip, "2027-02-01", :failed, "Rude words"), "False")
      ),
      () => admin.post_call(
        Server.strikes.strike(reported(bo, tip, "2027-02-01", :failed), "False")
      ),
    )
  })
}

test "only a moderator who has no part in a report or its tip can tell that it's flagged"
    with scenarios {
  set_time_limit(5m)
  two_worlds.run(play_over_days, worlds => {
    (ann, bo, admin) = (joined("ann"), joined("bo"), signed_in("admin"))
    (mo, _) = invited("mo", :moderator)
    report = reported(mo, posted(admin, "Gate"), "2027-02-01", :failed)
    _ = posted(bo, "Desk")  // so that rewording is tried too
    _ = worlds.secretly(
      owner: ann,
      outsiders: [bo, mo, admin, anonymous()],
      () => ann.post_call(Server.flags.raise(report, "False")),
    )
  })
}

// List what a lower role may use after `except`, so that a route that's added later is refused too.
const only_for_admins = """
  /_calls/people/* except /_calls/people/list /_calls/people/invite /_calls/people/withdraw
  /_calls/people/set_disabled
  """

// This is called for each of two users, on one server. It uses the exports that the test can't make
// work by itself.
fn set_up_users(name: Str) -> Customer {
  (user, signed_out, admin) = (joined(name), joined("old-{name}"), signed_in("admin"))
  expect signed_out.post("/_calls/sign_out", "").status() == 204
  ((clerk, _), (leaver, leaver_id)) =
    (invited("clerk-{name}", :moderator), invited("left-{name}", :moderator))
  tip = user.send(Server.tips.post(Wording { ..worded("A tip"), airport: "LHR" }))
  struck = reported(user, tip, "2027-01-01", :failed)
  admin.send(Server.strikes.strike(struck, "False"))
  admin.send(Server.strikes.restore(struck, Seen.of(some(ShownRuling {
    by: "Admin",
    reason: "False",
  }))))

  admin.send(Server.strikes.strike(struck, "False"))
  mistyped = reported(user, tip, "2027-01-02", :worked)
  _ = user.send(Server.reports.correct(mistyped, Story {
    traveled_on: days_ago(50),
    outcome: :failed,
    note: "The note of {name}",
  }))

  flagged = reported(leaver, tip, "2027-01-01", :worked)
  user.send(Server.flags.raise(flagged, "False"))
  admin.send(Server.flags.dismiss(flagged, Seen.of([
    flags.ShownFlag { by: name, reason: "False" },
  ])))
  user.send(Server.flags.raise(flagged, "False"))
  saved_tip = posted(user, "The tip of {name}")
  user.send(Server.saved.set(saved_tip, true))
  for member in [copy user, copy clerk] { reported(member, saved_tip, "2027-02-01", :failed) }
  revived = posted(user, "The comeback of {name}")
  user.send(Server.saved.set(revived, true))
  for member in [copy user, copy clerk] { reported(member, revived, "2027-02-01", :failed) }
  for member in [copy user, copy clerk, copy admin] {
    reported(member, revived, "2027-02-10", :worked)
  }

  retracted = posted(user, "A mistake")
  user.send(Server.takedowns.take_down(retracted, Seen.of(1), "Wrong"))
  user.send(Server.takedowns.put_back(retracted, Seen.of(some(ShownRuling {
    by: name,
    reason: "Wrong",
  }))))

  user.send(Server.takedowns.take_down(retracted, Seen.of(1), "Wrong"))
  flooder = joined("flooder-{name}")
  reported(flooder, tip, "2027-01-01", :worked)
  _ = admin.send(Server.strikes.strike_all(id_of(admin, "flooder-{name}"), Seen.of(1), "False"))
  Customer {
    people: [user],
    staff: [copy admin, copy clerk],  // They may see every user's data.
    staff_only: [
      "/_calls/people/*", "/_calls/strikes/*", "/_calls/flags/queue", "/_calls/flags/dismiss",
      "/_calls/takedowns/list",
    ],
    refused: [(signed_out, "/_calls/masthead/get"), (clerk, only_for_admins)],
    leavers: [(leaver, admin.new_call(Server.people.set_disabled(leaver_id, true)))],
  }
}
