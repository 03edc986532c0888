import calls { Seen }
import tasks
import server/scenarios { checkpoint, kill, set_peer, start, wait }
import ./account { signed_in }
import ./crew { Crew, days_ago, gather }
import ./main { play }
import ./people { id_of }
import ./recoveries
import ./relay { Letter, letters_since, restore_relay, stop_relay, stopped, working }
import ./reports { filing }
import ./saved
import ./strikes
import ./tips { posted }
import ./takedowns { put_back_as, take_down_as }
import ./warnings

// Sam has been mailed that the tip is dead, and a success from Ed would give it a good run.
fn died_once() -> Crew {
  var crew = gather()
  crew.fly("bo-90 cy-90 bo+80 cy+80")
  _ = crew.member("ed")
  crew
}

// Each of these is later than the one before.
const first_recovery = "ed+80"
const second_death = "bo-70 cy-70"
const second_recovery = "bo+60 cy+60 ed+60"
const third_death = "bo-50 cy-50"

test "a recovery's mail has the tip's title and a link, however old its good run is"
    with scenarios {
  play(() => {
    var crew = gather()
    crew.fly("bo-900 cy-900")
    crew.since = checkpoint()
    crew.fly("di+800 ed+800 fy+800")
    expect crew.status() == "Unconfirmed" and crew.news() == ["notice"]
    expect letters_since(crew.since) == [
      Letter {
        to: "sam",
        sender: "Does This Tip Still Work? <app@example.com>",
        subject: "A tip that you saved is working again",
        text: """
          Gate

          Members' reports say that this is working again. Before you count on it, see the latest at https://app.example/tips/{crew.tip}

          You can turn these emails off at https://app.example/account

          """,
      },
    ]
  })
}

test "nobody gets two within 30 days, counted from when the first was sent" with scenarios {
  set_time_limit(2m)
  play(() => {
    var crew = died_once()
    (delay, gap) = (each(0s, 48h), each(719h, 721h))
    if delay > 0s { stop_relay() }
    crew.fly(first_recovery)
    wait(delay)
    restore_relay()
    crew.let_pass(gap)
    crew.fly("{second_death} {second_recovery}")
    expect crew.news() == ["notice"]
    expect crew.mail().count(it => it == working) == if gap > 720h { 2 } else { 1 }
  })
}

test "a tip that's put back isn't mailed about twice for one recovery" with scenarios {
  play(() => {
    var crew = died_once()
    is_held_up = each(false, true)
    if is_held_up { stop_relay() }
    crew.fly(first_recovery)
    take_down_as(signed_in("admin"), crew.tip)
    if not is_held_up { wait(24h * 31) }
    put_back_as(signed_in("admin"), crew.tip)
    restore_relay()
    expect crew.mail() == [stopped, working]
  })
}

test "striking all of a member's reports mails each tip that recovers, to its own savers"
    with scenarios {
  play(() => {
    var crew = died_once()
    crew.fly("hal-79 {first_recovery}")
    crew.tip = posted(crew.member("ann"), "Desk")
    for name in ["sam", "tia"] { crew.save(name) }
    crew.fly("bo-90 cy-90 bo+80 cy+80 hal-79 {first_recovery}")
    expect crew.mail("tia") == [stopped]
    admin = signed_in("admin")
    crew.since = checkpoint()
    _ = admin.send(Server.strikes.strike_all(id_of(admin, "hal"), Seen.of(2), "False"))
    wait(1m)
    expect crew.all_mail() == ["sam: Desk {working}", "sam: Gate {working}", "tia: Desk {working}"]
  })
}

type Change = nothing | dismissed | unsaved | mail_off | disabled | taken_down

test "one that's held up only goes if its notice stands, and it's still wanted" with scenarios {
  play(() => {
    var crew = died_once()
    (sam, admin, change) = (crew.member("sam"), signed_in("admin"), each(Change.all))
    stop_relay()
    crew.fly(first_recovery)
    match change {
      :nothing => {}
      :dismissed => sam.send(Server.recoveries.dismiss(crew.tip, 1))
      :unsaved => crew.save("sam", is_saved: false)
      :mail_off => sam.send(Server.saved.set_wants_mail(false))
      :disabled => admin.send(Server.people.set_disabled(id_of(admin, "sam"), true))
      :taken_down => take_down_as(admin, crew.tip)
    }

    restore_relay()
    expect crew.mail().has(working) == (change is :nothing)
    if change is not :taken_down { return }
    put_back_as(admin, crew.tip)
    wait(1m)
    expect crew.mail() == [stopped, working]
  })
}

test "one that was dropped neither ends the quiet days nor holds back the next" with scenarios {
  play(() => {
    var crew = died_once()
    stop_relay()
    crew.fly("{first_recovery} {second_death}")
    if each(true, false) {
      restore_relay()
      expect crew.news() == ["warning"] and crew.mail() == [stopped]
    }

    crew.fly(second_recovery)
    restore_relay()
    crew.fly(third_death)
    expect crew.mail() == [stopped, working, stopped]
  })
}

test "a death's mail that was owed anyway outlasts a recovery's that's dropped" with scenarios {
  play(() => {
    var crew = died_once()
    crew.member("sam").send(Server.warnings.dismiss(crew.tip, 1))
    stop_relay()
    crew.fly("{first_recovery} {second_death}")
    restore_relay()
    expect crew.mail() == [stopped, stopped]
  })
}

test "it's tried for 30 days, and holds back no mail after that" with scenarios {
  set_time_limit(2m)
  play(() => {
    var crew = died_once()
    days = each(29, 31)
    stop_relay()
    crew.fly(first_recovery)
    crew.let_pass(24h * days)
    restore_relay()
    crew.fly(second_death)
    expect crew.mail() == if days < 30 { [stopped, working, stopped] } else { [stopped, stopped] }
  })
}

test "one that the relay refuses isn't tried again, and the next death is mailed" with scenarios {
  play(() => {
    var crew = died_once()
    set_peer("smtp", :status(550))
    crew.fly(first_recovery)
    crew.since = checkpoint()
    restore_relay()
    crew.fly(second_death)
    expect crew.mail() == [stopped]
  })
}

test "a death while the relay is still taking that mail is mailed after it" with scenarios {
  play(() => {
    var crew = died_once()
    set_peer("smtp", :slow(20s))
    crew.fly(first_recovery)
    set_peer("smtp", :ok)
    crew.fly(second_death)
    wait(5m)
    expect crew.mail() == [stopped, working, stopped]
  })
}

test "it goes out even if the server crashes or its relay fails" with scenarios {
  play(() => {
    var crew = died_once()
    success = filing(crew.tip, "{days_ago(80)}", :worked)
    same_call = crew.member("ed").with_header("idempotency-key", "k1")
    _ = simulate(() => {
      _ = same_call.post_call(success)
      wait(2s)
    })

    _ = same_call.send(success)
    wait(15m)
    expect crew.news() == ["notice"] and crew.mail().last() == working
  })
}

// The server can't tell that it arrived, and its next try finds the tip dead.
test "a crash just as that mail arrives doesn't silence the next death" with scenarios {
  play(() => {
    var crew = died_once()
    set_peer("smtp", :slow(5s))
    crew.fly(first_recovery)
    kill()
    wait(10s)
    expect crew.mail() == [stopped, working]
    stop_relay()
    start([])
    crew.fly(second_death)
    restore_relay()
    expect crew.mail() == [stopped, working, stopped]
  })
}

test "a member who saves a tip just as it recovers gets both a notice and a mail, or neither"
    with scenarios {
  play(() => {
    var crew = died_once()
    (ed, tia, sam) = (crew.member("ed"), crew.member("tia"), crew.member("sam"))
    (tip, date) = (copy crew.tip, "{days_ago(80)}")
    _ = simulate(only: [], () => tasks.map_index(4, i => match i {
      0 => { _ = ed.send(filing(tip, date, :worked)) }
      1 => tia.send(Server.saved.set(tip, true))
      2 => { _ = tia.send(filing(tip, date, :worked)) }
      else => sam.send(Server.recoveries.dismiss(tip, 0))
    }))

    wait(1m)
    expect crew.mail("tia").size == crew.news("tia").size
    expect crew.news() == ["notice"] and crew.mail() == [stopped, working]
  })
}
