// Each person's mails about a job go out in the order of its history.
import server/scenarios {
  Checkpoint, becomes_true, checkpoint, close, kill, listen_at, move_clock, power_loss, set_peer,
  start, wait, write,
}
import ./helpers/cast {
  Dig, another_dig, clock, dearer_request, revise, settled_dig, usual_request,
}
import ./helpers/earlier_release { as_earlier_release }
import ./helpers/inbox { asking, told }
import ./helpers/values { dearer_patch }
import ./jobs
import ./main { play }
import ./people
import ./requests { Request }

with scenarios

// The request is for next week, so that it outlasts the outages here.
fn move_end(dig: Dig, hour: Int, minute: Int = 0) {
  usual = usual_request()
  revise(dig, Request { ..usual, day: usual.day.with_day(8), back_by: clock(hour, minute) })
}

// Returns when each of Tom's mails says that the water will be back.
fn ends_told(since: Checkpoint, dig: Dig) -> List<Text> {
  told(since, "tom", dig, asking).map(lines => end_in(lines[1]))
}

fn end_in(fact: Str) -> Text { fact.cut_text("back by ").1 else panic("that's no shutoff") }

test "mail that waited through an outage and a restart goes before the next" {
  play(() => {
    (dig, since) = (settled_dig(), checkpoint())
    set_peer("smtp", :down)
    move_end(dig, 21)
    wait(20s)
    move_end(dig, 22)
    wait(2m)
    kill()
    start([])
    set_peer("smtp", :ok)
    move_end(dig, 23)
    wait(3m)
    expect ends_told(since, dig) == ["9:00 PM", "10:00 PM", "11:00 PM"]
  })
}

test "a change that's made while a mail is being tried again neither repeats nor overtakes it" {
  play(() => {
    (dig, since) = (settled_dig(), checkpoint())
    set_peer("smtp", :down)
    move_end(dig, 21)
    wait(500ms)
    set_peer("smtp", :slow(20s))
    wait(5s)
    set_peer("smtp", :ok)
    move_end(dig, 22)
    wait(1m)
    expect ends_told(since, dig) == ["9:00 PM", "10:00 PM"]
  })
}

type Trouble = no_trouble | outage | deferral | hang | restart | power_cut
type Pause = brief | short | long

// Some trouble begins, Pete makes a change, and time passes.
data Round { trouble: Trouble, pause: Pause }

type Rounds = List<Round> where it.size <= 5

test "whatever goes wrong between changes, a tenant's mails come in the history's order" (
  rounds: Rounds,
) {
  set_time_limit(3m)
  play(() => {
    (dig, since) = (settled_dig(), checkpoint())
    var typed = List<Text>()
    for minute, round in rounds {
      match round.trouble {
        :no_trouble => set_peer("smtp", :ok)
        :outage => set_peer("smtp", :down, optional: true)
        :deferral => set_peer("smtp", :status(450), optional: true)
        :hang => set_peer("smtp", :stall, optional: true)
        :restart | :power_cut => {
          if round.trouble is :restart { kill() } else { power_loss() }
          start([])
        }
      }

      move_end(dig, 21, minute)
      typed.push("9:0{minute} PM")
      wait(match round.pause {
        :brief => 0s
        :short => 20s
        :long => 3m
      })
    }

    set_peer("smtp", :ok)
    expect becomes_true(20m, () => Set.of(ends_told(since, dig)).size == typed.size)

    // A mail may go twice if the server stops as it's sent, but never after a later one.
    ends = ends_told(since, dig)
    expect ends == ends.sorted() and Set.of(ends) == Set.of(typed)
  })
}

test "whatever fails as changes are saved and mail is sent, each saved one is told in order" {
  set_time_limit(3m)
  play(() => {
    (dig, since) = (settled_dig(), checkpoint())
    simulate(() => {
      for minute in 0..3 {
        _ = move_end(dig, 21, minute) catch _ {}
      }

      wait(1s)
    })

    wait(30m, jumps: 10)
    history = dig.plumber.send(Server.jobs.history(dig.id)).reversed()
    saved = history.filter(it => it.story.action == "revised the request")
    ends = ends_told(since, dig)
    expect ends == ends.sorted()
    expect Set.of(ends) == Set.of(saved.map(it => end_in(it.story.facts[0])))
  })
}

test "a mail that's given up after three days holds back no later one, and never follows it" {
  set_time_limit(2m)
  play(() => {
    (dig, since) = (settled_dig(), checkpoint())
    set_peer("smtp", each(:down, :status(450), :stall))
    move_end(dig, 21)
    move_end(dig, 22)
    is_given_up = each(true, false)
    wait(if is_given_up { 75h } else { 69h })
    expect since.was_logged("gave up on a mail") == is_given_up
    set_peer("smtp", :ok)
    recovered = checkpoint()  // A relay that stalls has had copies, and never confirmed them.
    wait(30m)
    move_end(dig, 23)
    wait(20s)
    expect ends_told(recovered, dig)
      == if is_given_up { ["10:00 PM", "11:00 PM"] } else { ["9:00 PM", "10:00 PM", "11:00 PM"] }
  })
}

test "a mail that's dropped holds back no later one" {
  play(() => {
    (dig, since) = (settled_dig(), checkpoint())
    set_peer("smtp", :down)
    move_end(dig, 21)
    move_end(dig, 22)
    for is_disabled in [true, false] {
      dig.boss.send(Server.people.set_disabled(dig.details.tenants[0].id, is_disabled))
      wait(1m)
    }

    set_peer("smtp", :ok)
    move_end(dig, 23)
    wait(20s)
    expect ends_told(since, dig) == ["11:00 PM"]
  })
}

// The scene's own relay treats every address alike, so the next tests play one by hand.
fn use_relay_by_hand() {
  kill()
  start(["SMTP=127.0.0.1:2525"])
}

// Takes the server's next call, and gives this reply if it's for Tom. It returns the mail that it
// accepted, or "" if there was none.
fn relay_one(reply_for_tom: Str) -> Text {
  listen_at("relay", 2525)
  _ = says("220 relay")
  _ = says("250 relay")
  if says("250 sender").contains("tom@") and not reply_for_tom.starts_with("250") {
    _ = says(reply_for_tom)
    close("relay")
    return ""
  }

  _ = says("250 recipient")
  accepted = says("354 go on")
  _ = says("250 accepted")
  close("relay")
  accepted
}

fn says(line: Str) -> Text {
  write("relay", "{line}\r\n", 20s).map(it => copy it.body).join("")
}

test "Olga gets her mail while the relay defers Tom's, and his go in order when it stops" {
  play(() => {
    dig = settled_dig()
    use_relay_by_hand()
    deferral = each("450 4.2.0 Later", "451 4.7.1 Greylisted", "452 4.2.2 Mailbox full")
    later = Request { ..usual_request(), back_by: clock(21) }
    revise(dig, later)
    expect relay_one(deferral) == ""
    revise(dig, Request { ..later, patch: dearer_patch })
    hers = relay_one(deferral)
    expect hers.contains("To: olga@example.com") and hers.contains("$2,100")

    move_end(dig, 22)
    accepted = List.filled_by(3, _ => relay_one("250")).filter(it => it.contains("To: tom@"))
    expect accepted is [first, second] and first.contains("9:00 PM") and second.contains("10:00 PM")
  })
}

test "a mail that the relay refuses for good holds back no later one" {
  play(() => {
    dig = settled_dig()
    use_relay_by_hand()
    move_end(dig, 21)
    move_end(dig, 22)
    expect relay_one("550 5.1.1 No such user") == ""
    expect relay_one("250").contains("10:00 PM")
    expect relay_one("250") == ""
  })
}

test "a mail whose last try hangs holds back no later one" {
  play(() => {
    dig = settled_dig()
    use_relay_by_hand()
    move_end(dig, 21)
    move_end(dig, 22)
    listen_at("relay", 2525)
    expect says("220 relay").contains("EHLO")
    move_clock(73h)
    wait(1m)
    expect relay_one("250").contains("10:00 PM")
  })
}

test "a mail that's deferred holds back none about another job" {
  play(() => {
    dig = settled_dig()
    other = another_dig(dig, dig.details, :opened)
    set_peer("smtp", :status(450))
    move_end(dig, 21)
    wait(5s)
    set_peer("smtp", :ok)
    since = checkpoint()
    revise(other, usual_request())
    wait(20s)
    expect told(since, "tom", other, asking).size == 1
  })
}

test "a tenant whose mail hangs on many jobs doesn't take up all of the sender's tries" {
  play(() => {
    dig = settled_dig()
    others = List.filled_by(12, _ => another_dig(dig, dig.details, :requested))
    wait(20s)
    set_peer("smtp", :stall)
    for other in others { move_end(other, 21) }
    wait(1s)
    set_peer("smtp", :ok)
    since = checkpoint()
    revise(dig, dearer_request())
    wait(5s)
    expect told(since, "olga", dig, asking).size == 1
  })
}

test "mail that a release from before threads left waiting goes in order, and before the next" {
  play(() => {
    dig = settled_dig()
    move_end(dig, 21)
    move_end(dig, 22)
    wait(20s)
    set_peer("smtp", :down)

    // It queued each by itself, and the later may be due first.
    as_earlier_release((db, tx) => {
      for (_, entry_id) in db.history.all().under(dig.id).reversed().limit(2).keys() {
        Notices {}.add(edit tx, dig.details.tenants[0].id, Notice {
          to: "tom@example.com",
          subject: asking,
          address: dig.details.address,
          job_id: dig.id,
          entry_id,
        })
      }
    })

    since = checkpoint()
    if each(true, false) {
      kill()
      start([])
    }

    set_peer("smtp", :ok)
    move_end(dig, 23)
    wait(3m)
    expect ends_told(since, dig) == ["9:00 PM", "10:00 PM", "11:00 PM"]
  })
}
