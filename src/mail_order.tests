// Each person's mails about a job go out in the order of its history.
import server/scenarios {
  Checkpoint, becomes_true, checkpoint, kill, power_loss, set_peer, start, wait,
}
import ./cast { Dig, approved_dig, clock, revise, usual_request }
import ./main { play }
import ./requests { Request }
import ./what_happened { asking, told }

with scenarios

// Its mail has gone.
fn ready_dig() -> Dig {
  dig = approved_dig()
  wait(20s)
  dig
}

// The request is for next week, so that it outlasts the outages here.
fn move_end(dig: Dig, hour: Int, minute: Int = 0) {
  usual = usual_request()
  revise(dig, Request { ..usual, day: usual.day.with_day(8), back_by: clock(hour, minute) })
}

// Returns when each of Tom's mails says that the water will be back.
fn ends_told(since: Checkpoint, dig: Dig) -> List<Text> {
  told(since, "tom", dig, asking).map(lines => Text(lines[1].cut_text("back by ").1 else ""))
}

test "mail that waited through an outage and a restart goes before the next" {
  play(() => {
    (dig, since) = (ready_dig(), checkpoint())
    set_peer("smtp", :down)
    move_end(dig, 21)
    wait(20s)
    move_end(dig, 22)
    wait(2m)
    kill()
    start([])
    set_peer("smtp", :ok)
    move_end(dig, 23)
    wait(3m)
    expect ends_told(since, dig) == ["9:00 PM", "10:00 PM", "11:00 PM"]
  })
}

type Trouble = no_trouble | outage | deferral | hang | restart | power_cut
type Pause = brief | short | long

// Some trouble begins, Pete makes a change, and time passes.
data Round { trouble: Trouble, pause: Pause }

type Rounds = List<Round> where it.size <= 5

test "whatever goes wrong between changes, a tenant's mails come in the history's order" (
  rounds: Rounds,
) {
  set_time_limit(3m)
  play(() => {
    (dig, since) = (ready_dig(), checkpoint())
    var typed = List<Text>()
    for minute, round in rounds {
      match round.trouble {
        :no_trouble => set_peer("smtp", :ok)
        :outage => set_peer("smtp", :down, optional: true)
        :deferral => set_peer("smtp", :status(450), optional: true)
        :hang => set_peer("smtp", :stall, optional: true)
        :restart | :power_cut => {
          if round.trouble is :restart { kill() } else { power_loss() }
          start([])
        }
      }

      move_end(dig, 21, minute)
      typed.push("9:0{minute} PM")
      wait(match round.pause {
        :brief => 0s
        :short => 20s
        :long => 3m
      })
    }

    set_peer("smtp", :ok)
    expect becomes_true(20m, () => Set.of(ends_told(since, dig)).size == typed.size)

    // A mail may go twice if the server stops as it's sent, but never after a later one.
    ends = ends_told(since, dig)
    expect ends == ends.sorted() and Set.of(ends) == Set.of(typed)
  })
}
