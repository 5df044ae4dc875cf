// Each person's mails about a job go out in the order of its history.
import server/scenarios { Checkpoint, checkpoint, kill, set_peer, start, wait }
import ./cast { Dig, approved_dig, clock, revise, usual_request }
import ./main { play }
import ./requests { Request }
import ./what_happened { asking, told }

with scenarios

// Its mail has gone.
fn ready_dig() -> Dig {
  dig = approved_dig()
  wait(20s)
  dig
}

// The request is for next week, so that it outlasts the outages here.
fn move_end(dig: Dig, hour: Int, minute: Int = 0) {
  usual = usual_request()
  revise(dig, Request { ..usual, day: usual.day.with_day(8), back_by: clock(hour, minute) })
}

// Returns when each of Tom's mails says that the water will be back.
fn ends_told(since: Checkpoint, dig: Dig) -> List<Text> {
  told(since, "tom", dig, asking).map(lines => Text(lines[1].cut_text("back by ").1 else ""))
}

test "mail that waited through an outage and a restart goes before the next" {
  play(() => {
    (dig, since) = (ready_dig(), checkpoint())
    set_peer("smtp", :down)
    move_end(dig, 21)
    wait(20s)
    move_end(dig, 22)
    wait(2m)
    kill()
    start([])
    set_peer("smtp", :ok)
    move_end(dig, 23)
    wait(3m)
    expect ends_told(since, dig) == ["9:00 PM", "10:00 PM", "11:00 PM"]
  })
}
