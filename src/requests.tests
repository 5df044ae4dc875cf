import server/scenarios { wait }
import ./helpers/accounts { invited }
import ./helpers/cast {
  clock, dearer_request, open_dig, requested_dig, revise, seen_by, usual_request,
}
import ./jobs
import ./main { play }

with scenarios

const too_far = "Choose a day within a year."

test "only the job's plumber or a boss can send or read back its request" {
  play(() => {
    dig = open_dig()
    ((colleague, _), (stranger, _)) = (invited("Cal", :plumber), invited("Nell"))
    sending = Server.requests.send(dig.id, Edit.of(none, some(usual_request())))
    for person in [colleague, copy dig.owner, copy dig.tenant] {
      expect person.send(sending) fails e and e.kind is :forbidden
      expect person.send(Server.requests.current(dig.id)) fails e and e.kind is :forbidden
    }

    expect stranger.send(sending) fails e and e.kind is :not_found
    expect dig.boss.send(sending) == usual_request()
  })
}

test "a request that can't be carried out is refused, with the reason" {
  play(() => {
    (dig, usual) = (open_dig(), usual_request())
    for (bad, reason) in [
      (Request { ..usual, patch: none, replacement: none }, "Offer a patch"),
      (Request { ..usual, back_by: clock(17, 59) }, "Leave enough time"),
      (Request { ..usual, back_by: clock(4) }, "Leave enough time"),
      (Request { ..usual, day: time.Date { year: 2027, month: 2, day: 28 } }, "too late"),
      (Request { ..usual, off_from: clock(4), back_by: clock(10, 59) }, "too late"),
    ] {
      expect revise(dig, bad) fails e and e.message.contains(reason)
    }

    expect seen_by(dig.plumber, dig).request is none
  })
}

test "times are those at the house, even on the day that its clocks change" {
  play(() => {
    dig = open_dig(zone: "America/Chicago")
    day = time.Date { year: 2027, month: 3, day: 14 }
    short_night = Request { ..usual_request(), day, off_from: clock(1), back_by: clock(7) }
    expect revise(dig, short_night) fails e and e.message.contains("Leave enough time")
    expect revise(dig, Request {
      ..short_night,
      off_from: clock(2, 30),
      back_by: clock(20),
    }) fails e
      and e.message == "The clocks skip that time when they go forward. Choose another."
      and e.field == "off_from"
    revise(dig, Request { ..short_night, back_by: clock(8) })
    shutoff = seen_by(dig.tenant, dig).request?.shutoff
    expect shutoff?.off_from == time.parse("2027-03-14T07:00:00Z")
    expect shutoff?.back_by == time.parse("2027-03-14T13:00:00Z")
  })
}

test "a revision from an old screen doesn't undo a newer one" {
  play(() => {
    (dig, usual) = (requested_dig(), usual_request())
    revise(dig, dearer_request())
    stale = Edit.of(some(usual), some(Request { ..usual, note: "Roots too." }))
    expect dig.boss.send(Server.requests.send(dig.id, stale)) fails e
      and e.code == "changed_elsewhere"
  })
}

test "a request or a revision is for a day within a year" {
  play(() => {
    wait(each(8h, 22h))  // It's 9:00 AM there, or 11:00 PM and so March 2 in UTC.
    (dig, usual) = (open_dig("America/Los_Angeles"), usual_request())
    if each(true, false) { revise(dig, Request { ..usual, day: usual.day.with_day(2) }) }
    (was, history) = (seen_by(dig.plumber, dig), dig.plumber.send(Server.jobs.history(dig.id)))
    for day in [
      time.Date { year: 9999, month: 12, day: 31 },
      time.Date { year: 2028, month: 3, day: 1 },
    ] {
      for late in [Request { ..usual, day, replacement: none }, Request { ..usual, day }] {
        expect revise(dig, late) fails e and e.message == too_far and e.field == "day"
        expect dig.plumber.send(Server.requests.would_clear(dig.id, late)) == :unsendable(too_far)
      }
    }

    expect seen_by(dig.plumber, dig) == was
    expect dig.plumber.send(Server.jobs.history(dig.id)) == history
    last = Request { ..usual, day: time.Date { year: 2028, month: 2, day: 29 } }
    revise(dig, last)
    expect dig.plumber.send(Server.requests.current(dig.id)) == last
  })
}

test "whatever the day and the times, a request that's accepted is saved as it was typed" {
  play(() => {
    dig = open_dig(each("America/Los_Angeles", "Australia/Lord_Howe", "Pacific/Kiritimati"))

    // These are the ends of the calendar, and the days on which those clocks change.
    text = each("0000-01-01", "9999-12-31", "2027-03-14", "2027-04-04", "2027-10-03", "2027-11-07")
    day = time.Date.parse(text) else panic("that's a date")
    edges = [clock(0), clock(1, 45), clock(2), clock(2, 15), clock(3), clock(23, 59)]
    quick = Request {
      ..usual_request(),
      patch: Offer { price: 1850, hours: 0.1 },
      replacement: none,
    }

    for i, off_from in edges {
      for back_by in edges[i + 1..] {
        typed = Request { ..quick, day, off_from, back_by }
        is_accepted = revise(dig, typed) succeeds
        expect is_accepted == (dig.plumber.send(Server.requests.current(dig.id)) == typed)
        if day.year == 2027 and off_from.hour != 2 and back_by.hour != 2 { expect is_accepted }
      }
    }
  })
}
