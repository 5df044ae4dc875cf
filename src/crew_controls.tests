// The plumber runs a job through the page.
import test_tabs { css }
import time
import server/scenarios { wait }
import ./helpers/accounts { invited }
import ./helpers/cast {
  Dig, approve, approved_dig, clock, open_dig, order_of, requested_dig, revise, say, seen_by,
  usual_request,
}
import ./helpers/screens { holdup, job_tab }
import ./jobs
import ./main { play }
import ./requests { Request }
import ./work

with scenarios, test_tabs

test "Start shows only while all three approvals stand, and only to those who may press it" {
  play(() => {
    (dig, (colleague, _)) = (approved_dig(), invited("Cal", :plumber))
    for person in [colleague, copy dig.owner, copy dig.tenant] {
      other = job_tab(person, dig)
      expect not other.is_visible("Start the patch") and not other.is_visible("Revise")
    }

    tab = job_tab(dig.plumber, dig)
    expect tab.is_visible("Start the patch")
    say(dig.boss, dig, :no("Bore under the drive."))
    expect holdup(tab) == "Bea said no" and not tab.is_visible("Start the patch")
  })
}

test "the water is due back its hours after the start or the shutoff, whichever is later" {
  play(() => {
    dig = approved_dig()
    (delay, due) = each((0h, "2:00 PM"), (4h, "3:00 PM"))
    wait(delay)
    (plumber, tenant) = (job_tab(dig.plumber, dig), job_tab(dig.tenant, dig))
    plumber.click("Start the patch")
    early = if delay == 0h { " / The water stays on until 12:00 PM today." } else { "" }
    expect holdup(tenant) == "Work is under way{early}"
    expect tenant.texts(css(".deadline")) == ["Water back at about {due}"]
    plumber.click("Finish the job")
    plumber.click("Yes, it's on")
    expect holdup(tenant) == "The water is back on"
  })
}

test "a job is called off, and only the company sees why" {
  play(() => {
    dig = approved_dig()
    (plumber, owner) = (job_tab(dig.plumber, dig), job_tab(dig.owner, dig))
    plumber.click("Call off")
    plumber.type("Reason", "It's the city's pipe.")
    plumber.click("Call it off")
    expect plumber.is_visible("“It's the city's pipe.”")
    expect holdup(owner) == "Called off" and not owner.screen().contains("city")
    expect not owner.is_visible("Change my answer")
  })
}

test "Start works until the minute on the plumber's screen, and then goes" {
  play(() => {
    dig = requested_dig()
    revise(dig, Request { ..usual_request(), off_from: clock(9), back_by: clock(15, 3) })
    approve(dig)
    say(dig.owner, dig, :pick(:replacement))
    tab = job_tab(dig.plumber, dig)
    expect tab.texts(css(".deadline"))
      == ["Full replacement: starting by 9:03 AM gets the water back tonight. 2 min left"]

    deadline = time.parse("2027-03-01T09:03:00Z") else panic("that's a time")
    wait(deadline - dig.plumber.send(Server.jobs.time_now()) - 2s)
    if each(true, false) {
      tab.click("Start the full replacement")
      expect holdup(tab) == "Work is under way"
    } else {
      wait(3s)
      expect tab.is_visible("Out of time") and not tab.is_visible("Start the full replacement")
      expect dig.plumber.send(Server.work.start(order_of(dig))) fails e
        and e.message.contains("too late")
    }
  })
}

fn approved_for_march_8(zone: Str, off_from: Int = 12) -> Dig {
  (dig, usual) = (open_dig(zone: zone), usual_request())
  revise(dig, Request {
    ..usual,
    day: usual.day.with_day(8),
    off_from: clock(off_from),
    back_by: clock(off_from + 6),
  })

  approve(dig)
  dig
}

test "one tap doesn't start next week's work" {
  play(() => {
    dig = approved_for_march_8("UTC")
    tab = job_tab(dig.plumber, dig)
    tab.click("Start the patch")
    expect seen_by(dig.tenant, dig).stage is :open

    // A no that comes while he's being asked still counts.
    say(dig.tenant, dig, :no("Wait."))
    tab.click("Start now")
    expect holdup(tab) == "Tom said no"
  })
}

test "Start asks first until midnight at the house, wherever that is, and is then one tap" {
  set_time_limit(2m)

  // The phone is on UTC, where 5:00 PM in Los Angeles and 8:00 AM in Tokyo fall on other days.
  (zone, midnight_text, off_from) = each(
    ("UTC", "2027-03-08T00:00:00Z", 12),
    ("America/Los_Angeles", "2027-03-08T00:00:00-08:00", each(12, 17)),
    ("Asia/Tokyo", "2027-03-08T00:00:00+09:00", 8),
  )
  midnight = time.parse(midnight_text) else panic("that's a time")
  early_by = each(1m, 0m)
  play(() => {
    dig = approved_for_march_8(zone, off_from: off_from)
    wait(midnight - early_by - dig.plumber.send(Server.jobs.time_now()))
    tab = job_tab(dig.plumber, dig)
    tab.click("Start the patch")
    if early_by > 0m {
      expect tab.is_visible("The shutoff isn't until Monday, March 8, 2027. Start anyway?")
      expect tab.is_visible("Nobody can change an answer afterwards, or call the job off.")
      tab.click("Not yet")
      expect seen_by(dig.plumber, dig).progress.status is :ready
      tab.click("Start the patch")
      tab.click("Start now")
    }

    expect seen_by(dig.plumber, dig).stage is :started(_)
  })
}

test "an open screen says when the water was due back, once that has passed" {
  play(() => {
    dig = approved_dig()
    dig.plumber.send(Server.work.start(order_of(dig)))
    wait(4h + 58m)  // It's 1:58 PM.
    tab = job_tab(dig.tenant, dig)
    expect tab.texts(css(".deadline")) == ["Water back at about 2:00 PM"]
    wait(3m)
    expect tab.texts(css(".deadline")) == ["The water was due back at 2:00 PM"]
    expect holdup(tab) == "Work is under way"
  })
}
