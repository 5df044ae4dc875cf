// Reads back what a job's screen shows.
import test_server
import test_tabs { css, open_blank_tab }
import server/scenarios { wait }
import ../share/terms { Offer }
import ./helpers/accounts { add_phone }
import ./helpers/cast {
  Dig, approved_dig, clock, requested_dig, revise, say, seen_by, usual_request,
}
import ./helpers/screens { holdup, job_tab, sign_in_by_form }
import ./jobs
import ./main { play }
import ./requests { Request }
import ./work

with scenarios, test_tabs

test "the plumber sees who is holding things up, and the latest moment for a yes" {
  play(() => {
    dig = requested_dig()
    tab = job_tab(dig.plumber, dig)
    expect holdup(tab) == "Waiting on Bea, Olga, and Tom"
    expect tab.texts(css(".deadline")) == [
      "Patch: a yes by 6:00 PM gets the water back tonight. 8 h 59 min left",
      "Full replacement: a yes by 2:00 PM gets the water back tonight. 4 h 59 min left",
    ]

    say(dig.owner, dig, :pick(:replacement))
    expect holdup(tab) == "Waiting on Bea and Tom"
    expect tab.texts(css(".deadline strong")) == ["2:00 PM"]
    say(dig.tenant, dig, :no("Not before 1."))
    expect holdup(tab) == "Tom said no / Also waiting on Bea."
    expect tab.texts(css(".approvals .badge")) == ["Waiting", "Yes", "No"]
    expect tab.is_visible("Tom: “Not before 1.”")
  })
}

test "the owner sees the stretch and the prices, and the tenant only the stretch" {
  play(() => {
    dig = approved_dig()
    (owner, tenant) = (job_tab(dig.owner, dig), job_tab(dig.tenant, dig))
    expect owner.texts(css(".options li")) == [
      "Patch Owner's pick 2 hours without water $1,850",
      "Full replacement 6 hours without water $6,400",
    ]
    expect not tenant.screen().contains("$")
    expect tenant.texts(css(".shutoff"))
      == ["The water goes off no earlier than 12:00 PM today, and is back by 8:00 PM."]

    // The line runs from 40 to 320, and the stretch from a fifth of it to a half.
    expect tenant.attribute(css(".bad"), "x") == "96"
      and tenant.attribute(css(".bad"), "width") == "84"
    expect tenant.texts(css("svg text")) == ["12–30 ft", "Street", "18 ft bad, of 60 ft", "House"]
  })
}

test "an open screen shows each deadline pass, and then a new day's" {
  play(() => {
    dig = requested_dig()
    quick = Offer { price: 6400, hours: 2.2 }
    revise(dig, Request {
      ..usual_request(),
      replacement: quick,
      off_from: clock(9),
      back_by: clock(11, 20),
    })

    tab = job_tab(dig.plumber, dig)
    wait(7m)
    expect tab.count(css(".passed")) == 0
    wait(1m)
    expect tab.texts(css(".passed"))
      == ["Full replacement: a yes by 9:08 AM Too late for water tonight."]
    wait(12m)
    expect holdup(tab) == "Out of time / Waiting on you to offer a new shutoff."
    expect tab.texts(css(".approvals .badge")) == ["Waiting", "Waiting", "Expired"]

    revise(dig, Request { ..usual_request(), day: usual_request().day.with_day(2) })
    expect holdup(tab) == "Waiting on Bea, Olga, and Tom"
    expect tab.texts(css(".deadline strong")) == ["6:00 PM tomorrow", "2:00 PM tomorrow"]
  })
}

test "an owner in another time zone is shown the times at the house" {
  play(() => {
    dig = requested_dig()
    tab = open_blank_tab()
    tab.set_time_zone("Asia/Tokyo")
    tab.visit("/jobs/{dig.id}")
    sign_in_by_form(tab, "olga", "a-password")
    expect holdup(tab) == "Waiting on you, Bea, and Tom"
    expect tab.texts(css(".deadline strong")) == ["6:00 PM", "2:00 PM"]
    expect tab.is_visible("Times are those at the house (UTC).")
  })
}

test "the history says what changed, when, and who it went back to" {
  play(() => {
    dig = approved_dig()
    wait(5m)
    revise(dig, Request { ..usual_request(), replacement: none })
    tab = job_tab(dig.owner, dig)
    expect tab.texts(css(".history li:first-child > *")) == [
      "Pete revised the request",
      "9:05 AM today",
      "Full replacement: not offered (was $6,400, 6 hours)",
      "Went back to the boss and the owner",
    ]
    expect tab.count(css(".history li")) == 6
  })
}

// Adds this many lines to the history, and leaves the tenant's answer a yes.
fn dither(dig: Dig, times: Int) {
  for left in reverse 0..times {
    say(dig.tenant, dig, if left % 2 == 0 { :yes } else { :no("Wait.") })
  }
}

test "a tenant who keeps changing their answer doesn't swamp the plumber's screen" {
  set_time_limit(2m)
  play(() => {
    dig = approved_dig()
    dither(dig, 60)
    expect job_tab(dig.plumber, dig).count(css(".history li")) == 30
  })
}

test "a history of any length is drawn 30 lines at a time, and can be read to its start" {
  set_time_limit(2m)
  play(() => {
    (dig, size) = (approved_dig(), each(5, 30, 31, 61))
    dither(dig, size - 5)
    whole = dig.plumber.send(Server.jobs.history(dig.id)).map(it => "{it.who} {it.story.action}")
    tab = job_tab(dig.plumber, dig)
    for drawn in 30..size by 30 {
      expect tab.texts(css(".action")) == whole[..drawn]
      tab.click("Show earlier")
    }

    expect tab.texts(css(".action")) == whole and not tab.is_visible("Show earlier")
  })
}

test "work can be started even if the history never arrives" {
  play(() => {
    dig = approved_dig()
    tab = dig.plumber.open_tab("/")
    tab.set_network(:lost_request(test_server.every_time), only: "/_calls/jobs/history")
    tab.click("14 Alder Street")
    tab.click("Start the patch")
    expect seen_by(dig.tenant, dig).stage is :started(_)
  })
}

test "the plumber can phone whoever hasn't said yes, but the tenant isn't given their number" {
  play(() => {
    dig = requested_dig()
    profile = dig.owner.open_tab("/account")
    profile.type("Phone", "+1 (503) 555-0142")
    profile.click("Save")
    tab = job_tab(dig.plumber, dig)
    expect tab.attribute("Call Olga", "href") == "tel:+15035550142"
    expect seen_by(dig.tenant, dig).people.owner.phone == ""
    say(dig.owner, dig, :pick(:patch))
    expect holdup(tab) == "Waiting on Bea and Tom" and not tab.is_visible("Call Olga")
  })
}

test "the lettering, the calls and the office each list the holdouts, until the job is called off" {
  play(() => {
    dig = requested_dig()
    for person in [copy dig.plumber, copy dig.boss, copy dig.owner, copy dig.tenant] {
      add_phone(person)
    }

    say(dig.tenant, dig, :no("Not today."))
    (pete, bea, tom) = (job_tab(dig.plumber, dig), job_tab(dig.boss, dig), job_tab(dig.tenant, dig))
    (office, held_up_by) = (dig.boss.open_tab("/office"), css("tbody tr > :nth-child(3)"))
    expect holdup(pete) == "Tom said no / Also waiting on Bea and Olga."
    expect pete.texts(css(".call")) == ["Call Bea", "Call Olga", "Call Tom"]
    expect holdup(bea) == "Tom said no / Also waiting on you and Olga."
    expect bea.texts(css(".call")) == ["Call Olga", "Call Tom"]
    expect office.texts(held_up_by) == ["Bea, Olga, Tom"]

    dig.plumber.send(Server.work.call_off(dig.id, "Rain."))
    expect holdup(pete) == "Called off" and pete.count(css(".call")) == 0
    expect office.texts(held_up_by) == [""]
    expect pete.texts(css(".approvals .badge")) == ["No answer", "No answer", "No"]
    expect tom.texts(css(".call")) == ["Call Pete"]
  })
}
