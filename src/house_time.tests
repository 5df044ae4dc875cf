// Every time and day of a job goes by the server's rules for the house. A scene's browser has its
// own, which are Node's. Version 2026a of those puts Vancouver an hour behind in winter.
import test_tabs { BrowserTab, css, open_blank_tab }
import time
import server/scenarios { wait }
import ../share/terms { Offer, Shutoff }
import ./helpers/cast { approve, clock, open_dig, revise, usual_request }
import ./helpers/earlier_release { as_earlier_release, propose_unchecked }
import ./helpers/screens { job_tab, sign_in_by_form }
import ./helpers/values { usual_proposal }
import ./main { play }
import ./proposal { Proposal }
import ./requests { Request }

with scenarios, test_tabs

test "a phone with old rules for Vancouver shows the shutoff that was typed" {
  play(() => {
    wait(7h)  // It's 9:00 AM there.
    (dig, usual) = (open_dig("America/Vancouver"), usual_request())
    revise(dig, usual)
    (tom, pete) = (job_tab(dig.tenant, dig), job_tab(dig.plumber, dig))
    expect tom.texts(css(".outage b")) == ["12:00 PM today", "6 hours", "8:00 PM"]
    expect pete.texts(css(".deadline strong")) == ["6:00 PM", "2:00 PM"]
    expect pete.texts(css(".history li:first-child > small")) == ["9:00 AM today"]
    expect dig.boss.open_tab("/office").texts(css("tbody tr > :nth-child(4)")) == ["6:00 PM today"]

    day = usual.day.with_day(2)
    revise(dig, Request { ..usual, day, off_from: clock(0, 30), back_by: clock(8) })
    wait(3s)
    expect tom.texts(css(".outage b")) == ["12:30 AM tomorrow", "6 hours", "8:00 AM"]
    approve(dig)
    wait(3s)
    pete.click("Start the patch")
    expect pete.is_visible("The shutoff isn't until Tuesday, March 2, 2027. Start anyway?")
  })
}

test "wherever the house and the phone are, each screen has the times that were typed" {
  set_time_limit(2m)

  // Each house has 12:10 AM on March 2 at this time, which is when the request is sent.
  (zone, sent_text) = each(
    ("America/Vancouver", "2027-03-02T00:10:00-07:00"),
    ("America/Edmonton", "2027-03-02T00:10:00-06:00"),
    ("Asia/Kathmandu", "2027-03-02T00:10:00+05:45"),
    ("Pacific/Kiritimati", "2027-03-02T00:10:00+14:00"),
  )
  sent_at = time.parse(sent_text) else panic("that's a time")
  (day, when) = each((2, "today"), (3, "tomorrow"), (15, "on Mar 15, 2027"))
  play(() => {
    wait(sent_at - Clock.now())
    (dig, usual) = (open_dig(zone), usual_request())
    pete = phone_in(each(zone, "Asia/Tokyo"), "pete", "/jobs/{dig.id}/request")
    expect pete.value("Day") == "2027-03-02" and pete.value("Water off from") == "00:30"

    revise(dig, Request { ..usual, day: usual.day.with_day(day), off_from: clock(0, 30) })
    approve(dig)
    pete.visit("/office")
    expect pete.texts(css("tbody tr > :nth-child(4)")) == ["6:00 PM {when}"]
    pete.visit("/")
    expect pete.is_visible("The water stays on until 12:30 AM {when}.")
    pete.click("14 Alder Street")
    expect pete.texts(css(".shutoff b")) == ["12:30 AM {when}", "8:00 PM"]
    expect pete.texts(css(".history li:first-child > small")) == ["12:10 AM today"]
    pete.click("Start the patch")
    expect pete.is_visible("Start now") == (day > 2)
  })
}

fn phone_in(zone: Str, name: Str, address: Str) -> BrowserTab {
  tab = open_blank_tab()
  tab.set_time_zone(zone)
  tab.visit(address)
  sign_in_by_form(tab, name, "a-password")
  tab
}

test "a request that was saved for the year 9999 stays, and is revised only to a nearer day" {
  play(() => {
    dig = open_dig("America/Los_Angeles")
    off_from = time.parse("9999-12-31T12:00:00-08:00") else panic("that's a time")
    shutoff = Shutoff { off_from, back_by: off_from + 3h }
    far_off = Proposal { ..usual_proposal(), replacement: none, shutoff }
    as_earlier_release((db, tx) => propose_unchecked(edit db, edit tx, dig.id, far_off))
    approve(dig)
    tab = job_tab(dig.plumber, dig)
    expect tab.texts(css(".shutoff b")) == ["12:00 PM on Dec 31, 9999", "3:00 PM"]
    tab.click("Revise")
    tab.type("Price of the patch", "2100")
    tab.click("Send for approval")
    expect tab.texts(css(".field-error")) == ["Choose a day within a year."]
    tab.type("Day", "2027-03-02")
    tab.click("Send for approval")
    expect tab.texts(css(".shutoff b")) == ["12:00 PM tomorrow", "3:00 PM"]
  })
}

test "a shutoff on the night that the clocks go back has the extra hour" {
  play(() => {
    dig = open_dig("America/Los_Angeles")
    day = time.Date { year: 2027, month: 11, day: 7 }
    night = Request { ..usual_request(), day, off_from: clock(1, 30), back_by: clock(7) }
    expect revise(dig, Request { ..night, replacement: Offer { price: 6400, hours: 6.6 } }) fails e
      and e.message == "Leave enough time after the shutoff for the longest option."
    revise(dig, Request { ..night, replacement: Offer { price: 6400, hours: 6.5 } })
    tab = job_tab(dig.plumber, dig)
    expect tab.texts(css(".deadline b")) == ["Patch:", "Full replacement:"]
    expect tab.texts(css(".deadline strong"))
      == ["5:00 AM on Nov 7, 2027", "1:30 AM on Nov 7, 2027"]
  })
}
