// The plumber writes and revises a request through the page.
import test_tabs { BrowserTab, css }
import server/scenarios { wait }
import ../share/terms { Offer, Stretch }
import ./helpers/accounts { invited }
import ./helpers/cast { Dig, approved_dig, clock, open_dig, say, usual_request, verdicts }
import ./helpers/screens { holdup }
import ./main { play }
import ./requests { Request }

with scenarios, test_tabs

fn form_tab(dig: Dig) -> BrowserTab { dig.plumber.open_tab("/jobs/{dig.id}/request") }

test "the plumber slides the stretch into place, and offers just a patch" {
  play(() => {
    dig = open_dig(zone: "Europe/Berlin")
    tab = form_tab(dig)
    tab.type("Line, ft", "80")
    tab.type("Street end", "5")
    tab.type("House end", "72")
    expect tab.value("To, ft") == "72" and tab.is_visible("67 ft bad, of 80 ft")
    tab.type("Price of the patch", "1850.50")
    tab.type("Hours without water for the patch", "2.5")
    tab.click("Full replacement")
    tab.click("Send for approval")
    expect tab.texts(css(".deadline strong")) == ["5:30 PM"]
    expect dig.plumber.send(Server.requests.current(dig.id)) == Request {
      stretch: Stretch { start: 5, end: 72, length: 80 },
      patch: Offer { price: 1850.50, hours: 2.5 },
      replacement: none,
      day: usual_request().day,
      off_from: clock(10, 30),
      back_by: clock(20),
    }
  })
}

test "in the evening, the form suggests tomorrow morning" {
  play(() => {
    tab = form_tab(open_dig(zone: "Australia/Sydney"))
    expect tab.value("Day") == "2027-03-02" and tab.value("Water off from") == "08:00"
  })
}

test "the form says who a revision goes back to, before it's sent" {
  play(() => {
    dig = approved_dig()
    tab = form_tab(dig)
    tab.type("What did you find?", "Roots too.")
    expect tab.is_visible("This keeps every answer that's been given.")
    tab.type("Price of the patch", "2100")
    expect tab.is_visible("This goes back to Olga.")
    tab.type("Back on by", "21:00")
    expect tab.is_visible("This goes back to Olga and Tom.")
    tab.click("Send for approval")
    expect verdicts(dig) == [:yes, :waiting, :waiting]
  })
}

test "those whom the form says a revision goes back to are those who are then waited on" {
  play(() => {
    (dig, (partner, _)) = (approved_dig(), invited("Max", :boss))
    if each(true, false) { say(partner, dig, :yes) }
    tab = form_tab(dig)
    (field, typed) = each(("To, ft", "40"), ("Price of the patch", "2100"), ("Back on by", "21:00"))
    tab.type(field, typed)
    forecast = tab.texts(css("form .alert"))
    tab.click("Send for approval")
    expect forecast == ["{holdup(tab).replace("Waiting on", "This goes back to")}."]
  })
}

test "a mistake is explained, and what was typed stays" {
  play(() => {
    dig = approved_dig()
    tab = form_tab(dig)
    tab.click("Send for approval")
    expect tab.has_text(css("form"), "Nothing has changed")
    tab.type("To, ft", "99")
    tab.click("Send for approval")
    expect tab.has_text(css("form"), "fit on the line")
    tab.type("To, ft", "40")
    tab.type("Back on by", "13:00")
    tab.click("Send for approval")
    expect tab.has_text(css(".field-error"), "Leave enough time") and tab.value("To, ft") == "40"
    expect verdicts(dig) == [:yes, :yes, :yes]
  })
}

test "the form suggests the next half hour at the house until 6:00 PM, and then tomorrow morning" {
  (opened_at, day, off_from) = each(
    (17h + 45m, "2027-03-01", "18:00"),
    (18h + 5m, "2027-03-02", "08:00"),
    (23h + 45m, "2027-03-02", "08:00"),
  )
  play(() => {
    wait(opened_at - 1h)  // A scene starts at 1:00 AM there.
    tab = form_tab(open_dig(zone: "America/Los_Angeles"))
    expect tab.value("Day") == day and tab.value("Water off from") == off_from
    expect tab.value("Back on by") == "20:00"
  })
}
