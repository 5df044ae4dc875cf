// Every time and day of a job goes by the server's rules for the house. A scene's browser has its
// own, which are Node's, and before 2026b those put Vancouver an hour behind in winter.
import test_tabs { css }
import server/scenarios { wait }
import ./cast { approve, clock, job_tab, open_dig, revise, usual_request }
import ./main { play }
import ./requests { Request }

with scenarios, test_tabs

test "a phone with old rules for Vancouver shows the shutoff that was typed" {
  play(() => {
    wait(7h)  // It's 9:00 AM there.
    (dig, usual) = (open_dig("America/Vancouver"), usual_request())
    revise(dig, usual)
    (tom, pete) = (job_tab(dig.tenant, dig), job_tab(dig.plumber, dig))
    expect tom.texts(css(".outage b")) == ["12:00 PM today", "6 hours", "8:00 PM"]
    expect pete.texts(css(".deadline strong")) == ["6:00 PM", "2:00 PM"]
    expect pete.texts(css(".history li:first-child > small")) == ["9:00 AM today"]
    expect dig.boss.open_tab("/office").texts(css("tbody tr > :nth-child(4)")) == ["6:00 PM today"]

    day = usual.day.with_day(2)
    revise(dig, Request { ..usual, day, off_from: clock(0, 30), back_by: clock(8) })
    wait(3s)
    expect tom.texts(css(".outage b")) == ["12:30 AM tomorrow", "6 hours", "8:00 AM"]
    approve(dig)
    wait(3s)
    pete.click("Start the patch")
    expect pete.is_visible("The shutoff isn't until Tuesday, March 2, 2027. Start anyway?")
  })
}
