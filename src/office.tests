import test_tabs { BrowserTab, css }
import server/scenarios
import ./helpers/accounts { invited, load_samples, sample_person }
import ./helpers/cast {
  Dig, Step, another_dig, approved_dig, clock, order_of, requested_dig, revise, say, usual_request,
}
import ./job { Details }
import ./jobs
import ./main { play }
import ./requests { Request }
import ./samples
import ./work

with scenarios, test_tabs

// Leaves one job each waiting, expired, ready, under way, finished and called off.
fn busy_day() -> Dig {
  waiting = requested_dig()
  say(waiting.boss, waiting, :yes)
  others = [
    ("1 Late", Step.requested),
    ("2 Ready", Step.approved),
    ("3 Busy", Step.started),
    ("4 Done", Step.approved),
    ("5 Off", Step.called_off),
  ].map(((address, step)) => another_dig(waiting, Details { ..waiting.details, address }, step))
  (late, done) = (others[0], others[3])
  revise(late, Request { ..usual_request(), off_from: clock(5), back_by: clock(11, 1) })
  say(done.owner, done, :pick(:replacement))
  done.plumber.send(Server.work.start(order_of(done)))
  done.plumber.send(Server.work.finish(done.id))
  scenarios.wait(2m)
  waiting
}

test "the office lists stuck jobs first, and adds up only the work that was started" {
  play(() => {
    dig = busy_day()
    tab = dig.boss.open_tab("/office")
    expect tab.texts(css(".stats dd")) == ["1", "1", "1", "$8,250"]
    expect tab.texts(css(".row-link"))
      == ["1 Late", "14 Alder Street", "2 Ready", "3 Busy", "4 Done", "5 Off"]
    expect tab.texts(css("tbody tr > :nth-child(3)")) == ["Pete", "Olga, Tom", "", "", "", ""]
    expect tab.texts(css("tbody tr > :nth-child(4)"))[..2] == ["9:01 AM today", "6:00 PM today"]
    expect tab.texts(css("tbody tr > :nth-child(7)")) == ["", "", "$1,850", "$1,850", "$6,400", ""]
    expect dig.owner.send(Server.office.summaries()) fails e and e.kind is :forbidden
  })
}

test "a declined request counts as stuck, and not as waiting" {
  play(() => {
    dig = requested_dig()
    say(dig.owner, dig, :no("Too much."))
    for address in ["1 Next", "2 Next"] {
      _ = another_dig(dig, Details { ..dig.details, address }, :requested)
    }

    expect dig.plumber.open_tab("/office").texts(css(".stats dd")) == ["1", "2", "0", "$0"]
  })
}

test "the first screen has a plumber's own live jobs, and all of a customer's" {
  play(() => {
    (dig, (colleague, _)) = (busy_day(), invited("Cal", :plumber))
    for person in [copy dig.plumber, copy dig.boss] {
      expect person.open_tab("/").texts(css("li h2"))
        == ["1 Late", "14 Alder Street", "2 Ready", "3 Busy"]
    }

    expect colleague.open_tab("/").count(css("li h2")) == 0
    owner = dig.owner.open_tab("/")
    expect owner.count(css("li h2")) == 6 and owner.texts(css("li h2"))[0] == "14 Alder Street"
    owner.click("Review and answer")
    expect owner.address() == "/jobs/{dig.id}"
  })
}

const leaves_out = "These totals leave out the samples."
const counts = "These totals count the samples."

fn totals(tab: BrowserTab) -> List<Text> { tab.texts(css(".stats dd")) }
fn sample_labels(tab: BrowserTab) -> Int { tab.count(css("tbody .badge", text: "Sample")) }

test "the office labels the samples, and only a sample person's totals count them" {
  play(() => {
    dig = approved_dig()
    dig.plumber.send(Server.work.start(order_of(dig)))
    load_samples(dig.boss)
    bea = dig.boss.open_tab("/office")
    expect totals(bea) == ["0", "0", "0", "$1,850"] and bea.is_visible(leaves_out)
    expect bea.count(css(".row-link")) == 10 and sample_labels(bea) == 9

    sample = sample_person(dig.boss, "plumber").0.open_tab("/office")
    expect totals(sample) == ["2", "3", "1", "$2,480"] and sample.is_visible(counts)
    expect sample.count(css(".row-link")) == 9 and sample_labels(sample) == 9
    expect not bea.is_visible(counts) and not sample.is_visible(leaves_out)

    dig.boss.send(Server.samples.put_away())
    scenarios.wait(3s)
    expect totals(bea) == ["0", "0", "0", "$1,850"] and bea.count(css(".row-link")) == 1
    expect not bea.screen().lower_ascii().contains("sample")
  })
}

test "no sample moves a real total, or is listed anywhere without its label" {
  set_time_limit(2m)
  play(() => {
    dig = busy_day()
    reader = each(copy dig.boss, copy dig.plumber)
    real_totals = totals(reader.open_tab("/office"))
    load_samples(dig.boss)
    for (address, item) in [("/office", "tbody tr"), ("/", ".job-cards li")] {
      tab = reader.open_tab(address)
      if address == "/office" { expect totals(tab) == real_totals }
      for job in dig.boss.send(Server.office.summaries()) {
        row: Text = "{item}:has(a[href='/jobs/{job.id}'])"
        is_sample = dig.boss.send(Server.jobs.one(job.id)).is_sample
        expect tab.count(css("{row} .badge", text: "Sample"))
          == if is_sample { tab.count(css(row)) } else { 0 }
      }
    }
  })
}
