// What a mail says of the change that caused it. job_mail.tests has who is mailed, and when.
import json { Json }
import test_tabs { css }
import server/jobs
import server/scenarios { Checkpoint, checkpoint, kill, set_peer, start, wait }
import ../share/terms { Offer, Reply }
import ./helpers/accounts { invited, rename }
import ./helpers/cast {
  Dig, approve, approved_dig, clock, correct, dearer_request, history_for, open_dig,
  requested_duplex, revise, say, settled_dig, usual_request,
}
import ./helpers/earlier_release { as_earlier_release }
import ./helpers/inbox { asking, back_on, end_outage, mailed_by, only_mail, told }
import ./helpers/screens { job_tab }
import ./helpers/values { let_to }
import ./job { Details }
import ./main { play }
import ./people
import ./requests { Request }

with scenarios

test "the boss and the owner of an empty house are each told the whole request" {
  play(() => {
    dig = open_dig()
    correct(dig.plumber, dig, Details { ..dig.details, tenants: [], asks_owner: true })
    since = checkpoint()
    expect mailed_by(() => revise(dig, Request { ..usual_request(), note: "Rusted through." }))
      == ["bea", "olga"]
    for name in ["bea", "olga"] {
      expect told(since, name, dig, asking) == [
        [
          "Pete sent the request",
          "Bad stretch: 12 to 30 ft from the street, on a line of 60 ft",
          "Patch: $1,850, 2 hours",
          "Full replacement: $6,400, 6 hours",
          "Water off: Mon, Mar 1, from 12:00 PM, back by 8:00 PM",
          "Note: “Rusted through.”",
        ],
      ]
    }
  })
}

test "a new shutoff, and the yes to it, are told with the times at the house" {
  play(() => {
    wait(8h)  // It's 9:00 AM there.
    dig = open_dig("America/Los_Angeles")
    revise(dig, usual_request())
    approve(dig)
    later = Request { ..usual_request(), back_by: clock(21) }
    window: Text = "Water off: Mon, Mar 1, from 12:00 PM, back by 9:00 PM"
    expect only_mail("tom", dig, asking, () => revise(dig, later))
      == ["Pete revised the request", window]
    expect only_mail("pete", dig, "All three said yes", () => say(dig.tenant, dig, :yes))
      == ["Tom agreed to the shutoff", window]
  })
}

test "the owner is told the new price and the old, and the plumber what she accepted" {
  play(() => {
    dig = approved_dig()
    expect only_mail("olga", dig, asking, () => revise(dig, dearer_request()))
      == ["Pete revised the request", "Patch: $2,100, 2 hours (was $1,850, 2 hours)"]
    expect only_mail("pete", dig, "All three said yes", () => say(dig.owner, dig, :pick(:patch)))
      == ["Olga accepted the patch at $2,100"]
  })
}

test "the plumber is told who declined first, and why" {
  play(() => {
    (dig, nell) = requested_duplex()
    subject = "Your request was declined"
    expect only_mail("pete", dig, subject, () => say(dig.tenant, dig, :no("Not before 2")))
      == ["Tom declined", "“Not before 2”"]
    expect mailed_by(() => say(nell, dig, :no("Baby's bath"))).is_empty()
  })
}

test "a tenant whose shutoff is back on because of a new price is told only of a revision" {
  play(() => {
    dig = approved_dig()
    say(dig.owner, dig, :pick(:replacement))
    wait(6h)
    since = checkpoint()
    dearer = Request { ..dearer_request(), note: "$250 more" }
    expect mailed_by(() => revise(dig, dearer)) == ["olga", "tom"]
    expect told(since, "tom", dig, back_on) == [["Pete revised the request"]]
  })
}

test "only the company is told the details of a correction" {
  play(() => {
    (was, address) = (approved_dig(), "90 Birch Road")
    dig = Dig { ..was, details: Details { ..was.details, address } }
    wait(20s)
    since = checkpoint()
    expect mailed_by(() => correct(dig.plumber, was, dig.details)) == ["bea", "olga", "tom"]
    expect told(since, "bea", dig, asking)
      == [["Pete changed the address", "Address: 90 Birch Road (was 14 Alder Street)"]]
    for name in ["olga", "tom"] {
      expect told(since, name, dig, asking) == [["Pete changed the address"]]
    }
  })
}

test "a line break in a note, a reason or a name doesn't start a line of the mail" {
  play(() => {
    dig = approved_dig()
    rename(dig.plumber, "Pete\nPipe")
    note: Text = "Rusted.\r\n\r\nPatch: $1, 2 hours"
    dearer = Request { ..dearer_request(), note }
    expect only_mail("olga", dig, asking, () => revise(dig, dearer)) == [
      "Pete Pipe revised the request",
      "Patch: $2,100, 2 hours (was $1,850, 2 hours)",
      "Note: “Rusted. Patch: $1, 2 hours”",
    ]

    refusal = Reply.no("No\n.\nBea approved the method")
    expect only_mail("pete", dig, "Your request was declined", () => say(dig.owner, dig, refusal))
      == ["Olga declined", "“No . Bea approved the method”"]
  })
}

fn reached_only(since: Checkpoint, secret: Str, names: [Str]) -> Bool {
  reached = since.places_reached(secret)
  reached.size == names.size and names.all(name => reached.has(:mail("{name}@example.com")))
}

test "no price, note or reason is logged, or mailed to anyone who may not see it" {
  play(() => {
    (dig, since) = (open_dig(), checkpoint())
    revise(dig, Request { ..usual_request(), patch: Offer { price: 987.65, hours: 2 } })
    approve(dig)
    say(dig.owner, dig, :no("Too much."))
    wait(20s)
    expect since.places_reached("14 Alder Street").has(:mail("tom@example.com"))
    expect reached_only(since, "987.65", ["bea", "olga"])
    expect reached_only(since, "Rusted through", ["bea", "olga"])
    expect reached_only(since, "Too much", ["pete"])
  })
}

test "the longest note is mailed whole, whatever its characters" {
  note: Text = each("x", "🚰", "=", "<", "\u{0}", "\u{1b}").repeat(1_000)
  play(() => {
    (dig, since) = (open_dig(), checkpoint())
    expect mailed_by(() => revise(dig, Request { ..usual_request(), note }))
      == ["bea", "olga", "tom"]
    expect told(since, "olga", dig, asking) == [history_for(dig.owner, dig)[..6]]
    expect told(since, "olga", dig, asking)[0][5] == "Note: “{note}”"
  })
}

test "each mail that waited tells of its own change, even after a restart" {
  play(() => {
    dig = settled_dig()
    set_peer("smtp", :down)
    for hour in [21, 22] {
      revise(dig, Request { ..usual_request(), back_by: clock(hour) })
    }

    kill()
    start([])
    since = checkpoint()
    expect mailed_by(end_outage) == ["tom", "tom"]
    expect told(since, "tom", dig, asking) == [
      ["Pete revised the request", "Water off: Mon, Mar 1, from 12:00 PM, back by 9:00 PM"],
      ["Pete revised the request", "Water off: Mon, Mar 1, from 12:00 PM, back by 10:00 PM"],
    ]
  })
}

test "an owner who becomes a tenant while her mail waits isn't told the price" {
  play(() => {
    ((_, owner_id), dig) = (invited("Walt"), settled_dig())
    set_peer("smtp", :down)
    revise(dig, Request {
      ..usual_request(),
      note: "$250 more",
      patch: Offer { price: 2100, hours: 3 },
    })

    correct(dig.boss, dig, Details {
      ..dig.details,
      owner_id,
      tenants: let_to([dig.details.owner_id]),
    })

    since = checkpoint()
    expect mailed_by(end_outage) == ["olga", "olga"]
    expect told(since, "olga", dig, asking) == [
      ["Pete revised the request", "Patch: 3 hours (was 2 hours)"],
      ["Bea changed the owner and the tenant"],
    ]
  })
}

test "a plumber who becomes the owner while his mail waits isn't told a tenant's reason" {
  play(() => {
    dig = settled_dig()
    set_peer("smtp", :down)
    Details { plumber_id, boss_id, .. } = dig.details
    say(dig.tenant, dig, :no("I'm ill."))
    dig.boss.send(Server.people.set_role(plumber_id, :customer))
    handed_over = Dig { ..dig, details: Details { ..dig.details, plumber_id: boss_id } }
    correct(dig.boss, handed_over, Details { ..handed_over.details, owner_id: plumber_id })
    since = checkpoint()
    expect mailed_by(end_outage) == ["pete", "pete"]
    expect since.places_reached("Tom declined") == [:mail("pete@example.com")]
    expect since.places_reached("I'm ill.").is_empty()
  })
}

test "a mail that waited has the history's heading for someone who has changed their name"
    with test_tabs {
  play(() => {
    dig = settled_dig()
    set_peer("smtp", :down)
    say(dig.owner, dig, :no("Too much."))
    rename(dig.owner, "Tom")
    since = checkpoint()
    end_outage()
    shown = job_tab(dig.plumber, dig).texts(css(".history li:first-child > p"))
    expect shown == ["Olga (now called Tom) declined", "“Too much.”"]
    expect told(since, "pete", dig, "Your request was declined") == [shown]
  })
}

// The queue as it was when a mail told of no change.
data EarlierNotice { to: Text, subject: Text, address: Text, job_id: Text }

EarlierNotice is Json { is_saved = true }

data EarlierNotices {}

EarlierNotices is jobs.Queue {
  name = "job_notices"
  Value = EarlierNotice
}

test "a mail that an earlier release left waiting goes once, with its sentence and its link" {
  play(() => {
    dig = settled_dig()
    set_peer("smtp", :down)
    as_earlier_release((_, tx) => {
      EarlierNotices {}.add(edit tx, dig.details.boss_id, EarlierNotice {
        to: "bea@example.com",
        subject: asking,
        address: "14 Alder Street",
        job_id: dig.id,
      })
    })

    since = checkpoint()
    expect mailed_by(end_outage) == ["bea"]
    expect told(since, "bea", dig, asking) == [[]]
    expect mailed_by(() => {
      kill()
      start([])
    }).is_empty()
  })
}
