// Made-up jobs, at every step. They're played through the real steps.
import ../share/terms { Offer, Reply, Shutoff, Stretch }
import ../share/words { Party }
import ./events { Entry, Event }
import ./job { Details, Job, Tenant }
import ./proposal { Proposal }
import ./steps

pub data Sample { job: Job, history: List<Entry> = [], now: Moment }

// `main` names the people whom the boss can sign in as, and `other` the rest. The neighbor shares a
// duplex with `other`'s tenant.
pub fn all(
  main: Details,
  other: Details,
  neighbor_id: Str,
  zone: Str,
  now: Moment,
) -> List<Sample> {
  (earlier, days_ago) = (now - 1h, now - 72h)
  duplex = Details {
    ..other,
    address: "27 Maple Street, a duplex",
    plumber_id: main.plumber_id,
    tenants: other.tenants + [Tenant { id: neighbor_id }],
  }

  [
    repriced(opened(main, zone, earlier)),
    requested(opened(Details { ..other, address: "902 Harbor View Road" }, zone, earlier)),
    declined(opened(Details { ..other, address: "37 Quarry Lane" }, zone, earlier)),
    approved(
      opened(
        Details { ..other, address: "5 Linden Court", plumber_id: main.plumber_id },
        zone,
        earlier,
      )
    ),
    started(opened(Details { ..other, address: "218 Mill Street" }, zone, earlier)),
    requested(opened(Details { ..other, address: "66 Orchard Way" }, zone, days_ago)),
    finished(
      opened(
        Details { ..other, address: "410 Cedar Avenue", owner_id: main.owner_id },
        zone,
        days_ago,
      )
    ),
    opened(
      Details { ..other, address: "73 Birch Row", plumber_id: main.plumber_id },
      zone,
      earlier,
    ),
    // Only the first of its tenants says yes.
    approved(opened(duplex, zone, earlier)),
  ]
}

fn opened(details: Details, zone: Str, now: Moment) -> Sample {
  var sample = Sample { job: Job { details, zone }, now }
  sample.record(details.plumber_id, :opened)
  sample
}

fn requested(take sample: Sample) -> Sample {
  sample.propose(Proposal {
    note: "Roots have crushed the line, and it's weeping at two joints.",
    stretch: Stretch { start: 38, end: 46, length: 55 },
    patch: Offer { price: 1240, hours: 1.5 },
    replacement: Offer { price: 5300, hours: 4 },
    shutoff: sample.next_shutoff(),
  })

  sample
}

fn repriced(take sample: Sample) -> Sample {
  first = Proposal {
    note: "Galvanized pipe, rusted through under the front walk. The rest is the same age.",
    stretch: Stretch { start: 12, end: 30, length: 60 },
    patch: Offer { price: 1850, hours: 2 },
    replacement: Offer { price: 6400, hours: 5 },
    shutoff: sample.next_shutoff(),
  }

  sample.propose(first)
  sample.three_say_yes()
  sample.propose(Proposal { ..first, patch: Offer { price: 2150, hours: 2 } })
  sample
}

fn declined(take fresh: Sample) -> Sample {
  var sample = requested(fresh)
  sample.first_tenant_agrees()
  sample.answer(:boss, :yes)
  sample.answer(:owner, :no("I can do $1,000 for the patch, but no more this month."))
  sample
}

fn approved(take fresh: Sample) -> Sample {
  var sample = requested(fresh)
  sample.three_say_yes()
  sample
}

fn started(take fresh: Sample) -> Sample {
  var sample = approved(fresh)
  steps.start(edit sample.job, sample.now)
  sample.record_for_plumber(:started)
  sample
}

fn finished(take fresh: Sample) -> Sample {
  var sample = started(fresh)
  sample.now = sample.next_shutoff().off_from + 90m
  steps.finish(edit sample.job, sample.now)
  sample.record_for_plumber(:finished)
  sample
}

// That's today if there's still time for either option, and otherwise tomorrow.
fn Sample.next_shutoff(self) -> Shutoff {
  hour = @job.clocks().to_local(@now).time
  midnight = @now - Duration.from_ms(hour.ms_since_midnight())
  if hour.hour < 14 {
    Shutoff { off_from: midnight + 1h * max(8, hour.hour + 1), back_by: midnight + 21h }
  } else {
    Shutoff { off_from: midnight + 24h + 8h, back_by: midnight + 24h + 20h }
  }
}

fn Sample.propose(edit self, revised: Proposal) {
  before = copy @job
  steps.propose(edit @job, revised, @now)
  @record_for_plumber(:proposed(before.proposal, revised, events.cleared(before, @job)))
}

fn Sample.three_say_yes(edit self) {
  @answer(:boss, :yes)
  @first_tenant_agrees()
  @answer(:owner, :pick(:patch))
}

fn Sample.first_tenant_agrees(edit self) { @answer(:tenant(@job.details.tenants[0].id), :yes) }

fn Sample.answer(edit self, party: Party, reply: Reply) {
  giver_id = @job.details.person(party)
  given = steps.answer(edit @job, party, reply, giver_id, @now)
  @record(giver_id, events.answering(party, given))
}

fn Sample.record_for_plumber(edit self, take event: Event) {
  @record(copy @job.details.plumber_id, event)
}

fn Sample.record(edit self, take user_id: Text, take event: Event) {
  @history.push(Entry { event, user_id, at: @now })
  @now += 9m
}
