// Plain values for tests that need no server.
import ../../share/terms { Method, Offer, Reply, Shutoff, Stretch }
import ../../share/words { Party }
import ../answers { Answer, Answers }
import ../job { Details, Job, Tenant, Tenants }
import ../proposal { Proposal }

// That many hours into the first day of 1970.
pub fn at_hour(hour: Int) -> Moment { Moment.epoch() + 1h * hour }

// A two-hour patch or a six-hour replacement, between noon and 8 PM.
pub fn usual_proposal() -> Proposal {
  Proposal {
    note: "Rusted through.",
    stretch: Stretch { start: 12, end: 30, length: 60 },
    patch: Offer { price: 1850, hours: 2 },
    replacement: Offer { price: 6400, hours: 6 },
    shutoff: Shutoff { off_from: at_hour(12), back_by: at_hour(20) },
  }
}

// The usual patch at a new price.
pub const dearer_patch = Offer { price: 2100, hours: 2 }

pub fn let_to(ids: [Text]) -> Tenants { ids.map(id => Tenant { id }) }

// Each person's id is what they are on the job.
pub fn usual_job(answers: Answers) -> Job {
  details = Details {
    address: "14 Alder Street",
    plumber_id: "plumber",
    boss_id: "boss",
    owner_id: "owner",
    tenants: let_to(["tenant"]),
  }

  Job { details, zone: "UTC", proposal: usual_proposal(), answers }
}

pub const tenant_party = Party.tenant("tenant")

pub fn id_for(party: Party) -> Text {
  if party is :tenant(id) { id } else { party.seat().name }
}

pub fn by_tenant(reply: Reply) -> Map<Text, Answer> {
  Map.of_pairs([(id_for(tenant_party), answer_by(tenant_party, reply))])
}

pub fn answer_by(party: Party, reply: Reply) -> Answer {
  Answer {
    terms: usual_proposal().terms_for(party),
    reply,
    giver_id: id_for(party),
    given_at: at_hour(9),
  }
}

pub fn all_yes(method: Method = :patch) -> Answers {
  Answers {
    boss: answer_by(:boss, :yes),
    owner: answer_by(:owner, :pick(method)),
    tenants: by_tenant(:yes),
  }
}
