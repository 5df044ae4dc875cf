import ../share/terms { Offer, Shutoff, Stretch }
import ./proposal { at_hour, usual_proposal }

pub const tenant = Party.tenant("tenant")

pub fn id_for(party: Party) -> Text {
  if party is :tenant(id) { id } else { party.seat().name }
}

pub fn by_tenant(reply: Reply) -> Map<Text, Answer> {
  Map.of_pairs([(id_for(tenant), answer_by(tenant, reply))])
}

pub fn answer_by(party: Party, reply: Reply) -> Answer {
  Answer {
    terms: usual_proposal().terms_for(party),
    reply,
    giver_id: id_for(party),
    given_at: at_hour(9),
  }
}

pub fn all_yes(method: Method = :patch) -> Answers {
  Answers {
    boss: answer_by(:boss, :yes),
    owner: answer_by(:owner, :pick(method)),
    tenants: by_tenant(:yes),
  }
}

fn asked_again(revised: Proposal) -> List<Party> {
  [Party.boss, :owner, tenant].filter(party => all_yes().surviving(revised).get(party) is none)
}

test "each kind of revision goes back to the people it concerns" {
  usual = usual_proposal()
  expect asked_again(Proposal { ..usual, note: "Roots too." }).is_empty()
  expect asked_again(Proposal { ..usual, patch: Offer { price: 1850.01, hours: 2 } }) == [:owner]
  expect asked_again(Proposal { ..usual, replacement: Offer { price: 5000, hours: 6 } }) == [:owner]
  expect asked_again(Proposal { ..usual, replacement: Offer { price: 6400, hours: 7 } }) == [tenant]
  expect asked_again(Proposal { ..usual, replacement: none }) == [:boss, :owner]

  longer = Stretch { start: 12, end: 31, length: 60 }
  expect asked_again(Proposal { ..usual, stretch: longer }) == [:boss, :owner]
  later = Shutoff { off_from: at_hour(13), back_by: at_hour(20) }
  expect asked_again(Proposal { ..usual, shutoff: later }) == [tenant]
}

test "a shorter outage keeps the tenant's yes, but reopens their no" {
  shorter = Proposal { ..usual_proposal(), replacement: Offer { price: 6400, hours: 4 } }
  expect asked_again(shorter).is_empty()
  refused = Answers { tenants: by_tenant(:no("Too long.")) }
  expect refused.surviving(shorter).tenants.is_empty()
  expect refused.surviving(usual_proposal()) == refused
}
