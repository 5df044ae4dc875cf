import ../share/terms { Offer, Shutoff, Stretch }
import ./helpers/values { all_yes, at_hour, by_tenant, tenant_party, usual_proposal }

fn asked_again(revised: Proposal) -> List<Party> {
  [Party.boss, :owner, tenant_party].filter(
    party => all_yes().surviving(revised).get(party) is none
  )
}

test "each kind of revision goes back to the people it concerns" {
  usual = usual_proposal()
  expect asked_again(Proposal { ..usual, note: "Roots too." }).is_empty()
  expect asked_again(Proposal { ..usual, patch: Offer { price: 1850.01, hours: 2 } }) == [:owner]
  expect asked_again(Proposal { ..usual, replacement: Offer { price: 5000, hours: 6 } }) == [:owner]
  expect asked_again(Proposal { ..usual, replacement: Offer { price: 6400, hours: 7 } })
    == [tenant_party]
  expect asked_again(Proposal { ..usual, replacement: none }) == [:boss, :owner]

  longer = Stretch { start: 12, end: 31, length: 60 }
  expect asked_again(Proposal { ..usual, stretch: longer }) == [:boss, :owner]
  later = Shutoff { off_from: at_hour(13), back_by: at_hour(20) }
  expect asked_again(Proposal { ..usual, shutoff: later }) == [tenant_party]
}

test "a shorter outage keeps the tenant's yes, but reopens their no" {
  shorter = Proposal { ..usual_proposal(), replacement: Offer { price: 6400, hours: 4 } }
  expect asked_again(shorter).is_empty()
  refused = Answers { tenants: by_tenant(:no("Too long.")) }
  expect refused.surviving(shorter).tenants.is_empty()
  expect refused.surviving(usual_proposal()) == refused
}
