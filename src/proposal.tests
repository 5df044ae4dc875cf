import ./helpers/values { at_hour, usual_proposal }

test "the tenant is asked about the longest option, whichever that is" {
  usual = usual_proposal()
  expect usual.terms_for(:tenant("tom")) == :shutoff(Outage { shutoff: usual.shutoff, hours: 6 })
  slow_patch = Proposal { ..usual, patch: Offer { price: 1, hours: 7.5 } }
  expect slow_patch.most_hours() == 7.5 and slow_patch.fewest_hours() == 6
  expect Proposal { ..usual, replacement: none }.most_hours() == 2
}

test "an option may fill the shutoff, but not overrun it" {
  shutoff = usual_proposal().shutoff
  expect fits(Offer { price: 0, hours: 8 }, shutoff)
  expect not fits(Offer { price: 0, hours: 8.1 }, shutoff)
  expect shutoff.last_yes(2.5) == at_hour(17) + 30m
}
