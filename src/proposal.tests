// That many hours into the first day of 1970.
pub fn at_hour(hour: Int) -> Moment { Moment.epoch() + 1h * hour }

// A two-hour patch or a six-hour replacement, between noon and 8 PM.
pub fn usual_proposal() -> Proposal {
  Proposal {
    note: "Rusted through.",
    stretch: Stretch { start: 12, end: 30, length: 60 },
    patch: Offer { price: 1850, hours: 2 },
    replacement: Offer { price: 6400, hours: 6 },
    shutoff: Shutoff { off_from: at_hour(12), back_by: at_hour(20) },
  }
}

test "the tenant is asked about the longest option, whichever that is" {
  usual = usual_proposal()
  expect usual.terms_for(:tenant("tom")) == :shutoff(Outage { shutoff: usual.shutoff, hours: 6 })
  slow_patch = Proposal { ..usual, patch: Offer { price: 1, hours: 7.5 } }
  expect slow_patch.most_hours() == 7.5 and slow_patch.fewest_hours() == 6
  expect Proposal { ..usual, replacement: none }.most_hours() == 2
}

test "an option may fill the shutoff, but not overrun it" {
  shutoff = usual_proposal().shutoff
  expect fits(Offer { price: 0, hours: 8 }, shutoff)
  expect not fits(Offer { price: 0, hours: 8.1 }, shutoff)
  expect shutoff.last_yes(2.5) == at_hour(17) + 30m
}
