// What a plumber proposes, and the part of it that concerns each person.
import ../share/terms {
  Hours, Method, Offer, Outage, Quote, Scope, Shutoff, Stretch, Terms, duration,
}
import ../share/words { Party }

pub type Note = Text where it.char_count() <= 1_000, "Keep the note to 1,000 characters."

pub data Proposal {
  note: Note,
  stretch: Stretch,
  patch: Offer?,
  replacement: Offer?,
  shutoff: Shutoff,
}
  where (patch is not none or replacement is not none)
    and fits(patch, shutoff)
    and fits(replacement, shutoff)

pub fn fits(offer: Offer?, shutoff: Shutoff) -> Bool {
  spec micros = shutoff.back_by.micros() - shutoff.off_from.micros()

  claim result == if offer is some(Offer { hours, .. }) { hours.units * 360_000_000 <= micros }

  offered = offer else return true
  duration(offered.hours) <= shutoff.back_by - shutoff.off_from
}

pub fn Proposal.offer(self, method: Method) -> Offer? {
  claim result == match method {
    :patch => @patch
    :replacement => @replacement
  }

  if method is :patch { @patch } else { @replacement }
}

pub fn Proposal.fewest_hours(self) -> Hours { @hours_range().0 }

pub fn Proposal.most_hours(self) -> Hours {
  claim every method: Method {
    if @offer(method) is some(offer) { offer.hours <= result }
  }

  claim @patch?.hours == result or @replacement?.hours == result

  @hours_range().1
}

fn Proposal.hours_range(self) -> (Hours, Hours) {
  match (@patch?.hours, @replacement?.hours) {
    (some(a), some(b)) => if a <= b { (a, b) } else { (b, a) }
    (some(only), none) | (none, some(only)) => (only, only)
    (none, none) => never
  }
}

pub fn Proposal.terms_for(self, party: Party) -> Terms {
  match party {
    :boss => :method(Scope {
      stretch: @stretch,
      has_patch: @patch is not none,
      has_replacement: @replacement is not none,
    })
    :owner =>
      :price(Quote { stretch: @stretch, patch: @patch?.price, replacement: @replacement?.price })
    :owner_at_home | :tenant(_) => :shutoff(Outage { shutoff: @shutoff, hours: @most_hours() })
  }
}
