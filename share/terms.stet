// The parts of a request for extra work, and what each person is asked to agree to.

pub table Method | label: Str         | noun: Str {
  patch          | "Patch"            | "the patch"
  replacement    | "Full replacement" | "the full replacement"
}

pub type Dollars = Decimal(2)
pub type Price = Dollars where 0 <= it.units <= 100_000_000, "Enter from $0 to $1,000,000."
pub type Hours = Decimal(1) where 1 <= it.units <= 240, "Enter from 0.1 to 24 hours."

pub fn duration(hours: Hours) -> Duration {
  claim result.seconds() * 10 == hours.units * 3600

  6m * hours.units
}

pub type Feet = Int where 0 <= it <= 5_280, "Enter whole feet, up to 5,280."

// The bad part of a line that's `length` long. It's measured from the street.
pub data Stretch { start: Feet, end: Feet, length: Feet }
  where start < end <= length, "The bad stretch has to end after it starts, and fit on the line."

pub data Offer { price: Price, hours: Hours }

// The water goes off no earlier than `off_from`, and is on again by `back_by`.
pub data Shutoff { off_from: Moment, back_by: Moment }

// The latest moment at which a yes still gets the water back in time.
pub fn Shutoff.last_yes(self, hours: Hours) -> Moment { @back_by - duration(hours) }

// What the boss approves.
pub data Scope { stretch: Stretch, has_patch: Bool, has_replacement: Bool }

// What the owner picks from.
pub data Quote { stretch: Stretch, patch: Price?, replacement: Price? }

pub fn Quote.price(self, method: Method) -> Price? {
  if method is :patch { @patch } else { @replacement }
}

// What each household agrees to. `hours` is the longest that the water could be off.
pub data Outage { shutoff: Shutoff, hours: Hours }

pub type Terms = method(Scope) | price(Quote) | shutoff(Outage)

pub type Reason = Text
  where not it.is_blank() and it.char_count() <= 300, "Say why, in up to 300 characters."

// The owner's yes is a pick.
pub type Reply = yes | pick(Method) | no(Reason)

pub fn Reply.fits(self, terms: Terms) -> Bool {
  match self {
    :yes => terms is not :price(_)
    :pick(method) => terms is :price(quote) and quote.price(method) is not none
    :no(_) => true
  }
}
