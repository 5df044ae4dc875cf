// The words that the server and the page both use. A form shows the message after each `where`.

pub type Address = Text
  where not it.is_blank() and it.char_count() <= 120, "Enter an address of up to 120 characters."

// What someone is on one job. A colleague is a plumber whose job it isn't.
pub table Seat | is_staff: Bool | runs_job: Bool | sees_prices: Bool {
  boss         | true           | true           | true
  plumber      | true           | true           | true
  colleague    | true           | false          | true
  owner        | false          | false          | true
  tenant       | false          | false          | false
}

// Someone whose answer the work needs. Each tenant answers the shutoff for their own household.
// So does an owner who is asked about it, as `owner_at_home`, apart from her answer to the price.
pub type Party = boss | owner | owner_at_home | tenant(id: Text)

pub table Party.topic(self) -> Str {
  :boss                        => "Method"
  :owner                       => "Price"
  :owner_at_home or :tenant(_) => "Shutoff"
}

pub fn Party.is_household(self) -> Bool { self is :owner_at_home | :tenant(_) }

pub table Party.seat(self) -> Seat {
  :boss                    => :boss
  :owner or :owner_at_home => :owner
  :tenant(_)               => :tenant
}

// Whether this user, in this seat, gives the party's answer.
pub fn Party.is_answered_by(self, user_id: Str, seat: Seat) -> Bool {
  // Nobody answers as anything but what they are, or for a neighbor.
  claim result == match seat {
    :boss => self is :boss
    :owner => self is :owner | :owner_at_home
    :tenant => self is :tenant(id) and id == user_id
    :plumber | :colleague => false
  }

  if self is :tenant(id) and id != user_id { return false }
  @seat() == seat
}

// A ticked owner is the only person who can be two parties. This keeps whichever of hers is first.
pub fn with_owner_once(parties: [Party]) -> List<Party> {
  first = parties.first_where(party => party.seat() is :owner)
  parties.filter(party => party.seat() is not :owner or first == party)
}
