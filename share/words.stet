// The words that the server and the page both use. A form shows the message after each `where`.

pub type Address = Text
  where not it.is_blank() and it.char_count() <= 120, "Enter an address of up to 120 characters."

// What someone is on one job. A colleague is a plumber whose job it isn't.
pub table Seat | is_staff: Bool | runs_job: Bool | sees_prices: Bool {
  boss         | true           | true           | true
  plumber      | true           | true           | true
  colleague    | true           | false          | true
  owner        | false          | false          | true
  tenant       | false          | false          | false
}

// The three people whose approval the work needs.
pub table Party | topic: Str {
  boss          | "Method"
  owner         | "Price"
  tenant        | "Shutoff"
}

pub table Seat.party(self) -> Party? {
  :boss                  => :boss
  :owner                 => :owner
  :tenant                => :tenant
  :plumber or :colleague => none
}

// Nobody answers as anything but what they are.
claim every seat: Seat {
  if seat.party() is some(party) { party.name == seat.name }
}
