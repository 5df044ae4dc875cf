// Wording that's the same on the page as in the history and the mail.
import ./terms { Dollars, Hours, Stretch }
import ./words { Party }

pub fn dollars(price: Dollars) -> Text {
  (whole, cents) = (price.units / 100, price.units % 100)
  if cents == 0 { "${whole.with_commas()}" } else { "${whole.with_commas()}.{cents.zero_pad(2)}" }
}

expect dollars(1850) == "$1,850" and dollars(0) == "$0" and dollars(12.05) == "$12.05"

pub fn hours_text(hours: Hours) -> Text {
  if hours.units % 10 == 0 {
    (hours.units / 10).with_noun("hour", "hours")
  } else {
    "{hours} hours"
  }
}

expect hours_text(1) == "1 hour" and hours_text(6) == "6 hours" and hours_text(0.5) == "0.5 hours"

pub fn stretch_text(stretch: Stretch) -> Text {
  "{stretch.start} to {stretch.end} ft from the street, on a line of {stretch.length} ft"
}

// A heading in the history is someone's name at the time, and then this.
pub fn after_name(now_called: Text?, action: Str) -> Text {
  if now_called is some(name) { " (now called {name}) {action}" } else { " {action}" }
}

// "All three" needs three people. An empty house has three parties too, but two are its owner.
pub fn all_said_yes(asked: [Party]) -> Text {
  if asked is [:boss, :owner, :tenant(_)] { "All three said yes" } else { "Everyone said yes" }
}
