// Puts a job's history into words, for one person. What a tenant may not see is left out.
import zone { Zone }
import ../share/terms { Method, Offer, Shutoff }
import ../share/wording { dollars, hours_text, stretch_text }
import ../share/words { Seat }
import ./account
import ./answers { Answer }
import ./events { AskedAgain, Entry, KnownAs }
import ./job { Details }
import ./people_changes { PersonChange }
import ./privacy
import ./proposal { Proposal }
import ./state { State }

// `action` follows the person's name, as in "approved the method". `cleared` has those whom
// it went back to, such as "the owner".
pub data Story { action: Text, facts: List<Text> = [], cleared: List<Text> = [] }

// People choose their own names. Showing both keeps them from hiding behind either.
pub data HistoryLine { who: Text, now_called: Text?, at: Moment, story: Story }

pub fn lines(
  db: State,
  entries: [Entry],
  user_id: Str,
  seat: Seat,
  clocks: Zone,
) -> List<HistoryLine> {
  entries.filter_map(entry => line(db, entry, user_id, seat, clocks))
}

// Returns none if nothing in the entry concerns this person.
pub fn line(db: State, entry: Entry, user_id: Str, seat: Seat, clocks: Zone) -> HistoryLine? {
  told = in_words(db, entry, user_id, seat, clocks)
  if entry.event is :proposed(..) and told.story.facts.is_empty() { none } else { told }
}

// For a revision that only changed what this person may not see, this has just the heading.
pub fn in_words(db: State, entry: Entry, user_id: Str, seat: Seat, clocks: Zone) -> HistoryLine {
  current_name = if entry.user_id == "" {
    "Open Trench"
  } else {
    account.name_of(db, entry.user_id)
  }

  who = entry.name else current_name
  HistoryLine {
    who,
    now_called: if current_name == who { none } else { current_name },
    at: entry.at,
    story: tell(db, entry, user_id, seat, clocks),
  }
}

pub fn tell(db: State, entry: Entry, user_id: Str, seat: Seat, clocks: Zone) -> Story {
  spec has_reason = entry.event is :called_off(_)
    | :answered(Answer { reply: :no(_), .. })
    | :answered_at_home(Answer { reply: :no(_), .. })

  // A reason is shown to the company and to whoever wrote it, and to nobody else.
  claim if has_reason {
    result.facts.is_empty() == (seat is :owner | :tenant and entry.user_id != user_id)
  }

  // Customers are told only which detail changed.
  claim if entry.event is :corrected(..) and seat is :owner | :tenant { result.facts.is_empty() }

  sees_reason = seat.is_staff or entry.user_id == user_id
  match entry.event {
    :opened => Story { action: "opened the job" }
    :proposed(was, now, cleared) => Story {
      action: if was is none { "sent the request" } else { "revised the request" },
      facts: differences(was, now, seat, clocks),
      cleared: names_of(db, cleared, entry.others),
    }
    :answered_at_home(Answer { reply: :no(reason), .. }) => Story {
      action: "declined the shutoff",
      facts: quoted(reason, sees_reason),
    }
    :answered(answer) | :answered_at_home(answer) => tell_answer(answer, seat, sees_reason, clocks)
    :corrected(was, now, cleared) => Story {
      action: "changed {corrections(was, now)}",
      facts: if seat.is_staff { old_and_new(db, was, now, entry.others) } else { [] },
      cleared: names_of(db, cleared, entry.others),
    }
    :made_up(..) => Story { action: "loaded this sample, with a made-up past" }
    :asked_again(cleared) => Story {
      action: "cleared the answers for an earlier address",
      cleared: names_of(db, cleared, entry.others),
    }
    :started => Story { action: "started the work" }
    :finished => Story { action: "turned the water back on" }
    :called_off(reason) => Story {
      action: "called off the job",
      facts: quoted(reason, sees_reason),
    }
  }
}

fn names_of(db: State, cleared: [AskedAgain], names: [KnownAs]) -> List<Text> {
  cleared.map(it => match it {
    :boss => Text("the boss")
    :owner => "the owner"
    :only_tenant => "the tenant"
    :one_of_tenants(id) => name_then(db, names, id)
  })
}

fn quoted(words: Str, is_shown: Bool) -> List<Text> {
  if is_shown { ["“{words}”"] } else { [] }
}

fn tell_answer(answer: Answer, seat: Seat, sees_reason: Bool, clocks: Zone) -> Story {
  if answer.reply is :no(reason) {
    return Story { action: "declined", facts: quoted(reason, sees_reason) }
  }

  match (answer.terms, answer.reply) {
    (:price(quote), :pick(method)) => {
      price = if seat.sees_prices and quote.price(method) is some(amount) {
        " at {dollars(amount)}"
      } else {
        ""
      }

      Story { action: "accepted {method.noun}{price}" }
    }
    (:shutoff(outage), _) => Story {
      action: "agreed to the shutoff",
      facts: [shutoff_text(outage.shutoff, clocks)],
    }
    else => Story { action: "approved the method" }
  }
}

fn differences(was: Proposal?, now: Proposal, seat: Seat, clocks: Zone) -> List<Text> {
  var facts = List<Text>()
  if was?.stretch != now.stretch { facts.push("Bad stretch: {stretch_text(now.stretch)}") }
  facts.extend(Method.all.filter_map(method => offer_change(was, now, method, seat)))
  if was?.shutoff != now.shutoff { facts.push(shutoff_text(now.shutoff, clocks)) }
  if seat.sees_prices and (was?.note else "") != now.note { facts.push("Note: “{now.note}”") }
  facts
}

fn offer_change(was: Proposal?, now: Proposal, method: Method, seat: Seat) -> Text? {
  before = offer_text(if was is some(earlier) { earlier.offer(method) } else { none }, seat)
  after = offer_text(now.offer(method), seat)
  if after == before { return none }
  if was is none { "{method.label}: {after}" } else { "{method.label}: {after} (was {before})" }
}

fn offer_text(offered: Offer?, seat: Seat) -> Text {
  offer = offered else return "not offered"
  if seat.sees_prices {
    "{dollars(offer.price)}, {hours_text(offer.hours)}"
  } else {
    hours_text(offer.hours)
  }
}

fn shutoff_text(shutoff: Shutoff, clocks: Zone) -> Text {
  off = clocks.format("%a, %b %-d, from %-I:%M %p", shutoff.off_from)
  back = clocks.format("%-I:%M %p", shutoff.back_by)
  "Water off: {off}, back by {back}"
}

fn corrections(was: Details, now: Details) -> Text {
  var parts = List<Text>()
  if was.address != now.address { parts.push("the address") }
  changes = people_changes.between(was, now)
  for change in changes {
    if change is :swapped(place, ..) { parts.push("the {place.lower_ascii()}") }
  }

  if changes.any(it => it is :tenant_added(_) | :tenant_removed(_)) { parts.push("the tenants") }
  if was.asks_owner != now.asks_owner { parts.push("whether the owner is asked about the shutoff") }
  parts.join(" and ")
}

fn old_and_new(db: State, was: Details, now: Details, names: [KnownAs]) -> List<Text> {
  var facts = List<Text>()
  if was.address != now.address { facts.push("Address: {now.address} (was {was.address})") }
  facts.extend(people_changes.between(was, now).map(it => person_change_text(db, it, names)))
  if was.asks_owner != now.asks_owner {
    facts.push(
      "Ask the owner about the shutoff: {if now.asks_owner { "ticked" } else { "cleared" }}"
    )
  }

  facts
}

fn person_change_text(db: State, change: PersonChange, names: [KnownAs]) -> Text {
  match change {
    :swapped(place, old_id, new_id) =>
      "{place}: {name_then(db, names, new_id)} (was {name_then(db, names, old_id)})"
    :tenant_added(id) => "Tenant added: {name_then(db, names, id)}"
    :tenant_removed(id) => "Tenant removed: {name_then(db, names, id)}"
  }
}

// An entry that was saved without names has only the current ones.
fn name_then(db: State, names: [KnownAs], user_id: Str) -> Text {
  if names.first_where(it => it.user_id == user_id)?.name is some(name) { return name }
  db.names.get(user_id) else "someone whose invitation was withdrawn"
}

// privacy.stet needs this.
pub proof fn a_revision_is_told_alike(
  was: Proposal?,
  now: Proposal,
  other_was: Proposal?,
  other_now: Proposal,
  clocks: Zone,
) {
  require privacy.proposals_are_alike(was, other_was)
    and privacy.proposals_are_alike(now, other_now)

  claim differences(was, now, :tenant, clocks) == differences(other_was, other_now, :tenant, clocks)
}
