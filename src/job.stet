// A job is one dig at one house.
import tzdata
import zone { Zone }
import server/store
import ../share/progress { Progress }
import ../share/words { Address, Party, Seat }
import ./answers { Answers }
import ./proposal { Proposal }
import ./roles { Role }

// The key lets a form merge its changes to the list with someone else's, so that it drops nobody
// whom they've added.
pub data Tenant { key id: Text }

pub type Tenants = List<Tenant> where it.size <= 8, "A job can have up to 8 tenants."

// `boss_id` is the boss who is asked, though any boss can answer for them.
pub data Details {
  address: Address,
  plumber_id: Text,
  boss_id: Text,
  owner_id: Text,
  tenants: Tenants,
  asks_owner: Bool = false,  // about the shutoff
} where asks_owner or not tenants.is_empty(), "Name a tenant, or ask the owner about the shutoff."

pub Details is store.Row {
  version = 2

  fn upgrade(take old: DetailsV1) -> Details {
    DetailsV1 { address, plumber_id, boss_id, owner_id, tenant_id } = old
    Details { address, plumber_id, boss_id, owner_id, tenants: [Tenant { id: tenant_id }] }
  }
}

// As they were saved when a job had one tenant.
data DetailsV1 {
  address: Address,
  plumber_id: Text,
  boss_id: Text,
  owner_id: Text,
  tenant_id: Text,
}

pub DetailsV1 is store.Row

pub fn Details.has_tenant(self, user_id: Str) -> Bool { @tenants.any(it => it.id == user_id) }

pub fn Details.asks(self, party: Party) -> Bool {
  match party {
    :boss | :owner => true
    :owner_at_home => @asks_owner
    :tenant(id) => @has_tenant(id)
  }
}

// Everyone who is asked, in the order that they're shown.
pub fn Details.parties(self) -> List<Party> {
  claim every party: Party { result.has(party) == @asks(party) }

  var parties: List<Party> = [:boss, :owner]
  if @asks_owner { parties.push(:owner_at_home) }
  parties.extend(@tenants.map(it => Party.tenant(it.id)))
  parties
}

pub fn Details.person(self, party: Party) -> Text {
  match party {
    :boss => @boss_id
    :owner | :owner_at_home => @owner_id
    :tenant(id) => id
  }
}

pub type Stage = open | started(at: Moment) | finished(at: Moment) | called_off

// `zone` names the time zone at the house.
pub data Job {
  details: Details,
  zone: Text,
  proposal: Proposal? = none,
  answers: Answers = Answers {},
  stage: Stage = :open,
  is_sample: Bool = false,
}

pub fn Job.clocks(self) -> Zone {
  tzdata.load(@zone) else panic("opening a job checks its zone")
}

// Returns what someone with this rank is on this job, or none if it's no business of theirs.
pub fn Job.seat_of(self, user_id: Str, rank: Int) -> Seat? {
  // A tenant who joins the company still doesn't get to see the prices for their home.
  claim (result == some(:tenant)) == @details.has_tenant(user_id)
  claim if result == some(:owner) { user_id == @details.owner_id }
  claim if result == some(:boss) { rank >= Role.boss.rank() }
  claim if result == some(:plumber) {
    user_id == @details.plumber_id and rank >= Role.plumber.rank()
  }

  claim if rank < Role.plumber.rank() {
    (result is not none) == (user_id == @details.owner_id or @details.has_tenant(user_id))
  }

  // Nobody is kept out of a seat that's theirs.
  claim if user_id == @details.owner_id and not @details.has_tenant(user_id) {
    result == some(:owner)
  }

  claim if user_id != @details.owner_id and not @details.has_tenant(user_id) {
    if rank >= Role.boss.rank() {
      result == some(:boss)
    } else if rank >= Role.plumber.rank() {
      result == some(if user_id == @details.plumber_id { Seat.plumber } else { :colleague })
    }
  }

  if @details.has_tenant(user_id) { return :tenant }
  if user_id == @details.owner_id { return :owner }
  if rank >= Role.boss.rank() { return :boss }
  if rank < Role.plumber.rank() { return none }
  if user_id == @details.plumber_id { :plumber } else { :colleague }
}

// The latest moment at which a yes still gets the water back in time. Until the owner picks, the
// quicker option sets it.
pub fn Job.expires_at(self) -> Moment? {
  current = try @proposal
  hours = if @answers.picked() is some(method) and current.offer(method) is some(offer) {
    offer.hours
  } else {
    current.fewest_hours()
  }

  current.shutoff.last_yes(hours)
}

pub fn Job.has_expired(self, now: Moment) -> Bool { @expires_at() is some(limit) and now > limit }

fn Job.has_yes_from(self, party: Party) -> Bool {
  @proposal is some(current)
    and @answers.get(party) is some(answer)
    and answer.is_yes()
    and (not party.is_household() or answer.giver_id == @details.person(party))
    and answer.holds_for(current.terms_for(party))
}

// A household agreed to have their water back by a certain time, so only their yes expires.
pub fn Job.approval_stands(self, party: Party, now: Moment) -> Bool {
  @has_yes_from(party) and not (party.is_household() and @has_expired(now))
}

pub fn Job.all_approvals_stand(self, now: Moment) -> Bool {
  claim result == every party: Party {
    if @details.asks(party) { @approval_stands(party, now) }
  }

  @details.parties().all(party => @approval_stands(party, now))
}

pub fn Job.progress(self) -> Progress {
  // What the page calls ready is just what the server would start.
  claim every now: Moment {
    (result.at(now) is :ready) == (@stage is :open and @all_approvals_stand(now))
  }

  match @stage {
    :started(_) => Progress { status: :under_way }
    :finished(_) => Progress { status: :finished }
    :called_off => Progress { status: :called_off }
    :open => Progress { status: @status_of_request(), expires_at: @expires_at() }
  }
}

fn Job.status_of_request(self) -> progress.Status {
  if @proposal is none { return :digging }
  parties = @details.parties()
  if parties.all(party => @has_yes_from(party)) { return :ready }
  if parties.any(party => @answers.get(party)?.reply is some(:no(_))) {
    :declined
  } else {
    :waiting
  }
}
