// People are mailed when the work is called off, and the plumber when the owner changes her pick.
import server/scenarios { checkpoint, wait }
import ./helpers/accounts { signed_in }
import ./helpers/cast {
  approve, approved_dig, open_dig, requested_dig, requested_duplex, say, say_at_home,
}
import ./helpers/inbox { mailed_by, only_mail, told }
import ./main { play }
import ./work

with scenarios

const called_off = "The work is called off"
const another_pick = "The owner picked another option"

test "everyone else is told that the work is called off, and only the company why" {
  play(() => {
    dig = requested_dig()
    say(dig.tenant, dig, :yes)
    wait(20s)
    (caller, name, colleague) =
      each((copy dig.plumber, "Pete", "bea"), (copy dig.boss, "Bea", "pete"))
    (since, heading) = (checkpoint(), Text("{name} called off the job"))
    expect mailed_by(() => caller.send(Server.work.call_off(dig.id, "Rain.")))
      == [colleague, "olga", "tom"]
    expect told(since, colleague, dig, called_off) == [[heading, "“Rain.”"]]
    for customer in ["olga", "tom"] { expect told(since, customer, dig, called_off) == [[heading]] }
  })
}

type Standing = unanswered | ready | declined | expired

test "however a request stands, calling it off mails each other person on the job once" {
  set_time_limit(2m)
  play(() => {
    (dig, nell) = requested_duplex(asks_owner: each(true, false))
    standing = each(Standing.all)
    if standing is not :unanswered {
      approve(dig)
      say(nell, dig, if standing is :declined { :no("Not today.") } else { :yes })
      if dig.details.asks_owner { say_at_home(dig.owner, dig, :yes) }
    }

    if standing is :expired { wait(10h) }
    (admin, since) = (signed_in("admin"), checkpoint())
    expect mailed_by(() => admin.send(Server.work.call_off(dig.id, "Rain.")))
      == ["pete", "bea", "olga", "tom", "nell"]
    expect since.places_reached(called_off).size == 5 and since.places_reached("Rain.").size == 2
  })
}

test "calling off a job that has no request mails nobody" {
  play(() => {
    dig = open_dig()
    expect mailed_by(() => dig.plumber.send(Server.work.call_off(dig.id, "Rain."))).is_empty()
  })
}

test "the plumber is told when the owner picks the other option on a job that stays ready" {
  play(() => {
    dig = approved_dig()
    expect mailed_by(() => say(dig.owner, dig, :pick(:patch))).is_empty()
    expect only_mail("pete", dig, another_pick, () => say(dig.owner, dig, :pick(:replacement)))
      == ["Olga accepted the full replacement at $6,400"]
    expect only_mail("pete", dig, another_pick, () => say(dig.owner, dig, :pick(:patch)))
      == ["Olga accepted the patch at $1,850"]
  })
}

test "a pick that's too late, or that makes the job ready again, is told as just that" {
  play(() => {
    dig = approved_dig()
    wait(6h)
    too_late = "Your request needs a new shutoff"
    expect only_mail("pete", dig, too_late, () => say(dig.owner, dig, :pick(:replacement)))
      == ["Olga accepted the full replacement at $6,400"]
    since = checkpoint()
    say(dig.owner, dig, :pick(:patch))
    wait(20s)
    expect told(since, "pete", dig, "All three said yes").size == 1
  })
}

test "another pick mails nobody while the job still waits on the boss" {
  play(() => {
    dig = requested_dig()
    say(dig.tenant, dig, :yes)
    say(dig.owner, dig, :pick(:patch))
    expect mailed_by(() => say(dig.owner, dig, :pick(:replacement))).is_empty()
  })
}
