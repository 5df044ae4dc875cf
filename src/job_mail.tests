import calls { Edit }
import server/scenarios { checkpoint, last_as_reply, set_peer, wait }
import ../share/terms { Offer }
import ./account { signed_in }
import ./cast { Dig, approve, correct, open_dig, revise, say, usual_request }
import ./job { Details }
import ./main { play }
import ./people { id_of, invited }
import ./requests { Request }

fn mailed_by(step: fn()) -> List<Text> {
  since = checkpoint()
  step()
  wait(20s)
  cast: List<Text> = ["pete", "bea", "olga", "tom"]
  cast.filter(name => not since.outgoing_calls("MAIL {name}@example.com").is_empty())
}

test "people are mailed when it's their move, and not otherwise" with scenarios {
  play(() => {
    (dig, since) = (open_dig(), checkpoint())
    expect mailed_by(() => revise(dig, usual_request())) == ["bea", "olga", "tom"]
    expect last_as_reply(since.outgoing_calls("MAIL tom@example.com")).body.lines() == [
      "The crew is waiting for your answer at 14 Alder Street.",
      "",
      "https://app.example/jobs/{dig.id}",
    ]

    expect mailed_by(() => approve(dig)) == ["pete"]
    dearer = Request { ..usual_request(), patch: Offer { price: 2100, hours: 2 } }
    expect mailed_by(() => revise(dig, dearer)) == ["olga"]
    expect mailed_by(() => say(dig.owner, dig, :no("Too much."))) == ["pete"]
  })
}

test "a plumber or a boss who is now just a customer isn't mailed about the house" with scenarios {
  play(() => {
    (dig, admin) = (open_dig(), signed_in("admin"))
    admin.send(Server.people.set_role(dig.details.plumber_id, :customer))
    admin.send(Server.people.set_role(dig.details.boss_id, :customer))
    expect mailed_by(() => revise(Dig { ..dig, plumber: admin }, usual_request()))
      == ["olga", "tom"]
    expect mailed_by(() => say(dig.owner, dig, :no("Too much."))).is_empty()
  })
}

fn end_outage() {
  set_peer("smtp", :ok)
  wait(2m)
}

test "mail that waited for the relay doesn't go to a tenant who has been replaced" with scenarios {
  play(() => {
    (dig, (_, tenant_id)) = (open_dig(), invited("Nell"))
    set_peer("smtp", :down)
    revise(dig, usual_request())
    correct(dig, Details { ..dig.details, tenant_id })
    expect mailed_by(end_outage) == ["bea", "olga"]
  })
}

test "no price, note or reason is mailed or logged" with scenarios {
  play(() => {
    (dig, since) = (open_dig(), checkpoint())
    revise(dig, Request { ..usual_request(), patch: Offer { price: 987.65, hours: 2 } })
    approve(dig)
    say(dig.owner, dig, :no("Too much."))
    wait(20s)
    expect since.places_reached("14 Alder Street").has(:mail("tom@example.com"))
    for secret in ["987.65", "Rusted through", "Too much"] {
      expect since.places_reached(secret).is_empty()
    }
  })
}
