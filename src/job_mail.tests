import server/scenarios { checkpoint, last_as_reply, wait }
import ../share/terms { Offer }
import ./cast { approve, open_dig, revise, say, usual_request }
import ./main { play }
import ./requests { Request }

fn mailed_by(step: fn()) -> List<Text> {
  since = checkpoint()
  step()
  wait(20s)
  cast: List<Text> = ["pete", "bea", "olga", "tom"]
  cast.filter(name => not since.outgoing_calls("MAIL {name}@example.com").is_empty())
}

test "people are mailed when it's their move, and not otherwise" with scenarios {
  play(() => {
    (dig, since) = (open_dig(), checkpoint())
    expect mailed_by(() => revise(dig, usual_request())) == ["bea", "olga", "tom"]
    expect last_as_reply(since.outgoing_calls("MAIL tom@example.com")).body.lines() == [
      "The crew is waiting for your answer at 14 Alder Street.",
      "",
      "https://app.example/jobs/{dig.id}",
    ]

    expect mailed_by(() => approve(dig)) == ["pete"]
    dearer = Request { ..usual_request(), patch: Offer { price: 2100, hours: 2 } }
    expect mailed_by(() => revise(dig, dearer)) == ["olga"]
    expect mailed_by(() => say(dig.owner, dig, :no("Too much."))) == ["pete"]
  })
}
