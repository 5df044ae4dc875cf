// The boss, the owner and the tenant answer through the page.
import test_tabs { BoundingBox, css }
import server/scenarios { TestClient, wait }
import ../share/terms { Reply }
import ./helpers/accounts { invited }
import ./helpers/cast {
  Dig, approve, approved_dig, dearer_request, requested_dig, revise, say, ticked_dig, usual_request,
  verdicts,
}
import ./helpers/screens { is_in_sight, job_tab }
import ./jobs
import ./main { play }
import ./requests { Request }

with scenarios, test_tabs

test "each of the three is asked about their own part" {
  play(() => {
    dig = requested_dig()
    (boss, owner, tenant) =
      (job_tab(dig.boss, dig), job_tab(dig.owner, dig), job_tab(dig.tenant, dig))
    expect boss.has_text(css(".answer"), "12 to 30 ft from the street")
    expect boss.has_text(css(".answer"), "may pick a patch or a full replacement")
    boss.click("Approve the method")
    owner.click("Accept the full replacement at $6,400")
    expect owner.is_visible("You accepted the full replacement at $6,400.")
    expect tenant.texts(css(".outage"))
      == ["It would go off at 12:00 PM today or later, for up to 6 hours, and be back by 8:00 PM."]
    tenant.click("Agree to the shutoff")
    expect tenant.is_visible("All three said yes")
  })
}

test "a no needs a reason, and can be taken back" {
  play(() => {
    dig = approved_dig()
    tab = job_tab(dig.tenant, dig)
    tab.click("Change my answer")
    tab.click("Decline")
    tab.click("Send my no")
    expect tab.is_visible("Say why, in up to 300 characters.")
    tab.type("Reason", "After 1, please.")
    tab.click("Send my no")
    expect verdicts(dig)[2] == :no("After 1, please.") and tab.is_visible("You said no.")
    tab.click("Change my answer")
    tab.click("Agree to the shutoff")
    expect verdicts(dig)[2] is :yes
  })
}

test "a price that changes under the owner's finger isn't accepted by that press" {
  play(() => {
    dig = requested_dig()
    tab = job_tab(dig.owner, dig)
    revise(dig, dearer_request())
    wait(3s)
    tab.click("Accept the patch at $2,100")
    expect tab.has_text(css("body"), "has changed since") and verdicts(dig)[1] is :waiting
    tab.click("Accept the patch at $2,100")
    expect verdicts(dig)[1] is :yes
  })
}

test "an answer is saved once, whatever the network does" {
  play(() => {
    dig = requested_dig()
    tab = job_tab(dig.boss, dig)
    tab.set_network(each(:lost_request(1), :lost_reply(1), :repeat(5s)))
    tab.click("Approve the method")
    wait(45s)
    expect tab.is_visible("You approved the method.")
    expect dig.boss.send(Server.jobs.history(dig.id)).count(line => line.who == "Bea") == 1
  })
}

test "people who come too late are told so" {
  play(() => {
    dig = requested_dig()
    wait(6h)
    owner = job_tab(dig.owner, dig)
    expect owner.texts(css(".answer .alert"))
      == ["It's too late to finish the full replacement in time, so it would need a new shutoff."]
    owner.close()
    wait(4h)
    tenant = job_tab(dig.tenant, dig)
    expect tenant.is_visible("That shutoff is on hold")
      and not tenant.is_visible("Agree to the shutoff")
  })
}

test "a tenant can take back an expired yes, so that a quicker pick doesn't revive it" {
  play(() => {
    dig = approved_dig()
    say(dig.owner, dig, :pick(:replacement))
    wait(6h)
    say(dig.tenant, dig, :no("We've made other plans."))
    say(dig.owner, dig, :pick(:patch))
    expect job_tab(dig.plumber, dig).is_visible("Tom said no")
  })
}

test "when another boss stands in, the answer is shown as theirs" {
  play(() => {
    (dig, (partner, _)) = (requested_dig(), invited("Max", :boss))
    say(partner, dig, :no("Bore it instead."))
    expect job_tab(dig.plumber, dig).is_visible("Max said no")
    expect not job_tab(dig.owner, dig).screen().contains("Bore it")
  })
}

test "a boss isn't told that another boss's no was their own" {
  play(() => {
    (dig, (partner, _)) = (requested_dig(), invited("Max", :boss))
    say(partner, dig, :no("Bore it instead."))
    expect job_tab(dig.boss, dig).texts(css(".holdup, .answer h2"))
      == ["Max said no", "Max said no."]
  })
}

test "every screen puts the method's answer down to whoever gave it" {
  play(() => {
    (dig, (partner, _)) = (requested_dig(), invited("Max", :boss))
    bosses = [("Bea", copy dig.boss), ("Max", partner)]
    (giver_name, giver) = bosses[each(0, 1)]
    (reply, deed) = each((Reply.yes, "approved the method"), (Reply.no("Bore it."), "said no"))
    say(giver, dig, reply)
    for (name, reader) in bosses {
      (tab, who) = (job_tab(reader, dig), if name == giver_name { "You" } else { giver_name })
      expect tab.texts(css(".answer h2")) == ["{who} {deed}."]
      expect tab.is_visible("Change my answer") == (name == giver_name)
      expect tab.texts(css(".approvals small"))[0] == "{giver_name}, boss"
      expect tab.texts(css(".holdup"))
        == [if reply is :yes { "Waiting on Olga and Tom" } else { "{who} said no" }]
    }
  })
}

test "the boss is told if just one method is offered" {
  play(() => {
    dig = requested_dig()
    revise(dig, Request { ..usual_request(), patch: none })
    expect job_tab(dig.boss, dig).has_text(css(".answer"), "only a full replacement")
    revise(dig, Request { ..usual_request(), replacement: none })
    expect job_tab(dig.boss, dig).has_text(css(".answer"), "only a patch")
  })
}

test "on a phone, anyone who is being asked has a button in sight that leads to their questions" {
  set_time_limit(2m)
  play(() => {
    dig = ticked_dig()
    revise(dig, Request { ..usual_request(), note: "Rusted through. ".repeat(60) })
    for (person, button, yeses) in [
      (dig.boss, "Go to your question", ["Approve the method", "Decline"]),
      (dig.tenant, "Go to your question", ["Agree to the shutoff", "Decline"]),
      (dig.owner, "Go to your questions", ["Accept the patch at $1,850", "Agree to the shutoff"]),
    ] {
      phone = job_tab(person, dig)
      phone.resize(390, 800)
      expect is_in_sight(phone, button) and is_in_sight(phone, css(".deadline"))
      expect not is_in_sight(phone, yeses[1])
      phone.click(button)
      expect is_in_sight(phone, css(".answer h2")) and yeses.all(yes => is_in_sight(phone, yes))
      phone.close()
    }
  })
}

test "a double tap on that button doesn't accept the price that it brings under the finger" {
  play(() => {
    dig = ticked_dig()
    revise(dig, usual_request())
    (phone, button) = (job_tab(dig.owner, dig), "Go to your questions")
    phone.resize(390, 800)
    finger = BoundingBox {
      x: 100.0,
      y: phone.bounding_box(button).y + 45.0,
      width: 1.0,
      height: 1.0,
    }

    phone.point_at(button, 70.0, 45.0)
    phone.double_click(button)
    wait(3s)
    expect phone.bounding_boxes(css(".answer .primary")).any(box => box.overlaps(finger))
    expect verdicts(dig)[1] is :waiting
  })
}

test "that button is only for someone who has a question to answer" {
  play(() => {
    dig = ticked_dig()
    revise(dig, usual_request())
    approve(dig)
    for person in [copy dig.plumber, copy dig.boss, copy dig.tenant] {
      expect headline_buttons(person, dig).is_empty()
    }

    expect headline_buttons(dig.owner, dig) == ["Go to your question"]
    wait(10h)
    expect headline_buttons(dig.owner, dig).is_empty()
  })
}

fn headline_buttons(person: TestClient, dig: Dig) -> List<Text> {
  tab = job_tab(person, dig)
  labels = tab.texts(css(".headline button"))
  tab.close()
  labels
}

test "an expired request prompts nobody from their list, but only the shutoff is on hold" {
  play(() => {
    dig = requested_dig()
    wait(10h)  // It's 7:00 PM.
    for person in [copy dig.boss, copy dig.owner, copy dig.tenant] {
      home = person.open_tab("/")
      expect home.is_visible("Out of time") and not home.is_visible("Review and answer")
      home.close()
    }

    (bea, olga, tom) = (job_tab(dig.boss, dig), job_tab(dig.owner, dig), job_tab(dig.tenant, dig))
    prompts = css(".headline button, .answer h2")
    expect bea.texts(prompts) == ["Go to your question", "Do you approve the method?"]
    expect olga.texts(prompts) == ["Go to your question", "Pick an option, and accept its price"]
    expect tom.texts(prompts) == ["That shutoff is on hold"]
  })
}
