// Staff open and correct jobs through the page.
import test_tabs { css }
import server/scenarios
import ./helpers/accounts { id_of, invited }
import ./helpers/cast {
  approve, approved_dig, open_dig, requested_duplex, revise, saved_details, usual_request, verdicts,
}
import ./helpers/inbox { mailed_by }
import ./helpers/screens { choose, details_tab, job_tab, remove_tenant }
import ./jobs
import ./main { play }

with scenarios, test_tabs

test "a plumber opens a job, inviting its tenant on the way" {
  play(() => {
    dig = open_dig()
    tab = dig.plumber.open_tab("/")
    tab.click("Open a job")
    tab.type("Address", "9 Fern Lane")
    choose(tab, "Owner", "Olga")
    choose(tab, "Boss", "Bea")
    tab.click("Open the job")
    expect tab.count(css(".field-error")) == 1

    tab.click("Invite a customer")
    tab.type("Their name", "Nell")
    tab.type("Their email", "nell@example.com")
    tab.click("Invite")
    choose(tab, "Tenants", "Nell")
    tab.click("Open the job")
    expect tab.is_visible("No extra work so far") and tab.is_visible("Request extra work")
    people = copy dig.owner.send(Server.jobs.mine())[0].people
    expect (people.plumber.name, people.boss.name, people.tenants.values()[0].name)
      == ("Pete", "Bea", "Nell")
  })
}

test "a new owner has to accept the price afresh" {
  play(() => {
    (dig, _) = (approved_dig(), invited("Nell"))
    tab = job_tab(dig.boss, dig)
    tab.click("Details")
    expect tab.value("Owner") == "Olga (olga@example.com)"
    choose(tab, "Owner", "Nell")
    tab.click("Save")
    expect tab.is_visible("Waiting on Nell") and tab.is_visible("Bea changed the owner")
    expect verdicts(dig) == [:yes, :waiting, :yes]
  })
}

test "after a request, the plumber's form says that only a boss can replace a customer" {
  play(() => {
    (dig, _) = (open_dig(), invited("Nell"))
    notice = "The request has been sent, so only a boss can replace the owner, remove or replace a tenant, or clear the tick."
    expect not details_tab(dig.plumber, dig).is_visible(notice)
    revise(dig, usual_request())
    expect not details_tab(dig.boss, dig).is_visible(notice)
    tab = details_tab(dig.plumber, dig)
    expect tab.is_visible(notice)
    field = each("Owner", "Tenants")
    if field == "Tenants" { remove_tenant(tab, "Tom") }
    choose(tab, field, "Nell")
    tab.click("Save")
    expect tab.is_visible("Nothing was saved. Only a boss can stop someone from being asked.")
  })
}

test "the form warns that a new address clears the answers, before it's saved" {
  play(() => {
    dig = open_dig()
    expect details_tab(dig.plumber, dig).count(css("form .alert")) == 0
    revise(dig, usual_request())
    approve(dig)
    tab = details_tab(dig.plumber, dig)
    expect tab.has_text(css("form .alert"), "clears every answer")
    tab.type("Address", "90 Birch Road")
    tab.click("Save")
    expect tab.is_visible("Waiting on Bea, Olga, and Tom") and not tab.is_visible("Start the patch")
  })
}

const tick = "Ask the owner about the shutoff"
const not_picked = "Choose one of the options."

test "Details saves nothing until a tenant who is typed has been picked" {
  play(() => {
    (dig, _) = (approved_dig(), invited("Nell"))
    history = dig.plumber.send(Server.jobs.history(dig.id))
    tab = details_tab(dig.plumber, dig)
    tab.click(tick)
    tab.type("Tenants", "Nell")
    tab.press("tab")
    tab.click("Save")
    expect tab.texts(css(".field-error")) == [not_picked]
    expect tab.is_checked(tick) and tab.value("Tenants") == "Nell"
    expect dig.plumber.send(Server.jobs.details_of(dig.id)) == dig.details
    expect dig.plumber.send(Server.jobs.history(dig.id)) == history

    choose(tab, "Tenants", "Nell")
    expect mailed_by(() => tab.click("Save")) == ["olga", "nell"]
    expect tab.is_visible("Waiting on Olga and Nell")
  })
}

test "no job is opened until a tenant who is typed has been picked or cleared" {
  play(() => {
    (dig, _) = (open_dig(), invited("Nell"))
    tab = dig.plumber.open_tab("/jobs/new")
    tab.type("Address", "9 Fern Lane")
    choose(tab, "Owner", "Olga")
    choose(tab, "Boss", "Bea")
    choose(tab, "Tenants", "Tom")
    tab.type("Tenants", "Nell (nell@example.com)")
    tab.press("tab")
    tab.click("Open the job")
    expect tab.texts(css(".field-error")) == [not_picked]
    expect dig.plumber.send(Server.jobs.mine()).size == 1

    tab.type("Tenants", each("", "   ", "\u{a0}\u{3000}"))
    tab.click("Open the job")
    opened = copy dig.plumber.send(Server.jobs.mine())[0]
    expect opened.address == "9 Fern Lane"
    expect opened.people.tenants.values().map(it => copy it.name) == ["Tom"]
  })
}

// What someone may do between typing in a field and sending its form.
type Detour = nothing_else | escape | remove_a_tenant | pick_elsewhere | reload

test "whatever is typed in a field for people, a form that saves has everyone whom it showed" {
  set_time_limit(2m)
  play(() => {
    (dig, _, _) = (requested_duplex().0, invited("Walt"), invited("Cy", :boss))
    tab = details_tab(dig.boss, dig)
    (field, name) = each(("Owner", "Walt"), ("Tenants", "Walt"), ("Plumber", "Cy"), ("Boss", "Cy"))
    tab.type(field, each(Text(name), "{name} ({name.lower_ascii()}@example.com)"))
    match each(Detour.all) {
      :nothing_else => {}
      :escape => for _ in 0..2 { tab.press("escape") }
      :remove_a_tenant => remove_tenant(tab, "Nell")
      :pick_elsewhere => choose(tab, if field == "Boss" { "Plumber" } else { "Boss" }, "Bea")
      :reload => tab.reload()
    }

    shown = tab.value(field)
    tab.press_in("Address", "enter")
    saved = saved_details(dig)
    if tab.address() == "/jobs/{dig.id}" {
      named = [saved.plumber_id] + saved.parties().map(party => saved.person(party))
      expect named.has(id_of(dig.boss, name.lower_ascii())) == shown.contains(name)
    } else {
      expect saved == dig.details and tab.texts(css(".field-error")) == [not_picked]
      expect shown.contains(name) and tab.value(field) == shown
    }
  })
}
