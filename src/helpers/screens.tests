// Opens the page's screens, works their controls and reads them back.
import test_tabs { BrowserTab, css }
import server/scenarios { TestClient, wait }
import ./cast { Dig }

pub fn sign_in_by_form(tab: BrowserTab, name: Str, password: Str) {
  tab.type("Email", "{name}@example.com")
  tab.type("Password", password)
  tab.click("Sign in")
}

pub fn job_tab(person: TestClient, dig: Dig) -> BrowserTab { person.open_tab("/jobs/{dig.id}") }

pub fn holdup(tab: BrowserTab) -> Text {
  wait(3s)  // Someone else's change takes a moment to arrive.
  tab.texts(css(".holdup, .holdup-detail")).join(" / ")
}

// Whether this is in sight, between the bars at the top and the foot of the phone.
pub fn is_in_sight(phone: BrowserTab, target: Str) -> Bool {
  box = phone.bounding_boxes(target)[0]
  top = phone.bounding_box(css(".shell > header"))
  box.y >= top.y + top.height and box.y + box.height <= phone.bounding_box(css("nav")).y
}

pub fn details_tab(person: TestClient, dig: Dig) -> BrowserTab {
  person.open_tab("/jobs/{dig.id}/details")
}

pub fn choose(tab: BrowserTab, field: Str, name: Str) {
  tab.type(field, name)
  tab.click("{name} ({name.lower_ascii()}@example.com)")
}

pub fn remove_tenant(tab: BrowserTab, name: Str) {
  tab.click("Remove: {name} ({name.lower_ascii()}@example.com)")
}
