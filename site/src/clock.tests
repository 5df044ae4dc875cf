// A scene's phone and server share a clock, so these give the page a fake server with its own.
import test_server { TestRequest, TestResponse, event_stream, text_response }
import test_tabs { BrowserTab, css, open_tab, wait }
import time

// The phone's clock starts just after 9:00 AM, and is `lag` behind the server's. The time takes
// `delay` to get back to the phone.
type FakeServer { lag: Duration = 0s, delay: Duration = 0s, tells_time: Bool = true }

FakeServer is Server {
  fn handle(edit self, request: TestRequest) -> TestResponse? {
    match request.path.cut('?').0 {
      "/_calls/jobs/time_now" if not @tells_time => none
      "/_calls/jobs/time_now" => json_response("\"{Clock.now() + @lag}\"").after(@delay)
      "/_calls/account/my_name" => json_response(`"Pete"`)
      "/_calls/account/is_staff" => json_response("true")
      "/_calls/account/is_boss" | "/_calls/account/is_sample" => json_response("false")
      "/_calls/jobs/mine" => json_response("[{job_due_by_six}]")
      "/_calls/live" => event_stream()
      else => text_response(404, "")
    }
  }
}

fn json_response(body: Str) -> TestResponse {
  TestResponse { status: 200, body, headers: [("content-type", "application/json")] }
}

const job_due_by_six = `
  {
    "id": "1", "address": "14 Alder Street", "zone": "UTC", "is_sample": false, "seat": "plumber",
    "people": {
      "plumber": {"name": "Pete", "phone": ""}, "boss": {"name": "Bea", "phone": ""},
      "owner": {"name": "Olga", "phone": ""}, "tenants": {"2": {"name": "Tom", "phone": ""}}
    },
    "stage": "open", "questions": [],
    "progress": {"status": "waiting", "expires_at": "2027-03-01T18:00:00Z"},
    "request": {
      "note": "", "stretch": {"start": 12, "end": 30, "length": 60},
      "options": [{"method": "patch", "hours": 2, "last_yes": "2027-03-01T18:00:00Z"}],
      "shutoff": {"off_from": "2027-03-01T12:00:00Z", "back_by": "2027-03-01T20:00:00Z"},
      "approvals": [{"party": "owner", "verdict": "waiting"}]
    }
  }
  `

fn countdown(phone: BrowserTab) -> List<Text> { phone.texts(css(".time-left")) }

test "the time left stays right when a fast phone's clock is put right"
    with test_tabs, Server = FakeServer { lag: -3h } {
  phone = open_tab("/")
  wait(15s)
  expect countdown(phone) == ["11 h 59 min left"]
  Server.lag = 0s
  wait(1m)
  expect countdown(phone) == ["8 h 58 min left"]
}

// Whether the phone shows the minutes that are left by the server's clock, give or take a tick.
fn agrees_with_server(phone: BrowserTab, server_time: Moment) -> Bool {
  left = (time.parse("2027-03-01T18:00:00Z") else panic("that's a time")) - server_time
  [left, left + tick].any(allowed => countdown(phone) == [time_left(allowed)])
}

test "whatever has gone wrong, the phone has the server's time within a minute"
    with test_tabs, Server = FakeServer {} {
  Server.lag = each(-3h, 0s, 7m)
  Server.delay = each(0s, 9s)
  Server.tells_time = each(true, false)
  phone = open_tab("/")
  wait(2m)
  Server.lag = each(-3h, 0s, 7m, 8h)
  Server.delay = 0s
  Server.tells_time = true
  wait(1m)
  for _ in 0..15 {
    expect agrees_with_server(phone, Clock.now() + Server.lag)
    wait(4s)
  }
}

test "a slow network doesn't make a right clock wrong"
    with test_tabs, Server = FakeServer { delay: 9s } {
  phone = open_tab("/")
  wait(61s)
  expect countdown(phone) == ["8 h 58 min left"]
}
