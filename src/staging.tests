// Helpers for the tests that run the real server. Its network, disk and clock are simulated, and
// the clock starts just after 09:00 on 2027-03-01.
import json
import server/scenarios { Reply, TestClient, anonymous, as_user, wait }

// ## People

pub fn sign_up(name: Str) -> TestClient {
  as_user(name).with_login(anonymous().post("/join", "name={name}&password={name}+password", :form))
}

pub fn log_in(name: Str) -> TestClient {
  as_user(name)
    .with_login(anonymous().post("/login", "name={name}&password={name}+password", :form))
}

// ## Bodies of requests

// 2027-03-02T00:00:00Z, which is 15 hours after the server starts.
pub const midnight = Moment.from_seconds(1_803_945_600)

// The shadow moves east at 10 km/s.
pub fn event_body(observers: List<Text>, title: Text? = none, deadline: Moment = midnight) -> Text {
  json.object()
    .put("title", title else "Pallas, with {observers.first() else "nobody"}")
    .object("shadow", json.object().put("speed_km_s", 10).put("direction_deg", 90))
    .put("deadline", deadline)
    .put("observers", observers)
    .finish()
}

// What a sighting's `kind` can be.
pub const kinds: List<Text> = ["blink", "miss", "clouded_out"]

pub fn report_body(north_km: Int, sighting: Str) -> Text {
  `{"position":{"east_km":0,"north_km":` + "{north_km}" + `},"sighting":` + sighting + "}"
}

pub fn blink_between(
  north_km: Int,
  vanished_at: Str,
  reappeared_at: Str,
  uncertainty_ms: Int = 10,
) -> Text {
  sighting = json.object()
    .put("kind", "blink")
    .put("vanished_at", vanished_at)
    .put("reappeared_at", reappeared_at)
    .put("uncertainty_ms", uncertainty_ms)
  report_body(north_km, sighting.finish())
}

// The times are counted from 2027-01-08T03:00:00Z.
pub fn blink(
  north_km: Int,
  vanished: Duration,
  reappeared: Duration,
  uncertainty_ms: Int = 10,
) -> Text {
  blink_between(north_km, timestamp(vanished), timestamp(reappeared), uncertainty_ms)
}

// This is spelled out by hand, since tests compare it with what the server's formatter writes.
pub fn timestamp(after_three: Duration) -> Text {
  ms = after_three.ms()
  (hour, minute, second) = (3 + ms / 3_600_000, ms / 60_000 % 60, ms / 1_000 % 60)
  "2027-01-08T{hour.zero_pad(2)}:{minute.zero_pad(2)}:{second.zero_pad(2)}.{(ms % 1_000).zero_pad(3)}Z"
}

pub fn miss(north_km: Int) -> Text { report_body(north_km, `{"kind":"miss"}`) }
pub fn clouded_out(north_km: Int) -> Text { report_body(north_km, `{"kind":"clouded_out"}`) }

pub fn replacing(report: Str) -> Text { `{"reason":"A slip","report":` + report + "}" }
pub fn offsetting(ms: Int) -> Text { `{"reason":"My clock","clock_offset_ms":` + "{ms}}" }

pub fn selecting(set_aside: List<Text>, amendments: List<Int>) -> Text {
  json.object().put("set_aside", set_aside).put("amendments", amendments).finish()
}

pub fn with_reason(selection: Str) -> Text { `{"reason":"Bad data",` + selection[1..] }

pub fn revising(set_aside: List<Text>, amendments: List<Int>) -> Text {
  with_reason(selecting(set_aside, amendments))
}

// ## Events

// Returns the new event's path.
pub fn create_event(organizer: TestClient, observers: List<Text>) -> Text {
  "/events/{organizer.post("/events", event_body(observers)).text_at("id")}"
}

// People who have signed up. Org organizes all of their events, and Zed takes part in none.
pub data Club { people: Map<Text, TestClient> }

pub fn Club.new(observers: [Text]) -> Club {
  var people = Map<Text, TestClient>()
  for name in observers + ["org", "zed"] { people[name] = sign_up(name) }
  Club { people }
}

pub fn Club.list(self, name: Str, query: Str = "") -> Reply { @people[name].get("/events?{query}") }

// One of a club's events, with its path and the reply that created it.
pub data Night { club: Club, path: Text, created: Reply }

// Creates an event for these observers, and seals each report that isn't none.
pub fn Club.hold(
  self,
  sent: [(Text, Text?)],
  title: Text? = none,
  deadline: Moment = midnight,
) -> Night {
  created = @people["org"].post("/events", event_body(sent.map(it => it.0), title, deadline))
  night = Night { club: self, path: "/events/{created.text_at("id")}", created }
  for (name, report) in sent {
    if report is some(body) { expect night.post(name, "report", body).status() == 201 }
  }

  night
}

// The first event of a new club.
pub fn hold_night(sent: [(Text, Text?)]) -> Night { Club(sent.map(it => it.0)).hold(sent) }

pub fn Night.show(self, name: Str) -> Reply { @club.people[name].get(@path) }

pub fn Night.get(self, name: Str, route: Str) -> Reply { @club.people[name].get("{@path}/{route}") }

pub fn Night.post(self, name: Str, route: Str, body: Str) -> Reply {
  @club.people[name].post("{@path}/{route}", body)
}

pub fn Night.post_with_key(self, key: Str, call: (Str, Str, Text)) -> Reply {
  (name, route, body) = call
  @club.people[name].with_header("idempotency-key", key).post("{@path}/{route}", body)
}

// ## Nights that need mending

// In these three, the asteroid is a ball 100 km across. Here Cyd mistyped a time by a minute.
pub fn night_with_slip(fay_reports: Bool = true) -> Night {
  hold_night([
    ("ann", blink(-40, 7s, 13s)),
    ("bob", blink(-14, 5.2s, 14.8s)),
    ("cyd", blink(0, 5s, 75s)),
    ("dee", blink(30, 6s, 14s)),
    ("eli", miss(60)),
    ("fay", if fay_reports { clouded_out(10) } else { none }),
  ])
}

// Ann's clock is a second ahead, and three chords can't show whose it is.
pub fn night_with_offset() -> Night {
  hold_night([
    ("ann", blink(-40, 8s, 14s)),
    ("cyd", blink(0, 5s, 15s)),
    ("dee", blink(30, 6s, 14s)),
  ])
}

// Eli's miss is inside the shadow, and Gus never reports.
pub fn night_with_false_miss() -> Night {
  night = hold_night([
    ("ann", blink(-40, 7s, 13s)),
    ("bob", blink(-14, 5.2s, 14.8s)),
    ("cyd", blink(0, 5s, 15s)),
    ("dee", blink(30, 6s, 14s)),
    ("eli", miss(35)),
    ("gus", none),
  ])
  wait(15h + 1s)
  night
}

// ## Replies

pub fn has_axes(reply: Reply, major_km: F64, minor_km: F64) -> Bool {
  reply.json_at("findings.ellipse.major_axis_km").to_float() is some(major)
    and reply.json_at("findings.ellipse.minor_axis_km").to_float() is some(minor)
    and (major - major_km).abs() <= 0.01
    and (minor - minor_km).abs() <= 0.01
}

pub fn has_size(reply: Reply, crossings: Int, minimum_km: Str) -> Bool {
  reply.int_at("findings.distinct_crossings") == crossings
    and reply.json_at("findings.minimum_size_km") == minimum_km
}
