// Runs the largest event through the built server, on real sockets and files. It runs in an empty
// folder, with the program's path in PROGRAM, a free port in PORT, and its address in URL.
import exec
import json { Json }
import settings
import web

data Login is Json { name: Text, password: Text }
data Joined is Json { token: Text }
data Event is Json { id: Text }
data Ellipse { major_axis_km: F64, minor_axis_km: F64 }
data Correction { observer: Text, clock_offset_ms: Int }
data Findings { ellipse: Ellipse, corrections: List<Correction> }
data Result is Json { findings: Findings, reports: List<json.RawJson> }

data Tally { blink: Int, miss: Int, clouded_out: Int }
data Listed { sightings: Tally }
data Events is Json { events: List<Listed> }
data Amendments is Json { amendments: List<json.RawJson> }

const max_observers = 200
const max_amendments = 5
const max_revisions = 20

// No character takes more bytes in JSON than this one.
const longest_reason = "\u{1}".repeat(500)

// Starts the server, and waits until it says that it's ready.
fn start() -> exec.Child {
  program = settings.program("PROGRAM") else panic("PROGRAM isn't set")
  options = exec.Start { output: :pipe, error: :inherit, overrides: exec.any_environment() }
  :started(server) = exec.start(program, options) else panic("the server didn't start")
  if Exec.stream(server, :output)?.next() is none { panic("the server didn't start") }
  server
}

fn join(name: Str) -> web.Client {
  url = settings.url("URL") else panic("URL isn't set")
  var api = web.Client { site: web.site(url) }
  login = Login { name, password: "a long password" }
  token = api.post_json<Joined>("/join", json.encode(login)).token
  api.auth = web.bearer_from_secret(copy token, url)
  api
}

fn event_body(observers: List<Text>) -> Text {
  json.object()
    .put("title", "Pallas")
    .object("shadow", json.object().put("speed_km_s", 10).put("direction_deg", 90))
    .put("deadline", "9999-01-01T00:00:00Z")
    .put("observers", observers)
    .finish()
}

// The asteroid is a ball 101 km across, and every tenth observer's clock is two seconds ahead.
fn report_body(i: Int) -> Text {
  north_km = F64(i - max_observers / 2) / 2.0
  half_ms = ((50.5 * 50.5 - north_km * north_km).sqrt() * 100.0).round().to_int()
    else panic("every observer is in the shadow")
  middle_ms = 1_800_000_000_000 + if i % 10 == 0 { 2_000 } else { 0 }
  sighting = json.object()
    .put("kind", "blink")
    .put("vanished_at", Moment.from_ms(middle_ms - half_ms))
    .put("reappeared_at", Moment.from_ms(middle_ms + half_ms))
    .put("uncertainty_ms", 10)
  json
    .object()
    .object("position", json.object().put("east_km", 0).put("north_km", north_km))
    .object("sighting", sighting)
    .finish()
}

fn has_true_ellipse(findings: Findings) -> Bool {
  Ellipse { major_axis_km, minor_axis_km } = findings.ellipse
  major_axis_km.is_near(101.0, 0.01) and minor_axis_km.is_near(101.0, 0.01)
}

// Makes every amendment and revision that's allowed. Each observer's last amendment puts their
// clock a second behind, so the revisions' clocks all agree.
fn amend_and_revise(observers: [web.Client], event: Event) {
  for i, observer in observers {
    for left in reverse 0..max_amendments {
      offset_ms = 1_000 + left + if i % 10 == 0 { 2_000 } else { 0 }
      body = json.object().put("reason", longest_reason).put("clock_offset_ms", offset_ms).finish()
      _ = observer.post_json<json.RawJson>("/events/{event.id}/amendments", body)
    }
  }

  numbers = List.filled_by(max_observers, i => (i + 1) * max_amendments)
  body = json.object().put("reason", longest_reason).put("amendments", numbers).finish()
  for _ in 0..max_revisions {
    _ = observers[0].post_json<json.RawJson>("/events/{event.id}/revisions", body)
  }
}

fn main() {
  var server = start()
  names = List.filled_by(max_observers, i => "observer{i}")
  var observers = List<web.Client>()
  for name in names { observers.push(join(name)) }

  event = observers[0].post_json<Event>("/events", event_body(names))
  for i, observer in observers {
    _ = observer.post_json<json.RawJson>("/events/{event.id}/report", report_body(i))
  }

  amend_and_revise(observers, event)

  // All of that is really on the disk.
  _ = exec.stop(server, :kill, 0s)
  server = start()
  Result { findings, reports } = observers[0].get_json<Result>("/events/{event.id}/result")
  if reports.size != max_observers { panic("a report is lost") }

  if not has_true_ellipse(findings) { panic("the ellipse is wrong") }

  offset = List.filled_by(20, i => Correction { observer: names[10 * i], clock_offset_ms: 2_000 })
  if findings.corrections != offset { panic("the wrong clocks are flagged") }

  listed = observers[1].get_json<Amendments>("/events/{event.id}/amendments")
  if listed.amendments.size != max_observers * max_amendments { panic("an amendment is lost") }

  revised = observers[1].get_json<Result>("/events/{event.id}/revisions/{max_revisions}")
  if revised.reports.size != max_observers { panic("the revision leaves out a report") }
  if not has_true_ellipse(revised.findings) { panic("the revised ellipse is wrong") }
  if not revised.findings.corrections.is_empty() { panic("an amended clock is still flagged") }

  tallied = Listed { sightings: Tally { blink: max_observers, miss: 0, clouded_out: 0 } }
  if observers[1].get_json<Events>("/events?with=blink").events != [tallied] {
    panic("the tally is wrong")
  }

  if not observers[1].get_json<Events>("/events?with=miss").events.is_empty() {
    panic("an event without a miss is listed")
  }

  if exec.stop(server, :term, 10s) is not :exited(0) { panic("the server didn't stop cleanly") }
}
