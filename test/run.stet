// A short check of the built server, on real sockets and files. It runs in an empty folder, with
// the program's path in PROGRAM, a free port in PORT, and its address in URL.
import exec
import json { Json }
import settings
import web

data Login is Json { name: Text, password: Text }
data Joined is Json { token: Text }
data Event is Json { id: Text, observers: List<Text> }

// Starts the server, and waits until it says that it's ready.
fn start() -> exec.Child {
  program = settings.program("PROGRAM") else panic("PROGRAM isn't set")
  options = exec.Start { output: :pipe, error: :inherit, overrides: exec.any_environment() }
  :started(server) = exec.start(program, options) else panic("the server didn't start")
  if Exec.stream(server, :output)?.next() is none { panic("the server didn't start") }
  server
}

fn join(name: Str) -> web.Client {
  url = settings.url("URL") else panic("URL isn't set")
  var api = web.Client { site: web.site(url) }
  login = Login { name, password: "a long password" }
  token = api.post_json<Joined>("/join", json.encode(login)).token
  api.auth = web.bearer_from_secret(copy token, url)
  api
}

fn event_body(observers: List<Text>) -> Text {
  json.object()
    .put("title", "Pallas")
    .object("shadow", json.object().put("speed_km_s", 10).put("direction_deg", 90))
    .put("deadline", "9999-01-01T00:00:00Z")
    .put("observers", observers)
    .finish()
}

fn main() {
  server = start()
  event = join("ann").post_json<Event>("/events", event_body(["ann"]))
  if event.observers != ["ann"] { panic("the event has the wrong observers") }
  if exec.stop(server, :term, 10s) is not :exited(0) { panic("the server didn't stop cleanly") }
}
