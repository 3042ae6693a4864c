// These tests run the real server on a simulated network, disk and clock, which starts just after
// 09:00 on 2027-03-01.
import json
import server/access_test { Customer }
import server/request_search
import server/scenarios { Reply, TestClient, anonymous, as_user }

fn with_server(scenario: fn()) { scenarios.run(main, scenario) }

fn sign_up(name: Str) -> TestClient {
  as_user(name).with_login(anonymous().post("/join", "name={name}&password={name}+password", :form))
}

fn log_in(name: Str) -> TestClient {
  as_user(name)
    .with_login(anonymous().post("/login", "name={name}&password={name}+password", :form))
}

// The shadow moves east at 10 km/s, and the deadline is 15 hours after the server starts.
fn event_body(observers: List<Text>) -> Text {
  json.object()
    .put("title", "Pallas, with {observers.first() else "nobody"}")
    .object("shadow", json.object().put("speed_km_s", 10).put("direction_deg", 90))
    .put("deadline", "2027-03-02T00:00:00Z")
    .put("observers", observers)
    .finish()
}

// Returns the new event's path.
fn create_event(organizer: TestClient, observers: List<Text>) -> Text {
  "/events/{organizer.post("/events", event_body(observers)).text_at("id")}"
}

test "an event names its observers as their accounts do" with scenarios {
  with_server(() => {
    (ann, _) = (sign_up("ann"), sign_up("bo"))
    created = ann.post("/events", event_body(["BO", "ann"]))
    expect created.status() == 201
    expect created.json_at("observers") == `["bo","ann"]`
    expect anonymous().post("/events", event_body(["ann"])).status() == 401
  })
}

test "a bad event is refused, and the reply names the field" with scenarios {
  with_server(() => {
    ann = sign_up("ann")
    good = event_body(["ann"])
    for (body, field) in [
      (event_body([]), "observers"),
      (event_body(["ann", "zed"]), "observers[1]"),
      (event_body(["ann", "Ann"]), "observers[1]"),
      (good.replace("03-02", "03-01"), "deadline"),
      (good.replace(":10", ":0"), "shadow.speed_km_s"),
      (good.replace(":90", ":361"), "shadow.direction_deg"),
    ] {
      reply = ann.post("/events", body)
      expect reply.status() == 400 and reply.text_at("field") == field
    }
  })
}

test "an event is shown to its organizer and its observers, and to nobody else" with scenarios {
  with_server(() => {
    (org, ann, eve) = (sign_up("org"), sign_up("ann"), sign_up("eve"))
    event = create_event(org, ["ann"])
    for client in [org, ann] {
      expect client.get(event).int_at("shadow.speed_km_s") == 10
      expect client.get("/events").int_at("events.size") == 1
    }

    expect eve.get(event).status() == 404
    expect eve.get("/events").int_at("events.size") == 0
  })
}

test "events are listed in pages, newest first" with scenarios {
  with_server(() => {
    ann = sign_up("ann")
    (older, newer) = (create_event(ann, ["ann"]), create_event(ann, ["ann"]))
    first = ann.get("/events?limit=1")
    second = ann.get("/events?limit=1&from={first.text_at("next")}")
    expect newer.ends_with(first.text_at("events.0.id"))
    expect older.ends_with(second.text_at("events.0.id")) and second.json_at("next") == "null"
  })
}

// A customer here is one member with events of their own.
fn set_up_customer(name: Str) -> Customer {
  (owner, spare) = (sign_up(name), log_in(name))
  expect owner.post("/events", event_body([name])).status() == 201
  Customer { people: [owner], leavers: [(spare, spare.new_request("POST", "/logout", ""))] }
}

test "each route keeps customers apart" with scenarios {
  set_time_limit(5m)

  // An organizer may ask any member to observe. To the test, an item of a list is the input "".
  access_test.run(with_server, set_up_customer, [:shared_input("POST /events", "")])
}

test "no sequence of requests breaks a rule" (seed: request_search.Seed) with scenarios {
  request_search.run(with_server, seed, set_up_customer)
}
