// Accounts, and the tests that call every route. The other routes are tested beside their modules,
// with the helpers in staging.tests.
import json
import random
import server/access_test { Customer }
import server/request_search
import server/scenarios { anonymous, as_user, kill, start }
import server/verbs { Verbs }
import ./staging {
  blink, create_event, event_body, log_in, miss, offsetting, replacing, revising, selecting,
  sign_up, with_reason,
}

pub fn with_server(scenario: fn()) { scenarios.run(main, scenario) }

// ## Accounts

test "logging out ends just that token's session" with scenarios {
  with_server(() => {
    (joined, logged_in) = (sign_up("ann"), log_in("ann"))
    expect logged_in.post("/logout", "").status() == 204
    expect logged_in.get("/events").status() == 401
    expect joined.get("/events").status() == 200
  })
}

test "the health check needs no token" with scenarios {
  with_server(() => { expect anonymous().get("/healthz").status() == 200 })
}

fn credentials(name: Str) -> Text {
  json.object().put("name", name).put("password", "a long password").finish()
}

test "an email address is refused as a name, and makes no account" with scenarios {
  with_server(() => {
    for name in ["ann@x.org", "ann@home", "a@"] {
      reply = anonymous().post("/join", credentials(name))
      expect reply.status() == 400 and reply.text_at("field") == "name"
      expect reply.text_at("message").contains("Choose a name that isn't an email address.")
      expect anonymous().post("/login", credentials(name)).status() == 401
    }

    org = sign_up("org")
    for name in ["@ann", "@ann@home", "ann smith", "Ann.O'Neil"] {
      expect anonymous().post("/join", credentials(name)).status() == 200
      expect org.post("/events", event_body([name])).status() == 201
    }
  })
}

// These stand in for the releases that let anyone join under an address.
fn add_earlier_join(edit router: http.Router<Text>) {
  router.with(members.slow, group => {
    group.write("POST /join", (_: http.Anyone<http.NoLimit>, request: http.Request) => {
      members.sign_up_by_name(request, database)
    })
  })
}

fn serve_earlier_join() {
  with saved_state.Store = database.open() {
    http.serve(
      "127.0.0.1",
      8090,
      http.Config {},
      sign_in,
      http.coded_errors,
      add_earlier_join,
      store: database.upkeep(),
    )
  }
}

fn either_release() -> u8 {
  if Env.get("RELEASE") != "earlier" { return main() }
  serve_earlier_join() catch _ { return 1 }
  0
}

test "an account that already has an address can log in and organize, but not observe"
    with scenarios {
  scenarios.run(either_release, settings: ["RELEASE=earlier"], () => {
    _ = sign_up("ann@x.org")
    kill()
    start(["RELEASE=today"])

    (ann, bo) = (log_in("ann@x.org"), sign_up("bo"))
    event = create_event(ann, ["bo"])
    expect bo.post("{event}/report", miss(0)).status() == 201
    expect ann.get("{event}/result").status() == 200
    expect ann.post("{event}/revisions", revising(["bo"], [])).status() == 201
    expect ann.post("/events", event_body(["ann@x.org"])).status() == 400
    expect anonymous().post("/join", credentials("ann@x.org")).status() == 400
  })
}

// These have a meaning in an address or a path, or another case or form in Unicode.
const name_pieces: List<Text> = [
  "a",
  "Bo",
  "@",
  "@",
  "x.org",
  ".",
  " ",
  "+",
  ":",
  "/",
  "%40",
  "＠",
  "é",
  "e\u{301}",
  "İ",
  "ß",
  "Σ",
]

test "any name that joining accepts can be named as an observer, and can report" (seed: u16)
    with scenarios {
  var rng = random.new(seed)
  with_server(() => {
    org = sign_up("org")
    for _ in 0..10 {
      var name = ""
      for _ in 0..1 + rng.below(4) { name.add(name_pieces[rng.below(name_pieces.size)]) }
      joined = anonymous().post("/join", credentials(name))
      expect joined.status() is 200 | 400 | 409
      if joined.status() != 200 { continue }

      created = org.post("/events", event_body([name]))
      expect created.status() == 201
      path = "/events/{created.text_at("id")}/report"
      expect as_user("observer").with_login(joined).post(path, miss(0)).status() == 201
    }
  })
}

// ## Every route

// A customer here is one member with events of their own, and a helper who observes one of them.
fn set_up_customer(name: Str) -> Customer {
  (owner, spare, helper) = (sign_up(name), log_in(name), sign_up("{name}_helper"))
  event = create_event(owner, [name, "{name}_helper"])
  expect owner.post("{event}/report", blink(0, 5s, 15s)).status() == 201
  expect helper.post("{event}/report", miss(60)).status() == 201
  for body in [offsetting(1), replacing(blink(1, 5s, 15s)).replace("A slip", name)] {
    expect owner.post("{event}/amendments", body).status() == 201
  }

  expect helper.post("{event}/amendments", replacing(miss(70))).status() == 201
  for body in [selecting([], [2, 3]), selecting([name, "{name}_helper"], [])] {
    expect owner.post("{event}/trials", body).status() == 200
    expect owner.post("{event}/revisions", with_reason(body)).status() == 201
  }

  _ = create_event(owner, [name])
  Customer { people: [owner, helper], leavers: [(spare, spare.new_request("POST", "/logout", ""))] }
}

test "each route keeps customers apart" with scenarios {
  set_time_limit(5m)

  // An organizer may ask any member to observe. To the test, an item of a list is the input "".
  access_test.run(with_server, set_up_customer, [:shared_input("POST /events", "")])
}

test "no sequence of requests breaks a rule" (seed: request_search.Seed) with scenarios {
  request_search.run(with_server, seed, set_up_customer)
}
