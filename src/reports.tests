// Sealing a report and keeping it secret, through the running server.
import tasks
import server/scenarios { TestClient, anonymous, wait }
import server/two_worlds
import ./main { with_server }
import ./staging {
  blink, blink_between, clouded_out, create_event, kinds, miss, offsetting, replacing, report_body,
  revising, selecting, sign_up, timestamp,
}

// ## Sealing

test "a report is sealed once, and reads back as it was sent" with scenarios {
  sent = each(blink(3, 5.001s, 14.999s), miss(3), clouded_out(3))
  with_server(() => {
    (ann, bo) = (sign_up("ann"), sign_up("bo"))
    event = create_event(bo, ["ann", "bo"])
    expect ann.get("{event}/report").status() == 404
    expect ann.post("{event}/report", sent).status() == 201
    expect ann.post("{event}/report", miss(9)).text_at("error") == "already_sealed"
    expect ann.get("{event}/report").body == sent
    expect bo.get("{event}/report").status() == 404
    expect bo.get(event).json_at("not_reported") == `["bo"]`
  })
}

test "only an observer can report, and only before the deadline" with scenarios {
  with_server(() => {
    (org, ann, eve) = (sign_up("org"), sign_up("ann"), sign_up("eve"))
    event = create_event(org, ["ann"])
    expect org.post("{event}/report", miss(0)).status() == 403
    expect eve.post("{event}/report", miss(0)).status() == 404
    wait(15h)
    expect ann.post("{event}/report", miss(0)).text_at("error") == "closed"
  })
}

test "a bad report is refused, and doesn't use up the observer's seal" with scenarios {
  with_server(() => {
    ann = sign_up("ann")
    event = create_event(ann, ["ann"])
    good = blink(0, 5s, 15s)
    for body in [
      blink_between(0, "2027-01-08T03:00:05.0004Z", timestamp(15s)),
      blink(0, 15s, 5s),
      blink(0, 5s, 5s),
      blink(0, 5s, 1h + 5.001s),
      blink(0, 5s, 15s, uncertainty_ms: 0),
      good.replace(`"blink"`, `"miss"`),
      report_body(0, `{"kind":"blink"}`),
      miss(10_001),
    ] {
      expect ann.post("{event}/report", body).status() == 400
    }

    expect ann.post("{event}/report", good).status() == 201
  })
}

test "a time beyond the years 0 to 9999 is refused, since its correction could overflow"
    with scenarios {
  with_server(() => {
    ann = sign_up("ann")
    for (minute, status) in [
      ("+020237-04-25T10:45", 400),
      ("+010000-01-01T00:00", 400),
      ("9999-12-31T23:59", 201),
      ("0000-01-01T00:00", 201),
      ("-000001-12-31T23:59", 400),
    ] {
      body = blink_between(0, "{minute}:00.000Z", "{minute}:02.000Z")
      reply = ann.post("{create_event(ann, ["ann"])}/report", body)
      expect reply.status() == status
      if status == 400 { expect reply.text_at("field") == "sighting" }
    }
  })
}

test "of two reports that an observer sends at once, just one is sealed" with scenarios {
  with_server(() => {
    (ann, _) = (sign_up("ann"), sign_up("bo"))
    path = "{create_event(ann, ["ann", "bo"])}/report"
    statuses = simulate(only: [], () => tasks.map_index(2, i => ann.post(path, miss(i)).status()))
    expect statuses.sorted() == [201, 409]
    expect statuses[ann.get(path).int_at("position.north_km")] == 201
  })
}

// ## Secrecy until the event closes

// Calls the routes that are for closed events. Their replies could depend on what Ann sealed.
fn try_too_early(clients: [TestClient], event: Str) {
  for client in clients {
    for (route, body) in [
      ("amendments", offsetting(1)),
      ("amendments", replacing(miss(0))),
      ("trials", selecting([], [])),
      ("trials", selecting(["ann"], [])),
      ("revisions", revising([], [])),
    ] {
      expect client.post("{event}/{route}", body).text_at("error") == "still_open"
    }
  }
}

// With a limit of 1, `next` would show whether the open event matches.
fn filtered_lists() -> List<Text> {
  kinds.map(kind => "/events?with={kind}") + kinds.map(kind => "/events?with={kind}&limit=1")
}

test "while the event is open, nobody else can tell what Ann reported" with scenarios {
  two_worlds.run(with_server, worlds => {
    (org, ann, bo, _) = (sign_up("org"), sign_up("ann"), sign_up("bo"), sign_up("cy"))
    event = create_event(org, ["ann", "bo", "cy"])
    path = "{event}/report"
    _ = worlds.secretly_either(
      owner: ann,
      outsiders: [org, bo, anonymous()],
      () => ann.post(path, blink(3, 5s, 15s)),
      () => ann.post(path, clouded_out(70)),
    )
    expect bo.post(path, blink(9, 6s, 14s)).status() == 201
    try_too_early([org, bo], event)
    worlds.also_get(filtered_lists())
  })
}

// Cy's own report would open the others, so he only reads.
test "nobody can tell what Ann reported, a report and two minutes from closing" with scenarios {
  other =
    each(miss(3), blink(4, 5s, 15s), blink(3, 5.001s, 15s), blink(3, 5s, 15s, uncertainty_ms: 11))
  two_worlds.run(with_server, except: ["POST /events/:id/report"], scene: worlds => {
    (org, ann, bo, cy) = (sign_up("org"), sign_up("ann"), sign_up("bo"), sign_up("cy"))
    event = create_event(org, ["ann", "bo", "cy"])
    path = "{event}/report"
    _ = worlds.secretly_either(
      owner: ann,
      outsiders: [org, bo, cy, anonymous()],
      () => ann.post(path, blink(3, 5s, 15s)),
      () => ann.post(path, other),
    )
    expect bo.post(path, blink(3, 5s, 15s)).status() == 201
    expect bo.post(path, miss(0)).status() == 409
    expect org.post(path, miss(0)).status() == 403
    try_too_early([org, bo, cy], event)

    // Closing another of Ann's events opens only that one's reports.
    closed = create_event(org, ["ann"])
    expect ann.post("{closed}/report", miss(8)).status() == 201
    expect org.get("{closed}/result").status() == 200
    wait(14h + 58m)
    worlds.also_get(filtered_lists())
  })
}

// The reply to a report repeats it, and is saved for a retry.
test "Ann's idempotency key doesn't fetch her report for anyone else" with scenarios {
  with_server(() => {
    (org, ann, bo, _) = (sign_up("org"), sign_up("ann"), sign_up("bo"), sign_up("cy"))
    path = "{create_event(org, ["ann", "bo", "cy"])}/report"
    expect ann.with_header("idempotency-key", "k").post(path, miss(3)).body == miss(3)
    expect org.with_header("idempotency-key", "k").post(path, miss(3)).status() == 403
    expect bo.with_header("idempotency-key", "k").post(path, miss(9)).body == miss(9)
  })
}
