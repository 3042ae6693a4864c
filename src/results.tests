// Closing an event and showing its result, through the running server. findings.tests tests the
// fit itself.
import tasks
import server/scenarios { kill, start, wait }
import ./main { with_server }
import ./staging {
  blink, blink_between, clouded_out, create_event, hold_night, log_in, miss, sign_up,
}

// ## Closing

test "the last report closes the event, and opens every report to those who take part"
    with scenarios {
  with_server(() => {
    (org, ann, bo, eve) = (sign_up("org"), sign_up("ann"), sign_up("bo"), sign_up("eve"))
    event = create_event(org, ["ann", "bo"])
    expect ann.post("{event}/report", blink(3, 5.001s, 14.999s)).status() == 201
    expect org.get("{event}/result").text_at("error") == "still_open"
    expect org.get(event).json_at("closed_at") == "null"

    expect bo.post("{event}/report", clouded_out(9)).status() == 201
    result = org.get("{event}/result")
    expect result.json_at("reports.0.report") == blink(3, 5.001s, 14.999s)
    expect result.text_at("reports.1.observer") == "bo"
    expect result.json_at("findings.chords.0.length_km") == "99.98"
    expect ann.get("{event}/result").body == result.body
    expect eve.get("{event}/result").status() == 404
  })
}

test "the deadline closes the event, even if the server was down then" with scenarios {
  was_down = each(false, true)
  with_server(() => {
    (ann, bo) = (sign_up("ann"), sign_up("bo"))
    event = create_event(ann, ["ann", "bo"])
    expect ann.post("{event}/report", miss(3)).status() == 201
    wait(14h + 59m)
    expect bo.get("{event}/result").status() == 409

    if was_down { kill() }
    wait(1m)
    if was_down { start([]) }
    wait(1s)
    expect bo.get("{event}/result").int_at("reports.size") == 1
    expect bo.get(event).json_at("not_reported") == `["bo"]`
    expect bo.post("{event}/report", miss(4)).text_at("error") == "closed"
  })
}

test "an event closes even if a correction spans all of those years" with scenarios {
  with_server(() => {
    (vanished_at, reappeared_at) = ("9999-12-31T23:59:57.999Z", "9999-12-31T23:59:59.999Z")
    night = hold_night([
      ("ann", blink_between(0, "0000-01-01T00:00:00.000Z", "0000-01-01T00:00:10.000Z")),
      ("bob", miss(60)),
      ("cyd", miss(-60)),
      ("dee", blink_between(-40, vanished_at, reappeared_at)),
      ("eli", blink_between(-14, vanished_at, reappeared_at)),
      ("fay", blink_between(30, vanished_at, reappeared_at)),
    ])
    expect night.get("ann", "result").text_at("findings.corrections.0.corrected_reappeared_at")
      == "+010000-01-01T00:00:03.999Z"
  })
}

// This runs many times, each with a different fault or order inside `simulate`.
test "whatever fails as all report at once, no report is lost and the event closes" with scenarios {
  with_server(() => {
    observers = [sign_up("ann"), sign_up("bo"), sign_up("cy")].map(
      client => client.with_header("idempotency-key", "report")
    )
    event = create_event(log_in("ann"), ["ann", "bo", "cy"])
    sent = [blink(-30, 6s, 14s), blink(0, 5s, 15s), blink(40, 7s, 13s)]
    replies = simulate(() => tasks.map_index(3, i => observers[i].post("{event}/report", sent[i])))

    for i, reply in replies {
      if reply.end is :status(201) { expect observers[i].get("{event}/report").body == sent[i] }
    }

    // An observer who got no reply can't tell if their report was sealed, so they try again.
    for i in 0..3 {
      expect observers[i].post("{event}/report", sent[i]).status() == 201
    }

    result = observers[0].get("{event}/result")
    for i in 0..3 { expect result.json_at("reports.{i}.report") == sent[i] }
  })
}

// ## What a result shows

// The asteroid is a ball 100 km across, whose center passes at 10 s.
test "a whole night: an offset clock is corrected beside the times that were sealed"
    with scenarios {
  with_server(() => {
    sent: List<(Text, Text?)> = [
      ("ann", blink(-40, 7s, 13s)),
      ("bo", blink(-14, 5.2s, 14.8s)),
      ("cy", blink(0, 6.25s, 16.25s)),
      ("dee", blink(30, 6s, 14s)),
      ("eli", miss(60)),
      ("fay", clouded_out(45)),
    ]
    night = hold_night(sent)
    result = night.get("ann", "result")
    expect result.int_at("findings.ellipse.major_axis_km") == 100
    expect result.int_at("findings.ellipse.minor_axis_km") == 100
    expect result.json_at("findings.misses") == `[{"observer":"eli","effect":"outside"}]`
    expect result.json_at("findings.corrections")
      == `[{"observer":"cy","clock_offset_ms":1250,`
        + `"corrected_vanished_at":"2027-01-08T03:00:05.000Z",`
        + `"corrected_reappeared_at":"2027-01-08T03:00:15.000Z"}]`
    for i, (_, body) in sent { expect result.json_at("reports.{i}.report") == body }

    kill()
    start([])
    wait(24h)
    expect night.get("cy", "result").body == result.body
    expect night.get("cy", "report").body == sent[2].1
  })
}

test "times come back in UTC, and a leap second is read as the next second" with scenarios {
  (sent, shown, length_km) = each(
    (
      blink_between(0, "2027-01-08T08:30:05.001+05:30", "2027-01-07T19:00:15.001-08:00"),
      blink_between(0, "2027-01-08T03:00:05.001Z", "2027-01-08T03:00:15.001Z"),
      "100",
    ),
    (
      blink_between(0, "2016-12-31T23:59:59.500Z", "2016-12-31T23:59:60.250Z"),
      blink_between(0, "2016-12-31T23:59:59.500Z", "2017-01-01T00:00:00.250Z"),
      "7.5",
    ),
  )
  with_server(() => {
    night = hold_night([("ann", sent)])
    expect night.get("ann", "report").body == shown

    result = night.get("ann", "result")
    expect result.json_at("reports.0.report") == shown
    expect result.json_at("findings.chords.0.length_km") == length_km
  })
}

test "a result warns of chords that leave the width open, and a clock that can't be named"
    with scenarios {
  with_server(() => {
    night = hold_night([
      ("ann", blink(-10, 5.101s, 14.899s)),
      ("bob", blink(0, 5.5s, 15.5s)),
      ("cyd", blink(10, 5.101s, 14.899s)),
    ])
    result = night.get("ann", "result")
    expect result.json_at("findings.ellipse.is_loose") == "true"
    expect result.json_at("findings.ellipse.has_unexplained_offsets") == "true"
    expect result.json_at("findings.ellipse.roughness_km") == "0.49"
    expect result.json_at("findings.corrections") == "[]"
  })
}

test "a result says so when the clocks disagree too much for an ellipse" with scenarios {
  with_server(() => {
    night = hold_night([
      ("ann", blink(-30, 6s, 14s)),
      ("bob", blink(0, 9s, 19s)),
      ("cyd", blink(30, 6s, 14s)),
    ])
    result = night.get("ann", "result")
    expect result.json_at("findings.ellipse") == "null"
    expect result.text_at("findings.why_no_ellipse") == "clocks_disagree"
    expect result.json_at("findings.minimum_size_km") == "99.68"
  })
}
