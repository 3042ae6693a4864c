// The routes for amendments, through the running server. revisions.tests has the tests that cover
// amendments and revisions together.
import server/scenarios { kill, start, wait }
import ./main { with_server }
import ./staging {
  blink, clouded_out, miss, night_with_false_miss, night_with_offset, night_with_slip, offsetting,
  replacing,
}

test "an amendment starts from the sealed report, and is shown beside it" with scenarios {
  with_server(() => {
    night = night_with_slip()
    (result, own) = (night.get("org", "result"), night.get("cyd", "report"))
    expect night.get("org", "amendments").body == `{"amendments":[]}`

    wait(1h)
    first = night.post("cyd", "amendments", replacing(blink(0, 5s, 15s)))
    expect first.status() == 201 and first.is_time_near("made_at", 0s)
    expect first.body
      == `{"number":1,"observer":"cyd","reason":"A slip","made_at":`
        + first.json_at("made_at")
        + `,"clock_offset_ms":null,"report":`
        + blink(0, 5s, 15s)
        + "}"

    second = night.post("cyd", "amendments", offsetting(-250))
    expect second.int_at("number") == 2 and second.int_at("clock_offset_ms") == -250
    expect second.json_at("report") == blink(0, 5.25s, 75.25s)

    kill()
    start([])
    for name in ["org", "cyd", "fay"] {
      expect night.get(name, "amendments").json_at("amendments") == "[{first.body},{second.body}]"
    }

    expect night.get("org", "result").body == result.body
    expect night.get("cyd", "report").body == own.body
  })
}

test "a bad amendment is refused, names its field, and takes no number" with scenarios {
  with_server(() => {
    night = night_with_slip()
    good = blink(0, 5s, 15s)
    for (name, body, field) in [
      ("fay", replacing(good), "report"),
      ("fay", replacing(clouded_out(11)), "report"),
      ("eli", replacing(good), "report.sighting.kind"),
      ("eli", offsetting(1), "clock_offset_ms"),
      ("ann", offsetting(0), "clock_offset_ms"),
      ("ann", offsetting(86_400_001), "clock_offset_ms"),
      ("ann", offsetting(-86_400_001), "clock_offset_ms"),
      ("ann", offsetting(1).replace("1", "1.5"), "clock_offset_ms"),
      ("ann", replacing(good.replace("2027", "+010000")), "report.sighting"),
      ("ann", replacing(blink(10_001, 5s, 15s)), "report.position.north_km"),
      ("ann", offsetting(1).replace("My clock", ""), "reason"),
      ("ann", offsetting(1).replace("My clock", "é".repeat(501)), "reason"),
      ("ann", `{"clock_offset_ms":1}`, "reason"),
    ] {
      reply = night.post(name, "amendments", body)
      expect reply.status() == 400 and reply.text_at("field") == field
    }

    both = replacing(good).replace(`"report"`, `"clock_offset_ms":1,"report"`)
    for body in [both, `{"reason":"Neither"}`] {
      expect night.post("ann", "amendments", body).status() == 400
    }

    for i, body in [
      offsetting(86_400_000),
      offsetting(-86_400_000),
      offsetting(1).replace("My clock", "é".repeat(500)),
      both.replace(`"clock_offset_ms":1`, `"clock_offset_ms":null`),
    ] {
      expect night.post("ann", "amendments", body).int_at("number") == i + 1
    }
  })
}

test "only an observer who sealed a report can amend, whatever they send" with scenarios {
  with_server(() => {
    night = night_with_false_miss()
    for body in [replacing(miss(60)), "\{}"] {
      expect night.post("org", "amendments", body).status() == 403
      expect night.post("gus", "amendments", body).status() == 403
      expect night.post("zed", "amendments", body).status() == 404
    }

    expect night.get("gus", "amendments").int_at("amendments.size") == 0
    expect night.get("zed", "amendments").status() == 404
  })
}

test "an observer has five amendments in each event" with scenarios {
  with_server(() => {
    night = night_with_offset()
    for i in 1..=5 {
      expect night.post("ann", "amendments", offsetting(i)).int_at("number") == i
    }

    expect night.post("ann", "amendments", offsetting(6)).status() == 409
    expect night.post("cyd", "amendments", offsetting(1)).int_at("number") == 6

    other = night.club.hold([("ann", miss(1))])
    expect other.post("ann", "amendments", replacing(miss(2))).int_at("number") == 1
    expect other.get("ann", "amendments").int_at("amendments.size") == 1
  })
}
