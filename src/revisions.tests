// The routes for trials and revisions, through the running server.
import tasks
import server/scenarios { kill, move_clock, start, stored_rows, wait }
import ./main { with_server }
import ./staging {
  blink, create_event, has_axes, has_size, hold_night, miss, night_with_false_miss,
  night_with_offset, night_with_slip, offsetting, replacing, revising, selecting, sign_up,
  with_reason,
}

// ## Trials

test "trials find the bad report, and store nothing" with scenarios {
  with_server(() => {
    night = night_with_slip()
    result = night.get("ann", "result")
    expect has_size(result, 4, "699.6")

    rows = stored_rows()
    without_cyd = night.post("ann", "trials", `{"set_aside":["cyd"]}`)
    expect without_cyd.status() == 200
    expect has_size(without_cyd, 3, "98.712") and has_axes(without_cyd, 100.0, 100.0)
    expect night.post("org", "trials", selecting(["CYD"], [])).body == without_cyd.body

    without_two = night.post("ann", "trials", selecting(["cyd", "bob"], []))
    expect has_size(without_two, 2, "98.712")
    expect without_two.text_at("findings.why_no_ellipse") == "too_few_crossings"

    for body in [selecting([], []), "\{}", selecting(["fay"], [])] {
      expect night.post("ann", "trials", body).json_at("findings") == result.json_at("findings")
    }

    expect night.post("zed", "trials", "\{}").status() == 404
    expect not rows.is_empty() and stored_rows() == rows
  })
}

test "a trial only uses the amendments that it names" with scenarios {
  with_server(() => {
    night = night_with_slip()
    expect night.post("cyd", "amendments", replacing(blink(0, 5s, 15s))).status() == 201
    expect has_size(night.post("dee", "trials", selecting([], [1])), 4, "99.6")
    expect has_size(night.post("dee", "trials", selecting([], [])), 4, "699.6")
  })
}

// ## Revisions

fn uses_in(revision: scenarios.Reply) -> List<Text> {
  List.filled_by(revision.int_at("reports.size"), i => revision.text_at("reports.{i}.use"))
}

test "revisions are published beside the originals, and outlast a restart" with scenarios {
  with_server(() => {
    night = night_with_slip()
    (result, own) = (night.get("org", "result"), night.get("cyd", "report"))
    trial = night.post("ann", "trials", selecting(["cyd"], []))
    amendment = night.post("cyd", "amendments", replacing(blink(0, 5s, 15s)))
    expect night.show("ann").int_at("revisions") == 0

    wait(1h)
    first = night.post("org", "revisions", revising([], [1]))
    expect first.status() == 201 and first.int_at("number") == 1
    expect first.text_at("reason") == "Bad data" and first.is_time_near("made_at", 0s)
    expect has_size(first, 4, "99.6") and has_axes(first, 100.0, 100.0)
    expect first.json_at("findings.corrections") == "[]"
    expect first.json_at("findings.chords.2.length_km") == "100"
    expect uses_in(first)
      == ["as_sealed", "as_sealed", "amended", "as_sealed", "as_sealed", "as_sealed"]
    for i in 0..6 {
      expect first.json_at("reports.{i}.amendment") == if i == 2 { amendment.body } else { "null" }
    }

    expect night.post("cyd", "amendments", offsetting(-250)).status() == 201
    second = night.post("org", "revisions", revising(["CYD"], []))
    expect second.int_at("number") == 2 and second.json_at("findings") == trial.json_at("findings")
    expect not second.json_at("findings.chords").contains("cyd")
    expect uses_in(second)
      == ["as_sealed", "as_sealed", "set_aside", "as_sealed", "as_sealed", "as_sealed"]
    expect second.json_at("reports.2.amendment") == "null"
    for i in 0..6 {
      for path in ["reports.{i}.observer", "reports.{i}.report"] {
        expect [first, second].all(it => it.json_at(path) == result.json_at(path))
      }
    }

    kill()
    start([])
    expect night.get("fay", "revisions/1").body == first.body
    expect night.get("fay", "revisions/2").body == second.body
    for number in ["3", "0", "-1", "latest"] {
      expect night.get("fay", "revisions/{number}").status() == 404
    }

    expect night.show("ann").int_at("revisions") == 2
    expect night.club.list("ann").int_at("events.0.revisions") == 2
    expect night.get("org", "result").body == result.body
    expect night.get("cyd", "report").body == own.body
  })
}

test "a revision can explain an offset clock, and an event has twenty" with scenarios {
  with_server(() => {
    night = night_with_offset()
    result = night.get("org", "result")
    expect has_axes(result, 106.95, 93.5) and has_size(result, 3, "99.6")
    expect result.json_at("findings.ellipse.has_unexplained_offsets") == "true"

    expect night.post("ann", "amendments", offsetting(400)).status() == 201
    amendment = night.post("ann", "amendments", offsetting(1_000))
    expect amendment.json_at("report") == blink(-40, 7s, 13s)
    revision = night.post("org", "revisions", revising([], [2]))
    expect has_axes(revision, 100.0, 100.0) and has_size(revision, 3, "99.6")
    expect revision.json_at("findings.ellipse.has_unexplained_offsets") == "false"
    expect revision.json_at("findings.corrections") == "[]"

    for i in 2..=20 {
      expect night.post("org", "revisions", revising([], [])).int_at("number") == i
    }

    expect night.post("org", "revisions", revising([], [])).status() == 409
    expect night.post("org", "trials", selecting([], [1])).status() == 200
    expect night.club.hold([("ann", none)]).show("org").int_at("revisions") == 0
  })
}

test "a miss can be set aside or moved, and so can every report" with scenarios {
  with_server(() => {
    night = night_with_false_miss()
    expect night.get("org", "result").text_at("findings.misses.0.effect") == "limits_ellipse"
    expect night.post("org", "revisions", revising(["gus"], [])).status() == 400

    without = night.post("org", "revisions", revising(["eli"], []))
    expect has_axes(without, 100.0, 100.0) and without.json_at("findings.misses") == "[]"
    expect night.get("gus", "revisions/1").body == without.body

    expect night.post("eli", "amendments", replacing(miss(60))).status() == 201
    moved = night.post("org", "revisions", revising([], [1]))
    expect has_axes(moved, 100.0, 100.0)
    expect moved.json_at("findings.misses") == `[{"observer":"eli","effect":"outside"}]`

    empty = night.post("org", "revisions", revising(["ann", "bob", "cyd", "dee", "eli"], []))
    expect has_size(empty, 0, "0") and uses_in(empty) == List.filled(5, "set_aside")
  })
}

type Choice = keep | set_aside | use_replacement | use_offset

test "a revision finds what a new event would, with just the reports that it used" (
  choices: [Choice; 5],
  is_reversed: Bool,
) with scenarios {
  with_server(() => {
    // Each has a name, a sealed report, a replacement, and for a blink, the times a second earlier.
    observers: List<(Text, Text, Text, Text?)> = [
      ("eli", miss(45), miss(70), none),
      ("dee", blink(30, 6s, 14s), blink(33, 6s, 13s), blink(30, 5s, 13s)),
      ("ann", blink(-40, 8s, 14s), blink(-40, 7s, 13s), blink(-40, 7s, 13s)),
      ("cyd", blink(0, 5s, 45s), blink(0, 5s, 15s), blink(0, 4s, 44s)),
      ("bob", blink(-9, 5s, 15s), blink(-30, 6s, 14s), blink(-9, 4s, 14s)),
    ]
    night = hold_night(observers.map(((name, sealed, _, _)) => (name, some(sealed))))
    fresh = night.club.hold(observers.map(it => (it.0, none)))

    var set_aside = List<Text>(), numbers = List<Int>()
    for i, (name, sealed, replacement, shifted) in observers {
      replaced = night.post(name, "amendments", replacing(replacement)).int_at("number")
      offset = night.post(name, "amendments", offsetting(1_000))
      used = match (choices[i], shifted) {
        (:set_aside, _) => {
          set_aside.push(name)
          continue
        }
        (:use_replacement, _) => {
          numbers.push(replaced)
          replacement
        }
        (:use_offset, some(earlier)) => {
          numbers.push(offset.int_at("number"))
          earlier
        }
        else => sealed
      }

      expect fresh.post(name, "report", used).status() == 201
    }

    if is_reversed {
      set_aside.reverse()
      numbers.reverse()
    }

    move_clock(15h)
    wait(3s)
    for reply in [
      night.post("org", "revisions", revising(set_aside, numbers)),
      night.post("bob", "trials", selecting(set_aside, numbers)),
    ] {
      expect reply.json_at("findings") == fresh.get("org", "result").json_at("findings")
    }
  })
}

// ## Refusals

test "while the event is open, nothing can be amended or revised" with scenarios {
  with_server(() => {
    night = night_with_slip(fay_reports: false)
    for (name, status, code) in [
      ("org", 409, "still_open"),
      ("cyd", 409, "still_open"),
      ("fay", 409, "still_open"),
      ("zed", 404, "not_found"),
    ] {
      for reply in [
        night.post(name, "amendments", offsetting(1)),
        night.post(name, "amendments", offsetting(0)),
        night.get(name, "amendments"),
        night.post(name, "trials", selecting(["cyd"], [])),
        night.post(name, "trials", "[]"),
        night.post(name, "revisions", revising(["cyd"], [])),
        night.post(name, "revisions", "[]"),
        night.get(name, "revisions/1"),
      ] {
        expect reply.status() == status and reply.text_at("error") == code
      }
    }
  })
}

test "a bad trial or revision is refused, names its field, and takes no number" with scenarios {
  with_server(() => {
    night = night_with_slip()
    for ms in [1, 2] {
      expect night.post("cyd", "amendments", offsetting(ms)).status() == 201
    }

    for (body, field) in [
      (selecting([], [1, 2]), "amendments[1]"),
      (selecting([], [1, 1]), "amendments[1]"),
      (selecting([], [3]), "amendments[0]"),
      (selecting([], [1, 0]), "amendments[1]"),
      (selecting(["cyd"], [1]), "amendments[0]"),
      (selecting(["zed"], []), "set_aside[0]"),
      (selecting(["org"], []), "set_aside[0]"),
      (selecting(["ann", "nobody"], []), "set_aside[1]"),
      (selecting(["ann", "ann"], []), "set_aside[1]"),
      (selecting(["ann", "bob", "Ann"], []), "set_aside[2]"),
    ] {
      for reply in [
        night.post("ann", "trials", body),
        night.post("org", "revisions", with_reason(body)),
      ] {
        expect reply.status() == 400 and reply.text_at("field") == field
      }
    }

    for body in ["\{}", `{"reason":""}`, revising([], []).replace("Bad data", "é".repeat(501))] {
      expect night.post("org", "revisions", body).text_at("field") == "reason"
    }

    expect night.post("org", "revisions", `{"reason":"No change"}`).int_at("number") == 1
  })
}

test "only the organizer can revise, whatever is sent" with scenarios {
  with_server(() => {
    night = night_with_slip()
    for body in [revising([], []), "\{}"] {
      expect night.post("ann", "revisions", body).status() == 403
      expect night.post("zed", "revisions", body).status() == 404
    }

    expect night.post("org", "revisions", revising([], [])).int_at("number") == 1
    expect night.get("zed", "revisions/1").status() == 404
  })
}

test "a used-up quota is the last reason to refuse an amendment or a revision" with scenarios {
  with_server(() => {
    night = night_with_offset()
    for i in 1..=5 {
      expect night.post("ann", "amendments", offsetting(i)).status() == 201
    }

    for _ in 0..20 {
      expect night.post("org", "revisions", revising([], [])).status() == 201
    }

    for (name, route, body, status, key, value) in [
      ("ann", "amendments", offsetting(1), 409, "error", "too_many_amendments"),
      ("ann", "amendments", replacing(miss(0)), 400, "field", "report.sighting.kind"),
      ("org", "revisions", revising([], []), 409, "error", "too_many_revisions"),
      ("org", "revisions", revising([], [6]), 400, "field", "amendments[0]"),
      ("ann", "revisions", revising([], [6]), 403, "error", "not_the_organizer"),
    ] {
      reply = night.post(name, route, body)
      expect reply.status() == status and reply.text_at(key) == value
    }
  })
}

// ## Races and faults, with amendments too

test "when two race for the last amendment or revision, just one gets it" with scenarios {
  (route, body, quota) =
    each(("amendments", replacing(miss(1)), 5), ("revisions", revising([], []), 20))
  with_server(() => {
    ann = sign_up("ann")
    event = create_event(ann, ["ann"])
    expect ann.post("{event}/report", miss(0)).status() == 201
    path = "{event}/{route}"
    for _ in 1..quota { expect ann.post(path, body).status() == 201 }

    statuses = simulate(only: [], () => tasks.map_index(2, _ => ann.post(path, body).status()))
    expect statuses.sorted() == [201, 409]
  })
}

test "whatever fails as several amend and revise at once, a retry does each just once"
    with scenarios {
  with_server(() => {
    night = night_with_offset()
    expect night.post("dee", "amendments", offsetting(1)).status() == 201
    calls = [
      ("ann", "amendments", offsetting(1_000)),
      ("cyd", "amendments", offsetting(-5)),
      ("org", "revisions", revising(["ann"], [])),
      ("org", "revisions", revising([], [1])),
    ]
    replies = simulate(() => tasks.map_index(4, i => night.post_with_key("{i}", calls[i])))
    retries = List.filled_by(4, i => night.post_with_key("{i}", calls[i]))

    amendments = night.get("dee", "amendments")
    for i, retry in retries {
      expect retry.status() == 201
      if replies[i].end is :status(201) { expect retry.body == replies[i].body }
      number = retry.int_at("number")
      expect retry.body
        == if i < 2 {
          amendments.json_at("amendments.{number - 1}")
        } else {
          night.get("dee", "revisions/{number}").body
        }
    }

    expect amendments.int_at("amendments.size") == 3
    expect night.show("dee").int_at("revisions") == 2
  })
}
