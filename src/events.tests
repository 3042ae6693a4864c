// The routes for events, through the running server.
import json
import tasks
import server/scenarios { anonymous, kill, start, wait }
import ./main { with_server }
import ./staging {
  Club, Night, blink, clouded_out, create_event, event_body, kinds, midnight, miss, offsetting,
  revising, sign_up,
}

// ## Creating and showing an event

test "an event names its observers as their accounts do" with scenarios {
  with_server(() => {
    (ann, _) = (sign_up("ann"), sign_up("bo"))
    created = ann.post("/events", event_body(["BO", "ann"]))
    expect created.status() == 201
    expect created.json_at("observers") == `["bo","ann"]`
    expect anonymous().post("/events", event_body(["ann"])).status() == 401
  })
}

test "a bad event is refused, and the reply names the field" with scenarios {
  with_server(() => {
    ann = sign_up("ann")
    good = event_body(["ann"])
    for (body, field) in [
      (event_body([]), "observers"),
      (event_body(["ann", "zed"]), "observers[1]"),
      (event_body(["ann", "Ann"]), "observers[1]"),
      (event_body(["ann"], deadline: midnight - 24h), "deadline"),
      (good.replace(":10", ":0"), "shadow.speed_km_s"),
      (good.replace(":90", ":361"), "shadow.direction_deg"),
    ] {
      reply = ann.post("/events", body)
      expect reply.status() == 400 and reply.text_at("field") == field
    }
  })
}

test "a title has 1 to 200 characters, and an event at most 200 observers" with scenarios {
  with_server(() => {
    ann = sign_up("ann")
    expect ann.post("/events", event_body(["ann"], "é".repeat(200))).status() == 201
    for (body, field) in [
      (event_body(["ann"], "é".repeat(201)), "title"),
      (event_body(["ann"], ""), "title"),
      (event_body(List.filled_by(201, i => "observer{i}")), "observers"),
    ] {
      reply = ann.post("/events", body)
      expect reply.status() == 400 and reply.text_at("field") == field
    }
  })
}

test "an event is shown to its organizer and its observers, and to nobody else" with scenarios {
  with_server(() => {
    (org, ann, eve) = (sign_up("org"), sign_up("ann"), sign_up("eve"))
    event = create_event(org, ["ann"])
    for client in [org, ann] {
      expect client.get(event).int_at("shadow.speed_km_s") == 10
      expect client.get("/events").int_at("events.size") == 1
    }

    expect eve.get(event).status() == 404
    expect eve.get("/events").int_at("events.size") == 0
  })
}

// ## Five nights, for the tallies and the lists

// Returns the events by their titles. A, B and E are closed by their last reports, and C and D by
// their deadline.
fn five_nights() -> (Club, Map<Text, Night>) {
  plans: List<(Text, List<(Text, Text?)>)> = [
    (
      "A",
      [
        ("ann", clouded_out(-40)),
        ("bob", blink(0, 5s, 15s)),
        ("cyd", blink(0, 5s, 15s)),
        ("dee", miss(60)),
      ],
    ),
    ("B", [("ann", miss(-40)), ("bob", miss(0))]),
    ("C", [("ann", blink(-40, 5s, 15s)), ("bob", none), ("dee", clouded_out(60))]),
    ("D", [("ann", none), ("bob", none)]),
    ("E", [("bob", blink(0, 5s, 15s)), ("dee", miss(60))]),
  ]
  (club, deadline) = (Club(["ann", "bob", "cyd", "dee"]), Clock.now() + 1h)
  var nights = Map<Text, Night>()
  for (title, sent) in plans { nights[title] = club.hold(sent, title, deadline) }
  wait(1h + 1s)
  (club, nights)
}

fn titles_in(page: scenarios.Reply) -> Text {
  List.filled_by(page.int_at("events.size"), i => page.text_at("events.{i}.title")).join("")
}

// Returns the event's `sightings`, which have to be the same in the list as on their own.
fn Night.sightings(self, name: Str) -> Text {
  shown = @show(name).json_at("sightings")
  page = @club.list(name)
  at = titles_in(page).find_bytes(@created.text_at("title")) else panic("the event isn't listed")
  expect page.json_at("events.{at}.sightings") == shown
  shown
}

fn tally_of(blinks: Int, misses: Int, clouded: Int) -> Text {
  json.object().put("blink", blinks).put("miss", misses).put("clouded_out", clouded).finish()
}

fn expect_five_tallies(nights: Map<Text, Night>) {
  for name in ["org", "bob"] {
    expect nights["A"].sightings(name) == tally_of(2, 1, 1)
    expect nights["B"].sightings(name) == tally_of(0, 2, 0)
    expect nights["C"].sightings(name) == tally_of(1, 0, 1)
    expect nights["D"].sightings(name) == tally_of(0, 0, 0)
    expect nights["E"].sightings(name) == tally_of(1, 1, 0)
  }
}

// Follows `next` until it's null, and returns each page's titles.
fn Club.pages(self, name: Str, query: Str) -> List<Text> {
  var page = @list(name, query)
  var titles: List<Text> = [titles_in(page)]
  while page.json_at("next") != "null" {
    page = @list(name, "{query}&from={page.text_at("next")}")
    expect page.int_at("events.size") > 0 and not titles.has(titles_in(page))
    titles.push(titles_in(page))
  }

  titles
}

fn expect_five_filtered(club: Club) {
  expect club.pages("org", "with=blink") == ["ECA"]
  expect club.pages("org", "with=miss") == ["EBA"]
  expect club.pages("org", "with=clouded_out") == ["CA"]
  expect club.pages("ann", "with=blink") == ["CA"]
  expect club.pages("cyd", "with=miss") == ["A"]
  for kind in kinds {
    expect club.list("zed", "with={kind}").body == `{"events":[],"next":null}`
  }

  expect club.pages("org", "with=blink&limit=2") == ["EC", "A"]
  expect club.pages("org", "with=blink&limit=3") == ["ECA"]
  expect club.pages("ann", "with=clouded_out&limit=1") == ["C", "A"]
}

// ## Tallies

test "a closed event counts its reports of each kind, even two blinks on one track" with scenarios {
  with_server(() => {
    (_, nights) = five_nights()
    expect_five_tallies(nights)
    expect nights["A"].get("org", "result").int_at("findings.distinct_crossings") == 1
  })
}

test "the tallies and the filtered lists outlast an amendment, a revision and a restart"
    with scenarios {
  with_server(() => {
    (club, nights) = five_nights()
    expect nights["C"].post("ann", "amendments", offsetting(500)).status() == 201
    revision = nights["C"].post("org", "revisions", revising(["ann"], []))
    expect revision.int_at("findings.distinct_crossings") == 0
    expect_five_tallies(nights)
    expect_five_filtered(club)

    kill()
    start([])
    expect_five_tallies(nights)
    expect_five_filtered(club)
  })
}

test "until it closes, an event has no tally and matches no filter, even for its observers"
    with scenarios {
  with_server(() => {
    (club, _) = five_nights()
    night = club.hold([("ann", none), ("bob", none)], "F")
    expect night.created.json_at("sightings") == "null"
    expect titles_in(club.list("org")) == "FEDCBA"
    expect club.pages("org", "with=blink") == ["ECA"]

    expect night.post("ann", "report", blink(-40, 5s, 15s)).status() == 201
    for name in ["org", "ann", "bob"] { expect night.sightings(name) == "null" }
    expect_five_filtered(club)

    expect night.post("bob", "report", miss(0)).status() == 201
    expect night.sightings("org") == tally_of(1, 1, 0)
    expect club.pages("org", "with=blink") == ["FECA"]
  })
}

// ## Pages and the filter

test "events are listed in pages, newest first" with scenarios {
  with_server(() => {
    ann = sign_up("ann")
    (older, newer) = (create_event(ann, ["ann"]), create_event(ann, ["ann"]))
    first = ann.get("/events?limit=1")
    second = ann.get("/events?limit=1&from={first.text_at("next")}")
    expect newer.ends_with(first.text_at("events.0.id"))
    expect older.ends_with(second.text_at("events.0.id")) and second.json_at("next") == "null"
  })
}

test "a filter lists my events that have that kind of sighting, in pages" with scenarios {
  with_server(() => expect_five_filtered(five_nights().0))
}

// For events that have numbers as titles.
fn numbers_in(page: scenarios.Reply) -> List<Int?> {
  List.filled_by(page.int_at("events.size"), i => page.text_at("events.{i}.title").to_int())
}

test "a page has 50 events, and each list follows its own cursor but not the other's"
    with scenarios {
  with_server(() => {
    club = Club(["pat"])
    nights = List.filled_by(51, i => club.hold([("pat", miss(0))], "{i + 1}"))
    newest = List.filled_by(50, i => some(51 - i))
    for (query, other) in [("", "with=miss"), ("with=miss", "")] {
      first = club.list("pat", query)
      expect numbers_in(first) == newest

      last = club.list("pat", "{query}&from={first.text_at("next")}")
      expect numbers_in(last) == [1] and last.json_at("next") == "null"

      others_next = club.list("pat", other).text_at("next")
      expect club.list("pat", "{query}&from={others_next}").body == first.body
    }

    tenth_id = nights[9].created.text_at("id")
    expect numbers_in(club.list("pat", "with=miss&limit=2&from={tenth_id}")) == [9, 8]
  })
}

test "a limit is 1 to 200, with or without a filter" with scenarios {
  with_server(() => {
    ann = sign_up("ann")
    for filter in ["", "&with=miss"] {
      expect ann.get("/events?limit=200{filter}").status() == 200
      for limit in [0, 201] {
        reply = ann.get("/events?limit={limit}{filter}")
        expect reply.status() == 400 and reply.text_at("field") == "limit"
      }
    }
  })
}

test "a bad filter is refused, and the reply names it" with scenarios {
  with_server(() => {
    ann = sign_up("ann")
    for query in [
      "with=positive", "with=Blink", "with=", "with", "with=blink&with=miss", "with=miss&with=miss",
      "with=&with=miss",
    ] {
      reply = ann.get("/events?{query}")
      expect reply.status() == 400 and reply.text_at("field") == "with"
    }
  })
}

test "a cursor that isn't one of my events starts from the newest" with scenarios {
  with_server(() => {
    (club, _) = five_nights()
    not_anns = club.list("org", "with=miss&limit=1").text_at("next")
    for cursor in ["", "0", "zz", not_anns] {
      expect club.pages("ann", "from={cursor}&with=blink") == ["CA"]
    }

    expect club.pages("ann", "from=") == ["DCBA"]
  })
}

test "paging repeats and skips nothing while other events close" with scenarios {
  with_server(() => {
    club = Club(["ann"])
    var nights = Map<Text, Night>()
    for title in ["A", "B", "C", "D", "E"] {
      nights[title] = club.hold([("ann", if title is "B" | "D" { none } else { miss(0) })], title)
    }

    replies = simulate(only: [], () => tasks.map_index(3, i => {
      if i == 0 { return club.pages("org", "with=miss&limit=1").join("") }
      "{nights[if i == 1 { "B" } else { "D" }].post("ann", "report", miss(0)).status()}"
    }))

    expect replies[1] == "201" and replies[2] == "201"
    expect replies[0] is "ECA" | "EDCA" | "ECBA" | "EDCBA"
    expect club.pages("org", "with=miss") == ["EDCBA"]
  })
}

// ## Drawn nights, against fetching every result

type Part = uninvited | silent | blink | miss | clouded_out

// What Ann and Bob do in one event. Org observes it too, and if `is_open` never reports.
data Plan { ann: Part, bob: Part, is_open: Bool }

fn Plan.sent(self) -> List<(Text, Text?)> {
  var sent: List<(Text, Text?)> = [("org", if @is_open { none } else { miss(9) })]
  for (name, part) in [("ann", @ann), ("bob", @bob)] {
    match part {
      :uninvited => {}
      :silent => sent.push((name, none))
      :blink => sent.push((name, blink(0, 5s, 15s)))
      :miss => sent.push((name, miss(0)))
      :clouded_out => sent.push((name, clouded_out(0)))
    }
  }

  sent
}

// Counts the slow way, by fetching the result. Returns none if the caller isn't given one.
fn Night.count_in_result(self, name: Str, kind: Str) -> Int? {
  result = @get(name, "result")
  if result.status() != 200 { return none }
  List
    .filled_by(
      result.int_at("reports.size"),
      i => result.text_at("reports.{i}.report.sighting.kind"),
    )
    .count(it => it == kind)
}

type SmallLimit = Int where 1 <= it <= 3

test "the tallies and the pages agree with fetching every result" (
  plans: [Plan; 6],
  limit: SmallLimit,
) with scenarios {
  with_server(() => {
    club = Club(["ann", "bob"])
    var nights = Map<Text, Night>()
    for i, plan in plans {
      deadline = Clock.now() + if plan.is_open { 1h } else { 1m }
      nights["{i}"] = club.hold(plan.sent(), "{i}", deadline)
    }

    wait(1m + 1s)
    for name in ["org", "ann"] {
      listed = club.list(name)
      for kind in kinds {
        var matching = List<Text>()
        for i in 0..listed.int_at("events.size") {
          title = listed.text_at("events.{i}.title")
          if nights[title].count_in_result(name, kind) is some(count) {
            expect listed.int_at("events.{i}.sightings.{kind}") == count
            if count > 0 { matching.push(title) }
          } else {
            expect listed.json_at("events.{i}.sightings") == "null"
          }
        }

        expected: List<Text> = if matching.is_empty() {
          [""]
        } else {
          matching.chunks(limit).map(page => page.join(""))
        }

        expect club.pages(name, "with={kind}&limit={limit}") == expected
      }
    }
  })
}
