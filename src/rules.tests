// These tests break each rule in rules.stet on purpose. The routes never do, so nothing else
// would notice if a rule were weakened or removed.

const deadline = Moment.from_seconds(1_000)
const early = Moment.from_seconds(999)

fn sample_event() -> Event {
  Event {
    organizer_id: "org",
    title: "Pallas",
    shadow: Shadow { speed_km_s: 10.0, direction_deg: 90.0 },
    observers: ["ann", "bo"].map(name => Observer { id: name, name }),
    deadline,
  }
}

// A State with the one event "e", which Ann and Bo are to observe.
fn with_event() -> State {
  var state = State {}
  state.events.insert("e", sample_event())
  state
}

fn is_allowed(before: State, user_id: Str, now: Moment, make_edit: fn(edit State)) -> Bool {
  var after = copy before, tx = saved_state.fake_tx(user_id, now)
  make_edit(edit after)
  saved_state.run_rules(before, after, edit tx)
  tx.broken_rule is none
}

fn sample_report(east_km: report.Coordinate = 0.0) -> Report {
  Report { position: report.Position { east_km, north_km: 0.0 }, sighting: :miss }
}

fn with_reports(names: [Str]) -> State {
  var state = with_event()
  for name in names { state.reports.insert(("e", name), sample_report()) }
  state
}

fn may_add_report(before: State, user_id: Str, now: Moment, id: Str, observer_id: Str) -> Bool {
  is_allowed(
    before,
    user_id,
    now,
    state => state.reports.insert((id, observer_id), sample_report()),
  )
}

fn State.force_closed(edit self, closed_at: Moment?) {
  @events.put("e", Event { ..sample_event(), closed_at })
  if not @findings.has("e") { @findings.insert("e", Findings {}) }
}

// Ann has reported and Bo hasn't, and the deadline has closed the event.
fn with_closed_event() -> State {
  var state = with_reports(["ann"])
  state.close_if_due("e", deadline)
  state
}

// ## Events

test "not even the organizer can change or remove an event" {
  changed = each(
    Event { ..sample_event(), deadline: early },
    Event { ..sample_event(), deadline: early, closed_at: early },
    Event { ..sample_event(), observers: [] },
    Event { ..sample_event(), shadow: Shadow { speed_km_s: 11.0, direction_deg: 90.0 } },
  )
  expect not is_allowed(with_event(), "org", early, state => state.events.put("e", changed))
  expect not is_allowed(with_event(), "org", early, state => state.events.remove("e"))
}

test "an event waits for everyone until its deadline" {
  expect not is_allowed(with_reports(["ann"]), "org", early, state => state.force_closed(early))
  expect is_allowed(with_reports(["ann"]), "", deadline, state => state.force_closed(deadline))
  expect is_allowed(with_reports(["ann", "bo"]), "bo", early, state => state.force_closed(early))
}

test "a closed event stays closed, even if the clock is set back" {
  var closed = with_reports(["ann"])
  closed.close_if_due("e", deadline)
  expect not is_allowed(closed, "org", deadline, state => state.force_closed(each(none, early)))
  expect not may_add_report(closed, "bo", early, "e", "bo")
  expect closed.seal("e", "bo", sample_report(), early) fails error.Error { status: 409, .. }
}

test "closing an event saves its findings" {
  closed = Event { ..sample_event(), closed_at: deadline }
  expect not is_allowed(with_event(), "", deadline, state => state.events.put("e", closed))
  expect not is_allowed(State {}, "org", deadline, state => state.events.insert("e", closed))
}

test "an organizer has at most 1,000 events" {
  count = each(1_000, 1_001)
  allowed = is_allowed(State {}, "org", early, state => {
    for i in 0..count { state.events.insert("{i}", sample_event()) }
  })

  expect allowed == (count == 1_000)
}

// ## Reports

test "not even its observer can change or remove a report" {
  before = with_reports(["ann"])
  key: (Text, Text) = ("e", "ann")
  expect not is_allowed(before, "ann", early, state => state.reports.put(key, sample_report(1.0)))
  expect not is_allowed(before, "ann", early, state => state.reports.remove(key))
}

test "a report is sealed by its own observer, in time" {
  expect may_add_report(with_event(), "ann", early, "e", "ann")
  expect not may_add_report(with_event(), "ann", deadline, "e", "ann")
  expect not may_add_report(with_event(), "bo", early, "e", "ann")
  expect not may_add_report(with_event(), "org", early, "e", "org")
  expect not may_add_report(with_event(), "ann", early, "other", "ann")
}

test "the last report closes the event" {
  before = with_reports(["ann"])
  expect not may_add_report(before, "bo", early, "e", "bo")
  expect is_allowed(before, "bo", early, state => {
    state.reports.insert(("e", "bo"), sample_report())
    state.force_closed(early)
  })
}

// ## Findings

test "findings are saved once, for a closed event" {
  var state = with_reports(["ann"])
  other = Findings { reference_time: early }
  expect not is_allowed(state, "", deadline, after => after.findings.put("e", other))

  state.close_if_due("e", deadline)
  expect not is_allowed(state, "", deadline, after => after.findings.put("e", other))
  expect not is_allowed(state, "", deadline, after => after.findings.remove("e"))
}

// ## Amendments

fn sample_amendment(observer_id: Str, name: Str) -> Amendment {
  Amendment {
    observer: Observer { id: observer_id, name },
    reason: "A slip",
    made_at: deadline,
    clock_offset_ms: none,
    report: sample_report(1.0),
  }
}

fn may_add_amendment(before: State, user_id: Str, amendment: Amendment) -> Bool {
  is_allowed(before, user_id, deadline, state => state.amendments.insert(("e", 1), amendment))
}

test "a report is amended by its own observer, after closing" {
  (closed, anns) = (with_closed_event(), sample_amendment("ann", "ann"))
  expect may_add_amendment(closed, "ann", anns)
  expect not may_add_amendment(closed, "org", anns)
  expect not may_add_amendment(with_reports(["ann"]), "ann", anns)
  expect not may_add_amendment(closed, "ann", sample_amendment("ann", "bo"))
  expect not may_add_amendment(closed, "bo", sample_amendment("bo", "bo"))
}

test "not even its observer can change or remove an amendment" {
  var before = with_closed_event()
  key: (Text, Int) = ("e", 1)
  before.amendments.insert(key, sample_amendment("ann", "ann"))
  other = Amendment { ..sample_amendment("ann", "ann"), reason: "Another" }
  expect not is_allowed(before, "ann", deadline, state => state.amendments.put(key, other))
  expect not is_allowed(before, "ann", deadline, state => state.amendments.remove(key))
}

// ## Revisions

fn sample_revision(amendments: List<Int> = []) -> Revision {
  Revision {
    reason: "Bad data",
    made_at: deadline,
    selection: Selection { amendments },
    findings: Findings {},
  }
}

fn may_add_revision(before: State, user_id: Str, revision: Revision) -> Bool {
  is_allowed(before, user_id, deadline, state => state.revisions.insert(("e", 1), revision))
}

test "a closed event is revised by its organizer, with amendments that were made" {
  var closed = with_closed_event()
  closed.amendments.insert(("e", 1), sample_amendment("ann", "ann"))
  expect may_add_revision(closed, "org", sample_revision([1]))
  expect not may_add_revision(closed, "org", sample_revision([2]))
  expect not may_add_revision(closed, "ann", sample_revision())
  expect not may_add_revision(with_reports(["ann"]), "org", sample_revision())
}

test "not even the organizer can change or remove a revision" {
  var before = with_closed_event()
  key: (Text, Int) = ("e", 1)
  before.revisions.insert(key, sample_revision())
  other = Revision { ..sample_revision(), reason: "Another" }
  expect not is_allowed(before, "org", deadline, state => state.revisions.put(key, other))
  expect not is_allowed(before, "org", deadline, state => state.revisions.remove(key))
}
