// Proves that while an event is open, swapping one observer's report for any other makes no
// difference to what anyone else is sent. Nothing calls this code. It's a part of state because no
// other module can reach the table.
// - It trusts each handler to pass the real caller, and to send just what's returned here.
// - It says nothing of how long a reply takes, or of one that panics.
// - A new route that reads the reports needs a claim of its own here.
part of state

import server/http { Later }
import server/members { Members }
import ./amendments
import ./events
import ./reports
import ./revisions

// Another report that the observer might have sealed for the event.
pub data Swap { id: Text, observer_id: Text, other: Report }

// Returns none if there's no report to swap, or if the caller may know it.
fn State.swapped(self, caller_id: Str, swap: Swap) -> State? {
  Swap { id, observer_id, other } = swap
  if not @reports.has((id, observer_id)) { return none }
  if caller_id == observer_id or @events.get(id)?.closed_at is not none { return none }
  var state = copy self
  state.reports.put((id, observer_id), other)
  state
}

// A refusal can give a report away too, so each claim compares those as well.
type Answer<T> = replied(T) | refused(error.Error)

fn answer<T>(reply: fn() -> T fails error.Error) -> Answer<T> {
  :replied(reply() catch refusal { return :refused(refusal) })
}

// GET /events
pub fn list_hides(
  state: State,
  caller_id: Str,
  swap: Swap,
  wanted: events.Wanted,
) -> ProofOnly<Bool> fails nothing {
  claim result

  swapped = state.swapped(caller_id, swap) else return proof_only(true)
  prove every id: Text {
    swapped.sightings(caller_id, id) == state.sightings(caller_id, id)
  }

  if wanted.kind is some(kind) {
    proof filter_same(
      state.ids_after(caller_id, wanted.from),
      id => swapped.has_sighting(caller_id, id, kind),
      id => state.has_sighting(caller_id, id, kind),
    )
  }

  prove if swapped.event_ids(caller_id, wanted.kind, wanted.from, wanted.limit) returns a
      and state.event_ids(caller_id, wanted.kind, wanted.from, wanted.limit) returns b {
    identical(a, b)
  }

  before = answer(() => events.events_reply(state, caller_id, wanted))
  after = answer(() => events.events_reply(swapped, caller_id, wanted))
  proof_only(identical(before, after))
}

// GET /events/:id, and the reply to POST /events
pub fn event_hides(state: State, caller_id: Str, swap: Swap, id: Str) -> ProofOnly<Bool>
    fails nothing {
  claim result

  swapped = state.swapped(caller_id, swap) else return proof_only(true)
  before = answer(() => events.event_reply(state, caller_id, id))
  after = answer(() => events.event_reply(swapped, caller_id, id))
  proof_only(identical(before, after))
}

// GET /events/:id/report
pub fn report_hides(state: State, caller_id: Str, swap: Swap, id: Str) -> ProofOnly<Bool>
    fails nothing {
  claim result

  swapped = state.swapped(caller_id, swap) else return proof_only(true)
  before = answer(() => reports.report_reply(state, caller_id, id))
  after = answer(() => reports.report_reply(swapped, caller_id, id))
  proof_only(identical(before, after))
}

// GET /events/:id/result
pub fn result_hides(state: State, caller_id: Str, swap: Swap, id: Str) -> ProofOnly<Bool>
    fails nothing {
  claim result

  swapped = state.swapped(caller_id, swap) else return proof_only(true)
  before = answer(() => state.outcome(caller_id, id))
  after = answer(() => swapped.outcome(caller_id, id))
  proof_only(identical(before, after))
}

// POST /events/:id/report
pub fn submit_hides(
  state: State,
  caller_id: Str,
  swap: Swap,
  id: Str,
  report: Report,
  now: Moment,
) -> ProofOnly<Bool> fails nothing {
  claim result

  var swapped = state.swapped(caller_id, swap) else return proof_only(true)
  var original = copy state

  // allow(lost-edit): only the replies are compared
  before = answer(() => reports.submit(edit original, caller_id, id, report, now))

  // allow(lost-edit): only the replies are compared
  after = answer(() => reports.submit(edit swapped, caller_id, id, report, now))
  proof_only(identical(before, after))
}

// GET /events/:id/amendments
pub fn amendments_hide(state: State, caller_id: Str, swap: Swap, id: Str) -> ProofOnly<Bool>
    fails nothing {
  claim result

  swapped = state.swapped(caller_id, swap) else return proof_only(true)
  before = answer(() => amendments.amendments_reply(state, caller_id, id))
  after = answer(() => amendments.amendments_reply(swapped, caller_id, id))
  proof_only(identical(before, after))
}

// POST /events/:id/amendments
pub fn amending_hides(
  state: State,
  caller_id: Str,
  swap: Swap,
  id: Str,
  body: Later<amendments.NewAmendment>,
  now: Moment,
) -> ProofOnly<Bool> fails nothing {
  claim result

  var swapped = state.swapped(caller_id, swap) else return proof_only(true)
  var original = copy state
  prove if state.amender(caller_id, id) returns a {
    swapped.amender(caller_id, id) returns b and identical(a, b)
  }

  // allow(lost-edit): only the replies are compared
  before = answer(() => amendments.submit(edit original, caller_id, id, body, now))

  // allow(lost-edit): only the replies are compared
  after = answer(() => amendments.submit(edit swapped, caller_id, id, body, now))
  prove (before is :replied(_)) == (after is :replied(_))
  proof_only(identical(before, after))
}

// GET /events/:id/revisions/:number
pub fn revision_hides(
  state: State,
  caller_id: Str,
  swap: Swap,
  id: Str,
  number: Int,
) -> ProofOnly<Bool> fails nothing {
  claim result

  swapped = state.swapped(caller_id, swap) else return proof_only(true)
  prove if state.events.row(id) is some(row) and row.closed_at is not none {
    identical(swapped.sealed_reports(id, row), state.sealed_reports(id, row))
  }

  before = answer(() => state.revision(caller_id, id, number))
  after = answer(() => swapped.revision(caller_id, id, number))
  proof_only(identical(before, after))
}

// POST /events/:id/revisions
pub fn revising_hides(
  state: State,
  caller_id: Str,
  swap: Swap,
  id: Str,
  accounts: Members,
  body: Later<revisions.NewRevision>,
  now: Moment,
) -> ProofOnly<Bool> fails nothing {
  claim result

  var swapped = state.swapped(caller_id, swap) else return proof_only(true)
  var original = copy state
  prove if state.events.row(id) is some(row) and row.closed_at is not none {
    identical(swapped.sealed_reports(id, row), state.sealed_reports(id, row))
  }

  // allow(lost-edit): only the replies are compared
  before = answer(() => revisions.submit(edit original, accounts, caller_id, id, body, now))

  // allow(lost-edit): only the replies are compared
  after = answer(() => revisions.submit(edit swapped, accounts, caller_id, id, body, now))
  prove (before is :replied(_)) == (after is :replied(_))
  proof_only(identical(before, after))
}

// POST /events/:id/trials
pub fn trial_hides(
  state: State,
  caller_id: Str,
  swap: Swap,
  id: Str,
  accounts: Members,
  body: Later<Selection>,
) -> ProofOnly<Bool> fails nothing {
  claim result

  swapped = state.swapped(caller_id, swap) else return proof_only(true)
  prove if state.events.row(id) is some(row) and row.closed_at is not none {
    identical(swapped.sealed_reports(id, row), state.sealed_reports(id, row))
  }

  before = answer(() => revisions.trial_reply(state, accounts, caller_id, id, body))
  after = answer(() => revisions.trial_reply(swapped, accounts, caller_id, id, body))
  proof_only(identical(before, after))
}
