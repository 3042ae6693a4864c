// Who may see what. State's tables are private, so the routes get their rows only from here.
part of state

// An event is for its organizer and its observers. Anyone else gets 404, as if it didn't exist.
pub fn State.event(self, viewer_id: Str, id: Str) -> Event {
  claim succeeds
    == (@events.row(id) is some(row)
      and (row.organizer_id == viewer_id or row.observers.any(it => it.id == viewer_id)))
  claim if succeeds { @events.row(id) is some(row) and identical(result, row) }

  event = error.found(@events.get(id))
  if event.organizer_id != viewer_id and not event.has_observer(viewer_id) {
    fail error.not_found()
  }

  event
}

// One page of the ids of the events that the viewer organizes or observes, newest first.
pub fn State.event_ids(self, viewer_id: Str, cursor: Str, limit: Int) -> store.Page<Text> {
  @events
    .all_with_key(it => it.participant, viewer_id)
    .reversed()
    .page(cursor, limit, (id, _) => id)
}

// Those who take part may know who has reported, but not what.
pub fn State.has_reported(self, id: Str, observer_id: Str) -> Bool {
  @reports.has((id, observer_id))
}

// A report is for its own observer alone until the event closes, and then for all who take part.
// Returns none if there's no such report, or if the viewer may not see it.
pub fn State.report(self, viewer_id: Str, id: Str, observer_id: Str) -> Report? {
  claim if succeeds and result is not none {
    viewer_id == observer_id or @events.row(id)?.closed_at is not none
  }

  claim if succeeds and result is not none { identical(result, @reports.row((id, observer_id))) }

  event = @event(viewer_id, id)
  if viewer_id != observer_id and event.closed_at is none { return none }
  @reports.get((id, observer_id))
}
