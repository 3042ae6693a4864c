// Who may see what. State's tables are private, so the routes get their rows only from here.
part of state

// The viewer organizes the event, or observes it.
spec fn State.takes_part(self, viewer_id: Str, id: Str) -> Bool {
  @events.row(id) is some(row)
    and (row.organizer_id == viewer_id or row.observers.any(it => it.id == viewer_id))
}

spec fn State.may_read_all(self, viewer_id: Str, id: Str) -> Bool {
  @takes_part(viewer_id, id) and @events.row(id)?.closed_at is not none
}

// ## Any event

// An event is for those who take part. Anyone else gets 404, as if it didn't exist.
pub fn State.event(self, viewer_id: Str, id: Str) -> Event {
  claim succeeds == @takes_part(viewer_id, id)
  claim if succeeds { @events.row(id) is some(row) and identical(result, row) }

  event = error.found(@events.get(id))
  if event.organizer_id != viewer_id and not event.has_observer(viewer_id) {
    fail error.not_found()
  }

  event
}

// Those who take part may know who has reported, but not what.
pub fn State.not_reported(self, id: Str, event: Event) -> List<Observer> {
  claim result == event.observers.filter(it => @reports.row((id, it.id)) is none)

  event.observers.filter(it => not @has_reported(id, it.id))
}

// Returns none if the viewer hasn't reported.
pub fn State.own_report(self, viewer_id: Str, id: Str) -> Report? {
  claim identical(result, @reports.row((id, viewer_id)))

  @reports.get((id, viewer_id))
}

// ## A closed event

// Every way to someone else's report starts here.
pub fn State.closed_event(self, viewer_id: Str, id: Str) -> Event {
  claim succeeds == @may_read_all(viewer_id, id)
  claim if succeeds { @events.row(id) is some(row) and identical(result, row) }

  event = @event(viewer_id, id)
  if event.closed_at is none {
    fail error.conflict("The reports are sealed until the event closes.", code: "still_open")
  }

  event
}

// The reports are as they were sealed. Any correction is in the findings.
pub data Outcome { findings: Findings, reports: List<NamedReport> }
pub Outcome is Json

pub fn State.outcome(self, viewer_id: Str, id: Str) -> Outcome {
  claim succeeds == @may_read_all(viewer_id, id)

  // That claim leaves out a call that panics, so this rules out the panic below.
  claim if @is_valid() { no_findings never called }

  claim if succeeds {
    @findings.row(id) is some(saved) and identical(result.findings, saved)
  }

  // Every sealed report is shown once, as it was sealed and under its observer's name.
  claim if succeeds and @events.row(id) is some(row) {
    identical(result.reports, @sealed_reports(id, row))
  }

  event = @closed_event(viewer_id, id)
  Outcome { findings: @findings.get(id) else no_findings(), reports: @all_reports(id, event) }
}

fn no_findings() -> never { panic("closing saves the findings") }

// Returns none unless the viewer may read the event's result. While it's open, the counts would
// give its sealed reports away.
pub fn State.sightings(self, viewer_id: Str, id: Str) -> Tally? {
  claim (result is not none) == @may_read_all(viewer_id, id)
  claim if @outcome(viewer_id, id) returns shown {
    result is some(counts)
      and counts.blink == shown.reports.count(it => it.report.sighting is :blink(_))
      and counts.miss == shown.reports.count(it => it.report.sighting is :miss)
      and counts.clouded_out == shown.reports.count(it => it.report.sighting is :clouded_out)
  }

  event = @closed_event(viewer_id, id) catch _ { return none }
  tally.of(@all_reports(id, event))
}

// ## Amendments and revisions

// Returns the caller as an observer, and the report that they sealed. It fails if they have none to
// amend.
pub fn State.amender(self, caller_id: Str, id: Str) -> (Observer, Report) {
  event = @closed_event(caller_id, id)
  if event.observers.first_where(it => it.id == caller_id) is some(observer)
      and @reports.get((id, caller_id)) is some(sealed) {
    return (observer, sealed)
  }

  fail error.forbidden("You have no sealed report to amend.", code: "no_sealed_report")
}

fn Amendment.shown(self, number: Int) -> ShownAmendment {
  ShownAmendment {
    number,
    observer: @observer.name,
    reason: @reason,
    made_at: @made_at,
    clock_offset_ms: @clock_offset_ms,
    report: @report,
  }
}

// Oldest first.
pub fn State.all_amendments(self, viewer_id: Str, id: Str) -> List<ShownAmendment> {
  claim succeeds == @may_read_all(viewer_id, id)

  _ = @closed_event(viewer_id, id)
  @amendments.all().under(id).to_list().map((((_, number), amendment)) => amendment.shown(number))
}

// The findings that a revision with this selection would have.
pub fn State.trial(self, viewer_id: Str, id: Str, selection: Selection) -> Findings {
  claim succeeds
    == (@may_read_all(viewer_id, id)
      and @events.row(id) is some(row)
      and @check_selection(id, row, selection) succeeds)

  event = @closed_event(viewer_id, id)
  @check_selection(id, event, selection)
  @refit(id, event, selection)
}

pub fn State.event_to_revise(self, caller_id: Str, id: Str) -> Event {
  event = @closed_event(caller_id, id)
  if event.organizer_id != caller_id {
    fail error.forbidden("Only the organizer can publish a revision.", code: "not_the_organizer")
  }

  event
}

pub spec fn State.revisions_saved(self, id: Str) -> Int { @revisions.count_in(:under(id)) }

pub fn State.revision_count(self, id: Str) -> Int {
  claim result == @revisions_saved(id)

  @revisions.count_under(id)
}

pub data ShownRevision {
  number: Int,
  reason: Text,
  made_at: Moment,
  findings: Findings,
  reports: List<ListedReport>,
}

pub ShownRevision is Json

pub fn State.revision(self, viewer_id: Str, id: Str, number: Int) -> ShownRevision {
  claim succeeds == (@may_read_all(viewer_id, id) and @revisions.row((id, number)) is not none)
  claim if succeeds
      and @events.row(id) is some(row)
      and @revisions.row((id, number)) is some(saved) {
    identical(result.findings, saved.findings)
      and identical(result.reports, @listed_reports(id, row, saved.selection))
  }

  // Whatever the organizer chose, what's shown under my name is my sealed report, and perhaps an
  // amendment of mine to this event.
  claim if succeeds and @events.row(id) is some(row) {
    identical(
      result.reports.map(it => NamedReport { observer: it.observer, report: it.report }),
      @sealed_reports(id, row),
    )
  }

  claim if succeeds {
    every listed in result.reports {
      if listed.amendment is some(shown) {
        @amendments.row((id, shown.number)) is some(made)
          and made.observer.name == listed.observer
          and identical(shown.report, made.report)
      }
    }
  }

  event = @closed_event(viewer_id, id)
  revision = error.found(@revisions.get((id, number)))
  ShownRevision {
    number,
    reason: revision.reason,
    made_at: revision.made_at,
    findings: revision.findings,
    reports: @listed_reports(id, event, revision.selection),
  }
}
