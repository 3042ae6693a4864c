// The stored data, and the changes to it. This is the only module that can reach the tables.
// access.stet says who may see what's in them, and rules.stet what every change has to follow.
part access, paging, privacy, rules

import error
import json { Json }
import server/saved_state { Tx }
import server/store
import ./findings { Findings }
import ./mending { ClockOffset, Mend, ShownAmendment }
import ./report { NamedReport, Report }
import ./selecting { ListedReport, Selection }
import ./shadow { Shadow }
import ./tally { Kind, Tally }

const max_events_per_organizer = 1_000
const max_amendments_per_observer = 5
const max_revisions_per_event = 20

pub type Title = Text where 1 <= it.char_count() <= 200, "must have 1 to 200 characters"
pub type Reason = Text where 1 <= it.char_count() <= 500, "must have 1 to 500 characters"

// `id` is the id of their account.
pub data Observer { id: Text, name: Text }

// One occultation, and the people who have been asked to watch it.
pub data Event {
  organizer_id: Text,
  title: Title,
  shadow: Shadow,
  observers: List<Observer>,
  deadline: Moment,
  // Closing is saved, and not read off the clock, so that setting the clock back can't undo it.
  closed_at: Moment? = none,
}

fn Event.has_observer(self, id: Str) -> Bool { @observers.any(observer => observer.id == id) }

pub data EventIndexes {
  organizer: store.Index<Text>,
  participant: store.Index<Text>,
  closes: store.Due,
}

pub EventIndexes is store.Indexes<Text, Event> {
  fn add_keys(edit self, _id: Text, event: Event) {
    claim every id: Text {
      @participant.has(id)
        == ((old @participant).has(id)
          or id == event.organizer_id
          or event.observers.any(it => it.id == id))
    }

    if event.closed_at is none { @closes.add(event.deadline) }
    @organizer.add(event.organizer_id)
    if not event.has_observer(event.organizer_id) { @participant.add(event.organizer_id) }
    for observer in event.observers { @participant.add(observer.id) }
  }
}

// What an observer says that they should have sealed. `report` already has any offset taken off.
data Amendment {
  observer: Observer,
  reason: Reason,
  made_at: Moment,
  clock_offset_ms: ClockOffset?,
  report: Report,
}

data AmendmentIndexes { author: store.Index<(Text, Text)> }  // by event and observer

AmendmentIndexes is store.Indexes<(Text, Int), Amendment> {
  fn add_keys(edit self, key: (Text, Int), amendment: Amendment) {
    @author.add((key.0, amendment.observer.id))
  }
}

// The findings are saved, as the first ones are. The reports and the amendments that it's shown
// with aren't saved again, since they never change.
data Revision { reason: Reason, made_at: Moment, selection: Selection, findings: Findings }

pub type State {
  events: store.Table<Text, Event, store.InMemory, EventIndexes> = store.Table(),
  reports: store.Table<(Text, Text), Report> = store.Table(),  // by event and observer
  findings: store.Table<Text, Findings> = store.Table(),       // by event, once it has closed
  // These two are by event and number.
  amendments: store.Table<(Text, Int), Amendment, store.InMemory, AmendmentIndexes> = store.Table(),
  revisions: store.Table<(Text, Int), Revision> = store.Table(),
}

pub State is store.Tables

pub const database = saved_state.Database<State>.new()

pub fn State.deadlines(self) -> store.Times<Text> { @events.times(it => it.closes) }

pub fn State.add_event(edit self, id: Str, take event: Event) { @events.insert(id, event) }

fn State.has_reported(self, id: Str, observer_id: Str) -> Bool { @reports.has((id, observer_id)) }

pub fn State.seal(edit self, id: Str, observer_id: Str, take report: Report, now: Moment) {
  // The rules would all hold if every report were refused, so this says exactly when one is taken.
  claim succeeds
    == ((old @events).row(id) is some(row)
      and row.observers.any(it => it.id == observer_id)
      and (old @reports).row((id, observer_id)) is none
      and row.closed_at is none
      and now < row.deadline)
  claim if succeeds {
    @reports.row((id, observer_id)) is some(kept) and identical(kept, old report)
  }

  event = @event(observer_id, id)
  if not event.has_observer(observer_id) {
    fail error.forbidden("You aren't one of this event's observers.", code: "not_an_observer")
  }

  if @has_reported(id, observer_id) {
    fail error.conflict("You have already sealed your report.", code: "already_sealed")
  }

  if event.closed_at is not none or now >= event.deadline {
    fail error.conflict("The event has closed.", code: "closed")
  }

  @reports.insert((id, observer_id), report)
}

// Closes the event if all of its reports are in, or if its deadline has come. The findings are
// saved with it, so that a later release can't change a result that people have already seen.
pub fn State.close_if_due(edit self, id: Str, now: Moment) {
  claim if (old @events).row(id) is some(row)
      and (now >= row.deadline or row.observers.all(it => @reports.row((id, it.id)) is not none)) {
    @events.row(id)?.closed_at is not none
  }

  event = @events.get(id) else panic("an event is never removed")
  if event.closed_at is not none { return }
  if now < event.deadline and not event.observers.all(it => @has_reported(id, it.id)) { return }

  @events.put(id, Event { ..event, closed_at: now })
  @findings.insert(id, findings.from_reports(event.shadow, @all_reports(id, event)))
}

// Each report that has been sealed for the event, in the order that its observers are listed.
spec fn State.sealed_reports(self, id: Str, event: Event) -> [NamedReport] {
  event.observers.filter_map(observer => {
    @reports.row((id, observer.id)).map(report => NamedReport { observer: observer.name, report })
  })
}

fn State.all_reports(self, id: Str, event: Event) -> List<NamedReport> {
  claim identical(result, @sealed_reports(id, event))

  event.observers.filter_map(observer => {
    NamedReport { observer: observer.name, report: try @reports.get((id, observer.id)) }
  })
}

pub fn State.amend(
  edit self,
  id: Str,
  observer_id: Str,
  reason: Reason,
  mend: Mend,
  now: Moment,
) -> ShownAmendment {
  // The rules would all hold if every amendment were refused, so this says exactly when one is
  // taken.
  claim succeeds
    == ((old @events).row(id) is some(row)
      and row.closed_at is not none
      and row.observers.any(it => it.id == observer_id)
      and (old @reports).row((id, observer_id)) is some(sealed)
      and mend.applied_to(sealed) succeeds
      and (old @amendments).count_by(it => it.author, (id, observer_id)) < 5)

  // It starts from the sealed report, takes the next number, and is saved as it's shown.
  claim if succeeds {
    result.number == (old @amendments).count_under(id) + 1
      and @reports.row((id, observer_id)) is some(sealed)
      and identical(result.report, mend.applied_to(sealed))
      and @amendments.row((id, result.number)) is some(saved)
      and identical(result, saved.shown(result.number))
  }

  claim if succeeds {
    result.reason == reason
      and result.made_at == now
      and result.clock_offset_ms == mend.clock_offset_ms()
      and result.observer == (old self).amender(observer_id, id).0.name
  }

  (observer, sealed) = @amender(observer_id, id)
  report = mend.applied_to(sealed)
  if @amendments.count_by(it => it.author, (id, observer_id)) >= max_amendments_per_observer {
    fail error.conflict("You have no amendments left in this event.", code: "too_many_amendments")
  }

  number = @amendments.count_under(id) + 1
  clock_offset_ms = mend.clock_offset_ms()
  amendment = Amendment { observer, reason, made_at: now, clock_offset_ms, report }
  @amendments.insert((id, number), amendment)
  amendment.shown(number)
}

// Returns the new revision's number.
pub fn State.revise(
  edit self,
  id: Str,
  caller_id: Str,
  reason: Reason,
  selection: Selection,
  now: Moment,
) -> Int {
  claim succeeds
    == ((old @events).row(id) is some(row)
      and row.closed_at is not none
      and row.organizer_id == caller_id
      and (old self).check_selection(id, row, selection) succeeds
      and (old @revisions).count_under(id) < 20)

  claim if succeeds {
    result == (old @revisions).count_under(id) + 1
      and @revisions.row((id, result)) is some(saved)
      and saved.selection == selection
      and identical(saved.findings, (old self).trial(caller_id, id, selection))
  }

  event = @event_to_revise(caller_id, id)
  @check_selection(id, event, selection)
  number = @revision_count(id) + 1
  if number > max_revisions_per_event {
    fail error.conflict("This event has no revisions left.", code: "too_many_revisions")
  }

  revision = Revision { reason, made_at: now, selection, findings: @refit(id, event, selection) }
  @revisions.insert((id, number), revision)
  number
}

// Fails with 400 unless the event can be fitted with this selection.
fn State.check_selection(self, id: Str, event: Event, selection: Selection) {
  authors = selection.amendments.map(number => @amendments.get((id, number))?.observer.name)
  selecting.check_observers(@all_reports(id, event), selection.set_aside, authors)
}

fn State.chosen(self, id: Str, selection: Selection) -> List<ShownAmendment> {
  claim result.size == selection.amendments.size and every i, number in selection.amendments {
    @amendments.row((id, number)) is some(made) and identical(result[i], made.shown(number))
  }

  selection.amendments.map(number => {
    amendment = @amendments.get((id, number)) else panic("a selection's numbers have been checked")
    amendment.shown(number)
  })
}

fn State.listed_reports(self, id: Str, event: Event, selection: Selection) -> List<ListedReport> {
  selecting.list_uses(@all_reports(id, event), selection.set_aside, @chosen(id, selection))
}

fn State.refit(self, id: Str, event: Event, selection: Selection) -> Findings {
  findings.from_reports(event.shadow, selecting.used_reports(@listed_reports(id, event, selection)))
}
