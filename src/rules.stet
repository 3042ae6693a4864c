// The rules that every change to the stored data has to follow. Each table has one function here,
// with the rules for a change to its rows. A new table gets its own, and a line in `rules`.
//
// `keeps_rule` tests a rule as the server runs, and the `proved require` after it has it proved for
// every route and job.
part of state

pub State is saved_state.Stored {
  keeps_members = true

  // This runs after every change, whichever route or job made it. If a rule is broken, nothing is
  // saved.
  fn rules(before: State, after: State, edit tx: Tx) {
    rules_for_events(before, after, edit tx)
    rules_for_reports(before, after, edit tx)
    rules_for_findings(before, after, edit tx)
    rules_for_amendments(before, after, edit tx)
    rules_for_revisions(before, after, edit tx)

    // This is only proved, since a guard would have to read every event. It has to stay in this
    // function, which needs a `proved require` of its own to pass the others on to each change.
    if not tx.skips_proof {
      proved require if before.is_valid() { after.is_valid() }
    }
  }
}

// Every closed event has findings.
spec fn State.is_valid(self) -> Bool {
  every id: Text {
    if @events.row(id)?.closed_at is not none { @findings.row(id) is not none }
  }
}

pub proof fn new_state_is_valid() { claim State {}.is_valid() }

fn rules_for_events(before: State, after: State, edit tx: Tx) {
  terms_are_fixed = tx.keeps_rule(
    "the only change to an event is to close it, once",
    after.events.all_changes(before.events, (_, was, now) => match (was, now) {
      (none, _) => true
      (some(_), none) => false
      (some(open), some(closed)) => open == Event { ..closed, closed_at: none }
    }),
  )
  proved require terms_are_fixed

  waits_for_everyone = tx.keeps_rule(
    "an event waits for everyone until its deadline",
    after.events.all_changes(before.events, (id, _, row) => {
      event = row else return true
      event.closed_at is none
        or tx.now >= event.deadline
        or event.observers.all(it => after.reports.has((id, it.id)))
    }),
  )
  proved require waits_for_everyone

  closes_with_findings = tx.keeps_rule(
    "closing an event saves its findings",
    after.events.all_changes(before.events, (id, _, row) => {
      row?.closed_at is none or after.findings.has(id)
    }),
  )
  proved require closes_with_findings

  // A request may break this rule, and then gets 409 with the message.
  tx.guard_rule(
    "an organizer's quota",
    after.events.all_new_values(
      before.events,
      event => event.organizer_id,
      id => after.events.count_by(it => it.organizer, id) <= max_events_per_organizer,
    ),
    message: "You have too many events.",
  )
}

fn rules_for_reports(before: State, after: State, edit tx: Tx) {
  stay_sealed = tx.keeps_rule(
    "a sealed report is never changed or removed",
    after.reports.all_old_rows(before.reports, _ => false),
  )
  proved require stay_sealed

  sealed_fairly = tx.keeps_rule(
    "a report is sealed by its own observer, in time",
    after.reports.all_changes(before.reports, ((id, observer_id), _, _) => {
      observer_id == tx.user_id
        and before.events.get(id) is some(event)
        and event.observers.any(it => it.id == observer_id)
        and event.closed_at is none
        and tx.now < event.deadline
    }),
  )
  proved require sealed_fairly

  last_one_closes = tx.keeps_rule(
    "the last report closes the event",
    after.reports.all_changes(before.reports, ((id, _), _, _) => {
      event = after.events.get(id) else return true
      event.closed_at is not none or not event.observers.all(it => after.reports.has((id, it.id)))
    }),
  )
  proved require last_one_closes
}

fn rules_for_findings(before: State, after: State, edit tx: Tx) {
  saved_once = tx.keeps_rule(
    "findings are saved once, for a closed event",
    after.findings.all_changes(before.findings, (id, was, _) => {
      was is none and after.events.get(id)?.closed_at is not none
    }),
  )
  proved require saved_once

  // The findings that are saved are those of the event's own shadow and all of its reports. This is
  // only proved, since a guard would have to run the fit again.
  if not tx.skips_proof {
    proved require every id: Text {
      if before.findings.row(id) is none and after.findings.row(id) is some(saved) {
        after.events.row(id) is some(event)
          and identical(saved, findings.from_reports(event.shadow, after.sealed_reports(id, event)))
      }
    }
  }
}

fn rules_for_amendments(before: State, after: State, edit tx: Tx) {
  amendments_stay = tx.keeps_rule(
    "an amendment is never changed or removed",
    after.amendments.all_old_rows(before.amendments, _ => false),
  )
  proved require amendments_stay

  amended_fairly = tx.keeps_rule(
    "a report is amended by its own observer, after closing",
    after.amendments.all_changes(before.amendments, ((id, _), _, row) => {
      amendment = row else return true
      amendment.observer.id == tx.user_id
        and before.events.get(id) is some(event)
        and event.closed_at is not none
        and event.observers.has(amendment.observer)
        and before.reports.has((id, tx.user_id))
    }),
  )
  proved require amended_fairly
}

fn rules_for_revisions(before: State, after: State, edit tx: Tx) {
  revisions_stay = tx.keeps_rule(
    "a revision is never changed or removed",
    after.revisions.all_old_rows(before.revisions, _ => false),
  )
  proved require revisions_stay

  // A number that was still free could be taken later, which would change the revision.
  revised_fairly = tx.keeps_rule(
    "a closed event is revised by its organizer, with amendments that were made",
    after.revisions.all_changes(before.revisions, ((id, _), _, row) => {
      revision = row else return true
      before.events.get(id) is some(event)
        and event.organizer_id == tx.user_id
        and event.closed_at is not none
        and revision.selection.amendments.all(number => before.amendments.has((id, number)))
    }),
  )
  proved require revised_fairly

  // A revision's findings come from the same fit as an event's, of just the reports that it lists
  // as used. This is only proved, since a guard would have to run the fit again.
  if not tx.skips_proof {
    proved require every id: Text, number: Int {
      if before.revisions.row((id, number)) is none
          and after.revisions.row((id, number)) is some(saved) {
        after.events.row(id) is some(event)
          and identical(
            saved.findings,
            findings.from_reports(
              event.shadow,
              selecting.used_reports(after.listed_reports(id, event, saved.selection)),
            ),
          )
      }
    }
  }
}
