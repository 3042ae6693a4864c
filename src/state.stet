// The stored data, and the rules that every change has to follow. This is the only module that can
// reach the tables, and access.stet says who may see what's in them.
part access

import error
import server/saved_state { Tx }
import server/store
import ./shadow { Shadow }

const max_events_per_organizer = 1_000

pub type Title = Text where 1 <= it.char_count() <= 200, "must have 1 to 200 characters"

// `id` is the id of their account.
pub data Observer { id: Text, name: Text }

// One occultation, and the people who have been asked to watch it.
pub data Event {
  organizer_id: Text,
  title: Title,
  shadow: Shadow,
  observers: List<Observer>,
  deadline: Moment,
}

fn Event.has_observer(self, id: Str) -> Bool { @observers.any(observer => observer.id == id) }

pub data EventIndexes { organizer: store.Index<Text>, participant: store.Index<Text> }

pub EventIndexes is store.Indexes<Text, Event> {
  fn add_keys(edit self, _id: Text, event: Event) {
    @organizer.add(event.organizer_id)
    if not event.has_observer(event.organizer_id) { @participant.add(event.organizer_id) }
    for observer in event.observers { @participant.add(observer.id) }
  }
}

pub type State { events: store.Table<Text, Event, store.InMemory, EventIndexes> = store.Table() }

pub State is store.Tables

pub const database = saved_state.Database<State>.new()

pub fn State.add_event(edit self, id: Str, take event: Event) { @events.insert(id, event) }

pub State is saved_state.Stored {
  keeps_members = true

  // This runs after every change, whichever route or job made it. If a rule is broken, nothing is
  // saved.
  fn rules(before: State, after: State, edit tx: Tx) {
    State { events } = after

    terms_are_fixed = events.all_old_rows(before.events, _ => false)
    kept_terms = tx.keeps_rule("an event's terms never change", terms_are_fixed)
    proved require kept_terms

    // A request may break this rule, and then gets 409 with the message.
    within_quota = events.all_new_values(
      before.events,
      event => event.organizer_id,
      id => events.count_by(it => it.organizer, id) <= max_events_per_organizer,
    )
    tx.guard_rule("an organizer's quota", within_quota, message: "You have too many events.")
  }
}
