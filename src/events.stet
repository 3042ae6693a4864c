// The routes for events.
import error
import json { Json }
import server/http { Created, Reply, Request, Response, SignedIn }
import server/members { Members }
import server/verbs { Verbs }
import ./refusals { bad_field }
import ./shadow { Shadow }
import ./state { database, Event, Observer, State, Title }
import ./tally { Kind, Tally }

pub fn add_routes(edit router: http.Router<Text>) {
  router.write("POST /events", create)
  router.read("GET /events", list)
  router.read("GET /events/:id", show)
}

pub data EventReply {
  id: Text,
  title: Text,
  shadow: Shadow,
  deadline: Moment,
  observers: List<Text>,
  not_reported: List<Text>,
  closed_at: Moment?,
  revisions: Int,
  sightings: Tally?,
}

pub EventReply is Json { writes_null = true }

pub spec fn EventReply.shows(self, state: State, viewer_id: Str, id: Str, event: Event) -> Bool {
  @id == id
    and @title == event.title
    and identical(@shadow, event.shadow)
    and @deadline == event.deadline
    and @observers == event.observers.map(observer => observer.name)
    and @not_reported == state.not_reported(id, event).map(observer => observer.name)
    and @closed_at == event.closed_at
    and @revisions == state.revisions_saved(id)
    and @sightings == state.sightings(viewer_id, id)
}

pub fn event_reply(state: State, viewer_id: Str, id: Str) -> EventReply {
  claim succeeds == (state.event(viewer_id, id) succeeds)
  claim if succeeds {
    result.shows(state, viewer_id, id, state.event(viewer_id, id))
  }

  claim if fails refusal { identical(refusal, error.not_found()) }

  event = state.event(viewer_id, id)
  EventReply {
    id,
    title: event.title,
    shadow: event.shadow,
    deadline: event.deadline,
    observers: event.observers.map(observer => observer.name),
    not_reported: state.not_reported(id, event).map(observer => observer.name),
    closed_at: event.closed_at,
    revisions: state.revision_count(id),
    sightings: state.sightings(viewer_id, id),
  }
}

// The outline is fitted in the change that closes the event, and other writers wait for that. This
// limit keeps it to a small part of a second.
type ObserverNames = List<Text> where 1 <= it.size <= 200, "must have 1 to 200 names"

data NewEvent is Json { title: Title, shadow: Shadow, deadline: Moment, observers: ObserverNames }

fn create(caller: SignedIn<Text>, request: Request, new: NewEvent) -> Response {
  database.write(request, caller, (state, tx) => {
    if new.deadline <= tx.now {
      fail bad_field("deadline", "The deadline has already passed.")
    }

    event = Event {
      organizer_id: tx.user_id,
      title: new.title,
      shadow: new.shadow,
      observers: find_observers(tx.members, new.observers),
      deadline: new.deadline,
    }

    id = tx.new_id()
    state.add_event(id, event)
    Created(event_reply(state, tx.user_id, id)).respond()
  })
}

fn find_observers(accounts: Members, names: [Text]) -> List<Observer> {
  var observers = List<Observer>()
  for index, name in names {
    field = "observers[{index}]"
    member = accounts.by_name(name) else fail bad_field(field, "Nobody has that name.")
    if observers.any(observer => observer.id == member.id) {
      fail bad_field(field, "That observer is listed twice.")
    }

    observers.push(Observer { id: member.id, name: member.name })
  }

  observers
}

fn show(caller: SignedIn<Text>, request: Request, id: Str) -> EventReply {
  database.read(request, state => event_reply(state, caller.id, id))
}

pub type PageSize = Int where 1 <= it <= 200
pub data Wanted { kind: Kind?, from: Text = "", limit: PageSize = 50 }

// An empty `with` is refused, and not taken as left out.
pub Wanted is http.Query {
  kind as "with"
  null_is_none = false
}

pub data EventsReply { events: List<EventReply>, next: Text? }
pub EventsReply is Json { writes_null = true }

fn list(caller: SignedIn<Text>, request: Request, wanted: Wanted) -> EventsReply {
  database.read(request, state => events_reply(state, caller.id, wanted))
}

pub fn events_reply(state: State, viewer_id: Str, wanted: Wanted) -> EventsReply {
  // privacy.stet needs these, since its proof can't follow a count of rows inside a `map`.
  spec ids = state.event_ids(viewer_id, wanted.kind, wanted.from, wanted.limit)
  claim succeeds == every id in ids.items { state.event(viewer_id, id) succeeds }
  claim if fails refusal { identical(refusal, error.not_found()) }
  claim if succeeds {
    result.next == ids.next and result.events.size == ids.items.size and every i, id in ids.items {
      state.event(viewer_id, id) returns event
        and result.events[i].shows(state, viewer_id, id, event)
    }
  }

  page = state.event_ids(viewer_id, wanted.kind, wanted.from, wanted.limit)
  EventsReply { events: page.items.map(id => event_reply(state, viewer_id, id)), next: page.next }
}
