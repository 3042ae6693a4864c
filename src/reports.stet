// The routes for an observer's own report.
import error
import json { Json }
import server/http { Created, Reply, Request, Response, SignedIn }
import server/verbs { Verbs }
import ./report { Position, Report, Sighting }
import ./state { database, State }

pub fn add_routes(edit router: http.Router<Text>) {
  router.write("POST /events/:id/report", seal)
  router.read("GET /events/:id/report", show_own)
}

// The years 0 to 9999. A Moment holds more, but a correction near the end of its range would
// overflow, and that would keep the event from ever closing.
const earliest = Moment.from_ms(-62_167_219_200_000)
const latest = Moment.from_ms(253_402_300_799_999)

fn is_in_range(sighting: Sighting) -> Bool {
  :blink(blink) = sighting else return true
  earliest <= blink.vanished_at and blink.reappeared_at <= latest
}

type NewSighting = Sighting where is_in_range(it), "must have times in the years 0 to 9999"

data NewReport is Json { position: Position, sighting: NewSighting }

fn seal(caller: SignedIn<Text>, request: Request, id: Str, new: NewReport) -> Response {
  report = Report { position: new.position, sighting: new.sighting }
  database.write(request, caller, (state, tx) => submit(edit state, tx.user_id, id, report, tx.now))
}

pub fn submit(
  edit state: State,
  observer_id: Str,
  id: Str,
  report: Report,
  now: Moment,
) -> Response {
  state.seal(id, observer_id, report, now)
  state.close_if_due(id, now)
  Created(report).respond()
}

fn show_own(caller: SignedIn<Text>, request: Request, id: Str) -> Report {
  database.read(request, state => report_reply(state, caller.id, id))
}

pub fn report_reply(state: State, viewer_id: Str, id: Str) -> Report {
  error.found(state.own_report(viewer_id, id))
}
