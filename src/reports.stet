// The routes for an observer's own report.
import error
import server/http { Created, Reply, Request, Response, SignedIn }
import server/verbs { Verbs }
import ./report { NewReport, Report }
import ./state { database, State }

pub fn add_routes(edit router: http.Router<Text>) {
  router.write("POST /events/:id/report", seal)
  router.read("GET /events/:id/report", show_own)
}

fn seal(caller: SignedIn<Text>, request: Request, id: Str, new: NewReport) -> Response {
  report = new.report()
  database.write(request, caller, (state, tx) => submit(edit state, tx.user_id, id, report, tx.now))
}

pub fn submit(
  edit state: State,
  observer_id: Str,
  id: Str,
  report: Report,
  now: Moment,
) -> Response {
  state.seal(id, observer_id, report, now)
  state.close_if_due(id, now)
  Created(report).respond()
}

fn show_own(caller: SignedIn<Text>, request: Request, id: Str) -> Report {
  database.read(request, state => report_reply(state, caller.id, id))
}

pub fn report_reply(state: State, viewer_id: Str, id: Str) -> Report {
  error.found(state.own_report(viewer_id, id))
}
