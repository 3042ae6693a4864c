// Closing an event at its deadline, and the route for what a closed event shows.
import json { Json }
import server/http { Request, SignedIn }
import server/jobs
import server/saved_state { Tx }
import server/verbs { Verbs }
import ./findings { Findings }
import ./report { NamedReport }
import ./state { database, State }

pub fn add_routes(edit router: http.Router<Text>) {
  router.read("GET /events/:id/result", show)
  router.background(() => jobs.when_due(database, state => state.deadlines(), close_at_deadline))
}

fn close_at_deadline(edit state: State, edit tx: Tx, id: Str) { state.close_if_due(id, tx.now) }

pub data ResultReply { findings: Findings, reports: List<NamedReport> }
pub ResultReply is Json

fn show(caller: SignedIn<Text>, request: Request, id: Str) -> ResultReply {
  database.read(request, state => result_reply(state, caller.id, id))
}

pub fn result_reply(state: State, viewer_id: Str, id: Str) -> ResultReply {
  outcome = state.outcome(viewer_id, id)
  ResultReply { findings: outcome.findings, reports: outcome.reports }
}
