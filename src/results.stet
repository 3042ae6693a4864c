// Closing an event at its deadline, and the route for what a closed event shows.
import server/http { Request, SignedIn }
import server/jobs
import server/saved_state { Tx }
import server/verbs { Verbs }
import ./state { database, Outcome, State }

pub fn add_routes(edit router: http.Router<Text>) {
  router.read("GET /events/:id/result", show)
  router.background(() => jobs.when_due(database, state => state.deadlines(), close_at_deadline))
}

fn close_at_deadline(edit state: State, edit tx: Tx, id: Str) { state.close_if_due(id, tx.now) }

fn show(caller: SignedIn<Text>, request: Request, id: Str) -> Outcome {
  database.read(request, state => state.outcome(caller.id, id))
}
