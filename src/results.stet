// Closing an event at its deadline, and the route for what a closed event shows.
import error
import json { Json }
import server/http { Request, SignedIn }
import server/jobs
import server/saved_state { Tx }
import server/verbs { Verbs }
import ./report { Report }
import ./state { database, State }

pub fn add_routes(edit router: http.Router<Text>) {
  router.read("GET /events/:id/result", show)
  router.background(() => jobs.when_due(database, state => state.deadlines(), close_at_deadline))
}

fn close_at_deadline(edit state: State, edit tx: Tx, id: Str) { state.close_if_due(id, tx.now) }

data NamedReport { observer: Text, report: Report }
data ResultReply is Json { reports: List<NamedReport> }

fn show(caller: SignedIn<Text>, request: Request, id: Str) -> ResultReply {
  database.read(request, state => {
    event = state.event(caller.id, id)
    if event.closed_at is none {
      fail error.conflict("The reports are sealed until the event closes.", code: "still_open")
    }

    reports = event.observers.filter_map(observer => {
      NamedReport { observer: observer.name, report: try state.report(caller.id, id, observer.id) }
    })

    ResultReply { reports }
  })
}
