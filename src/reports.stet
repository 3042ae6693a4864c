// The routes for an observer's own report.
import error
import json { Json }
import server/http { Created, Reply, Request, Response, SignedIn }
import server/verbs { Verbs }
import ./report { Position, Report, Sighting }
import ./state { database }

pub fn add_routes(edit router: http.Router<Text>) {
  router.write("POST /events/:id/report", seal)
  router.read("GET /events/:id/report", show_own)
}

data NewReport is Json { position: Position, sighting: Sighting }

fn seal(caller: SignedIn<Text>, request: Request, id: Str, new: NewReport) -> Response {
  report = Report { position: new.position, sighting: new.sighting }
  database.write(request, caller, (state, tx) => {
    state.seal(id, tx.user_id, report, tx.now)
    state.close_if_due(id, tx.now)
    Created(report).respond()
  })
}

fn show_own(caller: SignedIn<Text>, request: Request, id: Str) -> Report {
  database.read(request, state => error.found(state.own_report(caller.id, id)))
}
