// The routes by which observers own up to mistakes, once an event has closed.
import error
import json { Json }
import server/http { Created, Later, Reply, Request, Response, SignedIn }
import server/verbs { Verbs }
import ./mending { ClockOffset, Mend, ShownAmendment }
import ./report { NewReport }
import ./state { database, Reason, State }

pub fn add_routes(edit router: http.Router<Text>) {
  router.write("POST /events/:id/amendments", create)
  router.read("GET /events/:id/amendments", list)
}

pub data NewAmendment { reason: Reason, report: NewReport?, clock_offset_ms: ClockOffset? }
pub NewAmendment is Json

fn NewAmendment.mend(self) -> Mend {
  match (@report, @clock_offset_ms) {
    (some(report), none) => :replacement(report)
    (none, some(offset_ms)) => :clock_offset(offset_ms)
    else => fail error.bad_request("Send exactly one of report and clock_offset_ms.")
  }
}

fn create(
  caller: SignedIn<Text>,
  request: Request,
  id: Str,
  body: Later<NewAmendment>,
) -> Response {
  database.write(request, caller, (state, tx) => submit(edit state, tx.user_id, id, body, tx.now))
}

pub fn submit(
  edit state: State,
  caller_id: Str,
  id: Str,
  body: Later<NewAmendment>,
  now: Moment,
) -> Response {
  _ = state.amender(caller_id, id)  // Its refusals come before any about the body.
  new = body.read()
  Created(state.amend(id, caller_id, new.reason, new.mend(), now)).respond()
}

pub data AmendmentsReply { amendments: List<ShownAmendment> }
pub AmendmentsReply is Json

fn list(caller: SignedIn<Text>, request: Request, id: Str) -> AmendmentsReply {
  database.read(request, state => amendments_reply(state, caller.id, id))
}

pub fn amendments_reply(state: State, viewer_id: Str, id: Str) -> AmendmentsReply {
  AmendmentsReply { amendments: state.all_amendments(viewer_id, id) }
}
