// The routes that fit a closed event afresh, from a selection of its reports and amendments.
import json { Json }
import server/http { Created, Later, Reply, Request, Response, SignedIn }
import server/members { Members }
import server/verbs { Verbs }
import ./findings { Findings }
import ./selecting { Selection }
import ./state { database, Reason, ShownRevision, State }

pub fn add_routes(edit router: http.Router<Text>) {
  router.write("POST /events/:id/revisions", create)
  router.read("GET /events/:id/revisions/:number", show)
  router.read("POST /events/:id/trials", run_trial)
}

// Spells each name as its account does, which is how an event has it.
fn with_account_names(selection: Selection, accounts: Members) -> Selection {
  set_aside = selection.set_aside.map(name => accounts.by_name(name)?.name else name)
  Selection { ..selection, set_aside }
}

pub data NewRevision { reason: Reason, set_aside: List<Text> = [], amendments: List<Int> = [] }
pub NewRevision is Json

fn create(caller: SignedIn<Text>, request: Request, id: Str, body: Later<NewRevision>) -> Response {
  database.write(request, caller, (state, tx) => {
    submit(edit state, tx.members, tx.user_id, id, body, tx.now)
  })
}

pub fn submit(
  edit state: State,
  accounts: Members,
  caller_id: Str,
  id: Str,
  body: Later<NewRevision>,
  now: Moment,
) -> Response {
  _ = state.event_to_revise(caller_id, id)  // Its refusals come before any about the body.
  NewRevision { reason, set_aside, amendments } = body.read()
  selection = with_account_names(Selection { set_aside, amendments }, accounts)
  number = state.revise(id, caller_id, reason, selection, now)
  Created(state.revision(caller_id, id, number)).respond()
}

fn show(caller: SignedIn<Text>, request: Request, id: Str, number: Int) -> ShownRevision {
  database.read(request, state => state.revision(caller.id, id, number))
}

pub data TrialReply { findings: Findings }
pub TrialReply is Json

fn run_trial(
  caller: SignedIn<Text>,
  request: Request,
  id: Str,
  body: Later<Selection>,
) -> TrialReply {
  accounts = database.members()
  database.read(request, state => trial_reply(state, accounts, caller.id, id, body))
}

pub fn trial_reply(
  state: State,
  accounts: Members,
  viewer_id: Str,
  id: Str,
  body: Later<Selection>,
) -> TrialReply {
  _ = state.closed_event(viewer_id, id)  // Its refusals come before any about the body.
  TrialReply { findings: state.trial(viewer_id, id, with_account_names(body.read(), accounts)) }
}
