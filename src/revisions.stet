// The routes that fit a closed event afresh, from a selection of its reports and amendments.
import json { Json }
import server/http { Later, Request, SignedIn }
import server/members { Members }
import server/verbs { Verbs }
import ./findings { Findings }
import ./selecting { Selection }
import ./state { database, State }

pub fn add_routes(edit router: http.Router<Text>) {
  router.read("POST /events/:id/trials", run_trial)
}

// Spells each name as its account does, which is how an event has it.
fn with_account_names(selection: Selection, accounts: Members) -> Selection {
  set_aside = selection.set_aside.map(name => accounts.by_name(name)?.name else name)
  Selection { ..selection, set_aside }
}

pub data TrialReply { findings: Findings }
pub TrialReply is Json

fn run_trial(
  caller: SignedIn<Text>,
  request: Request,
  id: Str,
  body: Later<Selection>,
) -> TrialReply {
  accounts = database.members()
  database.read(request, state => trial_reply(state, accounts, caller.id, id, body))
}

pub fn trial_reply(
  state: State,
  accounts: Members,
  viewer_id: Str,
  id: Str,
  body: Later<Selection>,
) -> TrialReply {
  _ = state.closed_event(viewer_id, id)  // Its refusals come before any about the body.
  TrialReply { findings: state.trial(viewer_id, id, with_account_names(body.read(), accounts)) }
}
