// The terms that new bookings are made under. Each booking keeps its own copy.
import json
import server/db { Tx }
import server/http
import server/row
import server/verbs { Verbs }
import ./access { Caller, Scheduler }
import ./rules/terms { Terms }

pub fn add_routes(edit router: http.Router<Text>) {
  router.query("GET /terms", show_terms)
  router.change("PUT /terms", set_terms)
}

pub fn current_terms(edit tx: Tx) -> Terms {
  row.required(tx.one<json.AsText<Terms>>("select terms from {access.agency()}")).value
}

fn show_terms(_: Caller, edit tx: Tx) -> Terms { current_terms(edit tx) }

fn set_terms(_: Scheduler, edit tx: Tx, new: Terms) -> Terms {
  tx.must_change("update {access.agency()} set terms = {json.AsText(new)} where id = 1")
  new
}
