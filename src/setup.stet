// Coordinators set up their own country.
import error
import json { Json }
import server/db { Tx }
import server/http
import server/verbs { Verbs }
import ./access { Coordinator, Payroll }
import ./rulebook { Rulebook }

pub fn add_routes(edit router: http.Router<Text>) {
  router.change("PUT /rulebook", set_rulebook)
  router.query("GET /rulebook", show_rulebook)
}

// Fails with 409 if the country has no rulebook yet.
pub fn rulebook_of(edit tx: Tx, payroll: Payroll) -> Rulebook {
  saved = tx.one<json.AsText<Rulebook>>("select rules from {access.rulebook(payroll)}")
    else fail error.conflict("that country has no rulebook yet", code: "no_rulebook")
  saved.value
}

fn set_rulebook(me: Coordinator, edit tx: Tx, rules: Rulebook) -> Rulebook {
  tx.execute("""
    insert into {access.rulebook(me.payroll)} (rules) values ({json.AsText(rules)})
    on conflict (country) do update set rules = excluded.rules
    """)
  rules
}

fn show_rulebook(me: Coordinator, edit tx: Tx) -> Rulebook { rulebook_of(edit tx, me.payroll) }
