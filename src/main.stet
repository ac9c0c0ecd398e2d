// A payroll records service that moves workers between national subsidiaries. Any number of copies
// can share the database. NOTES.md lists the rules that must always hold.

import cores
import keys
import settings
import system
import server/config
import server/db { Db }
import server/http
import ./access { Role }
import ./accounts
import ./amendment_routes
import ./border
import ./countries
import ./database
import ./files
import ./lookups { Lookups }
import ./oversight
import ./payroll
import ./setup
import ./sign_off_routes
import ./transfer_routes
import ./transfers

// ## Rules for every route, including those that are added later

// Nothing else exports a file, so `facts_of`'s claims say whose rulebook decides what leaves.
claim never uses border.export_of except [transfers.facts_of]

// A worker only moves as a transfer completes, by the plan that was made for that transfer in the
// same transaction, from the rulebooks and the mapping as that transaction read them.
claim never uses files.move_in except [transfers.complete]

claim before transfers.complete(_, transfer, approval, _) inside db.change {
  any transfers.propose(_, lookups, planned) returned proposal {
    identical(planned, transfer)
      and identical(proposal, approval.proposal)
      and lookups.has_read_since(Lookups())
  }
}

// `save` only takes a file that meets the rulebook passed with it. That's the country's own, as it
// was read in the same transaction.
//
// The prover can't follow this through the loops that catch up on a start date. So four functions
// restate it for their own calls, as steps of its proof: `calendar.advance`, `calendar.hold_today`,
// `files.add_worker` and `files.replace_file`. Without any one of them, it isn't proved.
claim before files.save(_, keeper, rules, _, _, _) inside db.change {
  setup.was_read(keeper.id, rules)
}

// ## The server

fn add_routes(edit router: http.Router<Text>) {
  // Unique keys already stop a repeated write from making a second of anything, and stored replies
  // would be further copies of private values.
  router.ignore_idempotency_keys()

  countries.add_routes(edit router)
  accounts.add_routes(edit router)

  // Any of these may work out many plans, for a list or to catch up on a start date. Without a time
  // limit of their own, only a few could run past the usual CPU limit at once.
  router.with(http.Options { time_limit: 30s }, group => {
    setup.add_routes(edit group)
    files.add_routes(edit group)
    transfer_routes.add_routes(edit group)
    amendment_routes.add_routes(edit group)
    sign_off_routes.add_routes(edit group)
    payroll.add_routes(edit group)
    oversight.add_routes(edit group)
  })

  router.health("/healthz", () => true)
}

// HOSTS lists the names that the server answers to, and DATABASE_URL names the database.
fn main() {
  system.private_file_modes()  // so that this machine's other users can't read what it saves
  host = settings.host("HOST") else "127.0.0.1"
  port = settings.port("PORT") else 8080
  admin_token = Keys.get("ADMIN_TOKEN") else fail config.invalid("ADMIN_TOKEN", "it isn't set")
  if not keys.has_min_size(admin_token, 16) {
    fail config.invalid("ADMIN_TOKEN", "it's under 16 bytes, so it could be guessed")
  }

  http_config = http.Config { max_body: 1 << 20, staff_role: Int(Role.admin) }

  // Check the settings first, since a migration can't be undone.
  http_config.validate(host)

  // Transactions behave as if they ran one at a time, across all copies of the server. So what a
  // handler has checked is still true when it commits.
  var opened = db.open_from_settings(db.all_serializable())
  opened.migrate<database.Migrations>()

  // Up to four cores serve requests. They share what's created above, and the database's
  // connections. Each has its own copy of anything that's created inside this call.
  cores.each(config.core_count(port), _ => {
    with Db = opened {
      http.serve(
        host,
        port,
        http_config,
        request => access.sign_in(request, admin_token),
        http.json_errors,
        add_routes,
      )
    }
  })
}
