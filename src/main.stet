// A catalog service that can undo one bulk edit and keep the work that was done after it.
// NOTES.md lists the rules that must always hold, and README.md says what checks each.
//
// The routes are in accounts, records, editing, history_routes, undoing and settling. Behind them:
//
//   cells          the data model, in which each field and each link is a cell
//   operations     what an edit may ask for
//   draft          which cells an edit writes
//   reversal       which of a job's cells an undo puts back, and which are conflicts
//   partial_undo   which of those an undo's `except` spares
//   leftovers      what an undo had to leave, and what settling writes
//   history        reads edits, jobs and what they wrote
//   moments        names a point in the history
//   later_work     finds the work that has been done since a job
//   last_writes    finds each cell's last write
//   revivals       finds the values that a report warns of
//   spared_values  finds what past undos spared
//   store          loads cells, and saves each edit with its history
//   hand_edits     checks a plan against the catalog itself
//   except_input   reads a request's `except`, and refuses a slip in it
//   queries        refuses a name in a query that the route doesn't take
//   refusals       gives a refusal its code and its details
//   report         what a manager is shown of an undo
//   access         who may do what
//   database       the tables
//   planning       how statements are kept fast

import cores
import error
import json
import keys
import settings
import system
import server/config
import server/db { Db, Tx }
import server/http
import ./access { Role }
import ./accounts
import ./database
import ./editing
import ./history_routes
import ./records
import ./settling
import ./store
import ./undoing

// An undo only knows of later work from the history, so `store.save`, which keeps that, is the only
// way to write the catalog. `take_turn` only locks, and package.stet keeps accounts.stet out.
claim never uses Db.write except [
  store.save,
  access.take_turn,
  accounts.add_account,
  accounts.replace_token,
]

// Room for `draft.max_writes` cells. Even deleting one brand can write that many.
const bulk_limits = http.Options { time_limit: 5m, cpu: 20s, memory: 3 << 30 }

fn add_routes(edit router: http.Router<Text>) {
  accounts.add_routes(edit router)
  router.with(bulk_limits, editing.add_routes)
  router.with(bulk_limits, undoing.add_routes)
  router.with(bulk_limits, settling.add_routes)
  records.add_routes(edit router)
  history_routes.add_routes(edit router)
  router.health("/healthz", () => true)
}

// The library's format, with the details that `refusals.new` was given.
fn error_reply(request: http.Request, failure: error.Error) -> http.Response {
  (sentence, details) = failure.sentence() else return http.json_errors(request, failure)
  http.json(failure.status, json.encode(Map.of_pairs([("error", sentence)] + details)))
}

// HOSTS lists the names that the server answers to, and DATABASE_URL names the database.
fn main() {
  system.private_file_modes()  // so that this machine's other users can't read what it saves
  host = settings.host("HOST") else "127.0.0.1"
  port = settings.port("PORT") else 8080
  admin_token = Keys.get("ADMIN_TOKEN") else fail config.invalid("ADMIN_TOKEN", "it isn't set")
  if not keys.has_min_size(admin_token, 16) {
    fail config.invalid("ADMIN_TOKEN", "it's under 16 bytes, so it could be guessed")
  }

  http_config = http.Config { max_body: 65_536, staff_role: Int(Role.admin) }

  // Check the settings first, since a migration can't be undone.
  http_config.validate(host)

  // Writers queue for `access.take_turn`. At this level each then sees what the last one saved, and
  // a large job never has to start again because of a small edit.
  var opened = db.open_from_settings(db.all_read_committed())
  opened.idle_transaction_timeout = 30s  // A large job is worked out between two statements.
  opened.migrate<database.Migrations>()

  // Up to four cores serve requests. They share what's created above, and the database's
  // connections. Each has its own copy of anything that's created inside this call.
  cores.each(config.core_count(port), _ => {
    with Db = opened {
      http.serve(
        host,
        port,
        http_config,
        request => access.sign_in(request, admin_token),
        error_reply,
        add_routes,
      )
    }
  })
}
