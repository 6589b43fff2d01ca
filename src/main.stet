// A service where planners override sales forecasts. Any number of copies can share the database.
// NOTES.md lists the rules that must always hold, and README.md says what checks each of them.

import cores
import keys
import settings
import system
import server/config
import server/db { Db }
import server/http
import server/kept_replies
import server/slots
import ./access { Bearer }
import ./accounts
import ./approvals
import ./carry
import ./cells
import ./database
import ./forecasts
import ./hierarchy
import ./locks
import ./movers
import ./overrides
import ./refusals
import ./versions
import ./waiting/queues { Room }
import ./waiting/waits

const grid_work_limit = 10s

fn add_routes(edit router: http.Router<Bearer>) {
  accounts.add_routes(edit router)
  hierarchy.add_routes(edit router)
  versions.add_routes(edit router)
  approvals.add_routes(edit router)
  movers.add_routes(edit router)
  router.health("/healthz", () => true)
  kept_replies.delete_when_expired(edit router)

  // These work on a whole grid inside a transaction, where they can't share the core. The largest
  // takes a second or two, and up to 350 MB.
  router.with(http.Options { cpu: grid_work_limit, memory: 512 << 20 }, group => {
    forecasts.add_routes(edit group)
    cells.add_routes(edit group)
    overrides.add_routes(edit group)
    locks.add_routes(edit group)
  })

  // A carry does that work for each of its steps, and keeps to limits of its own. With a time
  // limit, `cpu` is for each stretch between its pauses.
  time_limit = waits.whole_request
  router.with(http.Options { cpu: grid_work_limit, memory: 1 << 30, time_limit }, group => {
    carry.add_routes(edit group)
  })
}

// HOSTS lists the names that the server answers to, and DATABASE_URL names the database.
fn main() {
  system.private_file_modes()  // so that this machine's other users can't read what it saves
  host = settings.host("HOST") else "127.0.0.1"
  port = settings.port("PORT") else 8080
  admin_token = Keys.get("ADMIN_TOKEN") else fail config.invalid("ADMIN_TOKEN", "it isn't set")
  if not keys.has_min_size(admin_token, 16) {
    fail config.invalid("ADMIN_TOKEN", "it's under 16 bytes, so it could be guessed")
  }

  connections = settings.int("SQL_POOL", 1) else 16  // That's the library's default.
  http_config = http.Config { max_body: 65_536 }

  // Check the settings first, since a migration can't be undone.
  http_config.validate(host)

  // Edits and approvals take turns by locking rows, in `stored.begin_edit` and
  // `versions.find_to_decide`. At the serializable level, edits to different large grids would
  // conflict, as each reads too many rows to track.
  var opened = db.open_from_settings(db.all_read_committed())
  opened.idle_transaction_timeout = grid_work_limit  // The database is idle during that work.
  opened.migrate<database.Migrations>()

  // Up to four cores serve requests. They share what's created above, and the database's
  // connections. Each has its own copy of anything that's created inside this call.
  with slots.Slots = slots.SlotTable.new(), settings.Given = settings.give(Room.of(connections)) {
    cores.each(config.core_count(port), _ => {
      with Db = opened {
        http.serve(
          host,
          port,
          http_config,
          request => access.sign_in(request, admin_token),
          refusals.respond,
          add_routes,
        )
      }
    })
  }
}
