// Carries and stops can each keep a connection for minutes. So only a few run at once on this copy
// of the server, and the rest queue here, in memory.
import error
import settings
import tasks
import server/http
import server/repeats
import server/slots
import ./retries { Delay }
import ./turns { Subject }
import ./waits

// How many carries and previews may run at once, on all cores.
pub type Room { carries: Int }

// They get half of the connections, apart from two that no transaction may use.
pub fn Room.of(connections: Int) -> Room { Room { carries: max((connections - 2) / 2, 1) } }

// Runs a carry or its preview, once there's room.
pub fn as_carry<R: Owned>(work: fn() -> R fails error.Error) -> R {
  most = settings.Given<Room>.get().carries
  slots.run_when_free("carries", () => most, waits.for_room, () => {
    tasks.limit_waits(waits.carry_try, work) catch failure {
      fail if is_early_repeat(failure) { retries.carry_under_way() } else { failure }
    }
  }) else fail retries.carry_under_way()
}

// A stop has to wait in the database, to keep later writes out on every copy of the server. With
// more than one there, those are still kept out while the next takes the place of one that has
// ended.
const stops_at_once = 3

// Each subject has its own queue. Stops that name none share one, and are soon refused.
pub fn as_stop(subject: Subject?, work: fn() -> http.Response fails error.Error) -> http.Response {
  queue = subject.map(named => named.name()) else "no subject"
  slots.run_when_free(queue, () => stops_at_once, waits.whole_request, () => {
    work() catch failure {
      fail if is_early_repeat(failure) { Delay.stop.failure() } else { failure }
    }
  }) else fail error.unavailable()
}

// Whether a request has given up waiting for an earlier one that has its idempotency key.
fn is_early_repeat(failure: error.Error) -> Bool {
  failure.reason == repeats.still_running().reason
}
