// Adds routes whose writes may have to wait for a carry. One that waited in its transaction would
// keep a connection from everyone else, so it's rolled back, and run again after a pause.
import error
import settings
import tasks
import type_parts
import server/db { Tx }
import server/http { Input }
import server/marks
import server/repeats
import server/row_ids { Searchable }
import server/slots
import server/verbs { Caller, Outcome }
import ./access { Bearer }
import ./turns { Delay }

const carry_time_limit = 5m

// This is for a request that may have to wait for a whole carry, and then do its own work.
pub const outlasts_a_carry = carry_time_limit * 3

// `time_limit` is for each try.
pub table Kind | time_limit: Duration {
  ordinary     | 30s
  carry        | carry_time_limit
  decision     | outlasts_a_carry
}

// How many carries and previews may run at once, on all cores.
pub type Room { carries: Int }

// They get half of the connections, apart from two that no transaction may use.
pub fn Room.of(connections: Int) -> Room { Room { carries: max((connections - 2) / 2, 1) } }

const longest_wait_for_room = 1m

// Makes one try, within its time limit. A carry first waits for room.
pub fn Kind.run<R: Owned>(self, work: fn() -> R fails error.Error) -> R {
  if self != :carry { return tasks.limit_waits(@time_limit, work) }
  most = settings.Given<Room>.get().carries
  slots.run_when_free("carries", () => most, longest_wait_for_room, () => {
    tasks.limit_waits(@time_limit, work) catch failure {
      // That's a repeat, which has given up waiting for the carry that has its idempotency key.
      fail if failure.reason == repeats.still_running().reason {
        carry_under_way()
      } else {
        failure
      }
    }
  }) else fail carry_under_way()
}

// Use this in place of `router.change` for a planner or a manager.
pub fn change<W: Caller<Bearer>, A: record of Input, O: Searchable + Outcome of db.Recorded>(
  edit router: http.Router<Bearer>,
  route: Route<W, A>,
  handler: pure fn(W, edit Tx, ..A) -> O fails error.Error allowing marks.InTx,
  kind: Kind = :ordinary,
) {
  from handler

  use = router.use_of_keys<O>(:optional)
  router.with(
    http.Options { time_limit: outlasts_a_carry },
    group => group.writes(
      route.planned,
      call => {
        key = repeats.key_sent(call, use)
        in_turn(() => kind.run(() => {
          verbs.change_once<http.Router<Bearer>, W, A, O>(call, key, use, (caller, tx) => {
            handler(caller, edit tx, ..call.inputs<A>())
          })
        }))
      },
      before_body: call => W.Tx.by_itself(tx => {
        _ = W.admit(call.verified(), call.inputs<W.Given>(), edit tx)
      }),
    ),
  )
}

const longest_wait_for_grids = 1s

// A write waits for as long as a stop takes, but not for long for a carry's grids.
fn in_turn(attempt: fn() -> http.Response fails error.Error) -> http.Response {
  var last: Delay? = none, since = Clock.monotonic()
  loop {
    return attempt() catch failure {
      delay = Delay.of(failure) else fail failure
      if last != delay {
        last = delay
        since = Clock.monotonic()
      }

      waited = Clock.monotonic() - since
      if delay == :carry and waited > longest_wait_for_grids { fail carry_under_way() }
      pause(waited)
      continue
    }
  }
}

fn carry_under_way() -> error.Error {
  error.conflict("A carry is under way. Try again when it has ended.", "carry_under_way")
}

// Pauses grow with the time waited, up to a second. They vary, so that writes that came together
// don't keep trying together.
fn pause(waited: Duration) {
  longest = min(20ms + waited / 2, 1s)
  _ = tasks.sleep(Duration.from_ms(1 + Random.below(longest.ms())))
  if tasks.is_canceled() { fail error.unavailable() }
}

// A method and a path, which is checked against its handler as for `router.change`.
pub type Route<W: Caller<Bearer>, A> { planned: read http.Planned<http.Writes, W.By> }

pub Route<W: Caller<Bearer>, A: record of Input> is FromLiteral<()> {
  fn plan(pieces: [Str], _known: [type_parts.Nothing?]) -> http.Planned<http.Writes, W.By>
      fails type_parts.Refused {
    (inputs, for_caller) = (http.taken_by<A>, http.taken_by<W.Given>)
    http.plan<http.Writes, Bearer, W.By>(pieces[0], W.checks, inputs, for_caller, W.role)
  }

  fn fill(planned: http.Planned<http.Writes, W.By>, .._holes: ()) -> Route<W, A> {
    Route { planned }
  }
}
