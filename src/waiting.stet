// Adds routes whose writes may have to wait for a carry. One that waited in its transaction would
// keep a connection from everyone else, so it's rolled back, and run again after a pause.
import error
import settings
import tasks
import type_parts
import server/db { Tx }
import server/http { Input }
import server/marks
import server/repeats
import server/row_ids { Searchable }
import server/slots
import server/verbs { Caller, Outcome }
import ./access { Bearer }
import ./turns { Delay }

const ordinary_time_limit = 30s
const carry_time_limit = 5m

// This is for a request that may have to wait for a whole carry, and then do its own work.
pub const outlasts_a_carry = carry_time_limit * 3

// A stop is a revocation, a new token, a withdrawal or a decision.
pub type Kind = ordinary | carry | stop

// Use this in place of `router.change`.
pub fn change<W: Caller<Bearer>, A: record of Input, O: Searchable + Outcome of db.Recorded>(
  edit router: http.Router<Bearer>,
  route: Route<W, A>,
  handler: pure fn(W, edit Tx, ..A) -> O fails error.Error allowing marks.InTx,
  kind: Kind = :ordinary,
  key: repeats.Use = :optional,
) {
  from handler

  use = router.use_of_keys<O>(key)
  router.with(
    http.Options { time_limit: outlasts_a_carry },
    group => group.writes(
      route.planned,
      call => {
        sent = repeats.key_sent(call, use)
        in_turn(() => kind.try_once(call.request, () => {
          verbs.change_once<http.Router<Bearer>, W, A, O>(call, sent, use, (caller, tx) => {
            handler(caller, edit tx, ..call.inputs<A>())
          })
        }))
      },
      before_body: call => W.Tx.by_itself(tx => {
        _ = W.admit(call.verified(), call.inputs<W.Given>(), edit tx)
      }),
    ),
  )
}

// ## Trying again

const longest_wait_for_grids = 1s

// A write waits for as long as a stop takes, but not for long for a carry's grids.
fn in_turn(attempt: fn() -> http.Response fails error.Error) -> http.Response {
  var last: Delay? = none, since = Clock.monotonic()
  loop {
    return attempt() catch failure {
      delay = Delay.of(failure) else fail failure
      if last != delay {
        last = delay
        since = Clock.monotonic()
      }

      waited = Clock.monotonic() - since
      if delay == :carry and waited > longest_wait_for_grids { fail carry_under_way() }
      pause(waited)
      continue
    }
  }
}

fn carry_under_way() -> error.Error {
  error.conflict("A carry is under way. Try again when it has ended.", "carry_under_way")
}

// Pauses grow with the time waited, up to a second. They vary, so that writes that came together
// don't keep trying together.
fn pause(waited: Duration) {
  longest = min(20ms + waited / 2, 1s)
  _ = tasks.sleep(Duration.from_ms(1 + Random.below(longest.ms())))
  if tasks.is_canceled() { fail error.unavailable() }
}

// ## One try

fn Kind.try_once(
  self,
  request: http.Request,
  work: fn() -> http.Response fails error.Error,
) -> http.Response {
  match self {
    :ordinary => tasks.limit_waits(ordinary_time_limit, work)
    :carry => as_carry(work)
    :stop => as_stop(request, work)
  }
}

// How many carries and previews may run at once, on all cores.
pub type Room { carries: Int }

// They get half of the connections, apart from two that no transaction may use.
pub fn Room.of(connections: Int) -> Room { Room { carries: max((connections - 2) / 2, 1) } }

const longest_wait_for_room = 1m

// Runs a carry or its preview, once there's room.
pub fn as_carry<R: Owned>(work: fn() -> R fails error.Error) -> R {
  most = settings.Given<Room>.get().carries
  slots.run_when_free("carries", () => most, longest_wait_for_room, () => {
    tasks.limit_waits(carry_time_limit, work) catch failure {
      fail if is_early_repeat(failure) { carry_under_way() } else { failure }
    }
  }) else fail carry_under_way()
}

// A stop has to wait in the database, to keep later writes out on every copy of the server. With
// more than one there, those are still kept out while the next takes the place of one that has
// ended.
const stops_at_once = 3

fn as_stop(request: http.Request, work: fn() -> http.Response fails error.Error) -> http.Response {
  subject = request.path.split('/').list()[1..3].join("/")  // as in accounts/3 or versions/2
  slots.run_when_free(subject, () => stops_at_once, outlasts_a_carry, () => {
    work() catch failure {
      fail if is_early_repeat(failure) { Delay.stop.failure() } else { failure }
    }
  }) else fail error.unavailable()
}

// Whether a request has given up waiting for an earlier one that has its idempotency key.
fn is_early_repeat(failure: error.Error) -> Bool {
  failure.reason == repeats.still_running().reason
}

// ## Routes

// A method and a path, which is checked against its handler as for `router.change`.
pub type Route<W: Caller<Bearer>, A> { planned: read http.Planned<http.Writes, W.By> }

pub Route<W: Caller<Bearer>, A: record of Input> is FromLiteral<()> {
  fn plan(pieces: [Str], _known: [type_parts.Nothing?]) -> http.Planned<http.Writes, W.By>
      fails type_parts.Refused {
    (inputs, for_caller) = (http.taken_by<A>, http.taken_by<W.Given>)
    http.plan<http.Writes, Bearer, W.By>(pieces[0], W.checks, inputs, for_caller, W.role)
  }

  fn fill(planned: http.Planned<http.Writes, W.By>, .._holes: ()) -> Route<W, A> {
    Route { planned }
  }
}
