// Adds a route that saves, so that it waits its turn as src/waiting/waits.stet describes.
import error
import tasks
import type_parts
import server/db { Tx }
import server/http { Input }
import server/marks
import server/repeats
import server/row_ids { Searchable }
import server/verbs { Caller, Outcome }
import ./access { Bearer }
import ./waiting/queues
import ./waiting/retries
import ./waiting/turns { Subject }
import ./waiting/waits

// A stop's subject is the account that's `:id` in its path, or the version that's `:version`.
pub type Kind = ordinary | carry | account_stop | version_stop

// Use this in place of `router.change`.
pub fn change<W: Caller<Bearer>, A: record of Input, O: Searchable + Outcome of db.Recorded>(
  edit router: http.Router<Bearer>,
  route: Route<W, A>,
  handler: pure fn(W, edit Tx, ..A) -> O fails error.Error allowing marks.InTx,
  kind: Kind = :ordinary,
  key: repeats.Use = :optional,
) {
  from handler

  use = router.use_of_keys<O>(key)
  router.with(
    http.Options { time_limit: waits.whole_request },
    group => group.writes(
      route.planned,
      call => {
        sent = repeats.key_sent(call, use)
        retries.in_turn(() => kind.try_once(call, () => {
          verbs.change_once<http.Router<Bearer>, W, A, O>(call, sent, use, (caller, tx) => {
            handler(caller, edit tx, ..call.inputs<A>())
          })
        }))
      },
      before_body: call => W.Tx.by_itself(tx => {
        _ = W.admit(call.verified(), call.inputs<W.Given>(), edit tx)
      }),
    ),
  )
}

fn Kind.try_once<B>(
  self,
  call: http.Call<B>,
  work: fn() -> http.Response fails error.Error,
) -> http.Response {
  match self {
    :ordinary => tasks.limit_waits(waits.ordinary_try, work)
    :carry => queues.as_carry(work)
    :account_stop => queues.as_stop(account_in(call), work)
    :version_stop => queues.as_stop(version_in(call), work)
  }
}

data AccountPath { id: Int }
data VersionPath { version: Int }

// An id that can't be read isn't refused here, since the caller's role has to be checked first.
fn account_in<B>(call: http.Call<B>) -> Subject? {
  path = call.inputs<AccountPath>() catch _ { return none }
  Subject.account(path.id)
}

fn version_in<B>(call: http.Call<B>) -> Subject? {
  path = call.inputs<VersionPath>() catch _ { return none }
  Subject.version(path.version)
}

// A method and a path, which is checked against its handler as for `router.change`.
pub type Route<W: Caller<Bearer>, A> { planned: read http.Planned<http.Writes, W.By> }

pub Route<W: Caller<Bearer>, A: record of Input> is FromLiteral<()> {
  fn plan(pieces: [Str], _known: [type_parts.Nothing?]) -> http.Planned<http.Writes, W.By>
      fails type_parts.Refused {
    (inputs, for_caller) = (http.taken_by<A>, http.taken_by<W.Given>)
    http.plan<http.Writes, Bearer, W.By>(pieces[0], W.checks, inputs, for_caller, W.role)
  }

  fn fill(planned: http.Planned<http.Writes, W.By>, .._holes: ()) -> Route<W, A> {
    Route { planned }
  }
}
