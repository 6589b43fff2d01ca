// Who waits for what, and for how long. README.md tells callers the same, in "Waiting for a carry".
//
// A carry can take minutes, and whatever waits in the database keeps a connection from everyone
// else. So only a stop may wait there for a carry. A stop is a revocation, a new token, a
// withdrawal or a decision, and its subject is the account or the version that it changes.
//
//     Who                 Waits for                        Where              For how long
//     a stop              its subject's writes under way   turns.take_alone   until they end
//     a fourth stop       one of its subject's three       queues.as_stop     until that ends
//     any other write     a stop of its account or draft   retries.in_turn    until that ends
//     an edit or a carry  a carry that covers its grids    retries.in_turn    `for_grids`
//     a carry             its grids' edits under way       spans.take_alone   until they end
//     an edit             another edit of its grid         stored.begin_edit  until that ends
//     a carry or preview  room among the others            queues.as_carry    `for_room`
//
// Those in queues and retries hold no connection, and the others wait in the database.
//
// A repeat also waits there for the first request with its idempotency key, for the library's ten
// seconds. A carry's is then refused, and a stop's is tried again.

// After either of these, the request gets 409 `carry_under_way`.
pub const for_grids = 1s
pub const for_room = 1m

// How long one try may take, including its waits in the database. A stop's try has no limit of its
// own, since it may wait there for a whole carry.
pub const ordinary_try = 30s
pub const carry_try = 5m

// How long a write or a carry's preview may take in all. The longest case is a carry that waits
// behind a stop, which waits for another carry. That's two carries, and the time of a third covers
// the stop's own work and the wait for room.
pub const whole_request = carry_try * 3
