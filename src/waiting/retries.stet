// Waits without a connection, by rolling a write back and running it again after a pause.
import error
import tasks
import server/http
import ./waits

// What a write is held up by. It's found inside the transaction, where the library only lets a
// handler or an `admit` fail with an `error.Error`. So it travels as one, with a code that no
// client is sent.
pub table Delay | code: Literal {
  stop          | "behind_a_stop"
  carry         | "behind_a_carry"
}

pub fn Delay.failure(self) -> error.Error { error.with_code(error.unavailable(), "{@code}") }

fn Delay.of(failure: error.Error) -> Delay? {
  Delay.all.first_where(delay => failure.code == delay.code)
}

// A write waits for as long as a stop takes, but not for long for a carry's grids.
pub fn in_turn(attempt: fn() -> http.Response fails error.Error) -> http.Response {
  var last: Delay? = none, since = Clock.monotonic()
  loop {
    return attempt() catch failure {
      delay = Delay.of(failure) else fail failure
      if last != delay {
        last = delay
        since = Clock.monotonic()
      }

      waited = Clock.monotonic() - since
      if delay == :carry and waited > waits.for_grids { fail carry_under_way() }
      pause(waited)
      continue
    }
  }
}

pub fn carry_under_way() -> error.Error {
  error.conflict("A carry is under way. Try again when it has ended.", "carry_under_way")
}

// Pauses grow with the time waited, up to a second. They vary, so that writes that came together
// don't keep trying together.
fn pause(waited: Duration) {
  longest = min(20ms + waited / 2, 1s)
  _ = tasks.sleep(Duration.from_ms(1 + Random.below(longest.ms())))
  if tasks.is_canceled() { fail error.unavailable() }
}
