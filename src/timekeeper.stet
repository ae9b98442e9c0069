// Keeps the ledger's clock moving while nobody writes, so that links age.
//
// Pages are only shown for times that the saved clock has reached. Using the machine's time would
// let a page be shown just before a slow write is saved with an earlier one, or before the
// machine's clock is set back, and the page would then be different the next time that it's asked
// for.
import error
import tasks
import server/http
import server/rules
import ./state { database }

const tick = 1s

pub fn add_task(edit router: http.Router<Text>) { router.background(keep_time) }

fn keep_time() {
  loop {
    catch_up()
    if tasks.sleep(tick) is not :woke { return }
  }
}

// The store logs why a change fails, and the next tick makes up for it. If this failed too, a full
// disk would stop a start, and it could be a minute before the task was started again.
pub fn catch_up() {
  database.change(rules.no_caller(), (state, tx) => state.ledger.catch_up(tx)) catch _ {}
}

// Returns once the history up to `at` is final. For a time that has just passed, that takes a tick.
pub fn wait_until_final(at: Moment) {
  for _ in 0..30 {
    if at <= database.state().ledger.now { return }
    if at > Clock.now() + tick {
      fail error.with_field(error.bad_request("is in the future", code: "future"), "at")
    }

    if tasks.sleep(tick / 10) is not :woke { break }
  }

  fail error.with_retry_after(error.unavailable("the ledger's clock is behind"), tick)
}
