// A helper for the tests of calls that have to be refused.
import runtime
import sim
import tasks

pub fn expect_panic(message: Str, call: concurrent fn()) {
  sim.allow_panics(1)
  expect tasks.isolated(call) fails tasks.StopReport { .. }
  expect runtime.last_stop() is some(stop) and stop.message.contains(message)
}
