// Backs off from a service that's failing, and logs when that starts and ends.
import backoff
import system
import tasks

pub type Outage { service: Text, failures: Int = 0, last_reason: Text = "" }

pub fn Outage.new(service: Str) -> Outage { Outage { service } }

// Notes a failure, and sleeps before the next attempt, for longer each time.
pub fn Outage.back_off(edit self, reason: LogLine) {
  if tasks.is_canceled() { return }  // The service isn't to blame for this failure.

  if "{reason}" != @last_reason {
    Log.line("{system.unquoted_line(@service)}: {reason}; trying again")
    @last_reason = "{reason}"
  }

  @failures += 1
  delay = backoff.with_jitter(backoff.delay_after(@failures, 200ms, 3s), Random.below(1 << 20))
  _ = tasks.sleep(delay)
}

pub fn Outage.end(edit self) {
  if @failures > 0 { Log.line("{system.unquoted_line(@service)}: working again") }
  self = Outage.new(@service)
}
