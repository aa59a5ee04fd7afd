// Makes the calls to one feed or to the scoreboard, and keeps the wait that the last reply asked
// for. A reply that succeeds can ask for one too.
import tasks
import web

// A live game can't wait longer than this, whatever a service asks.
const longest_wait = 60s

pub type Pace { next_call_at: MonotonicTime = MonotonicTime.distant_past() }

pub fn Pace.new() -> Pace { Pace {} }

// Whether a call can be made now. Ask before each one.
pub fn Pace.is_ready(self) -> Bool { Clock.monotonic() >= @next_call_at }

// It returns early if the task is canceled.
pub fn Pace.sleep_until_ready(self) { _ = tasks.sleep(@next_call_at - Clock.monotonic()) }

pub fn Pace.send(edit self, api: web.Client, path: Url, call: web.Request) -> web.SendResult {
  // Without `truncate_body`, the client drops the headers along with a body that it can't read.
  sent = api.send(path, web.Request { ..call, truncate_body: true })
  @next_call_at = Clock.monotonic() + wait_after(sent)
  sent
}

fn wait_after(sent: web.SendResult) -> Duration {
  if sent.status() is some(200 | 201 | 409) { 0s } else { min(web.retry_wait(sent), longest_wait) }
}
