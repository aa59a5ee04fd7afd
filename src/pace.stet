// Makes the calls to one feed or to the scoreboard, and keeps the wait that the last reply asked
// for. A reply that succeeds can ask for one too.
import tasks
import web

// A live game can't wait longer than this, whatever a service asks.
const longest_wait = 60s

pub type Pace { next_call_at: MonotonicTime = MonotonicTime.distant_past() }

pub fn Pace.new() -> Pace { Pace {} }

// Call this before each call. Returns false, without waiting, if it can be made now.
pub fn Pace.wait(self) -> Bool {
  now = Clock.monotonic()
  if now >= @next_call_at { return false }
  _ = tasks.sleep(@next_call_at - now)
  true
}

pub fn Pace.send(edit self, api: web.Client, path: Url, call: web.Request) -> web.SendResult {
  // Without `truncate_body`, the client drops the headers along with a body that it can't read.
  sent = api.send(path, web.Request { ..call, truncate_body: true })
  @next_call_at = Clock.monotonic() + wait_after(sent)
  sent
}

fn wait_after(sent: web.SendResult) -> Duration {
  if sent.status() is some(200 | 201 | 409) { 0s } else { min(web.retry_wait(sent), longest_wait) }
}
