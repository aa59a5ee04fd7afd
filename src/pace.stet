// Makes the calls to one feed or to the scoreboard, and keeps the wait that the last reply asked
// for. A reply that succeeds can ask for one too.
import error
import gzip
import json { Json }
import tasks
import web

// A live game can't wait longer than this, whatever a service asks.
const longest_wait = 60s

const max_page_mib = 16

pub type Pace { next_call_at: MonotonicTime = MonotonicTime.distant_past() }

pub fn Pace.new() -> Pace { Pace {} }

// Call this before each call. Returns false, without waiting, if it can be made now.
pub fn Pace.wait(self) -> Bool {
  now = Clock.monotonic()
  if now >= @next_call_at { return false }
  _ = tasks.sleep(@next_call_at - now)
  true
}

pub fn Pace.send(edit self, api: web.Client, path: Url, call: web.Request) -> web.SendResult {
  // Without `truncate_body`, the client drops the headers along with a body that it can't read.
  sent = api.send(path, web.Request { ..call, truncate_body: true })
  @next_call_at = Clock.monotonic() + wait_after(sent)
  sent
}

// Like the client's own `get_json`, which doesn't show the reply's headers. It doesn't ask the
// client to `decompress`, since a body that isn't gzip would then lose them.
pub fn Pace.get_json<T: Json + Owned>(edit self, api: web.Client, path: Url) -> T {
  call = web.Request {
    headers: [("accept", "application/json"), ("accept-encoding", "gzip")],
    max_body: max_page_mib << 20,
    allow_close_delimited: true,  // An object that's cut short doesn't parse.
  }

  var reply = @send(api, path, call).require_success(call)
  if reply.truncated { fail error.other("its page is over {max_page_mib} MiB") }

  if reply.header("content-encoding")?.lower_ascii() is some("gzip" | "x-gzip") {
    reply.body = gzip.decompress(reply.full_body(), max_output: call.max_body) catch e {
      fail error.other("its page can't be decompressed: {e}")
    }
  }

  reply.parse_json<T>()
}

fn wait_after(sent: web.SendResult) -> Duration {
  if sent.status() is some(200 | 201 | 409) { 0s } else { min(web.retry_wait(sent), longest_wait) }
}
