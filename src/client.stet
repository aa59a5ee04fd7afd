// What the calls to both services have in common: the HTTP client, and how a page is read.
import error
import gzip
import json { Json }
import web
import ./pace { Pace }

const call_timeout = 5s
const max_page_mib = 16

pub fn at(url: Url) -> web.Client { web.Client { site: web.site(url), timeout: call_timeout } }

// Like the client's own `get_json`, which doesn't show the reply's headers. It doesn't ask the
// client to `decompress`, since a body that isn't gzip would then lose them.
pub fn get_page<T: Json + Owned>(api: web.Client, path: Url, edit pace: Pace) -> T {
  call = web.Request {
    headers: [("accept", "application/json"), ("accept-encoding", "gzip")],
    max_body: max_page_mib << 20,
    allow_close_delimited: true,  // An object that's cut short doesn't parse.
  }

  var reply = pace.send(api, path, call).require_success(call)
  if reply.truncated { fail error.other("its page is over {max_page_mib} MiB") }

  if reply.header("content-encoding")?.lower_ascii() is some("gzip" | "x-gzip") {
    reply.body = gzip.decompress(reply.full_body(), max_output: call.max_body) catch e {
      fail error.other("its page can't be decompressed: {e}")
    }
  }

  reply.parse_json<T>()
}
