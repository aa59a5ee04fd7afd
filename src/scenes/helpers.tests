// What the scenes in this folder share. Each scene runs the real main against the fake services, on
// a simulated network and clock.
import json
import shlex
import server/scenarios { HostProcess, Peers, becomes_true, start_command }
import ../board { Correction, Post }
import ../fakes { Services }
import ../plays { Possession }
import ../samples { basket_in, layup }

with scenarios
with Peers = Services {}

// ## Entries, pages and posts

// The worker can't read an entry with this event, since there's no such action.
pub const unreadable_event = `{"type":"play","possession":1,`
  + `"play":{"position":2,"team":"home","player":"23","action":"timeout"}}`

// To either service, this is a page with nothing more on it.
pub const empty_page = `{"entries":[],"posts":[]}`

pub const agreed_basket = Post { number: 1, possession: 1, status: :agreed, plays: [layup] }
pub const unresolved = Post { number: 1, possession: 1, status: :unresolved, plays: [] }
pub const first_correction = Correction { number: 1, amends: 1, withdrawn: [], added: [] }

// The correction that follows when the first post's layup loses its majority.
pub const withdrawal = Post {
  number: 2,
  possession: 1,
  status: :unresolved,
  plays: [],
  correction: Correction { number: 1, amends: 1, withdrawn: [layup], added: [] },
}

// The body of an agreed possession with no plays, when only the home team has scored.
pub fn empty_post(number: Int, possession: Int, score: Int) -> Text {
  `{"number":`
    + "{number}"
    + `,"possession":`
    + "{possession}"
    + `,"status":"agreed","plays":[],`
    + `"points":{"home":0,"away":0},"players":[],"score":{"home":`
    + "{score}"
    + `,"away":0}}`
}

pub fn as_posts(bodies: [Text]) -> List<Post> { bodies.map(body => json.decode<Post>(body)) }

pub fn expect_posts(count: Int, within: Duration = 2s) {
  expect becomes_true(within, () => Peers.posts.size == count)
}

// ## Workers

pub fn start_brisk_worker(feeds: Str = "1,2,3") -> HostProcess {
  start_command(shlex.join(["final", "--feeds", feeds, "--hold", "1s", "--grace", "1s"]))
}

// The first `backers` of these feeds log a basket in each of the first `count` possessions. Returns
// the worker that posted them.
pub fn publish_baskets(count: Possession, backers: Size, feeds: Str = "1,2,3") -> HostProcess {
  names: List<Text> = feeds.split(',').map(name => "{name}")
  for possession in 1..=count { Peers.log_named(names[..backers], basket_in(possession)) }
  worker = start_brisk_worker(feeds)
  expect_posts(count)
  worker
}

pub fn stop(worker: HostProcess) -> Int? {
  worker.signal(:term)
  worker.wait_for_exit(11s)
}

pub fn reported(worker: HostProcess, label: Str) -> List<Text> {
  worker.stdout().lines().filter_map(line => line.strip_prefix(label))
}

pub fn reports_doubt(output: Str) -> Bool {
  output.lines().any(line => {
    line.cut(':').0 is "unknown" | "unread" | "unconfirmed" | "unsent" | "uncorrected"
  })
}
