// Services that stall, fail or talk nonsense.
import gzip
import json
import random { Rng }
import server/scenarios {
  Behavior, FakeResponse, Peers, becomes_true, checkpoint, set_peer, set_peer_behavior,
  start_command, wait,
}
import ../fakes { Services, too_many_calls }
import ../main { with_services }
import ../samples { assist, basket_in, ends, layup, logs, retracts, three }
import ./helpers {
  as_posts, empty_page, empty_post, expect_posts, publish_baskets, start_brisk_worker, stop,
  withdrawal,
}

with scenarios
with Peers = Services {}

// ## Feeds

test "a feed that stalls, fails or talks nonsense doesn't hold up the other two" {
  with_services(() => {
    path = "/games/final/feeds/1"
    gap = `{"entries":[{"number":7,"event":{"type":"end","possession":1}}]}`
    set_peer_behavior(
      "scoring",
      each(
        Behavior { path, response: :stall },
        Behavior { path, response: :status(500) },
        Behavior { path, body: "<html>" },
        Behavior { path, body: gap },
      ),
    )
    worker = start_command("final")
    for possession in 1..=3 {
      Peers.log([2, 3], [logs(possession, layup), logs(possession, assist), ends(possession)])
      expect_posts(possession, within: 1s)
    }

    expect Peers.plays_worth == 6
    expect becomes_true(10s, () => worker.stderr().contains("feed 1: "))
  })
}

test "a retraction counts though the entry after it can't be read" {
  with_services(() => {
    worker = start_command("final")
    Peers.log([1, 2], basket_in(1))
    expect_posts(1)

    Peers.log([1], [retracts(1)])
    Peers.log_raw(1, `{"type":"timeout"}`)
    expect_posts(2)
    wait(10s)
    expect Peers.plays_worth == 0 and worker.stderr().count("feed 1: ") == 1
  })
}

test "a feed is picked up again after an outage" {
  with_services(() => {
    Peers.log([1, 2], basket_in(1))
    set_peer("scoring", :down)
    worker = start_command("final")
    wait(20s)
    set_peer("scoring", :ok)
    expect_posts(1, within: 5s)
    expect worker.stderr().count("feed 1: ") == 2  // The outage is logged as it starts and ends.
  })
}

// ## The scoreboard

test "a basket counts once though the scoreboard's replies are lost" {
  with_services(() => {
    set_peer_behavior("scoreboard", Behavior { path: "/games/final/posts/1", response: :late(0s) })
    since = checkpoint()
    _ = start_command("final")
    Peers.log([1, 2], basket_in(1) + basket_in(2, three))
    wait(10s)
    expect since.outgoing_calls("PUT /games/final/posts/1").size > 2 and Peers.plays_worth == 2

    // The post in doubt isn't rewritten. A correction follows it.
    Peers.log([1], [retracts(1)])
    wait(5s)
    set_peer("scoreboard", :ok)
    expect_posts(3, within: 5s)
    expect Peers.plays_worth == 3 and Peers.corrections == 1
  })
}

test "a basket that's retracted while the scoreboard can't be reached is never posted" {
  with_services(() => {
    _ = start_command("final")
    wait(1s)
    set_peer("scoreboard", :down)
    Peers.log([1, 2], basket_in(1))
    wait(2s)
    Peers.log([1, 2], [retracts(1)])
    wait(1m)
    set_peer("scoreboard", :ok)
    wait(5s)
    expect Peers.posts == [empty_post(1, 1, score: 0)]
  })
}

test "a restart gets through a scoreboard's rate limit" {
  with_services(() => {
    expect stop(publish_baskets(200, backers: 3)) == 0
    Peers.log([1, 2], [retracts(1)])
    Peers.log([1, 2, 3], basket_in(201))
    Peers.posts_per_page = 20
    Peers.scoreboard_calls_per_second = 10
    worker = start_brisk_worker()
    expect_posts(202, within: 5s)
    expect stop(worker) == 0 and worker.stdout() == ""

    posts = as_posts(Peers.posts[200..]).sorted_by(post => post.possession)
    expect posts.map(post => (post.possession, post.correction))
      == [(1, withdrawal.correction), (201, none)]
    expect Peers.score() == (400, 0)
  })
}

test "lost posts are sent again though every fifth page fails" {
  with_services(() => {
    Peers.posts_per_page = 10
    _ = publish_baskets(200, backers: 3)
    Peers.forget_posts(after: 190)
    Peers.read_faults = [none, none, none, none, FakeResponse { status: 500 }]
    Peers.log([1, 2, 3], basket_in(201))
    expect_posts(201, within: 8s)
    expect Peers.corrections == 0 and Peers.score() == (402, 0)
  })
}

const call_faults = [FakeResponse { status: 500 }, FakeResponse { status: 0 }, too_many_calls]

const bad_pages = [
  FakeResponse { body: "<html>" },
  FakeResponse { body: `{"posts":[{"number":99,"possession":99,"status":"agreed","plays":[]}]}` },
]

// At most three calls in a row fail, so no wait is longer than a second.
fn draw_faults(edit rng: Rng, kinds: [FakeResponse]) -> List<FakeResponse?> {
  var faults = List<FakeResponse?>()
  for _ in 0..=rng.below(3) { faults.push(none) }
  for _ in 0..rng.below(4) { faults.push(kinds[rng.below(kinds.size)]) }
  faults
}

// Returns the most that these faults can delay this many calls that get through.
fn longest_delay(faults: [FakeResponse?], calls: Int) -> Duration {
  answered = faults.count(fault => fault is none)
  1s * (faults.size - answered) * calls.ceil_div(answered)
}

test "a failed call costs only its wait, and the scoreboard gets every post" (seed: u64) {
  with_services(() => {
    var rng = random.new(seed)
    count = 1 + rng.below(12)
    var worker = publish_baskets(count, backers: 3)
    is_restarted = rng.below(3) == 0
    if is_restarted { worker.signal(:kill) }
    if rng.below(2) == 0 {
      Peers.forget_posts(after: rng.below(count))
    } else {
      expect Peers.resend(empty_post(count + 1, count + 1, score: 2 * count)) == 201
    }

    Peers.posts_per_page = 1 + rng.below(3)
    Peers.pages_given = []
    Peers.read_faults = draw_faults(edit rng, call_faults[..] + bad_pages)
    Peers.post_faults = draw_faults(edit rng, call_faults)
    if is_restarted { worker = start_brisk_worker() }
    Peers.log([1, 2, 3], basket_in(count + 1) + basket_in(count + 2))

    pages = Peers.posts.size.ceil_div(Peers.posts_per_page) + 1
    due = count + 2 - min(Peers.posts.size, count)
    delay = longest_delay(Peers.read_faults, pages) + longest_delay(Peers.post_faults, due + 1)
    expect becomes_true(1s + delay, () => Peers.score() == (2 * (count + 2), 0))
    expect Peers.pages_given.size == pages
    expect stop(worker) == 0 and worker.stdout() == ""
  })
}

test "a scoreboard whose posts are replaced while it's being read is read afresh" {
  with_services(() => {
    expect stop(publish_baskets(4, backers: 3)) == 0
    Peers.read_faults = [none, too_many_calls]
    worker = start_brisk_worker()
    wait(500ms)

    // The new post 4 is about possession 3, which the page that was read has too.
    Peers.forget_posts(after: 1)
    for body in [json.encode(withdrawal), empty_post(3, 2, score: 0), empty_post(4, 3, score: 0)] {
      expect Peers.resend(body) == 201
    }

    wait(2s)
    expect stop(worker) == 0 and Peers.score() == (8, 0)
  })
}

test "posts that are lost from a page that was already read are sent again with the next one" {
  with_services(() => {
    expect stop(publish_baskets(4, backers: 3)) == 0
    Peers.read_faults = [none, too_many_calls]
    worker = start_brisk_worker()
    wait(500ms)
    Peers.forget_posts(after: 1)
    expect_posts(4)
    expect stop(worker) == 0 and Peers.score() == (8, 0)
  })
}

test "a scoreboard that has to be read again and again is tried less and less often" {
  with_services(() => {
    expect stop(publish_baskets(3, backers: 3)) == 0
    if each(false, true) {
      Peers.post_faults = [FakeResponse { status: 409 }]
    } else {
      Peers.posts.push(empty_post(4, 9, score: 6))
    }

    Peers.log([1, 2], basket_in(4))
    _ = start_brisk_worker()
    wait(5s)
    Peers.pages_given = []
    wait(15s)
    expect 4 <= Peers.pages_given.count(after => after == 0) <= 10
  })
}

// ## Large and compressed pages

test "a page that's too large isn't read, even if its first 16 MiB would do" {
  with_services(() => {
    body = empty_page + " ".repeat(16 << 20)
    set_peer_behavior("scoring", Behavior {
      path: "/games/final/feeds/3",
      response: :status(200),
      body,
    })

    worker = start_brisk_worker()
    wait(100ms)
    expect stop(worker) == 1 and worker.stdout() == "unread: feed 3\n"
    expect worker.stderr().contains("feed 3: its page is over 16 MiB")
  })
}

test "a compressed page is read only if it's whole, and holds at most 16 MiB" {
  with_services(() => {
    (size, bytes_lost, is_read) =
      each((16 << 20, 0, true), ((16 << 20) + 1, 0, false), (99, 1, false))
    body = gzip.compress(empty_page.pad_end(size))
    Peers.read_faults = [
      FakeResponse {
        headers: [("Content-Encoding", each("gzip", "X-Gzip"))],
        binary_body: copy body[..body.size - bytes_lost],
      },
    ]
    Peers.log([1, 2], basket_in(1))
    _ = start_brisk_worker()
    wait(100ms)
    expect Peers.posts.size == if is_read { 1 } else { 0 }
  })
}
