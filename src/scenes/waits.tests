// The waits that a service asks for with Retry-After.
import json
import time
import server/scenarios {
  Behavior, FakeResponse, Peers, checkpoint, set_peer, set_peer_behavior, start_command, wait,
}
import ../fakes { Services }
import ../main { with_services }
import ../samples { basket_in, ends, for_23 }
import ./helpers { agreed_basket, as_posts, empty_page, expect_posts, start_brisk_worker, stop }

with scenarios
with Peers = Services {}

test "a service that asks for a wait gets it" {
  with_services(() => {
    busy = Behavior { response: :status(429), headers: [("Retry-After", "8")] }
    service = each("scoring", "scoreboard")
    set_peer_behavior(service, busy)
    Peers.log([1, 2], [ends(1)])
    _ = start_command("final")
    wait(1s)
    set_peer(service, :ok)
    wait(6s)
    expect Peers.posts == []

    expect_posts(1)
  })
}

table Call | service: Str | path: Str {
  feed     | "scoring"    | "/games/final/feeds/3"
  posts    | "scoreboard" | "/games/final/posts"
  post     | "scoreboard" | "/games/final/posts/1"
}

// Every such call gets this reply. Returns the time from the first to the next at or below its
// path.
fn wait_after(
  call: Call,
  status: Int,
  retry_after: Str,
  body: Str = "",
  encoding: Str? = none,
) -> Duration {
  var headers: List<(Text, Text)> = [("Retry-After", retry_after)]
  if encoding is some(name) { headers.push(("Content-Encoding", name)) }
  set_peer_behavior(call.service, Behavior {
    path: call.path,
    response: :status(status),
    headers,
    body,
  })

  Peers.log([1, 2], basket_in(1))
  since = checkpoint()
  _ = start_brisk_worker()
  for _ in 0..=60 {
    wait(1s)
    calls = since.outgoing_calls("").filter(made => made.contains(call.path))
    if calls is [first, second, ..] { return Duration.from_ms(second.at - first.at) }
  }

  forever
}

test "a wait is obeyed after a post's 202 or a page's 302" {
  with_services(() => {
    (call, status): (Call, Int) = each((:post, 202), (:feed, 302), (:posts, 302))
    expect 5s <= wait_after(call, status, retry_after: "5") < 5.1s
  })
}

test "a quiet feed is asked twice a second though its 200s ask for a wait" {
  with_services(() => {
    expect 500ms <= wait_after(:feed, 200, retry_after: "5", body: `{"entries":[]}`) < 600ms
  })
}

test "a service that asks for a day's wait gets a minute" {
  with_services(() => {
    expect 60s <= wait_after(each(Call.all), 503, retry_after: "86400") < 60.1s
  })
}

// To either service, these are no page, the last page, a first page, and one with a gap.
const page_bodies = [
  "",
  empty_page,
  `{"entries":[{"number":1,"event":{"type":"end","possession":1}}],`
    + `"posts":[{"number":1,"possession":1,"status":"agreed","plays":[]}]}`,
  `{"entries":[{"number":2,"event":{"type":"end","possession":1}}],`
    + `"posts":[{"number":1,"possession":2,"status":"agreed","plays":[]}]}`,
]

test "a page's wait is obeyed on any reply but a 200, 201 or 409, whatever its body" {
  with_services(() => {
    status = each(200, 201, 202, 203, 204, 302, 304, 404, 408, 409, 425, 429, 500, 503)
    waited = wait_after(each(:feed, :posts), status, retry_after: "2", body: each(page_bodies))
    expect if status is 200 | 201 | 409 { waited < 600ms } else { 2s <= waited < 2.1s }
  })
}

test "a post's wait is obeyed on any reply that has it sent again, but a 409" {
  with_services(() => {
    status = each(202, 204, 302, 303, 304, 307, 408, 409, 425, 429, 500, 503, 507)
    waited = wait_after(:post, status, retry_after: "2")
    expect if status == 409 { waited < 600ms } else { 2s <= waited < 2.1s }
  })
}

test "a wait is obeyed on a reply that's too large to read" {
  with_services(() => {
    body = " ".repeat((16 << 20) + 1)
    waited = wait_after(each(Call.all), each(202, 503), retry_after: "2", body)
    expect 2s <= waited - 125ms < 2.1s  // The simulated network takes that long to carry it.
  })
}

test "a wait is obeyed on a reply whose body can't be decompressed" {
  with_services(() => {
    status = each(202, 302, 429, 500, 503)
    waited = wait_after(each(Call.all), status, retry_after: "2", body: "busy", encoding: "gzip")
    expect 2s <= waited < 2.1s
  })
}

test "a good page that asks for a wait counts at once" {
  with_services(() => {
    Peers.log([1, 2], basket_in(1))
    set_peer_behavior("scoring", Behavior {
      path: "/games/final/feeds/2",
      response: :status(203),
      headers: [("Retry-After", "5")],
      body: json.object().raw_list("entries", Peers.feeds["2"]).finish(),
    })

    since = checkpoint()
    _ = start_brisk_worker()
    expect_posts(1, within: 1s)
    expect as_posts(Peers.posts) == [for_23(agreed_basket, points: 2, score: 2)]

    wait(6s)
    [first, second] = since.outgoing_calls("GET /games/final/feeds/2") else panic("not two calls")
    expect 5s <= Duration.from_ms(second.at - first.at) < 5.1s
  })
}

test "a wait is obeyed on a 429 that's cut short" {
  with_services(() => {
    headers: List<(Text, Text)> = [
      ("Retry-After", "5"),
      ("Content-Length", "100"),
      ("Connection", "close"),
    ]
    Peers.post_faults = [FakeResponse { status: 429, headers, body: "busy" }, none]
    Peers.log([1, 2], basket_in(1))
    since = checkpoint()
    worker = start_brisk_worker()
    expect_posts(1, within: 6s)
    [first, second] = since.outgoing_calls("PUT") else panic("not two calls")
    expect 5s <= Duration.from_ms(second.at - first.at) < 5.1s
    expect stop(worker) == 0 and worker.stdout() == "" and Peers.score() == (2, 0)
  })
}

test "no wait is longer than a minute, however it's written" {
  with_services(() => {
    retry_after: Text = each("60", "61", "9".repeat(30), time.format_http(Clock.now() + 24h))
    (call, status): (Call, Int) = each((:feed, 404), (:posts, 429), (:post, 202))
    expect 60s <= wait_after(call, status, retry_after) < 60.1s
  })
}

test "a refused post stops the worker at once, whatever wait it asks for" {
  with_services(() => {
    Peers.post_faults = [FakeResponse { status: 403, headers: [("Retry-After", "30")] }]
    Peers.log([1, 2], basket_in(1))
    expect start_brisk_worker().wait_for_exit(100ms) == 1
  })
}

test "a shutdown tries the scoreboard at once, and then obeys any new wait" {
  with_services(() => {
    status = each(202, 503)
    faults: List<FakeResponse?> = [
      FakeResponse { status, headers: [("Retry-After", "60")] },
      FakeResponse { status, headers: [("Retry-After", "2")] },
      none,
    ]
    if each(false, true) { Peers.read_faults = faults } else { Peers.post_faults = faults }
    Peers.log([1, 2], basket_in(1))
    worker = start_command("final")
    wait(1s)
    worker.signal(:term)
    expect worker.wait_for_exit(1.9s) is none
    expect worker.wait_for_exit(200ms) == 0 and Peers.plays_worth == 2
  })
}

test "a wait doesn't hold up a shutdown that has no more calls to make" {
  with_services(() => {
    reply = Behavior {
      response: :status(203),
      headers: [("Retry-After", "60")],
      body: empty_page,
      delay: 200ms,
    }

    for service in ["scoring", "scoreboard"] { set_peer_behavior(service, reply) }
    worker = start_command("final")
    wait(100ms)
    worker.signal(:term)
    expect worker.wait_for_exit(300ms) == 0
  })
}
