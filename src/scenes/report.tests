// The report of what's left when the worker stops, and the exit code that goes with it.
import server/scenarios {
  Behavior, FakeResponse, PeerResponse, Peers, run_command, set_peer, set_peer_behavior,
  start_command, wait,
}
import ../fakes { Services }
import ../main { with_services }
import ../samples { basket_in, ends, for_23, layup, logs, retracts, three }
import ./helpers {
  agreed_basket, as_posts, empty_post, expect_posts, publish_baskets, reported, start_brisk_worker,
  stop, unreadable_event,
}

with scenarios
with Peers = Services {}

// The scoreboard answers like this from the second possession on. Returns the report's lines.
fn report_after_outage(response: PeerResponse) -> List<Text> {
  worker = start_command("final")
  Peers.log([1, 2], basket_in(1))
  expect_posts(1)

  set_peer("scoreboard", response)
  Peers.log([1, 2], [ends(2)])
  wait(1s)
  Peers.log([1, 2], [retracts(1), ends(3), logs(4, three)])
  wait(2s)
  expect stop(worker) == 1
  worker.stdout().lines().map(line => "{line}")
}

test "what can't be sent within the grace period is reported" {
  with_services(() => {
    report = report_after_outage(each(:stall, :status(503)))
    [unconfirmed, correction, possession, held] = report else panic("{report}")
    expect unconfirmed == "unconfirmed: {empty_post(2, 2, score: 2)}"
    expect correction.starts_with(`unsent: {"number":3,"possession":1,`)
    expect possession == "unsent: {empty_post(4, 3, score: 0)}"
    expect held == "held: possession 4"
  })
}

test "what was only ever turned away is reported as unsent" {
  with_services(() => {
    report = report_after_outage(each(:down, :status(429)))
    [correction, second, third, held] = report else panic("{report}")
    expect correction.starts_with(`unsent: {"number":2,"possession":1,`)
    expect second == "unsent: {empty_post(3, 2, score: 0)}"
    expect third == "unsent: {empty_post(4, 3, score: 0)}"
    expect held == "held: possession 4"
  })
}

test "a 507 only turns a post away if it asks for a wait" {
  with_services(() => {
    (headers, label): (List<(Text, Text)>, Str) =
      each(([("Retry-After", "30")], "unsent: "), ([], "unconfirmed: "))
    Peers.post_faults = [FakeResponse { status: 507, headers }]
    Peers.log([1, 2], basket_in(1))
    worker = start_brisk_worker()
    wait(2s)
    expect stop(worker) == 1 and worker.stdout().lines().size == 1
    expect as_posts(reported(worker, label)) == [for_23(agreed_basket, points: 2, score: 2)]
  })
}

test "a post in doubt stays in doubt when its retries are turned away" {
  with_services(() => {
    worker = start_command("final --grace 1s")
    wait(1s)
    set_peer("scoreboard", :late(0s))
    Peers.log([1, 2], basket_in(1))
    expect_posts(1)
    set_peer("scoreboard", each(:down, :status(429)))
    Peers.log([1, 2], [retracts(1)])
    wait(5s)
    expect stop(worker) == 1
    expect reported(worker, "unconfirmed: ") == Peers.posts
    expect as_posts(reported(worker, "unsent: ")).map(post => post.correction?.withdrawn)
      == [[layup]]
  })
}

test "an attempt that the signal cuts short leaves its post in doubt" {
  with_services(() => {
    path = "/games/final/posts/1"
    set_peer_behavior("scoreboard", Behavior { path, response: :status(429), delay: 2s })
    Peers.log([1, 2], [ends(1)])
    worker = start_command("final --grace 3s")
    wait(1s)
    set_peer("scoreboard", :status(429))
    expect stop(worker) == 1
    expect worker.stdout().lines() == ["unconfirmed: {empty_post(1, 1, score: 0)}"]
  })
}

test "a post that's accepted but not yet stored is reported" {
  with_services(() => {
    set_peer_behavior("scoreboard", Behavior {
      path: "/games/final/posts/1",
      response: :status(202),
    })

    Peers.log([1, 2], [ends(1)])
    worker = start_command("final --grace 1s")
    wait(2s)
    expect stop(worker) == 1 and Peers.posts == []
    expect reported(worker, "unconfirmed: ") == [empty_post(1, 1, score: 0)]
  })
}

test "a post that's refused ends the worker, and is reported" {
  with_services(() => {
    set_peer_behavior("scoreboard", Behavior {
      path: "/games/final/posts/1",
      response: :status(403),
    })

    Peers.log([1, 2], [ends(1)])
    run = run_command("final")
    expect run.exit_code == 1 and run.stderr.contains("the scoreboard refused a post")
    expect run.stdout == "unconfirmed: {empty_post(1, 1, score: 0)}\n"
  })
}

test "a post that's refused before any signal leaves no feed unread, even one that's behind" {
  with_services(() => {
    expect stop(publish_baskets(1, backers: 2)) == 0
    Peers.failing_feeds = ["3"]
    Peers.post_faults = [FakeResponse { status: 403 }]
    Peers.log([1, 2], [ends(2)])
    run = run_command("final")
    expect run.exit_code == 1 and run.stdout == "unconfirmed: {empty_post(2, 2, score: 2)}\n"
  })
}

test "a report that can't be printed goes to standard error" {
  with_services(() => {
    Peers.log([1], [logs(1, layup)])
    worker = start_command("final")
    wait(1s)
    worker.close_output()
    expect stop(worker) == 3 and worker.stderr().lines().has("held: possession 1")
  })
}

test "a closed output doesn't matter when there's nothing to report" {
  with_services(() => {
    worker = start_command("final")
    wait(1s)
    worker.close_output()
    expect stop(worker) == 0
  })
}

test "a scoreboard that was never read is reported" {
  with_services(() => {
    set_peer("scoreboard", :down)
    Peers.log([1, 2], [ends(1)])
    worker = start_command("final")
    wait(1s)
    expect stop(worker) == 1
    expect worker.stdout().starts_with("unknown: ") and worker.stdout().count("unsent: ") == 1
  })
}

test "feeds that were never read are reported" {
  with_services(() => {
    set_peer("scoring", :status(404))
    worker = start_command("final --grace 1s")
    wait(1s)
    expect stop(worker) == 1
    expect worker.stdout() == "unread: feed 1\nunread: feed 2\nunread: feed 3\n"
  })
}

test "a correction that's waiting for a feed is reported as uncorrected" {
  with_services(() => {
    expect stop(publish_baskets(1, backers: 2)) == 0
    Peers.log([1], [retracts(1)])
    Peers.log_raw(1, unreadable_event)
    worker = start_command("final --hold 1h --grace 1s")
    wait(1s)
    expect stop(worker) == 1 and Peers.posts.size == 1
    expect worker.stdout() == "unread: feed 1\nuncorrected: possession 1\n"
  })
}

test "a retraction is reported if a shutdown read its feed, but only before the scoreboard" {
  with_services(() => {
    expect stop(publish_baskets(1, backers: 2)) == 0
    Peers.log([1], [retracts(1)])
    set_peer("scoreboard", :slow(1s))
    worker = start_command("final --grace 3s")
    wait(100ms)
    worker.signal(:term)
    wait(500ms)
    set_peer("scoring", :down)  // This is before the scoreboard has been read.
    expect worker.wait_for_exit(3s) == 1
    expect worker.stdout().lines()
      == ["unread: feed 1", "unread: feed 2", "unread: feed 3", "uncorrected: possession 1"]
  })
}

test "the report's lines come in order" {
  with_services(() => {
    Peers.log([1, 2], [logs(1, layup), logs(2, layup), ends(1), ends(2)])
    earlier = start_command("final")
    expect_posts(2)
    expect stop(earlier) == 0

    Peers.log([1], [retracts(2), retracts(1)])
    for feed in [1, 3] {
      Peers.log([feed], [ends(3), ends(4), logs(7, three), logs(6, three)])
      Peers.log_raw(feed, unreadable_event)
    }

    set_peer_behavior("scoreboard", Behavior { path: "/games/final/posts/3", response: :stall })
    worker = start_command("final --hold 1h --grace 1s")
    wait(1s)
    expect stop(worker) == 1
    expect worker.stdout().lines() == [
      "unread: feed 1",
      "unread: feed 3",
      "unconfirmed: {empty_post(3, 3, score: 4)}",
      "unsent: {empty_post(4, 4, score: 4)}",
      "uncorrected: possession 1",
      "uncorrected: possession 2",
      "held: possession 6",
      "held: possession 7",
    ]
  })
}

test "an unknown scoreboard is reported before the unread feeds" {
  with_services(() => {
    for service in ["scoring", "scoreboard"] { set_peer(service, :down) }
    worker = start_command("final --grace 1s")
    wait(1s)
    expect stop(worker) == 1
    expect worker.stdout().lines().map(line => line.cut(':').0)
      == ["unknown", "unread", "unread", "unread"]
  })
}
