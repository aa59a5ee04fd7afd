// Following the feeds that --feeds names.
import server/scenarios {
  Behavior, Checkpoint, Peers, checkpoint, set_peer_behavior, start_command, wait,
}
import ../board { Correction, Post }
import ../fakes { Services }
import ../main { with_services }
import ../samples { basket_in, for_23, layup }
import ./helpers {
  agreed_basket, as_posts, expect_posts, publish_baskets, start_brisk_worker, stop, withdrawal,
}

with scenarios
with Peers = Services {}

// The scoring service was asked for each of these feeds, and for nothing else.
fn expect_asked_for(since: Checkpoint, feeds: [Str]) {
  calls = since.outgoing_calls("").filter(call => call.peer == "scoring")
  expect Set.of(calls.map(call => "{call.text.cut('?').0}"))
    == Set.of(feeds.map(feed => "GET /games/final/feeds/{feed}"))
}

test "the feeds that are named are followed" {
  with_services(() => {
    since = checkpoint()
    worker = start_brisk_worker("table,baseline,video")
    Peers.log_named(["table", "video"], basket_in(1))
    expect_posts(1)
    expect stop(worker) == 0 and worker.stdout() == ""
    expect as_posts(Peers.posts) == [for_23(agreed_basket, points: 2, score: 2)]
    expect_asked_for(since, ["table", "baseline", "video"])
  })
}

test "feeds 1, 2 and 3 are followed by default" {
  with_services(() => {
    since = checkpoint()
    worker = start_command("final")
    wait(1s)
    expect stop(worker) == 0
    expect_asked_for(since, ["1", "2", "3"])
  })
}

test "a feed that isn't named backs nothing" {
  with_services(() => {
    since = checkpoint()
    Peers.log([1, 3], basket_in(1))
    worker = start_brisk_worker("1,2,4")
    wait(990ms)
    expect Peers.posts == []

    expect_posts(1)
    Peers.log([4], basket_in(1))
    expect_posts(2)
    expect stop(worker) == 0
    correction = Correction { number: 1, amends: 1, withdrawn: [], added: [layup] }
    expect as_posts(Peers.posts) == [
      for_23(Post { ..agreed_basket, status: :unresolved, plays: [] }, points: 0, score: 0),
      for_23(Post { ..agreed_basket, number: 2, correction }, points: 2, score: 2),
    ]
    expect_asked_for(since, ["1", "2", "4"])
  })
}

test "the log and the report use the feeds' names, and the report keeps their order" {
  with_services(() => {
    Peers.failing_feeds = ["video", "007"]
    worker = start_brisk_worker("video,Table_2,007")
    wait(1s)
    expect stop(worker) == 1 and worker.stdout() == "unread: feed video\nunread: feed 007\n"
    for start in ["feed video:", "feed 007:"] {
      expect worker.stderr().lines().any(line => line.starts_with(start))
    }
  })
}

test "a name is asked for just as it's written, even if it's long or looks like an option" {
  with_services(() => {
    name: Text = each("x".repeat(40), "A", "007", "-north", "-", "--help", "_")
    since = checkpoint()
    worker = start_brisk_worker("{name},a,7")
    wait(1s)
    expect stop(worker) == 0
    expect_asked_for(since, [name, "a", "7"])
  })
}

// ## A relief scorer

test "a basket stays up if the relief scorer has it too" {
  with_services(() => {
    expect stop(publish_baskets(1, backers: 2, feeds: "table,baseline,video")) == 0
    Peers.log_named(["relief"], basket_in(1))
    since = checkpoint()
    worker = start_brisk_worker("video,relief,table")
    wait(10s)
    expect stop(worker) == 0 and worker.stdout() == "" and since.outgoing_calls("PUT").is_empty()
  })
}

test "a basket comes down if it needed a feed that's no longer named" {
  with_services(() => {
    expect stop(publish_baskets(1, backers: 2, feeds: "table,baseline,video")) == 0
    since = checkpoint()

    // It takes one correction, whichever feed is the last to catch up.
    path = "/games/final/feeds/{each("video", "relief", "table")}"
    set_peer_behavior("scoring", Behavior { path, response: each(:ok, :slow(200ms)) })
    worker = start_brisk_worker("video,relief,table")
    wait(10s)
    expect stop(worker) == 0
    expect as_posts(Peers.posts[1..]) == [for_23(withdrawal, points: 0, score: 0)]
    expect_asked_for(since, ["video", "relief", "table"])
  })
}

test "a relief scorer's feed gets the benefit of the doubt until it can be read" {
  with_services(() => {
    expect stop(publish_baskets(1, backers: 2, feeds: "table,baseline,video")) == 0
    Peers.failing_feeds = ["relief"]
    _ = start_brisk_worker("video,relief,table")
    wait(10s)
    expect Peers.posts.size == 1

    Peers.failing_feeds = []
    expect_posts(2, within: 5s)
    expect as_posts(Peers.posts[1..]) == [for_23(withdrawal, points: 0, score: 0)]
  })
}
