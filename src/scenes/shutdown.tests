// What the worker reads and sends after a signal, and when it stops.
import server/scenarios {
  Behavior, HostProcess, Peers, checkpoint, set_peer, set_peer_behavior, start_command, wait,
}
import ../board { Post }
import ../fakes { Services }
import ../main { with_services }
import ../samples { basket_in, ends, for_23, layup, retracts, three }
import ./helpers { as_posts, empty_post, expect_posts, publish_baskets, stop, withdrawal }

with scenarios
with Peers = Services {}

test "a worker with nothing left stops at once" {
  with_services(() => {
    Peers.log([1, 2], [ends(1)])
    worker = start_command("final")
    expect_posts(1)
    worker.signal(each(:term, :int, :hup))
    expect worker.wait_for_exit(1s) == 0 and worker.stdout() == ""
  })
}

test "a possession that's logged just before the signal is posted" {
  with_services(() => {
    worker = start_command("final")
    Peers.log([1, 2, 3], basket_in(1))
    expect_posts(1)
    wait(200ms)

    Peers.log([1, 2, 3], basket_in(2))
    worker.signal(:term)
    expect worker.wait_for_exit(1s) == 0 and worker.stdout() == ""
    expect as_posts(Peers.posts[1..]) == [
      for_23(
        Post { number: 2, possession: 2, status: :agreed, plays: [layup] },
        points: 2,
        score: 4,
      ),
    ]
  })
}

test "a retraction that's logged just before the signal is posted" {
  with_services(() => {
    worker = start_command("final")
    Peers.log([1, 2], basket_in(1))
    expect_posts(1)
    wait(200ms)

    Peers.log([1], [retracts(1)])
    expect stop(worker) == 0 and worker.stdout() == ""
    expect as_posts(Peers.posts[1..]) == [for_23(withdrawal, points: 0, score: 0)]
  })
}

test "a shutdown asks each feed at once, and reads all of its pages" {
  with_services(() => {
    set_peer_behavior(
      "scoring",
      each(
        Behavior { response: :stall },
        Behavior { response: :status(429), headers: [("Retry-After", "60")] },
      ),
    )
    worker = start_command("final")
    wait(1s)
    set_peer("scoring", :ok)
    for possession in 1..=5 { Peers.log([1, 2], basket_in(possession)) }

    worker.signal(:term)
    expect worker.wait_for_exit(400ms) == 0 and worker.stdout() == "" and Peers.plays_worth == 10
  })
}

test "a shutdown retries a feed that fails, and reads the others just once" {
  with_services(() => {
    worker = start_command("final")
    wait(1.2s)
    set_peer_behavior("scoring", Behavior { path: "/games/final/feeds/2", response: :status(500) })
    Peers.log([1, 2], basket_in(1))
    since = checkpoint()
    worker.signal(:term)
    wait(2s)
    set_peer("scoring", :ok)
    expect worker.wait_for_exit(4s) == 0 and worker.stdout() == "" and Peers.plays_worth == 2
    expect since.outgoing_calls("GET /games/final/feeds/3").size == 1
  })
}

test "a stalled feed doesn't delay a play during a shutdown" {
  with_services(() => {
    set_peer_behavior("scoring", Behavior { path: "/games/final/feeds/3", response: :stall })
    worker = start_command("final --grace 2s")
    wait(1.2s)
    Peers.log([1, 2], basket_in(1))
    worker.signal(:term)
    wait(1s)
    expect as_posts(Peers.posts) == [
      for_23(
        Post { number: 1, possession: 1, status: :agreed, plays: [layup] },
        points: 2,
        score: 2,
      ),
    ]
    expect worker.wait_for_exit(900ms) is none
    expect worker.wait_for_exit(200ms) == 1 and worker.stdout() == "unread: feed 3\n"
  })
}

test "a deadline that passes while a shutdown waits for a feed is kept, and not brought forward" {
  with_services(() => {
    set_peer_behavior("scoring", Behavior { path: "/games/final/feeds/3", response: :stall })
    Peers.log([1], [ends(1)])
    worker = start_command("final --hold 3s")
    wait(1s)
    worker.signal(:term)
    wait(1.9s)
    expect Peers.posts == []

    expect_posts(1, within: 300ms)
  })
}

test "on shutdown, what's due is sent, and what's held is reported" {
  with_services(() => {
    worker = start_command("final")
    wait(1s)
    set_peer("scoreboard", :slow(2s))
    Peers.log([1, 2], basket_in(1) + basket_in(2, three))
    Peers.log([1], basket_in(3))
    wait(1s)
    expect Peers.posts == []
    expect stop(worker) == 0 and worker.stdout() == "held: possession 3\n"
    expect Peers.posts.size == 2 and Peers.plays_worth == 5
  })
}

test "a scoreboard that comes back late in the grace period still gets its post" {
  with_services(() => {
    worker = start_command("final")
    wait(1s)
    set_peer("scoreboard", :down)
    Peers.log([1, 2], basket_in(1))
    wait(1s)
    worker.signal(:term)
    wait(1s)
    worker.signal(:int)  // A second signal doesn't cut it short.
    wait(5.5s)
    set_peer("scoreboard", :ok)
    expect worker.wait_for_exit(4s) == 0 and worker.stdout() == "" and Peers.plays_worth == 2
  })
}

test "a post that's refused during a shutdown ends it at once" {
  with_services(() => {
    set_peer_behavior("scoring", Behavior { path: "/games/final/feeds/3", response: :stall })
    worker = start_command("final")
    wait(1.2s)
    set_peer_behavior("scoreboard", Behavior { response: :status(403), delay: 100ms })
    Peers.log([1, 2], [ends(1)])
    worker.signal(:term)
    expect worker.wait_for_exit(400ms) == 1
    expect worker.stdout().lines()
      == ["unread: feed 3", "unconfirmed: {empty_post(1, 1, score: 0)}"]
  })
}

// ## A scoreboard that is only read after the signal

test "a retraction is posted even if the scoreboard is only read during the shutdown" {
  with_services(() => {
    expect stop(publish_baskets(1, backers: 2)) == 0
    Peers.log([1], [retracts(1)])
    set_peer("scoreboard", :down)
    worker = start_command("final")
    wait(2s)

    // When it's slow, the feeds reach their ends first, and have to be asked again.
    set_peer("scoreboard", each(:ok, :slow(1s)))
    expect stop(worker) == 0 and worker.stdout() == ""
    expect as_posts(Peers.posts[1..]) == [for_23(withdrawal, points: 0, score: 0)]
  })
}

// Returns a worker that has read every feed since its signal, and can only now read the scoreboard.
fn stop_before_scoreboard_recovers() -> HostProcess {
  expect stop(publish_baskets(1, backers: 2, feeds: "table,baseline,video")) == 0
  set_peer("scoreboard", :status(500))
  worker = start_command("final --feeds video,relief,table --hold 1s --grace 5s")
  wait(2s)
  worker.signal(:term)
  wait(500ms)
  set_peer("scoreboard", :ok)
  worker
}

test "a feed that falls behind during a shutdown, and can't be read again, is unread" {
  with_services(() => {
    worker = stop_before_scoreboard_recovers()
    Peers.failing_feeds = ["relief"]
    expect worker.wait_for_exit(5s) == 1 and worker.stdout() == "unread: feed relief\n"
    expect Peers.posts.size == 1
  })
}

test "a shutdown that can read the feeds again takes down a basket that one scorer backs" {
  with_services(() => {
    worker = stop_before_scoreboard_recovers()
    expect worker.wait_for_exit(5s) == 0 and worker.stdout() == ""
    expect as_posts(Peers.posts[1..]) == [for_23(withdrawal, points: 0, score: 0)]
  })
}
