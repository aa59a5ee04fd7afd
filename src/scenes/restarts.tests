// Carrying on from what's on the scoreboard, after a restart or beside another worker.
import json
import server/scenarios {
  Behavior, PeerResponse, Peers, checkpoint, set_peer, set_peer_behavior, set_peer_deadline,
  start_command, wait,
}
import ../fakes { Services }
import ../feed { Entry }
import ../main { with_services }
import ../samples { basket_in, ends, for_23, layup, logs, retracts, three }
import ./helpers {
  as_posts, expect_posts, publish_baskets, reports_doubt, stop, unreadable_event, unresolved,
  withdrawal,
}

with scenarios
with Peers = Services {}

test "a restarted worker carries on the numbering, and repeats nothing" {
  with_services(() => {
    first = start_command("final")
    for possession in 1..=4 { Peers.log([1, 2], basket_in(possession)) }

    expect_posts(4)
    Peers.log([1], [retracts(1)])
    expect_posts(5)
    first.signal(:kill)

    // One of the two scorers behind those baskets is now slow to read.
    set_peer_behavior("scoring", Behavior { path: "/games/final/feeds/2", response: :slow(1s) })
    Peers.log([1], [retracts(3)])
    Peers.log([1, 3], basket_in(5, three))
    second = start_command("final")
    wait(10s)
    expect stop(second) == 0 and second.stderr().contains("the next post is number 6")
    expect Peers.posts.size == 7 and Peers.corrections == 2 and Peers.plays_worth == 7
  })
}

test "a restart begins a held possession's deadline again" {
  with_services(() => {
    Peers.log([1], basket_in(1))
    earlier = start_command("final --hold 4s --grace 1s")
    wait(3s)
    expect stop(earlier) == 0 and earlier.stdout() == "held: possession 1\n"

    _ = start_command("final --hold 4s --grace 1s")
    wait(3.99s)
    expect Peers.posts == []

    expect_posts(1, within: 200ms)
    expect as_posts(Peers.posts) == [for_23(unresolved, points: 0, score: 0)]
  })
}

test "a restart withdraws nothing while a backer's feed fails" {
  with_services(() => {
    expect stop(publish_baskets(1, backers: 2)) == 0
    response: PeerResponse = each(:stall, :status(500), :status(404))
    set_peer_behavior("scoring", Behavior { path: "/games/final/feeds/2", response })
    worker = start_command("final --hold 2s")
    wait(12s)
    expect stop(worker) == 1 and worker.stdout() == "unread: feed 2\n" and Peers.posts.size == 1
  })
}

test "after a restart, a dropped play comes down when the hold is up, with no news" {
  with_services(() => {
    expect stop(publish_baskets(1, backers: 2)) == 0
    Peers.log([1], [retracts(1)])
    set_peer_behavior("scoring", Behavior { path: "/games/final/feeds/3", response: :stall })
    _ = start_command("final --hold 10s")
    wait(9.5s)
    expect Peers.plays_worth == 2

    expect_posts(2, within: 1s)
    expect Peers.plays_worth == 0
  })
}

test "after a restart, a retraction counts in time though its feed can't be read to its end" {
  with_services(() => {
    expect stop(publish_baskets(1, backers: 2)) == 0
    Peers.log([1], [retracts(1)])
    Peers.log_raw(1, unreadable_event)
    _ = start_command("final --hold 2s")
    wait(1.99s)
    expect Peers.posts.size == 1

    expect_posts(2, within: 200ms)
    expect as_posts(Peers.posts[1..]) == [for_23(withdrawal, points: 0, score: 0)]
  })
}

test "after a restart, a dropped play comes down as soon as the last feed has caught up" {
  with_services(() => {
    expect stop(publish_baskets(1, backers: 2)) == 0
    Peers.log([1], [retracts(1)])
    set_peer_behavior("scoring", Behavior { path: "/games/final/feeds/3", response: :slow(2s) })
    _ = start_command("final --hold 1h")
    wait(1s)
    expect Peers.plays_worth == 2

    expect_posts(2, within: 5s)
    expect Peers.plays_worth == 0
  })
}

test "an empty page from before the scoreboard was read doesn't mean that a feed has caught up" {
  with_services(() => {
    expect stop(publish_baskets(1, backers: 2)) == 0
    set_peer("scoreboard", :slow(200ms))
    set_peer_behavior("scoring", Behavior { body: `{"entries":[]}`, delay: 2s })
    worker = start_command("final")
    wait(1s)
    set_peer("scoring", :ok)
    wait(5s)
    expect stop(worker) == 0 and Peers.posts.size == 1
  })
}

test "a page that only repeats old entries doesn't mean that a feed has caught up" {
  with_services(() => {
    expect stop(publish_baskets(1, backers: 2)) == 0
    Peers.log([1, 2], basket_in(2, three))
    earlier = start_command("final")
    expect_posts(2)
    expect stop(earlier) == 0

    stale = `{"entries":[` + json.encode(Entry { number: 1, event: logs(1, layup) }) + `]}`
    set_peer_behavior("scoring", Behavior { path: "/games/final/feeds/2", body: stale })
    worker = start_command("final --hold 2s")
    wait(10s)
    expect Peers.plays_worth == 5 and Peers.posts.size == 2
    expect worker.stderr().count("feed 2: ") == 1
  })
}

test "a conflict doesn't cost a basket the backing of a stalled feed" {
  with_services(() => {
    worker = start_command("final --hold 2s")
    Peers.log([1, 2, 3], basket_in(1))
    expect_posts(1)
    Peers.log([1], [retracts(1)])
    wait(1s)
    set_peer_behavior("scoring", Behavior { path: "/games/final/feeds/3", response: :stall })

    // An earlier run's last post arrives late, and takes the number that this run is about to use.
    expect Peers.resend(`{"number":2,"possession":2,"status":"unresolved","plays":[]}`) == 201
    Peers.log([1, 2], [ends(2)])
    wait(10s)
    expect Peers.plays_worth == 2 and Peers.posts.size == 3
    expect stop(worker) == 1 and worker.stdout() == "unread: feed 3\n"
  })
}

test "a scoreboard that has lost its posts gets them again with the next one" {
  with_services(() => {
    _ = start_command("final")
    Peers.log([1, 2], basket_in(1))
    expect_posts(1)
    Peers.forget_posts()
    Peers.log([1, 2], basket_in(2, three))
    expect_posts(2)
    expect Peers.plays_worth == 5
  })
}

test "nothing is added to a scoreboard whose posts are out of sequence" {
  with_services(() => {
    Peers.posts.push(`{"number":1,"possession":2,"status":"agreed","plays":[]}`)
    Peers.log([1, 2], [ends(1)])
    since = checkpoint()
    worker = start_command("final")
    wait(1s)
    expect stop(worker) == 1 and worker.stderr().contains("post 1 doesn't follow")
    expect since.outgoing_calls("PUT").is_empty()
  })
}

// ## A whole game, with simulated faults

// A two is changed to a three, a basket is retracted for good, and one stands. That's 5 points.
fn play_eventful_game() {
  Peers.log([1, 2], basket_in(1) + basket_in(2))
  wait(1s)
  Peers.log([1], [retracts(1), retracts(3)])
  Peers.log([2, 3], [logs(3, layup), logs(3, layup), ends(3)])
  wait(1s)
  Peers.log([1, 3], basket_in(1, three))
  wait(1s)
}

// The fake scoreboard has checked the order and the numbers of the posts as they came.
fn expect_final_score() {
  worker = start_command("final --hold 2s")
  wait(5s)
  expect stop(worker) == 0 and worker.stdout() == ""
  expect Peers.plays_worth == 5 and Peers.score() == (5, 0) and Peers.last_post_of.size == 3
}

test "two workers at once, with flaky services, count each basket once" {
  with_services(() => {
    set_peer_deadline("scoreboard", 2s)
    set_peer("scoring", :flaky(20))
    set_peer("scoreboard", :flaky(30))
    simulate(only: [], () => {
      workers = [start_command("final --hold 2s"), start_command("final --hold 1s")]
      play_eventful_game()
      for worker in workers { expect stop(worker) is some(0 | 1) }
    })

    set_peer("scoring", :ok)
    set_peer("scoreboard", :ok)
    wait(2s)
    expect_final_score()
  })
}

test "whatever fails, the next run ends with the right score" {
  with_services(() => {
    set_peer_deadline("scoreboard", 2s)
    since = checkpoint()
    simulate(() => {
      worker = start_command("final --hold 2s")
      play_eventful_game()
      match stop(worker) {
        some(0) => expect not reports_doubt(worker.stdout())
        some(1) => expect reports_doubt(worker.stdout())
        some(3) => expect reports_doubt(worker.stderr()) or worker.stderr().contains("held: ")
        // SIGTERM can come before the program has begun.
        some(143) => expect since.outgoing_calls("").is_empty()
        exit_code => expect exit_code == 137  // It was killed.
      }
    })

    wait(2s)
    expect_final_score()
  })
}
