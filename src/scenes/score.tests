// Points, players and the score.
import json
import server/scenarios { Behavior, HostProcess, Peers, set_peer_behavior, start_command, wait }
import ../board { Correction, Post }
import ../fakes { Services }
import ../main { with_services }
import ../plays { Action, Play, Position, Team }
import ../samples {
  assist, basket_in, buzzer_beater, ends, for_23, late_layup, layup, logs, retracts, three,
  with_figures,
}
import ./helpers {
  agreed_basket, as_posts, expect_posts, first_correction, start_brisk_worker, stop, unresolved,
  withdrawal,
}

with scenarios
with Peers = Services {}

fn play_at(position: Position, team: Team, player: Str, action: Action) -> Play {
  Play { position, team, player, action }
}

test "a post has its points, its players in order, and the score so far" {
  with_services(() => {
    _ = start_command("final --hold 1s")
    plays = [
      play_at(1, :home, "7", :made_free_throw),
      late_layup,
      play_at(3, :away, "0", :made_free_throw),
    ]
    Peers.log([1, 2], plays.map(play => logs(1, play)) + [ends(1)])
    expect_posts(1)
    miss = play_at(1, :away, "7", :missed_two)
    Peers.log([1, 2], [logs(2, miss), ends(2)])
    expect_posts(2)

    first = Post { number: 1, possession: 1, status: :agreed, plays }
    second = Post { number: 2, possession: 2, status: :agreed, plays: [miss] }
    expect as_posts(Peers.posts) == [
      with_figures(
        first,
        points: (3, 1),
        players: [(:home, "23", 2), (:home, "7", 1), (:away, "0", 1)],
        score: (3, 1),
      ),
      with_figures(second, points: (0, 0), players: [], score: (3, 1)),
    ]
  })
}

// Scorer 2 misses a rebound, so the layup has two positions. Returns the worker that posted it.
fn publish_shifted_layup() -> HostProcess {
  Peers.log([1], [logs(1, play_at(1, :home, "5", :rebound)), logs(1, late_layup), ends(1)])
  Peers.log([2], basket_in(1))
  worker = start_command("final --hold 1s")
  wait(990ms)
  expect Peers.posts == []

  expect_posts(1)
  expect as_posts(Peers.posts) == [for_23(unresolved, points: 2, score: 2)]
  worker
}

test "a basket counts once at whatever positions it's logged" {
  with_services(() => {
    _ = publish_shifted_layup()
    Peers.log([3], [logs(1, layup), logs(1, late_layup), ends(1)])
    wait(10s)
    plays = [layup, late_layup]
    post = Post {
      ..unresolved,
      number: 2,
      plays,
      correction: Correction { ..first_correction, added: plays },
    }

    expect as_posts(Peers.posts[1..]) == [for_23(post, points: 2, score: 2)]
  })
}

test "a possession is corrected when only its figures change" {
  with_services(() => {
    _ = start_command("final --hold 1s")
    Peers.log([1], basket_in(1, three))
    Peers.log([2], basket_in(1, play_at(1, :home, "32", :made_two)))
    expect_posts(1)
    Peers.log([3], [logs(1, play_at(1, :home, "32", :made_three))])
    wait(10s)
    correction = Post { ..unresolved, number: 2, correction: first_correction }
    expect as_posts(Peers.posts) == [
      with_figures(unresolved, points: (2, 0), players: [], score: (2, 0)),
      with_figures(correction, points: (3, 0), players: [(:home, "32", 2)], score: (3, 0)),
    ]
  })
}

test "jerseys 0 and 00 are different players" {
  with_services(() => {
    layup_by_00 = Play { ..layup, player: "00" }
    Peers.log([1], basket_in(1, Play { ..layup, player: "0" }))
    Peers.log([2], basket_in(1, layup_by_00))
    worker = start_brisk_worker()
    wait(990ms)
    expect Peers.posts == []

    expect_posts(1)
    Peers.log([3], basket_in(1, layup_by_00))
    expect_posts(2)
    expect stop(worker) == 0 and worker.stdout() == ""
    correction = Correction { ..first_correction, added: [layup_by_00] }
    post = Post { ..agreed_basket, number: 2, plays: [layup_by_00], correction }
    expect as_posts(Peers.posts) == [
      with_figures(unresolved, points: (2, 0), players: [], score: (2, 0)),
      with_figures(post, points: (2, 0), players: [(:home, "00", 2)], score: (2, 0)),
    ]
  })
}

test "players who add up to more than their team aren't listed" {
  with_services(() => {
    Peers.log([1], basket_in(1))
    Peers.log([2], basket_in(1, play_at(1, :home, "7", :made_two)))
    Peers.log([3], [logs(1, layup), logs(1, play_at(2, :home, "7", :made_two)), ends(1)])
    _ = start_command("final --hold 1s")
    wait(10s)
    post = Post { ..unresolved, plays: [layup] }
    expect as_posts(Peers.posts) == [with_figures(post, points: (2, 0), players: [], score: (2, 0))]
  })
}

test "a correction carries the whole score, and counts once after a lost reply and a restart" {
  with_services(() => {
    worker = start_command("final --hold 1s")
    Peers.log([1, 2], basket_in(1) + basket_in(2, buzzer_beater))
    expect_posts(2)
    set_peer_behavior("scoreboard", Behavior { path: "/games/final/posts/3", response: :late(0s) })
    Peers.log([1], [retracts(1)])
    expect_posts(3)
    worker.signal(:kill)

    _ = start_command("final --hold 1s")
    Peers.log([1, 2], basket_in(3))
    wait(10s)
    first = Post { number: 1, possession: 1, status: :agreed, plays: [layup] }
    second = Post { number: 2, possession: 2, status: :agreed, plays: [buzzer_beater] }
    expect as_posts(Peers.posts) == [
      for_23(first, points: 2, score: 2),
      with_figures(second, points: (0, 3), players: [(:away, "7", 3)], score: (2, 3)),
      with_figures(Post { ..withdrawal, number: 3 }, points: (0, 0), players: [], score: (0, 3)),
      with_figures(
        Post { ..first, number: 4, possession: 3 },
        points: (2, 0),
        players: [(:home, "23", 2)],
        score: (2, 3),
      ),
    ]
  })
}

test "an older post is corrected if the scorers give something else, and not just to add figures" {
  with_services(() => {
    expect Peers.resend(json.encode(Post { ..unresolved, status: :agreed, plays: [layup] })) == 201
    expect Peers.resend(`{"number":2,"possession":2,"status":"unresolved","plays":[]}`) == 201
    for scorer in [1, 2] {
      Peers.log([scorer], basket_in(1) + basket_in(2, Play { ..buzzer_beater, position: scorer }))
    }

    worker = start_command("final --hold 1s")
    wait(10s)
    expect stop(worker) == 0
    post = Post {
      ..unresolved,
      number: 3,
      possession: 2,
      correction: Correction { ..first_correction, amends: 2 },
    }

    expect as_posts(Peers.posts[2..])
      == [with_figures(post, points: (0, 3), players: [(:away, "7", 3)], score: (2, 3))]
  })
}

// ## While a feed is dead

test "after a restart, points outlast two dead feeds, until a scorer drops the basket" {
  with_services(() => {
    expect stop(publish_shifted_layup()) == 0
    Peers.failing_feeds = ["2", "3"]
    unread = "unread: feed 2\nunread: feed 3\n"
    idle = start_command("final --hold 1s")
    wait(1m)
    expect stop(idle) == 1 and idle.stdout() == unread

    Peers.log([1], [retracts(2)])
    patient = start_command("final --hold 1h --grace 1s")
    wait(1s)
    expect stop(patient) == 1 and patient.stdout() == unread + "uncorrected: possession 1\n"

    _ = start_command("final --hold 2s")
    wait(1.99s)
    expect Peers.posts.size == 1

    expect_posts(2, within: 200ms)
    correction = Post { ..unresolved, number: 2, correction: first_correction }
    expect as_posts(Peers.posts[1..]) == [for_23(correction, points: 0, score: 0)]
  })
}

const assist_by_5 = Play { ..assist, player: "5" }

// Scorer 1 puts a jersey right, and agrees with scorer 3 on a layup and an assist. Then feed 3
// dies. Returns a new worker, whose hold has passed.
fn restart_after_mended_jersey() -> HostProcess {
  Peers.log([1], [logs(1, Play { ..layup, player: "32" })])
  Peers.log([1, 3], [logs(1, layup), logs(1, assist_by_5), ends(1)])
  earlier = start_brisk_worker()
  expect_posts(1)
  expect stop(earlier) == 0

  Peers.failing_feeds = ["3"]
  worker = start_brisk_worker()
  wait(3s)
  post = Post { ..unresolved, status: :agreed, plays: [layup, assist_by_5] }
  expect as_posts(Peers.posts) == [for_23(post, points: 2, score: 2)]
  worker
}

// This worker makes just this correction, and the next makes none.
fn expect_one_correction(worker: HostProcess, plays: [Play], correction: Correction, points: Int) {
  wait(5s)
  expect stop(worker) == 1 and worker.stdout() == "unread: feed 3\n"

  next = start_brisk_worker()
  wait(5s)
  expect stop(next) == 1 and next.stdout() == "unread: feed 3\n"
  post = Post { ..unresolved, number: 2, plays, correction }
  expect as_posts(Peers.posts[1..]) == [for_23(post, points, score: points)]
}

test "with a dead feed, retracting an assist doesn't cost a listed basket its points" {
  with_services(() => {
    worker = restart_after_mended_jersey()
    Peers.log([1], [retracts(3)])
    correction = Correction { ..first_correction, withdrawn: [assist_by_5] }
    expect_one_correction(worker, [layup], correction, points: 2)
  })
}

test "with a dead feed, adding a foul doesn't cost a listed basket its points" {
  with_services(() => {
    worker = restart_after_mended_jersey()
    foul = play_at(3, :away, "7", :foul)
    Peers.log([1, 2], [logs(1, foul)])
    correction = Correction { ..first_correction, added: [foul] }
    expect_one_correction(worker, [layup, assist_by_5, foul], correction, points: 2)
  })
}

test "with a dead feed, a basket that comes down takes its points with it" {
  with_services(() => {
    worker = restart_after_mended_jersey()
    Peers.log([1], [retracts(1), retracts(2)])
    correction = Correction { ..first_correction, withdrawn: [layup] }
    expect_one_correction(worker, [assist_by_5], correction, points: 0)
  })
}

test "with a dead feed, a basket that a correction adds counts among those that stay listed" {
  with_services(() => {
    late_three = Play { ..three, position: 2 }
    Peers.log([1, 3], [logs(1, layup), logs(1, late_three), ends(1)])
    earlier = start_brisk_worker()
    expect_posts(1)
    expect stop(earlier) == 0

    Peers.failing_feeds = ["3"]
    worker = start_brisk_worker()
    wait(3s)
    layup_by_7 = Play { ..late_layup, player: "7" }
    Peers.log([2], [logs(1, layup_by_7)])
    wait(2s)
    first = Post { ..agreed_basket, plays: [layup, late_three] }
    expect as_posts(Peers.posts) == [for_23(first, points: 5, score: 5)]

    Peers.log([1], [logs(1, layup_by_7)])
    wait(5s)
    expect stop(worker) == 1 and worker.stdout() == "unread: feed 3\n"
    correction = Correction { ..first_correction, withdrawn: [late_three], added: [layup_by_7] }
    post = Post { ..unresolved, number: 2, plays: [layup, layup_by_7], correction }
    players: List<(Team, Text, Int)> = [(:home, "23", 2), (:home, "7", 2)]
    expect as_posts(Peers.posts[1..])
      == [with_figures(post, points: (4, 0), players, score: (4, 0))]
  })
}
