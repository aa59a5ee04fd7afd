// When a possession goes out, with services that work.
import server/scenarios { Peers, start_command, wait }
import ../board { Correction, Post }
import ../fakes { Services }
import ../main { with_services }
import ../plays { Play }
import ../samples {
  basket_in, buzzer_beater, ends, for_23, layup, logs, retracts, three, with_figures,
}
import ./helpers { as_posts, expect_posts, publish_baskets, start_brisk_worker, stop, unresolved }

with scenarios
with Peers = Services {}

test "an agreed play is posted, and corrected after a retraction" {
  with_services(() => {
    worker = start_command("final")
    Peers.log([1, 3], basket_in(1, three))
    expect_posts(1)
    expect Peers.plays_worth == 3

    Peers.log([3], [retracts(1)])
    expect_posts(2)
    expect Peers.plays_worth == 0

    play = `{"position":1,"team":"home","player":"23","action":"made_three"}`
    expect Peers.posts == [
      `{"number":1,"possession":1,"status":"agreed","plays":[`
        + play
        + `],`
        + `"points":{"home":3,"away":0},"players":[{"team":"home","player":"23","points":3}],`
        + `"score":{"home":3,"away":0}}`,
      `{"number":2,"possession":1,"status":"unresolved","plays":[],`
        + `"points":{"home":0,"away":0},"players":[],"score":{"home":0,"away":0},`
        + `"correction":{"number":1,"amends":1,"withdrawn":[`
        + play
        + `],"added":[]}}`,
    ]
    expect worker.stderr().contains("sent post 2: correction 1 to possession 1, unresolved")
  })
}

test "no feed is enough alone, and any two are" {
  with_services(() => {
    (first, second) = each((1, 2), (2, 3), (3, 1))
    _ = start_command("final")
    Peers.log([first], basket_in(1) + basket_in(1))
    wait(2s)
    expect Peers.posts == []

    Peers.log([second], basket_in(1))
    expect_posts(1)
    expect Peers.plays_worth == 2
  })
}

test "a possession is marked unresolved at its deadline, with no news to wake the worker" {
  with_services(() => {
    Peers.log([2], [logs(1, layup), logs(1, layup), ends(1)])
    (command, hold) = each(("final --hold 10s", 10s), ("final", 30s))
    _ = start_command(command)
    wait(hold - 1s)
    expect Peers.posts == []

    expect_posts(1)
    expect Peers.posts[0].contains("unresolved") and Peers.plays_worth == 0
  })
}

test "two scorers who mistype different possession numbers put nothing out" {
  with_services(() => {
    worker = publish_baskets(2, backers: 3)
    Peers.log([1], [logs(120, layup)])
    Peers.log([2], [logs(130, layup)])
    wait(6s)
    expect Peers.posts.size == 2

    Peers.log([1, 2, 3], basket_in(3))
    expect_posts(3)
    expect stop(worker) == 0
    expect worker.stdout().lines() == ["held: possession 120", "held: possession 130"]
    post = Post { number: 3, possession: 3, status: :agreed, plays: [layup] }
    expect as_posts(Peers.posts[2..]) == [for_23(post, points: 2, score: 6)]
  })
}

test "skipped possessions go out a hold after two scorers are in the same later one" {
  with_services(() => {
    Peers.log([1, 2], basket_in(1))
    Peers.log([1], basket_in(20))
    Peers.log([2], basket_in(21))
    _ = start_brisk_worker()
    wait(3s)
    expect Peers.posts.size == 1

    Peers.log([2], basket_in(20))
    wait(990ms)
    expect Peers.posts.size == 1

    expect_posts(21, within: 700ms)
    for post in as_posts(Peers.posts[1..]) {
      empty = Post { ..unresolved, number: post.number, possession: post.number }
      expect post == match post.number {
        20 => for_23(Post { ..empty, status: :agreed, plays: [layup] }, points: 2, score: 4)
        21 => for_23(empty, points: 0, score: 4)
        else => for_23(empty, points: 0, score: 2)
      }
    }
  })
}

test "a buzzer-beater that nobody ends goes out after four quiet holds" {
  with_services(() => {
    Peers.log([1, 2, 3], [logs(1, buzzer_beater)])
    _ = start_command("final --hold 1s")
    wait(3.99s)
    expect Peers.posts == []

    expect_posts(1, within: 200ms)
    Peers.log([1, 2], [ends(1)])
    expect_posts(2)
    bare = Post { number: 1, possession: 1, status: :unresolved, plays: [buzzer_beater] }
    post = with_figures(bare, points: (0, 3), players: [(:away, "7", 3)], score: (0, 3))
    correction = Correction { number: 1, amends: 1, withdrawn: [], added: [] }
    expect as_posts(Peers.posts) == [post, Post { ..post, number: 2, status: :agreed, correction }]
  })
}

test "a buzzer-beater that only one scorer logs stays held" {
  with_services(() => {
    for position in 1..=each(1, 3) {
      Peers.log([1], [logs(1, Play { ..buzzer_beater, position })])
    }

    worker = start_command("final --hold 1s")
    wait(10s)
    expect stop(worker) == 0 and worker.stdout() == "held: possession 1\n" and Peers.posts == []
  })
}

test "a buzzer-beater whose jersey is in dispute goes out after four quiet holds" {
  with_services(() => {
    Peers.log([1], [logs(1, buzzer_beater)])
    Peers.log([2], [logs(1, Play { ..buzzer_beater, player: "1" })])
    _ = start_command("final --hold 1s")
    wait(3.99s)
    expect Peers.posts == []

    expect_posts(1, within: 200ms)
    post = Post { number: 1, possession: 1, status: :unresolved, plays: [] }
    expect as_posts(Peers.posts) == [with_figures(post, points: (0, 3), players: [], score: (0, 3))]
  })
}
