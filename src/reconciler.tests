import ./feed { Event }
import ./samples { assist, ends, layup, logs, retracts, three }

const hold = 30s

// A game whose scoreboard takes every post at once.
type Game { reconciler: Reconciler, board: Board, now: MonotonicTime }

fn Game.new() -> Game {
  Game { reconciler: Reconciler.new(hold), board: Board.new(), now: Clock.monotonic() }
}

fn Game.hear(edit self, scorers: [Scorer], events: [Event]) {
  for scorer in scorers {
    for event in events {
      @reconciler.record(scorer, Entry { number: @reconciler.heard(scorer) + 1, event }, @now)
    }
  }
}

// Lets this much time pass, and returns the posts that then go out.
fn Game.posts(edit self, after: Duration = 0s) -> List<Post> {
  @now += after
  var posts = List<Post>()
  while @reconciler.next_post(@board, @now) is some(post) {
    @board.apply(post)
    posts.push(post)
  }

  posts
}

test "a possession goes out once, as soon as two scorers agree" {
  var game = Game.new()
  game.hear([0], [logs(1, assist), logs(1, layup), ends(1)])
  game.hear([2], [logs(1, layup), logs(1, assist)])
  expect game.posts() == []

  game.hear([2], [ends(1)])
  expect game.posts()
    == [Post { number: 1, possession: 1, status: :agreed, plays: [layup, assist] }]

  game.hear([1], [logs(1, three), ends(1)])
  expect game.posts(after: 1h) == []
}

test "a scorer who repeats a play doesn't second it" {
  var game = Game.new()
  game.hear([1], [logs(1, layup), ends(1), logs(1, layup), ends(1)])
  expect game.posts(after: hold)
    == [Post { number: 1, possession: 1, status: :unresolved, plays: [] }]
}

test "a disputed possession holds up the next one until its deadline" {
  var game = Game.new()
  game.hear([0], [logs(1, assist)])
  game.hear([0, 1], [logs(1, layup), ends(1), logs(2, three), ends(2)])
  expect game.posts(after: hold - 1ms) == []
  expect game.posts(after: 1ms) == [
    Post { number: 1, possession: 1, status: :unresolved, plays: [layup] },
    Post { number: 2, possession: 2, status: :agreed, plays: [three] },
  ]
}

test "the deadline counts from the first end, however long the possession took" {
  var game = Game.new()
  game.hear([0, 1], [logs(1, layup)])
  expect game.posts(after: 1h) == []

  game.hear([0], [ends(1)])
  expect game.posts(after: hold - 1s) == []

  game.hear([0, 2], [ends(1)])
  expect game.posts(after: 1s).size == 1
}

test "deadlines run side by side" {
  var game = Game.new()
  game.hear([0], [ends(1), ends(2), ends(3)])
  expect game.posts(after: hold).map(post => post.possession) == [1, 2, 3]
}

test "a retracted end takes its deadline with it" {
  var game = Game.new()
  game.hear([0], [ends(1), retracts(1)])
  expect game.posts(after: 1h) == []
}

test "it takes two scorers to skip a possession" {
  var game = Game.new()
  game.hear([0], [logs(999, layup), ends(999)])
  expect game.posts(after: 1h) == []

  game.hear([1], [logs(3, layup)])
  expect game.posts(after: hold - 1ms) == []
  expect game.posts(after: 1ms).map(post => post.possession) == [1, 2]
}
