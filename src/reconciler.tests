import random
import ./board { Correction, PlayerPoints, TeamPoints }
import ./feed { Event }
import ./figures { Earner }
import ./model { Heard, Model }
import ./plays { Action }
import ./samples {
  assist, basket_in, draw_move, drawn_plays, ends, for_23, late_layup, layup, logs, retracts, three,
}

const hold = 30s

// A game whose scoreboard takes every post at once.
type Game { reconciler: Reconciler, board: Board, now: MonotonicTime }

fn Game.new() -> Game {
  Game { reconciler: Reconciler.new(hold), board: Board.new(), now: Clock.monotonic() }
}

fn Game.hear(edit self, scorers: [Scorer], events: [Event]) {
  for scorer in scorers {
    for event in events {
      @reconciler.record(scorer, Entry { number: @reconciler.heard(scorer) + 1, event }, @now)
    }
  }
}

// Lets this much time pass, and returns the posts that then go out.
fn Game.posts(edit self, after: Duration = 0s) -> List<Post> {
  @now += after
  var posts = List<Post>()
  while @reconciler.next_post(@board, @now) is some(post) {
    @board.apply(post)
    posts.push(post)
  }

  posts
}

test "a possession goes out once, as soon as two scorers agree" {
  var game = Game.new()
  game.hear([0], [logs(1, assist), logs(1, layup), ends(1)])
  game.hear([2], [logs(1, layup), logs(1, assist)])
  expect game.posts() == []

  game.hear([2], [ends(1)])
  expect game.posts() == [
    for_23(
      Post { number: 1, possession: 1, status: :agreed, plays: [layup, assist] },
      points: 2,
      score: 2,
    ),
  ]

  game.hear([1], basket_in(1, three))
  expect game.posts(after: 1h) == []
}

test "a scorer who repeats a play doesn't second it" {
  var game = Game.new()
  game.hear([1], basket_in(1) + basket_in(1))
  expect game.posts(after: hold) == [
    for_23(Post { number: 1, possession: 1, status: :unresolved, plays: [] }, points: 0, score: 0),
  ]
}

test "a disputed possession holds up the next one until its deadline" {
  var game = Game.new()
  game.hear([0], [logs(1, assist)])
  game.hear([0, 1], basket_in(1) + basket_in(2, three))
  expect game.posts(after: hold - 1ms) == []
  expect game.posts(after: 1ms) == [
    for_23(
      Post { number: 1, possession: 1, status: :unresolved, plays: [layup] },
      points: 2,
      score: 2,
    ),
    for_23(Post { number: 2, possession: 2, status: :agreed, plays: [three] }, points: 3, score: 5),
  ]
}

test "the deadline counts from the first end, however long the possession took" {
  var game = Game.new()
  game.hear([0], [logs(1, layup)])
  expect game.posts(after: 1h) == []

  game.hear([1], [logs(1, layup)])
  expect game.posts(after: hold * 4 - 1ms) == []

  game.hear([0], [ends(1)])
  expect game.posts(after: hold - 1s) == []

  game.hear([0, 2], [ends(1)])
  expect game.posts(after: 1s).size == 1
}

test "deadlines run side by side" {
  var game = Game.new()
  game.hear([0], [ends(1), ends(2), ends(3)])
  expect game.posts(after: hold).map(post => post.possession) == [1, 2, 3]
}

test "a retracted end takes its deadline with it" {
  var game = Game.new()
  game.hear([0], [ends(1), retracts(1)])
  expect game.posts(after: 1h) == []
}

test "it takes two scorers in the same later possession to skip one" {
  var game = Game.new()
  game.hear([0], basket_in(999))
  expect game.posts(after: 1h) == []

  game.hear([1], [logs(3, layup)])
  expect game.posts(after: 1h) == []

  game.hear([each(0, 2)], [logs(3, assist)])
  expect game.posts(after: hold - 1ms) == []
  expect game.posts(after: 1ms).map(post => post.possession) == [1, 2]
}

test "any new entry puts off a possession that nobody ends, but a repeated delivery doesn't" {
  var game = Game.new()
  game.hear([0, 1], [logs(1, three)])
  game.hear([0], [logs(1, assist)])
  expect game.posts(after: hold * 3) == []

  game.hear([2], [each(logs(5, layup), retracts(9))])
  expect game.posts(after: hold * 3) == []

  game.reconciler.record(0, Entry { number: 1, event: logs(1, three) }, game.now)
  expect game.reconciler.time_to_deadline(game.board, game.now) == hold
  expect game.posts(after: hold - 1ms) == []
  expect game.posts(after: 1ms) == [
    for_23(
      Post { number: 1, possession: 1, status: :unresolved, plays: [three] },
      points: 3,
      score: 3,
    ),
  ]
}

// ## Corrections

test "a play that loses its majority is withdrawn, and its replacement is added" {
  var game = Game.new()
  game.hear([0, 1], [logs(1, layup), logs(1, assist), ends(1), ends(2)])
  expect game.posts().size == 2

  game.hear([0], [retracts(1)])
  withdrawal = Post {
    number: 3,
    possession: 1,
    status: :unresolved,
    plays: [assist],
    correction: Correction { number: 1, amends: 1, withdrawn: [layup], added: [] },
  }

  expect game.posts() == [for_23(withdrawal, points: 0, score: 0)]

  game.hear([0, 1], [logs(1, three)])
  addition = Post {
    number: 4,
    possession: 1,
    status: :agreed,
    plays: [three, assist],
    correction: Correction { number: 2, amends: 3, withdrawn: [], added: [three] },
  }

  expect game.posts() == [for_23(addition, points: 3, score: 3)]
}

test "an agreed possession stays agreed when only its figures are corrected" {
  var game = Game.new()
  game.hear([0, 1], basket_in(1))
  expect game.posts().size == 1

  game.hear([0], [logs(1, Play { ..three, position: 2 })])
  game.hear([1], [logs(1, Play { ..three, position: 3 })])
  correction = Correction { number: 1, amends: 1, withdrawn: [], added: [] }
  post = Post { number: 2, possession: 1, status: :agreed, plays: [layup], correction }
  expect game.posts() == [for_23(post, points: 5, score: 5)]
}

test "a retraction needs no correction while two others back the play" {
  var game = Game.new()
  game.hear([0, 1], basket_in(1))
  expect game.posts().size == 1

  game.hear([2], [logs(1, layup), logs(1, assist)])
  game.hear([0], [retracts(1)])
  expect game.posts() == []
}

test "a play that's retracted before its turn is never posted" {
  var game = Game.new()
  game.hear([0, 1], [logs(1, layup), ends(1), retracts(1)])
  expect game.posts()
    == [for_23(Post { number: 1, possession: 1, status: :agreed, plays: [] }, points: 0, score: 0)]
}

test "late agreement corrects an unresolved possession" {
  var game = Game.new()
  game.hear([0], [ends(1)])
  expect game.posts(after: hold).size == 1

  game.hear([2], [ends(1)])
  correction = Correction { number: 1, amends: 1, withdrawn: [], added: [] }
  expect game.posts() == [
    for_23(
      Post { number: 2, possession: 1, status: :agreed, plays: [], correction },
      points: 0,
      score: 0,
    ),
  ]
}

test "a post is refused if it repeats, skips a number, clashes or amends the wrong post" {
  first = Post { number: 1, possession: 1, status: :agreed, plays: [layup] }
  correction = Correction { number: 1, amends: 1, withdrawn: [layup], added: [] }
  second = Post { ..first, number: 2, plays: [], correction }
  var board = Board.new()
  board.apply(first)
  expect board.can_take(second)
  expect not board.can_take(
    each(
      first,
      Post { ..first, number: 2 },
      Post { ..first, number: 2, possession: 3 },
      Post { ..second, number: 3 },
      Post { ..second, plays: [layup, three] },
      Post { ..second, possession: 2 },
      Post { ..second, correction: Correction { ..correction, number: 2 } },
      Post { ..second, correction: Correction { ..correction, amends: 2 } },
    )
  )
}

// ## Taking over from another run

const no_backlog = Backlog { posts: [], uncorrected: [], held: [] }

// An earlier run published a layup. This one has read none of the feeds yet.
fn restarted_game() -> Game {
  var game = Game.new()
  game.board.apply(Post { number: 1, possession: 1, status: :agreed, plays: [layup] })
  game.reconciler.take_over(game.board, game.now)
  game
}

// These feeds have these events, and no more.
fn Game.catch_up(edit self, readers: [Scorer], events: [Event]) {
  @hear(readers, events)
  for scorer in readers { expect @reconciler.reach_end(scorer, @now) }
}

test "a restart withdraws nothing just because a feed can't be read" {
  var game = restarted_game()
  expect game.posts(after: 1h) == []

  game.catch_up([0], basket_in(1))
  game.catch_up([1], [ends(1)])
  expect game.posts(after: 1h) == []
}

test "a restart doesn't replay old mistakes" {
  var game = restarted_game()
  game.hear([0, 1], basket_in(1, three))
  expect game.posts() == []

  game.catch_up([0, 1], [logs(1, layup)])
  game.catch_up([2], [])
  expect game.posts() == []
}

test "after a restart, two scorers can correct and publish without the third" {
  var game = restarted_game()
  game.catch_up([0, 1], [logs(1, layup), ends(1), logs(1, three), ends(2)])
  expect game.posts().map(post => (post.possession, post.plays)) == [(1, [three]), (2, [])]
}

test "after a restart, a retraction waits for the third feed, but only for so long" {
  var game = restarted_game()
  game.catch_up([0], [logs(1, layup), ends(1), retracts(1)])
  game.catch_up([1], basket_in(1))
  expect game.reconciler.time_to_deadline(game.board, game.now) == hold
  expect game.reconciler.backlog(game.board, game.now) == Backlog { ..no_backlog, uncorrected: [1] }
  expect game.posts(after: hold - 1ms) == []
  expect game.posts(after: 1ms).map(post => post.plays) == [[]]
  expect game.reconciler.backlog(game.board, game.now) == no_backlog

  game.catch_up([2], basket_in(1))
  expect game.posts().map(post => post.plays) == [[layup]]
}

test "a dropping in a feed that's behind waits a hold from that feed's last entry" {
  var game = restarted_game()
  game.catch_up([1], basket_in(1))
  game.hear([0], [logs(1, layup), each(retracts(1), logs(1, three))])
  expect game.posts(after: hold - 1s) == []

  game.hear([0], [ends(1)])
  expect game.posts(after: 1s) == []

  game.hear([2], [ends(1)])
  expect game.reconciler.time_to_deadline(game.board, game.now) == hold - 1s
  expect game.posts(after: hold - 1s - 1ms) == []
  expect game.posts(after: 1ms).map(post => post.plays) == [[]]
}

test "a dropping in a feed that's behind also waits a hold from the scoreboard's reading" {
  var game = restarted_game()
  game.hear([0], [logs(1, layup), retracts(1)])
  game.now += 1h
  game.reconciler.take_over(game.board, game.now)
  expect game.posts(after: hold - 1ms) == []
  expect game.posts(after: 1ms).map(post => post.plays) == [[]]
}

test "a dropping in a feed that's behind doesn't take down a play that two others back" {
  var game = restarted_game()
  game.hear([0, 1, 2], [logs(1, layup)])
  game.hear([0], [retracts(1)])
  expect game.posts(after: 1h) == []
}

test "a correction that rests on feeds that are behind is reported, but a mere lack of entries isn't" {
  var game = restarted_game()
  game.hear([0], basket_in(1))
  expect game.reconciler.backlog(game.board, game.now) == no_backlog

  game.hear([0, 1], [each(retracts(1), logs(1, three), logs(1, assist))])
  expect game.reconciler.backlog(game.board, game.now) == Backlog { ..no_backlog, uncorrected: [1] }
}

test "a feed that was asked before the scoreboard was read is still behind" {
  var game = restarted_game()
  for scorer in scorers { expect not game.reconciler.reach_end(scorer, game.now - 1ms) }
  expect game.posts() == []
}

test "a feed that was asked before the signal is still unread" {
  var game = Game.new()
  expect game.reconciler.unread() == []

  game.reconciler.begin_shutdown(game.now)
  expect not game.reconciler.reach_end(0, game.now - 1us)
  expect game.reconciler.reach_end(1, game.now)
  expect game.reconciler.unread() == [0, 2]
}

// ## Figures after a restart

// An earlier run gave home 23 two points for a layup whose position was in dispute.
fn restarted_after_dispute() -> Game {
  var game = Game.new()
  game.board.apply(Post {
    number: 1,
    possession: 1,
    status: :unresolved,
    plays: [],
    points: TeamPoints { home: 2, away: 0 },
    players: [PlayerPoints { team: :home, player: "23", points: 2 }],
  })

  game.reconciler.take_over(game.board, game.now)
  game
}

// Lets this much time pass, and returns what the home team and its 23 should have in possession 1.
fn Game.figures(edit self, after: Duration = 0s) -> (Int, Int) {
  @now += after
  figures = @reconciler.review(1, @board.published[0].verdict, @now).figures
  (figures.of(Earner { team: :home }), figures.of(Earner { team: :home, player: "23" }))
}

test "it takes two scorers who aren't behind to move a figure" {
  var game = restarted_after_dispute()
  (events, moved): (List<Event>, Int) = each(([], 0), ([logs(1, three)], 3))
  game.catch_up([0], events)
  game.hear([1], events)
  expect game.figures(after: 1h) == (2, 2)

  game.catch_up([1], [])
  expect game.figures() == (moved, moved)
}

test "once a basket's dropping counts, a figure is what two scorers are seen to give" {
  var game = restarted_after_dispute()
  game.catch_up([0], [logs(1, layup), retracts(1)])
  (action, seen): (Action, Int) = each((:foul, 0), (:made_free_throw, 1), (:made_three, 2))
  game.hear([1, 2], [logs(1, Play { ..layup, action })])
  expect game.figures(after: hold - 1ms) == (2, 2)
  expect game.figures(after: 1ms) == (seen, seen)
}

test "a basket that's dropped in a feed that's behind waits a hold from that feed's last entry" {
  var game = restarted_after_dispute()
  game.now += 1h
  game.hear([0], [logs(1, layup), retracts(1)])
  expect game.figures(after: hold - 1ms) == (2, 2)
  expect game.figures(after: 1ms) == (0, 0)
}

test "dropping a miss, or a basket for the other team or in another possession, moves no figure" {
  var game = restarted_after_dispute()
  miss = Play { ..layup, action: :missed_two }
  game.catch_up(
    [0],
    [each(logs(1, miss), logs(1, Play { ..layup, team: :away }), logs(2, layup)), retracts(1)],
  )
  expect game.figures(after: 1h) == (2, 2)
}

test "a teammate's dropped basket only costs a player their points through the team's limit" {
  var game = restarted_after_dispute()
  game.catch_up([0], [logs(1, Play { ..layup, player: "7" }), retracts(1)])
  expect game.figures(after: hold) == (0, 0)

  game.hear([1, 2], [logs(1, Play { ..layup, player: "5" })])
  expect game.figures() == (2, 2)
}

test "a jersey that was put right before an agreed post costs nothing while a feed is dead" {
  var game = restarted_game()
  game.catch_up([0], [logs(1, Play { ..layup, player: "32" }), logs(1, layup), ends(1)])
  game.catch_up([2], [])
  expect game.figures(after: 1h) == (2, 2)

  game.hear([0], [retracts(2), retracts(1), logs(1, late_layup)])
  expect game.figures() == (0, 0)
}

// An earlier run listed a layup, and gave it these points. The first scorer still backs it, but has
// dropped another basket.
fn restarted_with_dropped_basket(points: Int) -> Game {
  var game = Game.new()
  post = Post { number: 1, possession: 1, status: :unresolved, plays: [layup] }
  game.board.apply(for_23(post, points, score: points))
  game.reconciler.take_over(game.board, game.now)
  game.catch_up([0], [logs(1, layup), logs(1, late_layup), retracts(2)])
  game
}

test "a listed basket limits how far a figure is lowered, but never raises it" {
  (published, kept) = each((4, 2), (2, 2), (1, 1), (0, 0))
  var game = restarted_with_dropped_basket(published)
  expect game.reconciler.backlog(game.board, game.now).uncorrected.has(1) == (kept < published)
  expect game.figures(after: hold) == (kept, kept)
}

test "listed baskets don't outweigh two scorers who aren't behind" {
  var game = Game.new()
  game.board.apply(Post {
    number: 1,
    possession: 1,
    status: :unresolved,
    plays: [layup, late_layup],
  })

  game.reconciler.take_over(game.board, game.now)
  game.catch_up([0], [logs(1, three), logs(1, layup)])
  game.catch_up([1], [logs(1, late_layup)])
  expect game.posts(after: hold).map(post => (post.plays, post.points))
    == [([layup, late_layup], TeamPoints { home: 2, away: 0 })]
}

test "two scorers can put back a player whom the limit left out, until the third has caught up" {
  var game = Game.new()
  rival = Play { ..late_layup, player: "7" }
  accounts: List<List<Event>> = [
    [logs(1, layup)],
    [logs(1, layup), logs(1, rival)],
    [logs(1, rival)],
  ]
  for scorer in scorers { game.hear([scorer], accounts[scorer]) }
  expect game.posts(after: hold * 4).map(post => post.players?.size) == [0]

  game.reconciler.take_over(game.board, game.now)
  game.catch_up([0, 1], [])
  expect game.posts().map(post => post.players?.size) == [1]

  game.catch_up([2], [])
  expect game.posts().map(post => post.players?.size) == [0]
}

test "a figure that the entries would change is reported, but one that merely lacks entries isn't" {
  var game = restarted_after_dispute()
  game.hear([0], [logs(1, late_layup)])
  expect game.reconciler.backlog(game.board, game.now) == no_backlog

  event = each(retracts(1), logs(1, three))
  game.hear([0], [event])
  game.hear([1], [logs(1, Play { ..three, position: 3 })])
  expect game.reconciler.backlog(game.board, game.now) == Backlog { ..no_backlog, uncorrected: [1] }
}

// ## A plain model

// The ranges are small, so that scorers often speak of the same thing.
type EarlyPossession = Int where 1 <= it <= 2
type EarlyEntry = Int where 1 <= it <= 8
type Voices = a | b | c | a_and_b | b_and_c
type Sample = layup | three | assist

type Step =
  | log(Voices, EarlyPossession, Sample)
  | end(Voices, EarlyPossession)
  | retract(Voices, EarlyEntry)
  | pause

table scorers_in(voices: Voices) -> [Scorer] {
  :a       => [0]
  :b       => [1]
  :c       => [2]
  :a_and_b => [0, 1]
  :b_and_c => [1, 2]
}

table play_of(sample: Sample) -> Play {
  :layup  => layup
  :three  => three
  :assist => assist
}

// Looks back through a whole feed for the scorer's last word on this play's position.
fn backs(events: [Event], possession: Int, play: Play) -> Bool {
  for index, event in reverse events {
    if events[index..].has(retracts(index + 1)) { continue }
    :play(logged) = event else continue
    if logged.possession == possession and logged.play.position == play.position {
      return logged.play == play
    }
  }

  false
}

test "the posts add up to the plays that two scorers back" (steps: List<Step>) {
  var game = Game.new(), feeds: List<List<Event>> = [[], [], []]
  var shown = List<List<Play>>(), posts = List<Post>()
  for step in steps {
    said: (Voices, Event)? = match step {
      :log(voices, possession, sample) => (voices, logs(possession, play_of(sample)))
      :end(voices, possession) => (voices, ends(possession))
      :retract(voices, entry) => (voices, retracts(entry))
      :pause => none
    }

    if said is some((voices, event)) {
      game.hear(scorers_in(voices), [event])
      for scorer in scorers_in(voices) { feeds[scorer].push(event) }
    }

    for post in game.posts(after: if said is none { hold } else { 0s }) {
      if post.correction is some(correction) {
        expect correction.number == posts.count(earlier => earlier.correction is not none) + 1
        expect correction.amends
          == posts.last_where(earlier => earlier.possession == post.possession)?.number
        shown[post.possession - 1].retain(play => not correction.withdrawn.has(play))
        shown[post.possession - 1].extend(correction.added)
      } else {
        expect post.possession == shown.size + 1
        shown.push(post.plays)
      }

      posts.push(post)
    }

    for index, plays in shown {
      expect plays.sorted_by(play => play.position) == [layup, three, assist].filter(
        play => feeds.count(events => backs(events, index + 1, play)) >= 2
      )
    }
  }
}

// ## Games with restarts, compared post for post

// A game beside its model. `logged` is all that the scorers have said, and the worker is given a
// feed's entries at once only while it `is_live`.
type Twins {
  game: Game,
  model: Model,
  logged: List<List<Event>> = [[], [], []],
  is_live: [Bool; 3] = [true; 3],
}

fn Twins.log(edit self, scorer: Scorer, events: [Event]) {
  @logged[scorer].extend(events)
  if @is_live[scorer] { @read(scorer, events.size) }
}

fn Twins.read(edit self, scorer: Scorer, count: Size) {
  for event in @logged[scorer][@model.feeds[scorer].size..].first_items(count) {
    @game.hear([scorer], [event])
    @model.feeds[scorer].push(Heard { event, at: @game.now })
  }
}

fn Twins.catch_up(edit self, scorer: Scorer) {
  @read(scorer, @logged[scorer].size)
  @is_live[scorer] = true
  expect @game.reconciler.reach_end(scorer, @game.now) == @model.is_behind[scorer]
  @model.is_behind[scorer] = false
}

fn Twins.read_scoreboard(edit self) {
  @game.reconciler.take_over(@game.board, @game.now)
  @model.read_scoreboard(@game.now)
}

fn Twins.restart(edit self) {
  @game.reconciler = Reconciler.new(hold)
  @model.feeds = [[], [], []]
  @is_live = [false; 3]
  @read_scoreboard()
}

fn Twins.expect_same_posts(edit self, after: Duration = 0s) {
  expect @game.posts(after) == @model.post_all(@game.now)
}

// What would be reported if the worker stopped now.
fn Twins.expect_whole_backlog(self) {
  backlog = @game.reconciler.backlog(@game.board, @game.now)
  var model = copy @model
  expect backlog.posts == model.post_all(@game.now)

  expect backlog.uncorrected == model.uncorrected()
  expect backlog.held == model.unpublished()

  // If the feeds that are behind have nothing more, each correction that they'd bring is reported.
  if scorers.all(scorer => model.feeds[scorer].size == @logged[scorer].size) {
    model.is_behind = [false; 3]
    expect model.post_all(@game.now).all(post => backlog.uncorrected.has(post.possession))
  }
}

test "each post has the model's plays, figures and status, and goes out when the model's does" (
  seed: u64,
) {
  var rng = random.new(seed)
  game = Game.new()
  var twins = Twins { game, model: Model { hold, read_at: game.now } }
  for _ in 0..60 {
    scorer = rng.below(3)
    match rng.below(20) {
      0 => twins.restart()
      1 => twins.read_scoreboard()  // As it does after a conflict.
      2 => twins.is_live[scorer] = false
      3 | 4 => twins.read(scorer, 1 + rng.below(3))
      5..=8 => twins.catch_up(scorer)
      9..=12 => {
        pauses = [hold / 2, hold / 2, hold, hold, hold * 3, hold * 4]
        twins.expect_same_posts(after: pauses[rng.below(pauses.size)] - 1us)
        twins.expect_same_posts(after: 1us)
      }
      else => {
        (speakers, events) = draw_move(edit rng)
        for speaker in speakers { twins.log(speaker, events) }
      }
    }

    twins.expect_whole_backlog()

    // Several things may happen before the scoreboard takes the next post.
    if rng.below(4) > 0 { twins.expect_same_posts() }
  }

  // Once every feed is back, no restart has left a mark on the score.
  for scorer in scorers { twins.catch_up(scorer) }
  twins.expect_same_posts()
  for index, published in twins.game.board.published {
    expect twins.model.has_right_figures(index + 1)
    expect published.verdict.plays == Set.of(
      drawn_plays.filter(play => twins.logged.count(events => backs(events, index + 1, play)) >= 2)
    )
  }
}

// The games above seldom have a listed basket and a dropped one together while a feed is behind.
test "a possession that's changed again and again behind a dead feed has the model's figures" (
  seed: u64,
) {
  var rng = random.new(seed)
  game = Game.new()
  var twins = Twins { game, model: Model { hold, read_at: game.now } }
  for _ in 0..4 {
    play = drawn_plays[rng.below(drawn_plays.size)]
    for scorer in scorers {
      if rng.below(3) > 0 { twins.log(scorer, [logs(1, play)]) }
    }
  }

  for scorer in scorers { twins.log(scorer, [ends(1)]) }
  twins.expect_same_posts(after: hold)

  twins.restart()
  dead = rng.below(3)
  for scorer in scorers {
    if scorer == dead or rng.below(4) == 0 {
      twins.read(scorer, rng.below(3))
    } else {
      twins.catch_up(scorer)
    }
  }

  for _ in 0..10 {
    twins.expect_whole_backlog()
    twins.expect_same_posts(after: hold / 2)
    event = if rng.below(3) == 0 {
      retracts(1 + rng.below(8))
    } else {
      logs(1, drawn_plays[rng.below(drawn_plays.size)])
    }

    for scorer in scorers {
      if rng.below(2) == 0 { twins.log(scorer, [event]) }
    }
  }
}

test "possessions that are skipped go out when the model's do" (seed: u64) {
  var rng = random.new(seed)
  game = Game.new()
  var twins = Twins { game, model: Model { hold, read_at: game.now } }
  for _ in 0..15 {
    possession = 1 + rng.below(8)
    events = [logs(possession, layup), ends(possession), retracts(1 + rng.below(4))]
    twins.log(rng.below(3), [events[rng.below(3)]])
    twins.expect_same_posts(after: hold / 3 - 1us)
    twins.expect_same_posts(after: 1us)
  }
}
