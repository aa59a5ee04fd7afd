// Posts, and the worker's copy of what they've put on the scoreboard.
import json { Json }
import ./agreement { Status, Verdict }
import ./feed { has_one_play_per_position }
import ./figures { Earner, Figures, Points, worth_of }
import ./plays { Play, Possession, Team, last_possession }

// Posts are numbered from 1, and the scoreboard takes each number once. A post has all of its
// possession's plays, so a correction replaces what it amends. Only an older worker's posts lack
// `points`, `players` and `score`.
pub data Post {
  number: Int,
  possession: Possession,
  status: Status,
  plays: List<Play>,
  points: TeamPoints? = none,
  players: List<PlayerPoints>? = none,
  score: Score? = none,
  correction: Correction? = none,
}

pub Post is Json

pub data TeamPoints { home: Points, away: Points }
pub data PlayerPoints { team: Team, player: Text, points: Points }

// The sum of every published possession's points.
pub data Score { home: Int, away: Int }

// An older post counts as giving the worth of its plays.
pub fn Post.figures(self) -> Figures {
  claim every figures: Figures {
    if @carries(figures) {
      every earner: Earner { result.of(earner) == figures.of(earner) }
    }
  }

  claim if @points is none and @players is none {
    every earner: Earner { result.of(earner) == earner.total(Set.of(@plays)) }
  }

  claim if @points is some(points) {
    result.of(Earner { team: :home }) == points.home
      and result.of(Earner { team: :away }) == points.away
  }

  var figures = worth_of(Set.of(@plays))
  if @players is some(players) {
    figures = figures.without_players(Team.all)
    for at, listed in players {
      invariant every team: Team {
        every player: Text {
          found = figures.of(Earner { team, player })
          if players[..at].any(done => done.team == team and done.player == player) {
            players[..at].has(PlayerPoints { team, player, points: found })
          } else {
            found == 0
          }
        }
      }

      figures.set(Earner { team: listed.team, player: listed.player }, listed.points)
    }

    prove every carried: Figures {
      every earner: Earner {
        if lists_players(players, carried)
            and earner.player is some(player)
            and carried.of(earner) > 0 {
          players.has(PlayerPoints { team: earner.team, player, points: carried.of(earner) })
        }
      }
    }

    prove every carried: Figures {
      every earner: Earner {
        if lists_players(players, carried) and earner.player is some(player) {
          figures.of(Earner { team: earner.team, player }) == carried.of(earner)
        }
      }
    }
  }

  if @points is some(points) {
    figures.set(Earner { team: :home }, points.home)
    figures.set(Earner { team: :away }, points.away)
  }

  figures
}

Post is Shown {
  fn text(self) -> LogLine {
    if @correction is some(correction) {
      "post {@number}: correction {correction.number} to possession {@possession}, {@status}"
    } else {
      "post {@number}: possession {@possession}, {@status}"
    }
  }
}

// Corrections have their own numbers, also from 1. `amends` is the number of the previous post
// about the same possession.
pub data Correction { number: Int, amends: Int, withdrawn: List<Play>, added: List<Play> }

// What the scoreboard says about a possession, and the number of the post that said it.
pub data Published { verdict: Verdict, post: Int }

// Possession n is at `published[n - 1]`.
pub type Board {
  pub readonly published: List<Published> = [],
  pub readonly correction_count: Size = 0,
}
  claim @published.size <= last_possession
  claim every published in @published { has_one_play_per_position(published.verdict.plays) }

pub data OutOfSequence { post: Int }

OutOfSequence is Shown {
  fn text(self) -> LogLine { "post {@post} doesn't follow from the ones before it" }
}

pub fn Board.new() -> Board { Board {} }

pub fn Board.post_count(self) -> Int { @published.size + @correction_count }

// Returns none if the game can have no more possessions.
pub fn Board.next_possession(self) -> Possession? {
  claim (result is none) == (@published.size == last_possession)
  claim if result is some(next) { next == @published.size + 1 }

  Possession.of(@published.size + 1)
}

// It's added up afresh, so a stored post's own `score` is never relied on.
pub fn Board.score(self, team: Team) -> Int {
  @published.sum(published => Int(published.verdict.figures.of(Earner { team })))
}

pub spec fn Board.shows(self, possession: Int, play: Play) -> Bool {
  @published.get(possession - 1) is some(published) and published.verdict.plays.has(play)
}

pub fn Board.can_take(self, post: Post) -> Bool {
  if post.number != @post_count() + 1 or has_clash(post.plays) { return false }
  correction = post.correction else return post.possession == @published.size + 1
  amended = @published.get(post.possession - 1) else return false
  correction.number == @correction_count + 1 and correction.amends == amended.post
}

fn has_clash(plays: [Play]) -> Bool {
  plays.any(one => plays.any(other => one.position == other.position and one != other))
}

// Records a post that the scoreboard has stored.
pub fn Board.apply(edit self, post: Post) {
  claim succeeds == (old self).can_take(post)
  claim if fails { identical(self, old self) }

  // No post can be applied twice.
  claim if succeeds { @post_count() == post.number and not @can_take(post) }

  // A possession is published once, in its turn.
  claim if succeeds and post.correction is none {
    post.possession == old @published.size + 1 and post.possession == @published.size
  }

  // Corrections are numbered without gaps.
  claim if succeeds {
    @correction_count == old @correction_count + (if post.correction is none { 0 } else { 1 })
      and (post.correction?.number else @correction_count) == @correction_count
  }

  // A post replaces what was said about its possession, and leaves the others alone.
  claim if succeeds {
    @published[post.possession - 1].post == post.number
      and @published[post.possession - 1].verdict.status == post.status
      and @published[post.possession - 1].verdict.plays == Set.of(post.plays)
  }

  claim every figures: Figures {
    if succeeds and post.carries(figures) {
      every earner: Earner { @gives(post.possession, earner) == figures.of(earner) }
    }
  }

  // Its points take the place of the possession's earlier ones, so none counts twice.
  claim if succeeds and (old self).has_right_score(post) {
    post.score is some(score) and score.home == @score(:home) and score.away == @score(:away)
  }

  claim every index, earlier in old @published {
    index == post.possession - 1 or identical(@published[index], earlier)
  }

  if not @can_take(post) { fail OutOfSequence { post: post.number } }

  verdict = Verdict { status: post.status, plays: Set.of(post.plays), figures: post.figures() }
  if post.correction is none {
    @published.push(Published { verdict, post: post.number })
  } else {
    @published[post.possession - 1] = Published { verdict, post: post.number }
    @correction_count += 1
  }
}

// Returns the post that makes the scoreboard show this verdict. It's a correction if the possession
// has been published.
pub fn Board.post_for(self, possession: Possession, verdict: Verdict) -> Post {
  claim if possession <= @published.size + 1 and has_one_play_per_position(verdict.plays) {
    @can_take(result)
  }

  claim result.possession == possession and result.status == verdict.status
  claim every play: Play { result.plays.has(play) == verdict.plays.has(play) }

  claim result.carries(verdict.figures) and @has_right_score(result)
  claim every team: Team {
    result.players_total(team) == verdict.figures.players_total(team)
  }

  claim (result.correction is none) == (possession > @published.size)
  claim @is_change_named(result)
  claim if has_one_play_per_position(verdict.plays) { lists_each_position_once(result) }

  Post {
    number: @post_count() + 1,
    possession,
    status: verdict.status,
    plays: in_order(verdict.plays),
    points: TeamPoints {
      home: verdict.figures.of(Earner { team: :home }),
      away: verdict.figures.of(Earner { team: :away }),
    },
    players: players_in(verdict.figures),
    score: Score {
      home: @score_with(possession, verdict.figures, :home),
      away: @score_with(possession, verdict.figures, :away),
    },
    correction: @correction_for(possession, verdict),
  }
}

// Returns the team's score once the possession has these figures, in place of any that it had.
fn Board.score_with(self, possession: Possession, figures: Figures, team: Team) -> Int {
  earlier = @published.get(possession - 1)?.verdict.figures.of(Earner { team }) else 0
  @score(team) - earlier + figures.of(Earner { team })
}

// The home team's come first, and each team's are in byte order.
fn players_in(figures: Figures) -> List<PlayerPoints> {
  claim lists_players(result, figures)
  claim every team: Team { listed_total(result, team) == figures.players_total(team) }

  var players = List<PlayerPoints>()
  earners = figures.earners()
  for at, earner in earners {
    invariant every team: Team {
      listed_total(players, team)
        == earners[..at].sum(done => if done.team == team and done.player is not none {
          figures.of(done)
        } else {
          0
        })
    }

    invariant every listed: PlayerPoints {
      done = Earner { team: listed.team, player: listed.player }
      players.has(listed) == (earners[..at].has(done) and listed.points == figures.of(done))
    }

    invariant every i in 0..players.size {
      every j in 0..i {
        players[j].team != players[i].team or players[j].player != players[i].player
      }
    }

    if earner.player is some(player) {
      players.push(PlayerPoints { team: earner.team, player, points: figures.of(earner) })
    }
  }

  players.sorted_by(listed => (listed.team == :away, listed.player[..]))
}

fn Board.correction_for(self, possession: Possession, verdict: Verdict) -> Correction? {
  amended = try @published.get(possession - 1)
  Correction {
    number: @correction_count + 1,
    amends: amended.post,
    withdrawn: in_order(amended.verdict.plays.difference(verdict.plays)),
    added: in_order(verdict.plays.difference(amended.verdict.plays)),
  }
}

fn in_order(plays: Set<Play>) -> List<Play> {
  claim every play: Play { result.has(play) == plays.has(play) }
  claim if has_one_play_per_position(plays) { is_rising(result) }

  plays.keys().sorted_by(play => play.position)
}

// Whether a correction names exactly the plays that it changes.
pub spec fn Board.is_change_named(self, post: Post) -> Bool {
  correction = post.correction else return true
  every play: Play {
    was_shown = @shows(post.possession, play)
    correction.withdrawn.has(play) == (was_shown and not post.plays.has(play))
      and correction.added.has(play) == (post.plays.has(play) and not was_shown)
  }
}

// Whether a post's `points` and `players` are just these figures.
pub spec fn Post.carries(self, figures: Figures) -> Bool {
  opaque
  @points is some(points)
    and points.home == figures.of(Earner { team: :home })
    and points.away == figures.of(Earner { team: :away })
    and @players is some(players)
    and lists_players(players, figures)
}

// Whether these are the players with points, each once, home first and then in byte order.
spec fn lists_players(players: [PlayerPoints], figures: Figures) -> Bool {
  has_each = every listed: PlayerPoints {
    figure = figures.of(Earner { team: listed.team, player: listed.player })
    players.has(listed) == (figure > 0 and listed.points == figure)
  }

  has_each and every i in 0..players.size {
    every j in 0..i {
      if players[j].team == players[i].team {
        players[j].player < players[i].player
      } else {
        players[j].team == :home
      }
    }
  }
}

pub spec fn Post.players_total(self, team: Team) -> Int {
  if @players is some(players) { listed_total(players, team) } else { 0 }
}

spec fn listed_total(players: [PlayerPoints], team: Team) -> Int {
  players.sum(listed => if listed.team == team { listed.points } else { 0 })
}

// Returns what the scoreboard gives this team or player in a possession.
pub spec fn Board.gives(self, possession: Int, earner: Earner) -> Int {
  if @published.get(possession - 1) is some(published) {
    published.verdict.figures.of(earner)
  } else {
    0
  }
}

// Whether a post's score is its own points, and those of every other possession that's published.
pub spec fn Board.has_right_score(self, post: Post) -> Bool {
  opaque
  post.points is some(points)
    and post.score is some(score)
    and score.home == points.home + @points_outside(post.possession, Earner { team: :home })
    and score.away == points.away + @points_outside(post.possession, Earner { team: :away })
}

spec fn Board.points_outside(self, possession: Int, team: Earner) -> Int {
  @published.sum(published => published.verdict.figures.of(team)) - @gives(possession, team)
}

// A scoreboard that adds up a list would count a play twice if it were there twice.
pub spec fn lists_each_position_once(post: Post) -> Bool {
  is_rising(post.plays)
    and if post.correction is some(correction) {
      is_rising(correction.withdrawn) and is_rising(correction.added)
    } else {
      true
    }
}

spec fn is_rising(plays: [Play]) -> Bool {
  every i in 0..plays.size {
    every j in 0..i { plays[j].position < plays[i].position }
  }
}
