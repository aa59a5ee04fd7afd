// Plays and entries for the tests to share.
import random { Rng }
import ./board { PlayerPoints, Post, Score, TeamPoints }
import ./feed { End, Event, LoggedPlay, Retraction }
import ./plays { Play, Possession, Team }

pub const layup = Play { position: 1, team: :home, player: "23", action: :made_two }
pub const three = Play { position: 1, team: :home, player: "23", action: :made_three }
pub const assist = Play { position: 2, team: :home, player: "00", action: :assist }
pub const late_layup = Play { ..layup, position: 2 }
pub const buzzer_beater = Play { position: 1, team: :away, player: "7", action: :made_three }

// These are all that's drawn, in the order of their positions.
pub const drawn_plays = [
  layup,
  three,
  Play { ..layup, player: "7" },
  assist,
  late_layup,
  Play { position: 2, team: :away, player: "7", action: :made_three },
  Play { position: 3, team: :home, player: "7", action: :made_two },
  Play { position: 3, team: :away, player: "7", action: :made_free_throw },
]

pub fn logs(possession: Possession, play: Play) -> Event { :play(LoggedPlay { possession, play }) }
pub fn ends(possession: Possession) -> Event { :end(End { possession }) }
pub fn retracts(entry: Int) -> Event { :retraction(Retraction { entry }) }

// A whole possession, whose one play is this basket.
pub fn basket_in(possession: Possession, basket: Play = layup) -> List<Event> {
  [logs(possession, basket), ends(possession)]
}

// Gives the post these figures. Each pair has the home team's first.
pub fn with_figures(
  post: Post,
  points: (Int, Int),
  players: List<(Team, Text, Int)>,
  score: (Int, Int),
) -> Post {
  Post {
    ..post,
    points: TeamPoints { home: points.0, away: points.1 },
    players: players.map(listed => PlayerPoints {
      team: listed.0,
      player: listed.1,
      points: listed.2,
    }),
    score: Score { home: score.0, away: score.1 },
  }
}

// Like `with_figures`, in a game where only home 23 scores.
pub fn for_23(post: Post, points: Int, score: Int) -> Post {
  with_figures(post, (points, 0), if points > 0 { [(:home, "23", points)] } else { [] }, (score, 0))
}

// Draws what some scorers log next, and returns their indexes with it. The ranges are small, so
// that scorers often speak of the same thing.
pub fn draw_move(edit rng: Rng) -> (List<Int>, List<Event>) {
  groups: List<List<Int>> = [[0], [1], [2], [0, 1], [0, 2], [1, 2]]
  possession = 1 + rng.below(3)
  play = if rng.below(2) == 0 {
    [layup, three, assist][rng.below(3)]
  } else {
    drawn_plays[rng.below(drawn_plays.size)]
  }

  events: List<Event> = match rng.below(6) {
    0 => [logs(possession, play)]
    1 => [ends(possession)]
    2 | 3 => [logs(possession, play), ends(possession)]
    else => [retracts(1 + rng.below(8))]
  }

  (groups[rng.below(groups.size)], events)
}
