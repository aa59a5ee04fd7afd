// courtside GAME [--hold DURATION]
//
// Follows a game's three scorers at SCORING_URL, and posts what two agree on to SCOREBOARD_URL.
import cli
import error
import io
import settings
import tasks
import ./follower { Game }
import ./publisher { Publisher }
import ./reconciler { Reconciler }
import ./scoreboard { Scoreboard }
import ./scoring { Scoring }

// Follows a game's three scorers at SCORING_URL, and posts what two agree on to SCOREBOARD_URL.
data Options {
  game: GameId,
  hold: Wait = 30s,  // how long a possession that's over may wait for agreement
}

Options is cli.Cli { game as "GAME" }

// It's one part of a URL's path.
type GameId = Text
  where it != "" and it != "." and it != ".." and not it.contains("/"),
    "can't be empty, . or .., or have a slash"

type Wait = Duration where it > 0s, "must be more than zero"

fn services(game: Str) -> (Scoring, Scoreboard) {
  scoring_url = settings.url("SCORING_URL") else fail error.other("SCORING_URL isn't set")
  scoreboard_url = settings.url("SCOREBOARD_URL") else fail error.other("SCOREBOARD_URL isn't set")
  (scoring.at(scoring_url, game), scoreboard.at(scoreboard_url, game))
}

fn main() -> u8 {
  options = cli.read<Options>("courtside") catch e { return cli.report(e) }
  (feeds, destination) = services(options.game) catch e { return io.report(2, "courtside: {e}") }

  var publisher = Publisher.new(destination)
  with Game = Reconciler.new(options.hold) {
    tasks.cancel_when(() => publisher.run(), () => follower.follow_all(feeds)) catch e {
      return io.report(1, "courtside: the scoreboard refused a post: {e}")
    }
  }

  0
}
