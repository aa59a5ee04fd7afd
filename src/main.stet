// courtside GAME [--hold DURATION] [--grace DURATION]
//
// Follows a game's three scorers at SCORING_URL, and posts what two agree on to SCOREBOARD_URL.
import cli
import error
import io
import settings
import sockets
import tasks
import ./follower { Game }
import ./publisher { Publisher }
import ./reconciler { Reconciler }
import ./scoreboard { Scoreboard }
import ./scoring { Scoring }

const time_to_report = 1m

// Follows a game's three scorers at SCORING_URL, and posts what two agree on to SCOREBOARD_URL.
data Options {
  game: GameId,
  hold: Wait = 30s,   // how long a possession that's over may wait for agreement
  grace: Wait = 10s,  // how long to go on sending after a signal to stop
}

Options is cli.Cli { game as "GAME" }

// It's one part of a URL's path.
type GameId = Text
  where it != "" and it != "." and it != ".." and not it.contains("/"),
    "can't be empty, . or .., or have a slash"

type Wait = Duration where it > 0s, "must be more than zero"

fn services(game: Str) -> (Scoring, Scoreboard) {
  scoring_url = settings.url("SCORING_URL") else fail error.other("SCORING_URL isn't set")
  scoreboard_url = settings.url("SCOREBOARD_URL") else fail error.other("SCOREBOARD_URL isn't set")
  (scoring.at(scoring_url, game), scoreboard.at(scoreboard_url, game))
}

// Works until it's canceled or a post is refused, reports what's left, and returns the exit code.
fn work(feeds: Scoring, take destination: Scoreboard, grace: Duration) -> u8 {
  var publisher = Publisher.new(destination)
  {
    tasks.cancel_when(() => publisher.run(), () => follower.follow_all(feeds))
    tasks.uncanceled(grace, () => publisher.finish())
  } catch e {
    Log.line("courtside: the scoreboard refused a post: {e}")
  }

  leftovers = publisher.leftovers()
  tasks.uncanceled(time_to_report, () => io.write_stdout(leftovers.report())) catch e {
    return io.report(3, "courtside: the report of what's unsent was lost: {e}")
  }

  if leftovers.has_posts() { 1 } else { 0 }
}

fn main() -> u8 {
  options = cli.read<Options>("courtside") catch e { return cli.report(e) }
  (feeds, destination) = services(options.game) catch e { return io.report(2, "courtside: {e}") }

  with Game = Reconciler.new(options.hold) {
    (exit_code, _) = sockets.until_signal(
      [:term, :int, :hup],
      options.grace + time_to_report,
      () => work(feeds, destination, options.grace),
    )
    exit_code
  }
}
