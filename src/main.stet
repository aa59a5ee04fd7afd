// courtside GAME [--feeds A,B,C] [--hold DURATION] [--grace DURATION]
//
// Follows a game's three scorers at SCORING_URL, and posts what two agree on to SCOREBOARD_URL.
import cli
import error
import io
import settings
import sockets { SignalQueue }
import tasks
import web
import ./feed_names { FeedNames }
import ./follower { Game }
import ./pace { Pace }
import ./publisher { Publisher }
import ./reconciler { Reconciler }
import ./scoreboard { Scoreboard }
import ./scoring { Scoring }

// The claims on these functions cover all that's heard from the feeds and every post that's sent.
claim never uses follower.Game.record except [follower.read_page]
claim never uses follower.Game.reach_end except [follower.read_to_end]
claim never uses Scoreboard.put except [Publisher.step]
claim never uses network except [Scoring.entries, Scoreboard.read_page, Scoreboard.put]

// Every reply passes the one place that reads its Retry-After.
claim never uses network except [Pace.send]

// A feed is only ever asked for by one of the names in --feeds.
claim before Scoring.entries(service, _, _, _) {
  any cli.read<Options>(_, _, _, _, _) returned options {
    any feed_names.parse(list) returned names {
      list == options.feeds.text() and identical(service.names, names)
    }
  }
}

const time_to_report = 1m

// Follows a game's three scorers at SCORING_URL, and posts what two agree on to SCOREBOARD_URL.
data Options {
  game: GameId,
  feeds: cli.AnyText = "1,2,3",  // the names of three different feeds to follow (1,2,3 by default)
  hold: Wait = 30s,              // how long a possession that's over may wait for agreement
  grace: Wait = 10s,             // how long to go on reading and sending after a signal to stop
}

Options is cli.Cli { game as "GAME", feeds as "--feeds A,B,C" }

// It's one part of a URL's path. `object_path` rejects just the names that the client won't send.
type GameId = Text
  where not it.contains("/") and web.object_path("/games/", it) is not none,
    "can't go in a URL: it's empty, has a slash, or could be decoded as . or .. or a bad byte"

type Wait = Duration where it > 0s, "must be more than zero"

fn services(game: Str, take names: FeedNames) -> (Scoring, Scoreboard) {
  scoring_url = settings.url("SCORING_URL") else fail error.other("SCORING_URL isn't set")
  scoreboard_url = settings.url("SCOREBOARD_URL") else fail error.other("SCOREBOARD_URL isn't set")
  (scoring.at(scoring_url, game, names), scoreboard.at(scoreboard_url, game))
}

fn follow_until_signal(feeds: Scoring, signals: SignalQueue) {
  _ = tasks.race(() => follower.follow_all(feeds), () => signals.next())
}

fn print_report(report: Str) {
  if report != "" {
    tasks.limit_waits(time_to_report, () => io.write_stdout(report))
  }
}

// Works until a signal comes or a post is refused, reports what's left, and returns the exit code.
fn work(feeds: Scoring, take destination: Scoreboard, grace: Duration, signals: SignalQueue) -> u8 {
  // It's only a success if the feeds were read after a signal, and the scoreboard lacks nothing.
  claim if result == 0 {
    Game.begin_shutdown called
      and every Publisher.leftovers(_) returned left {
        left.is_board_known
          and left.unread.is_empty()
          and left.unconfirmed is none
          and left.backlog.posts.is_empty()
          and left.backlog.uncorrected.is_empty()
      }
  }

  claim after Game.begin_shutdown(_) returned _ { Publisher.leftovers called }

  var publisher = Publisher.new(destination)
  {
    tasks.cancel_when(() => publisher.run(), () => follow_until_signal(feeds, signals))
    Game.begin_shutdown(Clock.monotonic())
    tasks.limit_waits(grace, () => {
      tasks.cancel_when(() => publisher.finish(), () => follower.read_once_more(feeds))
    })
  } catch e {
    Log.line("courtside: the scoreboard refused a post: {e}")
  }

  leftovers = publisher.leftovers()
  print_report(leftovers.report(feeds.names)) catch e {
    io.print_error(leftovers.report(feeds.names).trim_end())
    return io.report(3, "courtside: the report above couldn't be printed: {e}")
  }

  if leftovers.is_success() { 0 } else { 1 }
}

fn main() -> u8 {
  options = cli.read<Options>("courtside") catch e { return cli.report(e) }
  names = feed_names.parse(options.feeds.text()) catch e {
    return cli.report(cli.invalid("courtside", "--feeds {e.message}"))
  }

  (feeds, destination) = services(options.game, names) catch e {
    return io.report(2, "courtside: {e}")
  }

  // `until_signal` would carry on if it couldn't catch the signals, and then there'd be no report.
  sockets.receive_signals([:term, :int, :hup], signals => {
    with Game = Reconciler.new(options.hold) { work(feeds, destination, options.grace, signals) }
  })
}
