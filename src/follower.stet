// Follows the scorers' feeds, each in a task of its own so that none waits for another.
import error
import tasks
import ./agreement { scorer_count }
import ./feed { MissingEntry }
import ./outage { Outage }
import ./pace { Pace }
import ./reconciler { Reconciler, Scorer }
import ./scoring { Scoring }

const poll_interval = 500ms

pub shared port Game = Reconciler {
  heard,
  record,
  take_over,
  begin_shutdown,
  reach_end,
  unread,
  time_to_deadline,
  next_post,
  backlog,
}

// Woken whenever an entry is recorded, or a feed catches up or falls behind.
pub const news = tasks.Notify.new()

// Runs until it's canceled.
pub fn follow_all(scoring: Scoring) {
  tasks.each_index(scorer_count, scorer => follow(scoring, scorer))
}

fn follow(scoring: Scoring, scorer: Scorer) {
  var pace = Pace.new()
  while not tasks.is_canceled() {
    read_to_end(scoring, scorer, edit pace)
    _ = tasks.sleep(poll_interval)
  }
}

// Reads each feed that a shutdown needs, and polls none. Runs until it's canceled.
pub fn read_once_more(scoring: Scoring) {
  tasks.each_index(scorer_count, scorer => read_when_wanted(scoring, scorer))
}

fn read_when_wanted(scoring: Scoring, scorer: Scorer) {
  var pace = Pace.new()
  while not tasks.is_canceled() {
    if Game.unread().has(scorer) {
      read_to_end(scoring, scorer, edit pace)
    } else {
      _ = news.wait()
    }
  }
}

// Keeps trying until it gets there or is canceled.
fn read_to_end(scoring: Scoring, scorer: Scorer, edit pace: Pace) {
  // A feed has only reached its end when its own latest page was empty.
  claim before Game.reach_end(ended, _) {
    ended == scorer and last Scoring.entries(_, scorer, _, _) returned page and page.is_empty()
  }

  var outage = Outage.new("feed {scoring.names.of(scorer)}")
  while not tasks.is_canceled() {
    if not pace.is_ready() {
      pace.sleep_until_ready()
      continue
    }

    heard = Game.heard(scorer)
    asked_at = Clock.monotonic()
    is_empty = read_page(scoring, scorer, edit pace) catch e {
      match e {
        error.Error(failure) => outage.back_off("{failure}")
        MissingEntry(gap) => outage.back_off("{gap}")
      }

      continue
    }

    if is_empty {
      outage.end()
      if Game.reach_end(scorer, asked_at) { news.wake_all() }
      return
    } else if Game.heard(scorer) == heard {
      outage.back_off("it only sent entries that were read before")
    } else {
      outage.end()
    }
  }
}

// Returns whether the page was empty. Nothing waits between a page's entries, so a play that's
// retracted on the same page is never seen.
fn read_page(scoring: Scoring, scorer: Scorer, edit pace: Pace) -> Bool {
  // An entry is only put down to the scorer whose feed it came from.
  claim before Game.record(speaker, entry, _) {
    any Scoring.entries(_, asked, _, _) returned page { asked == speaker and page.has(entry) }
  }

  entries = scoring.entries(scorer, after: Game.heard(scorer), edit pace)
  for entry in entries {
    Game.record(scorer, entry, Clock.monotonic())
    news.wake_all()
  }

  entries.is_empty()
}
