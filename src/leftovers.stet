// What the worker reports when it stops.
import json
import ./board { Post }
import ./feed_names { FeedNames }
import ./reconciler { Backlog, Scorer }

// `unconfirmed` was sent, but may not have been stored. The backlog comes after it. Unless
// `is_board_known` and no feed is `unread`, the backlog is a guess.
pub data Leftovers {
  is_board_known: Bool,
  unread: List<Scorer>,
  unconfirmed: Post?,
  backlog: Backlog,
}

// Whether there's nothing to report but held possessions.
pub fn Leftovers.is_success(self) -> Bool {
  @is_board_known
    and @unread.is_empty()
    and @unconfirmed is none
    and @backlog.posts.is_empty()
    and @backlog.uncorrected.is_empty()
}

pub fn Leftovers.report(self, names: FeedNames) -> Text {
  var report = ""
  if not @is_board_known {
    report.add("unknown: the scoreboard couldn't be read, so this report may be out of date\n")
  }

  for scorer in @unread { report.add("unread: feed {names.of(scorer)}\n") }
  if @unconfirmed is some(post) { report.add("unconfirmed: {json.encode(post)}\n") }
  for post in @backlog.posts { report.add("unsent: {json.encode(post)}\n") }
  for possession in @backlog.uncorrected { report.add("uncorrected: possession {possession}\n") }
  for possession in @backlog.held { report.add("held: possession {possession}\n") }
  report
}
