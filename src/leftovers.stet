// What the worker reports when it stops.
import json
import ./board { Post }
import ./reconciler { Backlog }

// `unconfirmed` was sent, but may not have been stored. The backlog comes after it. Unless
// `is_board_known`, the backlog is a guess.
pub data Leftovers { is_board_known: Bool, unconfirmed: Post?, backlog: Backlog }

pub fn Leftovers.is_all_sent(self) -> Bool {
  @is_board_known and @unconfirmed is none and @backlog.posts.is_empty()
}

pub fn Leftovers.report(self) -> Text {
  var report = ""
  if not @is_board_known {
    report.add("unknown: the scoreboard couldn't be read, so this report may be out of date\n")
  }

  if @unconfirmed is some(post) { report.add("unconfirmed: {json.encode(post)}\n") }
  for post in @backlog.posts { report.add("unsent: {json.encode(post)}\n") }
  for possession in @backlog.held { report.add("held: possession {possession}\n") }
  report
}
