// What the worker reports when it stops.
import json
import ./board { Post }
import ./reconciler { Backlog }

// `unconfirmed` was sent, but may not have been stored. The backlog comes after it.
pub data Leftovers { unconfirmed: Post?, backlog: Backlog }

pub fn Leftovers.has_posts(self) -> Bool {
  @unconfirmed is not none or not @backlog.posts.is_empty()
}

pub fn Leftovers.report(self) -> Text {
  var report = ""
  if @unconfirmed is some(post) { report.add("unconfirmed: {json.encode(post)}\n") }
  for post in @backlog.posts { report.add("unsent: {json.encode(post)}\n") }
  for possession in @backlog.held { report.add("held: possession {possession}\n") }
  report
}
