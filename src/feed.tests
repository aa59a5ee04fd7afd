import ./samples { assist, ends, layup, logs, retracts, three }

fn feed_of(events: [Event]) -> Feed {
  var feed = Feed.new()
  for index, event in events {
    feed.record(Entry { number: index + 1, event }, Clock.monotonic())
  }

  feed
}

fn backed(events: [Event]) -> List<Play> {
  feed_of(events).account(1).plays.keys().sorted_by(play => play.position)
}

test "an account has the plays and the end of its own possession" {
  feed = feed_of([logs(1, layup), logs(1, assist), ends(1), logs(2, three)])
  expect feed.account(1) == Account { plays: Set.of([layup, assist]), has_ended: true }
  expect feed.account(2) == Account { plays: Set.of([three]) }
  expect feed.account(3) == Account {}
}

test "a repeated play is one play, and stands until every copy is retracted" {
  expect backed([logs(1, layup), logs(1, layup)]) == [layup]
  expect backed([logs(1, layup), logs(1, layup), retracts(2)]) == [layup]
  expect backed([logs(1, layup), logs(1, layup), retracts(2), retracts(1)]) == []
}

test "the same action at another position is another play" {
  again = Play { ..layup, position: 2 }
  expect backed([logs(1, layup), logs(1, again)]) == [layup, again]
}

test "a later play replaces the one at its position, unless it's retracted" {
  expect backed([logs(1, layup), logs(1, three)]) == [three]
  expect backed([logs(1, layup), logs(1, three), retracts(2)]) == [layup]
}

test "a play is dropped while it's retracted or replaced, and only in its own possession" {
  events = [logs(1, layup), logs(1, three), logs(1, assist), retracts(3), logs(2, layup)]
  expect feed_of(events).dropped(1) == Set.of([layup, assist])
  expect feed_of(events).dropped(each(2, 3)).is_empty()
  expect feed_of(events + [retracts(2)]).dropped(1) == Set.of([three, assist])
}

test "retracting an end reopens the possession" {
  expect not feed_of([ends(1), retracts(1)]).account(1).has_ended
}

test "retracting a retraction, or an entry that's still to come, does nothing" {
  expect backed([logs(1, layup), retracts(1), retracts(2)]) == []
  expect backed([retracts(2), logs(1, layup)]) == [layup]
}

test "an entry that's delivered again doesn't undo its retraction" {
  var feed = feed_of([logs(1, layup), retracts(1)])
  feed.record(Entry { number: 1, event: logs(1, layup) }, Clock.monotonic())
  expect feed.heard == 2 and feed.account(1) == Account {}
}

test "no entry is skipped" {
  var feed = feed_of([logs(1, layup)])
  expect feed.record(Entry { number: 3, event: ends(1) }, Clock.monotonic()) fails MissingEntry {
    number: 2,
  }
}

test "entries are read from JSON, and their numbers are checked" {
  expect json.decode<Entry>(`{"number":2,"event":{"type":"retraction","entry":1}}`)
    == Entry { number: 2, event: retracts(1) }
  expect json.decode<Entry>(`{"number":1,"event":{"type":"end","possession":0}}`) fails json.Error {
    ..,
  }
}
