// When a possession goes out without agreement, and how long an idle worker may sleep.
part of reconciler

// A game is quiet after this many holds with no new entry. That's longer than an ordinary timeout.
const holds_until_quiet = 4

// Returns how long it is until a post could fall due with no news from any feed.
pub fn Reconciler.time_to_deadline(self, board: Board, now: MonotonicTime) -> Duration {
  claim result > 0s
  claim every later: MonotonicTime {
    if now <= later and later - now < result { not @passes_deadline(board, now, later) }
  }

  // The worker doesn't wake for nothing.
  claim result == forever or @passes_deadline(board, now, now + result)

  deadlines = [
    @deadline(board),
    @catch_up_deadline(0),
    @catch_up_deadline(1),
    @catch_up_deadline(2),
  ].filter_map(deadline => deadline)
  soonest = deadlines.filter(deadline => deadline > now).min() else return forever
  soonest - now
}

fn Reconciler.is_overdue(self, board: Board, now: MonotonicTime) -> Bool {
  @deadline(board) is some(deadline) and now >= deadline
}

// Returns when the next possession goes out even without agreement, if it has a deadline yet.
fn Reconciler.deadline(self, board: Board) -> MonotonicTime? {
  claim every now: MonotonicTime {
    (result is some(deadline) and deadline <= now)
      == (board.next_possession() is some(next) and @has_run_out(next, now))
  }

  possession = try board.next_possession()
  earliest([@over_at(possession).map(at => at + @hold), @quiet_deadline(possession)])
}

// Nobody may ever end a game's last possession, so its plays and points go out once the game is
// quiet.
fn Reconciler.quiet_deadline(self, possession: Possession) -> MonotonicTime? {
  claim every now: MonotonicTime {
    (result is some(deadline) and deadline <= now) == @is_left_open(possession, now)
  }

  verdict = judge(@accounts(possession))
  prove every play: Play { verdict.plays.has(play) == @two_back(possession, play) }
  prove verdict.plays.is_empty() == not any play: Play { @two_back(possession, play) }
  prove every team: Team {
    verdict.figures.of(Earner { team }) == @two_give(possession, Earner { team }, 0)
  }

  if verdict.plays.is_empty() and not verdict.figures.has_points() { return none }
  [a, b, c] = @feeds
  max(a.last_heard_at, max(b.last_heard_at, c.last_heard_at)) + @hold * holds_until_quiet
}

// A possession is over once one scorer ends it, or two go on to the same later one. It takes that
// much, or mistyped numbers would close every possession up to them before they'd been played.
fn Reconciler.over_at(self, possession: Possession) -> MonotonicTime? {
  claim every time: MonotonicTime {
    (result is some(at) and at <= time) == @was_over_by(possession, time)
  }

  [a, b, c] = @feeds
  two_moved_on = earliest([
    a.moved_on_with(b, possession),
    a.moved_on_with(c, possession),
    b.moved_on_with(c, possession),
  ])
  earliest([earliest(@feeds.map(feed => feed.ended_at(possession))), two_moved_on])
}

fn earliest(times: [MonotonicTime?]) -> MonotonicTime? {
  claim every time: MonotonicTime {
    (result is some(at) and at <= time) == times.any(each => each is some(at) and at <= time)
  }

  times.filter_map(time => time).min()
}
