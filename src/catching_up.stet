// Catching up. After a restart or a conflict, the scoreboard's possessions rest on entries that
// this run may not have read. So on those possessions, each feed is *behind* until it has been read
// to its end since the scoreboard was. Meanwhile what's published gets the benefit of the doubt,
// unless a scorer has *dropped* a play, by retracting or replacing it.
part of reconciler

// The scoreboard was read at `at`, and had this many possessions.
data Takeover { possessions: Size, at: MonotonicTime, is_behind: [Bool; scorer_count] }

// Call this on reading the scoreboard, which may have another run's posts.
pub fn Reconciler.take_over(edit self, board: Board, now: MonotonicTime) {
  // Each feed is now behind on what's on the scoreboard, and on nothing else.
  claim every scorer: Scorer {
    every possession: Possession {
      @has_say(scorer, possession) == (possession > board.published.size)
    }
  }

  claim @takeover?.at == now
  claim identical(self, Reconciler { ..old self, takeover: @takeover })

  @takeover = Takeover {
    possessions: board.published.size,
    at: now,
    is_behind: [true; scorer_count],
  }
}

fn Reconciler.is_behind(self, scorer: Scorer, possession: Possession) -> Bool {
  @takeover is some(takeover) and possession <= takeover.possessions and takeover.is_behind[scorer]
}

// Possessions are published from 1 up, so a feed that's behind on any is behind on the first.
fn Reconciler.is_behind_on_any_possession(self, scorer: Scorer) -> Bool { @is_behind(scorer, 1) }

fn Reconciler.is_any_behind(self, possession: Possession) -> Bool {
  claim result == not every scorer: Scorer { @has_say(scorer, possession) }

  @is_behind(0, possession) or @is_behind(1, possession) or @is_behind(2, possession)
}

// Returns what should be shown in place of `shown`.
fn Reconciler.review(self, possession: Possession, shown: Verdict, now: MonotonicTime) -> Verdict {
  proved require has_one_play_per_position(shown.plays)

  claim (result.status == :agreed) == @two_agree(possession)
  claim has_one_play_per_position(result.plays)
  claim every play: Play {
    result.plays.has(play)
      == (@two_back(possession, play)
        or (shown.plays.has(play) and @may_stay(possession, play, now)))
  }

  claim @should_give(possession, shown, result.figures, now)
  claim every team: Team {
    result.figures.players_total(team) <= result.figures.of(Earner { team })
  }

  accounts = @accounts(possession)
  verdict = judge(accounts)
  if verdict.status == :agreed or not @is_any_behind(possession) { return verdict }

  prove every play: Play { verdict.plays.has(play) == @two_back(possession, play) }
  dropped = @dropped_from(shown, possession, scorers.filter(scorer => @is_out_of_time(scorer, now)))
  prove every play: Play {
    dropped.has(play)
      == ((shown.plays.has(play) or not shown.rests_on_its_plays())
        and @is_dropped(possession, play, now))
  }

  unbacked = shown.plays.difference(verdict.plays)
  in_doubt = @plays_in_doubt(accounts, possession, unbacked, dropped, now)

  // A play in doubt never competes with one that has a majority, as that would take four scorers.
  prove every play in in_doubt {
    every other in verdict.plays { other.position != play.position }
  }

  kept = verdict.keeping(in_doubt)
  proof listed_worth_is_total(self, possession, shown, kept.plays, now)
  figures = @figures_in_doubt(accounts, possession, shown, kept.plays, dropped, now)
  Verdict { ..kept, figures: figures.within_team_points() }
}

// A feed that's behind counts as giving what's published, until a dropped basket casts doubt on it.
// That doubt doesn't reach the baskets that stay `listed`.
fn Reconciler.figures_in_doubt(
  self,
  accounts: Accounts,
  possession: Possession,
  shown: Verdict,
  listed: Set<Play>,
  dropped: Set<Play>,
  now: MonotonicTime,
) -> Figures {
  proved require every earner: Earner {
    dropped.any(play => earner.scores_by(play)) == @is_shaken(possession, shown, earner, now)
  }

  proved require every earner: Earner {
    earner.total(listed) == @listed_worth(possession, shown, earner, now)
  }

  proved require every scorer: Scorer {
    every earner: Earner {
      if @has_say(scorer, possession) {
        earner.total(accounts[scorer].plays) == @gives_as_read(scorer, possession, earner)
      }
    }
  }

  claim every earner: Earner { result.of(earner) == @figure(possession, shown, earner, now) }

  [a, b, c] = accounts
  figures = second_highest([
    if @is_behind(0, possession) { shown.figures } else { worth_of(a.plays) },
    if @is_behind(1, possession) { shown.figures } else { worth_of(b.plays) },
    if @is_behind(2, possession) { shown.figures } else { worth_of(c.plays) },
  ])

  prove every earner: Earner {
    figures.of(earner) == @two_give(possession, earner, shown.figures.of(earner))
  }

  if dropped.is_empty() { return figures }

  lowered(figures, dropped, seen: figures_of(@accounts_as_read(possession)), listed)
}

// Lowers each figure that a `dropped` basket may have counted toward, to what two scorers are
// `seen` to give, but no lower than the worth of the baskets that are `listed`.
fn lowered(take figures: Figures, dropped: Set<Play>, seen: Figures, listed: Set<Play>) -> Figures {
  spec before = old figures
  claim every earner: Earner {
    result.of(earner)
      == if dropped.any(play => earner.scores_by(play)) {
        min(before.of(earner), max(seen.of(earner), earner.total(listed)))
      } else {
        before.of(earner)
      }
  }

  listed_worth = worth_of(listed)
  earners = figures.earners()
  for at, earner in earners {
    invariant every other: Earner {
      figures.of(other)
        == if earners[..at].has(other) and dropped.any(play => other.scores_by(play)) {
          min(before.of(other), max(seen.of(other), listed_worth.of(other)))
        } else {
          before.of(other)
        }
    }

    if dropped.any(play => earner.scores_by(play)) {
      figures.set(earner, min(figures.of(earner), max(seen.of(earner), listed_worth.of(earner))))
    }
  }

  figures
}

// Returns the plays that these scorers have dropped, and that may have counted toward what's shown.
fn Reconciler.dropped_from(
  self,
  shown: Verdict,
  possession: Possession,
  droppers: [Scorer],
) -> Set<Play> {
  claim every play: Play {
    result.has(play)
      == ((shown.plays.has(play) or not shown.rests_on_its_plays())
        and any scorer in droppers { @feeds[scorer].has_dropped(possession, play) })
  }

  var dropped = Set<Play>()
  for at, scorer in droppers {
    invariant every play: Play {
      dropped.has(play) == any done in droppers[..at] { @feeds[done].has_dropped(possession, play) }
    }

    dropped.add_all(@feeds[scorer].dropped(possession))
  }

  if not dropped.is_empty() and shown.rests_on_its_plays() {
    dropped.intersection(shown.plays)
  } else {
    dropped
  }
}

// A published play stays while feeds that are behind could give it a majority, or else a restart
// would wipe the scoreboard. Once it's `dropped`, two scorers have to be seen to back it.
fn Reconciler.plays_in_doubt(
  self,
  accounts: Accounts,
  possession: Possession,
  unbacked: Set<Play>,
  dropped: Set<Play>,
  now: MonotonicTime,
) -> Set<Play> {
  proved require has_one_play_per_position(unbacked)
  proved require every play in unbacked { dropped.has(play) == @is_dropped(possession, play, now) }
  proved require every scorer: Scorer {
    every play: Play {
      accounts[scorer].plays.has(play) == @backs(scorer, possession, play)
    }
  }

  claim every play: Play {
    result.has(play) == (unbacked.has(play) and @may_stay(possession, play, now))
  }

  claim has_one_play_per_position(result)

  could_stay = unbacked.filter(play => {
    scorers.count(scorer => @is_behind(scorer, possession) or accounts[scorer].plays.has(play)) >= 2
  })

  prove every play: Play {
    could_stay.has(play)
      == (unbacked.has(play)
        and two_scorers(
          scorer => @backs(scorer, possession, play) or not @has_say(scorer, possession)
        ))
  }

  if not could_stay.has_any(dropped) { return could_stay }

  as_read = @accounts_as_read(possession)
  prove every play: Play {
    (as_read.count(account => account.plays.has(play)) >= 2) == @two_back_as_read(possession, play)
  }

  could_stay.filter(play => {
    not dropped.has(play) or as_read.count(account => account.plays.has(play)) >= 2
  })
}

fn Reconciler.is_out_of_time(self, scorer: Scorer, now: MonotonicTime) -> Bool {
  claim result == @is_catch_up_over(scorer, now)

  @catch_up_deadline(scorer) is some(deadline) and now >= deadline
}

// Returns when this scorer's dropping of a published play counts without the feeds that are behind.
// If their own feed is behind and still giving entries, they may yet log the play again.
fn Reconciler.catch_up_deadline(self, scorer: Scorer) -> MonotonicTime? {
  claim every now: MonotonicTime {
    (result is some(deadline) and deadline <= now) == @is_catch_up_over(scorer, now)
  }

  takeover = try @takeover
  if takeover.is_behind[scorer] {
    max(takeover.at, @feeds[scorer].last_heard_at) + @hold
  } else {
    takeover.at + @hold
  }
}
