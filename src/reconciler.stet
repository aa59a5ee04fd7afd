// Decides what to post next, from the three feeds, the scoreboard and the time. It keeps no queue
// of posts, so a play that's retracted before its turn never goes out.
part choosing, deadlines, backlog, rules, lemmas

import ./agreement {
  Accounts, Verdict, figures_of, judge, needs_correction, scorer_count, two_scorers_agree,
  two_scorers_back, two_scorers_give,
}
import ./board { Board, Post, lists_each_position_once }
import ./feed { Account, Entry, Feed, MissingEntry, has_one_play_per_position }
import ./figures {
  Earner, Figures, equal_if_same_figures, limit_has_one_answer, middle, permutation_if_same_members,
  second_highest, worth_of,
}
import ./plays { Play, Possession, Team }

pub type Scorer = Int where 0 <= it < scorer_count

const scorers: [Scorer; scorer_count] = [0, 1, 2]

// `hold` is how long a possession that's over may wait for agreement.
pub type Reconciler {
  feeds: [Feed; scorer_count],
  hold: Duration,
  takeover: Takeover? = none,
  shutdown: Shutdown? = none,
}

// The scoreboard was read at `at`, and had this many possessions. They rest on entries that this
// run may not have read, so a feed is behind until it has been read to its end since then.
data Takeover { possessions: Size, at: MonotonicTime, is_behind: [Bool; scorer_count] }

// A signal came by `at`. A feed is unread until it has been read to its end since then.
data Shutdown { at: MonotonicTime, is_unread: [Bool; scorer_count] }

pub fn Reconciler.new(hold: Duration) -> Reconciler {
  claim result.hold == hold and result.takeover is none and result.shutdown is none
  claim every feed in result.feeds { feed.is_blank() }

  Reconciler { feeds: [Feed.new(), Feed.new(), Feed.new()], hold }
}

pub fn Reconciler.heard(self, scorer: Scorer) -> Int { @feeds[scorer].heard }

pub fn Reconciler.record(edit self, scorer: Scorer, entry: Entry, now: MonotonicTime)
    fails MissingEntry {
  // A scorer can't speak for another.
  claim every other in 0..scorer_count {
    other == scorer or identical(@feeds[other], (old @feeds)[other])
  }

  // The entry goes to that scorer's feed, if it's the next one.
  spec earlier = old @feeds[scorer]
  claim fails == (entry.number > earlier.heard + 1)
  claim if entry.number == earlier.heard + 1 {
    @feeds[scorer].heard == entry.number
      and @feeds[scorer].last_heard_at == now
      and @feeds[scorer].follows(earlier, entry, now)
  } else {
    identical(@feeds[scorer], earlier)
  }

  claim identical(self, Reconciler { ..old self, feeds: @feeds })

  @feeds[scorer].record(entry, now)
}

// Call this on reading the scoreboard, which may have another run's posts.
pub fn Reconciler.take_over(edit self, board: Board, now: MonotonicTime) {
  // Each feed loses its say about what's on the scoreboard, and about nothing else.
  claim every scorer: Scorer {
    every possession: Possession {
      @has_say(scorer, possession) == (possession > board.published.size)
    }
  }

  claim @takeover?.at == now
  claim identical(self, Reconciler { ..old self, takeover: @takeover })

  @takeover = Takeover {
    possessions: board.published.size,
    at: now,
    is_behind: [true; scorer_count],
  }
}

// Call this after a signal to stop, since any feed may have entries that no poll has fetched.
pub fn Reconciler.begin_shutdown(edit self, now: MonotonicTime) {
  claim every scorer: Scorer { @is_unread(scorer) }
  claim @shutdown?.at == now
  claim identical(self, Reconciler { ..old self, shutdown: @shutdown })

  @shutdown = Shutdown { at: now, is_unread: [true; scorer_count] }
}

// Notes that a feed had nothing more when it was asked. Returns true if it was behind or unread
// until now.
pub fn Reconciler.reach_end(edit self, scorer: Scorer, asked_at: MonotonicTime) -> Bool {
  // This feed gets its say back if it was asked since the scoreboard was read, and no other does.
  claim every other: Scorer {
    every possession: Possession {
      @has_say(other, possession)
        == ((old self).has_say(other, possession)
          or (other == scorer and old @takeover is some(takeover) and asked_at >= takeover.at))
    }
  }

  // It counts as read if it was asked since the signal, and no other does.
  claim every other: Scorer {
    @is_unread(other)
      == ((old self).is_unread(other)
        and not (other == scorer and old @shutdown is some(shutdown) and asked_at >= shutdown.at))
  }

  claim result or identical(self, old self)
  claim @takeover?.at == old @takeover?.at and @shutdown?.at == old @shutdown?.at
  claim identical(self, Reconciler { ..old self, takeover: @takeover, shutdown: @shutdown })

  var has_changed = false
  if edit @takeover is some(takeover) and asked_at >= takeover.at {
    if replace(edit takeover.is_behind[scorer], false) { has_changed = true }
  }

  if edit @shutdown is some(shutdown) and asked_at >= shutdown.at {
    if replace(edit shutdown.is_unread[scorer], false) { has_changed = true }
  }

  has_changed
}

fn Reconciler.is_unread(self, scorer: Scorer) -> Bool {
  @shutdown is some(shutdown) and shutdown.is_unread[scorer]
}

// Returns the feeds that a shutdown still has to read, and none before one begins. One that it has
// read is wanted again if the scoreboard is read after it, to give it its say.
pub fn Reconciler.unread(self) -> List<Scorer> {
  claim every scorer: Scorer {
    result.has(scorer)
      == (@shutdown is not none
        and (@is_unread(scorer)
          or not every possession: Possession { @has_say(scorer, possession) }))
  }

  // A shutdown with no feed unread has given each its say on every possession.
  claim if @shutdown is not none and result.is_empty() {
    every scorer: Scorer {
      every possession: Possession { @has_say(scorer, possession) }
    }
  }

  if @shutdown is none { return [] }
  scorers.filter(scorer => @is_unread(scorer) or @is_behind(scorer, 1))
}

fn Reconciler.is_behind(self, scorer: Scorer, possession: Possession) -> Bool {
  @takeover is some(takeover) and possession <= takeover.possessions and takeover.is_behind[scorer]
}

fn Reconciler.is_any_behind(self, possession: Possession) -> Bool {
  claim result == not every scorer: Scorer { @has_say(scorer, possession) }

  @is_behind(0, possession) or @is_behind(1, possession) or @is_behind(2, possession)
}

// A feed that's behind backs nothing, since what's been read of it may be retracted further on.
fn Reconciler.account(self, scorer: Scorer, possession: Possession) -> Account {
  claim every play: Play { result.plays.has(play) == @backs(scorer, possession, play) }
  claim result.has_ended == @has_ended(scorer, possession)
  claim has_one_play_per_position(result.plays)
  claim every earner: Earner {
    earner.total(result.plays)
      == if @has_say(scorer, possession) { @gives_as_read(scorer, possession, earner) } else { 0 }
  }

  if @is_behind(scorer, possession) { Account {} } else { @feeds[scorer].account(possession) }
}

fn Reconciler.accounts(self, possession: Possession) -> Accounts {
  // Each account is from its own scorer's feed.
  claim every scorer: Scorer {
    every play: Play {
      result[scorer].plays.has(play) == @backs(scorer, possession, play)
    }
  }

  claim every play: Play {
    two_scorers_back(result, play) == @two_back(possession, play)
  }

  claim every scorer: Scorer {
    every earner: Earner {
      earner.total(result[scorer].plays)
        == if @has_say(scorer, possession) { @gives_as_read(scorer, possession, earner) } else { 0 }
    }
  }

  claim every earner: Earner {
    two_scorers_give(result, earner) == @two_give(possession, earner, 0)
  }

  claim two_scorers_agree(result) == @two_agree(possession)
  claim every account in result { has_one_play_per_position(account.plays) }

  accounts = [@account(0, possession), @account(1, possession), @account(2, possession)]
  proof equal_if_same_plays(accounts[0].plays, accounts[1].plays)
  proof equal_if_same_plays(accounts[0].plays, accounts[2].plays)
  proof equal_if_same_plays(accounts[1].plays, accounts[2].plays)
  accounts
}

// Like `accounts`, but every feed has its say.
fn Reconciler.accounts_as_read(self, possession: Possession) -> Accounts {
  claim every scorer: Scorer {
    every play: Play {
      result[scorer].plays.has(play) == @feeds[scorer].backs(possession, play)
    }
  }

  claim every earner: Earner {
    two_scorers_give(result, earner) == @two_give_as_read(possession, earner)
  }

  [a, b, c] = @feeds
  [a.account(possession), b.account(possession), c.account(possession)]
}

// Returns what should be shown in place of `shown`.
fn Reconciler.review(self, possession: Possession, shown: Verdict, now: MonotonicTime) -> Verdict {
  proved require has_one_play_per_position(shown.plays)

  claim (result.status == :agreed) == @two_agree(possession)
  claim has_one_play_per_position(result.plays)
  claim every play: Play {
    result.plays.has(play)
      == (@two_back(possession, play)
        or (shown.plays.has(play) and @may_stay(possession, play, now)))
  }

  claim @should_give(possession, shown, result.figures, now)
  claim every team: Team {
    result.figures.players_total(team) <= result.figures.of(Earner { team })
  }

  accounts = @accounts(possession)
  verdict = judge(accounts)
  if verdict.status == :agreed or not @is_any_behind(possession) { return verdict }

  prove every play: Play { verdict.plays.has(play) == @two_back(possession, play) }
  in_doubt = @plays_in_doubt(accounts, possession, shown.plays.difference(verdict.plays), now)

  // A play in doubt never competes with one that has a majority, as that would take four scorers.
  prove every play in in_doubt {
    every other in verdict.plays { other.position != play.position }
  }

  kept = verdict.keeping(in_doubt)
  proof listed_worth_is_total(self, possession, shown, kept.plays, now)
  figures = @figures_in_doubt(accounts, possession, shown, kept.plays, now).within_team_points()
  Verdict { ..kept, figures }
}

// A feed that's behind counts as giving what's published, until a dropped basket casts doubt on it.
// That doubt doesn't reach the baskets that stay `listed`.
fn Reconciler.figures_in_doubt(
  self,
  accounts: Accounts,
  possession: Possession,
  shown: Verdict,
  listed: Set<Play>,
  now: MonotonicTime,
) -> Figures {
  proved require every earner: Earner {
    earner.total(listed) == @listed_worth(possession, shown, earner, now)
  }

  proved require every scorer: Scorer {
    every earner: Earner {
      if @has_say(scorer, possession) {
        earner.total(accounts[scorer].plays) == @gives_as_read(scorer, possession, earner)
      }
    }
  }

  claim every earner: Earner { result.of(earner) == @figure(possession, shown, earner, now) }

  [a, b, c] = accounts
  var figures = second_highest([
    if @is_behind(0, possession) { shown.figures } else { worth_of(a.plays) },
    if @is_behind(1, possession) { shown.figures } else { worth_of(b.plays) },
    if @is_behind(2, possession) { shown.figures } else { worth_of(c.plays) },
  ])

  dropped = @dropped_from(shown, possession, scorers.filter(scorer => @is_out_of_time(scorer, now)))
  prove every earner: Earner {
    figures.of(earner) == @two_give(possession, earner, shown.figures.of(earner))
  }

  prove every play: Play {
    dropped.has(play)
      == ((shown.plays.has(play) or not shown.rests_on_its_plays())
        and @is_dropped(possession, play, now))
  }

  prove every earner: Earner {
    dropped.any(play => earner.scores_by(play)) == @is_shaken(possession, shown, earner, now)
  }

  if dropped.is_empty() { return figures }

  seen = figures_of(@accounts_as_read(possession))
  listed_worth = worth_of(listed)
  earners = figures.earners()
  spec before = figures
  for at, earner in earners {
    invariant every other: Earner {
      figures.of(other)
        == if earners[..at].has(other) and dropped.any(play => other.scores_by(play)) {
          min(before.of(other), max(seen.of(other), listed_worth.of(other)))
        } else {
          before.of(other)
        }
    }

    if dropped.any(play => earner.scores_by(play)) {
      figures.set(earner, min(figures.of(earner), max(seen.of(earner), listed_worth.of(earner))))
    }
  }

  figures
}

// Returns the plays that these scorers have dropped, and that may have counted toward what's shown.
fn Reconciler.dropped_from(
  self,
  shown: Verdict,
  possession: Possession,
  droppers: [Scorer],
) -> Set<Play> {
  claim every play: Play {
    result.has(play)
      == ((shown.plays.has(play) or not shown.rests_on_its_plays())
        and any scorer in droppers { @feeds[scorer].has_dropped(possession, play) })
  }

  var dropped = Set<Play>()
  for at, scorer in droppers {
    invariant every play: Play {
      dropped.has(play) == any done in droppers[..at] { @feeds[done].has_dropped(possession, play) }
    }

    dropped.add_all(@feeds[scorer].dropped(possession))
  }

  if not dropped.is_empty() and shown.rests_on_its_plays() {
    dropped.intersection(shown.plays)
  } else {
    dropped
  }
}

// A published play stays while feeds that are behind could give it a majority, or else a restart
// would wipe the scoreboard.
fn Reconciler.plays_in_doubt(
  self,
  accounts: Accounts,
  possession: Possession,
  unbacked: Set<Play>,
  now: MonotonicTime,
) -> Set<Play> {
  proved require has_one_play_per_position(unbacked)
  proved require every scorer: Scorer {
    every play: Play {
      accounts[scorer].plays.has(play) == @backs(scorer, possession, play)
    }
  }

  claim every play: Play {
    result.has(play) == (unbacked.has(play) and @may_stay(possession, play, now))
  }

  claim has_one_play_per_position(result)

  could_stay = unbacked.filter(play => {
    scorers.count(scorer => @is_behind(scorer, possession) or accounts[scorer].plays.has(play)) >= 2
  })

  prove every play: Play {
    could_stay.has(play)
      == (unbacked.has(play)
        and two_scorers(
          scorer => @backs(scorer, possession, play) or not @has_say(scorer, possession)
        ))
  }

  if could_stay.is_empty() or not scorers.any(scorer => @is_out_of_time(scorer, now)) {
    return could_stay
  }

  as_read = @accounts_as_read(possession)
  could_stay.filter(play => not @has_lapsed(as_read, possession, play, now))
}

// Whether a scorer's dropping of this play counts by now, and no two others are seen to back it.
fn Reconciler.has_lapsed(
  self,
  as_read: Accounts,
  possession: Possession,
  play: Play,
  now: MonotonicTime,
) -> Bool {
  proved require every scorer: Scorer {
    as_read[scorer].plays.has(play) == @feeds[scorer].backs(possession, play)
  }

  claim result == (@is_dropped(possession, play, now) and not @two_back_as_read(possession, play))

  as_read.count(account => account.plays.has(play)) < 2 and scorers.any(scorer => {
    @is_out_of_time(scorer, now)
      and not as_read[scorer].plays.has(play)
      and @feeds[scorer].ever_logged(possession, play)
  })
}

fn Reconciler.is_out_of_time(self, scorer: Scorer, now: MonotonicTime) -> Bool {
  claim result == @is_catch_up_over(scorer, now)

  @catch_up_deadline(scorer) is some(deadline) and now >= deadline
}

// Returns when this scorer's dropping of a published play counts without the feeds that are behind.
// If their own feed is behind and still giving entries, they may yet log the play again.
fn Reconciler.catch_up_deadline(self, scorer: Scorer) -> MonotonicTime? {
  claim every now: MonotonicTime {
    (result is some(deadline) and deadline <= now) == @is_catch_up_over(scorer, now)
  }

  takeover = try @takeover
  if takeover.is_behind[scorer] {
    max(takeover.at, @feeds[scorer].last_heard_at) + @hold
  } else {
    takeover.at + @hold
  }
}
