// Decides what to post next, from the three feeds, the scoreboard and the time. It keeps no queue
// of posts, so a play that's retracted before its turn never goes out.
//
// This file keeps what the feeds have said, and each part has one job:
// - choosing: the next post, with the claims that say what it must be
// - deadlines: when a possession goes out without agreement
// - catching_up: what a published possession keeps while a feed is behind
// - backlog: what's reported at a shutdown
// - rules and lemmas: the terms that the claims use, and facts about them
part choosing, deadlines, catching_up, backlog, rules, lemmas

import ./agreement {
  Accounts, Verdict, figures_of, judge, needs_correction, scorer_count, two_scorers_agree,
  two_scorers_back, two_scorers_give,
}
import ./board { Board, Post, lists_each_position_once }
import ./feed { Account, Entry, Feed, MissingEntry, has_one_play_per_position }
import ./figures {
  Earner, Figures, equal_if_same_figures, limit_has_one_answer, middle, permutation_if_same_members,
  second_highest, worth_of,
}
import ./plays { Play, Possession, Team }

pub type Scorer = Int where 0 <= it < scorer_count

const scorers: [Scorer; scorer_count] = [0, 1, 2]

// `hold` is how long a possession that's over may wait for agreement.
pub type Reconciler {
  feeds: [Feed; scorer_count],
  hold: Duration,
  takeover: Takeover? = none,
  shutdown: Shutdown? = none,
}

// A signal came by `at`. Each feed needs to be read to its end once more, since then.
data Shutdown { at: MonotonicTime, needs_last_read: [Bool; scorer_count] }

pub fn Reconciler.new(hold: Duration) -> Reconciler {
  claim result.hold == hold and result.takeover is none and result.shutdown is none
  claim every feed in result.feeds { feed.is_blank() }

  Reconciler { feeds: [Feed.new(), Feed.new(), Feed.new()], hold }
}

pub fn Reconciler.heard(self, scorer: Scorer) -> Int { @feeds[scorer].heard }

pub fn Reconciler.record(edit self, scorer: Scorer, entry: Entry, now: MonotonicTime)
    fails MissingEntry {
  // A scorer can't speak for another.
  claim every other in 0..scorer_count {
    other == scorer or identical(@feeds[other], (old @feeds)[other])
  }

  // The entry goes to that scorer's feed, if it's the next one.
  spec earlier = old @feeds[scorer]
  claim fails == (entry.number > earlier.heard + 1)
  claim if entry.number == earlier.heard + 1 {
    @feeds[scorer].heard == entry.number
      and @feeds[scorer].last_heard_at == now
      and @feeds[scorer].follows(earlier, entry, now)
  } else {
    identical(@feeds[scorer], earlier)
  }

  claim identical(self, Reconciler { ..old self, feeds: @feeds })

  @feeds[scorer].record(entry, now)
}

// Call this after a signal to stop, since any feed may have entries that no poll has fetched.
pub fn Reconciler.begin_shutdown(edit self, now: MonotonicTime) {
  claim every scorer: Scorer { @needs_last_read(scorer) }
  claim @shutdown?.at == now
  claim identical(self, Reconciler { ..old self, shutdown: @shutdown })

  @shutdown = Shutdown { at: now, needs_last_read: [true; scorer_count] }
}

// Notes that a feed had nothing more when it was asked. Returns true if it was behind until now, or
// needed its last read.
pub fn Reconciler.reach_end(edit self, scorer: Scorer, asked_at: MonotonicTime) -> Bool {
  // This feed has caught up if it was asked since the scoreboard was read, and no other has.
  claim every other: Scorer {
    every possession: Possession {
      @has_say(other, possession)
        == ((old self).has_say(other, possession)
          or (other == scorer and old @takeover is some(takeover) and asked_at >= takeover.at))
    }
  }

  // It has had its last read if it was asked since the signal, and no other has.
  claim every other: Scorer {
    @needs_last_read(other)
      == ((old self).needs_last_read(other)
        and not (other == scorer and old @shutdown is some(shutdown) and asked_at >= shutdown.at))
  }

  claim result or identical(self, old self)
  claim @takeover?.at == old @takeover?.at and @shutdown?.at == old @shutdown?.at
  claim identical(self, Reconciler { ..old self, takeover: @takeover, shutdown: @shutdown })

  var has_changed = false
  if edit @takeover is some(takeover) and asked_at >= takeover.at {
    if replace(edit takeover.is_behind[scorer], false) { has_changed = true }
  }

  if edit @shutdown is some(shutdown) and asked_at >= shutdown.at {
    if replace(edit shutdown.needs_last_read[scorer], false) { has_changed = true }
  }

  has_changed
}

fn Reconciler.needs_last_read(self, scorer: Scorer) -> Bool {
  @shutdown is some(shutdown) and shutdown.needs_last_read[scorer]
}

// Returns the feeds that a shutdown still has to read, and none before one begins. They're those
// that need their last read, and those that are behind. A feed can be behind after its last read,
// if the scoreboard is read later.
pub fn Reconciler.unread(self) -> List<Scorer> {
  claim every scorer: Scorer {
    result.has(scorer)
      == (@shutdown is not none
        and (@needs_last_read(scorer)
          or not every possession: Possession { @has_say(scorer, possession) }))
  }

  // In a shutdown with no feed unread, none is behind on any possession.
  claim if @shutdown is not none and result.is_empty() {
    every scorer: Scorer {
      every possession: Possession { @has_say(scorer, possession) }
    }
  }

  if @shutdown is none { return [] }
  scorers.filter(scorer => @needs_last_read(scorer) or @is_behind_on_any_possession(scorer))
}

// A feed that's behind backs nothing, since what's been read of it may be retracted further on.
fn Reconciler.account(self, scorer: Scorer, possession: Possession) -> Account {
  claim every play: Play { result.plays.has(play) == @backs(scorer, possession, play) }
  claim result.has_ended == @has_ended(scorer, possession)
  claim has_one_play_per_position(result.plays)
  claim every earner: Earner {
    earner.total(result.plays)
      == if @has_say(scorer, possession) { @gives_as_read(scorer, possession, earner) } else { 0 }
  }

  if @is_behind(scorer, possession) { Account {} } else { @feeds[scorer].account(possession) }
}

fn Reconciler.accounts(self, possession: Possession) -> Accounts {
  // Each account is from its own scorer's feed.
  claim every scorer: Scorer {
    every play: Play {
      result[scorer].plays.has(play) == @backs(scorer, possession, play)
    }
  }

  claim every play: Play {
    two_scorers_back(result, play) == @two_back(possession, play)
  }

  claim every scorer: Scorer {
    every earner: Earner {
      earner.total(result[scorer].plays)
        == if @has_say(scorer, possession) { @gives_as_read(scorer, possession, earner) } else { 0 }
    }
  }

  claim every earner: Earner {
    two_scorers_give(result, earner) == @two_give(possession, earner, 0)
  }

  claim two_scorers_agree(result) == @two_agree(possession)
  claim every account in result { has_one_play_per_position(account.plays) }

  accounts = [@account(0, possession), @account(1, possession), @account(2, possession)]
  proof equal_if_same_plays(accounts[0].plays, accounts[1].plays)
  proof equal_if_same_plays(accounts[0].plays, accounts[2].plays)
  proof equal_if_same_plays(accounts[1].plays, accounts[2].plays)
  accounts
}

// Like `accounts`, but as if no feed were behind.
fn Reconciler.accounts_as_read(self, possession: Possession) -> Accounts {
  claim every scorer: Scorer {
    every play: Play {
      result[scorer].plays.has(play) == @feeds[scorer].backs(possession, play)
    }
  }

  claim every earner: Earner {
    two_scorers_give(result, earner) == @two_give_as_read(possession, earner)
  }

  [a, b, c] = @feeds
  [a.account(possession), b.account(possession), c.account(possession)]
}
