// The rules that the reconciler's claims are stated in. They read the feeds themselves, and call
// none of the code that chooses a post, so that one slip can't change both.
part of reconciler

// A feed has no say about what was on the scoreboard until it has been read to its end since.
spec fn Reconciler.has_say(self, scorer: Scorer, possession: Possession) -> Bool {
  takeover = @takeover else return true
  possession > takeover.possessions or not takeover.is_behind[scorer]
}

spec fn Reconciler.backs(self, scorer: Scorer, possession: Possession, play: Play) -> Bool {
  @has_say(scorer, possession) and @feeds[scorer].backs(possession, play)
}

spec fn Reconciler.has_ended(self, scorer: Scorer, possession: Possession) -> Bool {
  @has_say(scorer, possession) and @feeds[scorer].has_ended(possession)
}

spec fn Reconciler.two_back(self, possession: Possession, play: Play) -> Bool {
  two_scorers(scorer => @backs(scorer, possession, play))
}

// Like `two_back`, but it counts feeds that have no say.
spec fn Reconciler.two_back_as_read(self, possession: Possession, play: Play) -> Bool {
  two_scorers(scorer => @feeds[scorer].backs(possession, play))
}

// Whether two different scorers have ended this possession, and back exactly the same plays.
spec fn Reconciler.two_agree(self, possession: Possession) -> Bool {
  @pair_agrees(0, 1, possession) or @pair_agrees(0, 2, possession) or @pair_agrees(1, 2, possession)
}

spec fn Reconciler.pair_agrees(self, one: Scorer, other: Scorer, possession: Possession) -> Bool {
  @has_ended(one, possession) and @has_ended(other, possession) and every play: Play {
    @backs(one, possession, play) == @backs(other, possession, play)
  }
}

// A possession is over once one scorer has ended it, or two have gone on to later ones.
spec fn Reconciler.was_over_by(self, possession: Possession, time: MonotonicTime) -> Bool {
  @feeds.any(feed => feed.had_ended_by(possession, time))
    or two_scorers(scorer => @feeds[scorer].had_moved_on_by(possession, time))
}

// Whether two scorers back one of its plays, and no feed has had a new entry for four times `hold`.
spec fn Reconciler.is_left_open(self, possession: Possession, now: MonotonicTime) -> Bool {
  @feeds.all(feed => feed.last_heard_at + @hold * 4 <= now)
    and any play: Play { @two_back(possession, play) }
}

// Whether this possession has been over for `hold`, or is left open.
spec fn Reconciler.has_run_out(self, possession: Possession, now: MonotonicTime) -> Bool {
  @is_left_open(possession, now)
    or any time: MonotonicTime { @was_over_by(possession, time) and time + @hold <= now }
}

// Whether a scorer whose time to catch up is over logged this play, and has since retracted or
// replaced it.
spec fn Reconciler.is_dropped(
  self,
  possession: Possession,
  play: Play,
  now: MonotonicTime,
) -> Bool {
  any scorer: Scorer {
    @is_catch_up_over(scorer, now)
      and @feeds[scorer].ever_logged(possession, play)
      and not @feeds[scorer].backs(possession, play)
  }
}

// Whether `hold` has passed since the scoreboard was read, and also since this feed's last new
// entry unless it has been read to its end.
spec fn Reconciler.is_catch_up_over(self, scorer: Scorer, now: MonotonicTime) -> Bool {
  @takeover is some(takeover)
    and takeover.at + @hold <= now
    and (not takeover.is_behind[scorer] or @feeds[scorer].last_heard_at + @hold <= now)
}

// Whether the next possession's deadline, or a feed's for catching up, falls between these times.
spec fn Reconciler.passes_deadline(
  self,
  board: Board,
  from: MonotonicTime,
  to: MonotonicTime,
) -> Bool {
  (board.next_possession() is some(next) and @has_run_out(next, from) != @has_run_out(next, to))
    or any scorer: Scorer {
      @is_catch_up_over(scorer, from) != @is_catch_up_over(scorer, to)
    }
}

// Whether a play that's on the scoreboard gets the benefit of the doubt.
spec fn Reconciler.may_stay(self, possession: Possession, play: Play, now: MonotonicTime) -> Bool {
  two_scorers(scorer => @backs(scorer, possession, play) or not @has_say(scorer, possession))
    and (@two_back_as_read(possession, play) or not @is_dropped(possession, play, now))
}

spec fn Reconciler.should_show(
  self,
  board: Board,
  possession: Possession,
  play: Play,
  now: MonotonicTime,
) -> Bool {
  @two_back(possession, play)
    or (board.shows(possession, play) and @may_stay(possession, play, now))
}

// Whether a possession shows the right plays, and isn't left unresolved though two scorers agree.
spec fn Reconciler.is_up_to_date(
  self,
  board: Board,
  possession: Possession,
  now: MonotonicTime,
) -> Bool {
  published = board.published.get(possession - 1) else return false
  (published.verdict.status == :agreed or not @two_agree(possession)) and every play: Play {
    published.verdict.plays.has(play) == @should_show(board, possession, play, now)
  }
}

spec fn Reconciler.is_begun(self, possession: Possession) -> Bool {
  @feeds.any(feed => not feed.standing(possession).is_empty())
}

// Whether a scorer has dropped this play and no two back it, counting feeds that have no say.
spec fn Reconciler.is_lost_as_read(self, possession: Possession, play: Play) -> Bool {
  @feeds.any(feed => feed.ever_logged(possession, play) and not feed.backs(possession, play))
    and not @two_back_as_read(possession, play)
}

spec fn has_post_for(posts: [Post], possession: Int) -> Bool {
  any post in posts { post.possession == possession }
}

// Whether this is true of two different scorers.
spec fn two_scorers(is_true: fn(Scorer) -> Bool) -> Bool {
  (is_true(0) and is_true(1)) or (is_true(0) and is_true(2)) or (is_true(1) and is_true(2))
}

proof fn equal_if_same_plays(one: Set<Play>, other: Set<Play>) {
  claim (one == other) == every play: Play { one.has(play) == other.has(play) }
}
