// The rules that the reconciler's claims are stated in. They read the feeds and the board
// themselves, so that one slip can't change both them and the code that chooses a post. They share
// only lookups with that code, and three functions that claim exactly what they return:
// `Feed.account`, `Verdict.rests_on_its_plays` and `Board.next_possession`.
part of reconciler

// Whether this feed isn't behind on this possession. A feed is behind on what was on the scoreboard
// until it has been read to its end since.
spec fn Reconciler.has_say(self, scorer: Scorer, possession: Possession) -> Bool {
  takeover = @takeover else return true
  possession > takeover.possessions or not takeover.is_behind[scorer]
}

spec fn Reconciler.backs(self, scorer: Scorer, possession: Possession, play: Play) -> Bool {
  @has_say(scorer, possession) and @feeds[scorer].backs(possession, play)
}

spec fn Reconciler.has_ended(self, scorer: Scorer, possession: Possession) -> Bool {
  @has_say(scorer, possession) and @feeds[scorer].has_ended(possession)
}

spec fn Reconciler.two_back(self, possession: Possession, play: Play) -> Bool {
  two_scorers(scorer => @backs(scorer, possession, play))
}

// Like `two_back`, but it counts feeds that are behind.
spec fn Reconciler.two_back_as_read(self, possession: Possession, play: Play) -> Bool {
  two_scorers(scorer => @feeds[scorer].backs(possession, play))
}

// Whether two different scorers have ended this possession, and back exactly the same plays.
spec fn Reconciler.two_agree(self, possession: Possession) -> Bool {
  @pair_agrees(0, 1, possession) or @pair_agrees(0, 2, possession) or @pair_agrees(1, 2, possession)
}

spec fn Reconciler.pair_agrees(self, one: Scorer, other: Scorer, possession: Possession) -> Bool {
  @has_ended(one, possession) and @has_ended(other, possession) and every play: Play {
    @backs(one, possession, play) == @backs(other, possession, play)
  }
}

// A possession is over once one scorer has ended it, or two have gone on to the same later one.
spec fn Reconciler.was_over_by(self, possession: Possession, time: MonotonicTime) -> Bool {
  @feeds.any(feed => feed.had_ended_by(possession, time)) or any later: Possession {
    later > possession and two_scorers(scorer => @feeds[scorer].had_begun_by(later, time))
  }
}

// Whether two scorers have entries in this possession, or both in some later one.
spec fn Reconciler.two_have_reached(self, possession: Possession) -> Bool {
  any reached: Possession {
    reached >= possession and two_scorers(scorer => not @feeds[scorer].standing(reached).is_empty())
  }
}

// Whether it has points or two scorers back one of its plays, and no feed has had a new entry for
// four times `hold`.
spec fn Reconciler.is_left_open(self, possession: Possession, now: MonotonicTime) -> Bool {
  @feeds.all(feed => feed.last_heard_at + @hold * 4 <= now)
    and (@has_points(possession) or any play: Play { @two_back(possession, play) })
}

// Whether this possession has been over for `hold`, or is left open.
spec fn Reconciler.has_run_out(self, possession: Possession, now: MonotonicTime) -> Bool {
  @is_left_open(possession, now)
    or any time: MonotonicTime { @was_over_by(possession, time) and time + @hold <= now }
}

// Whether a scorer whose time to catch up is over has dropped this play.
spec fn Reconciler.is_dropped(
  self,
  possession: Possession,
  play: Play,
  now: MonotonicTime,
) -> Bool {
  any scorer: Scorer {
    @is_catch_up_over(scorer, now) and @feeds[scorer].has_dropped(possession, play)
  }
}

// Whether `hold` has passed since the scoreboard was read, and also since this feed's last new
// entry unless it has been read to its end.
spec fn Reconciler.is_catch_up_over(self, scorer: Scorer, now: MonotonicTime) -> Bool {
  @takeover is some(takeover)
    and takeover.at + @hold <= now
    and (not takeover.is_behind[scorer] or @feeds[scorer].last_heard_at + @hold <= now)
}

// Whether the next possession's deadline, or a feed's for catching up, falls between these times.
spec fn Reconciler.passes_deadline(
  self,
  board: Board,
  from: MonotonicTime,
  to: MonotonicTime,
) -> Bool {
  (board.next_possession() is some(next) and @has_run_out(next, from) != @has_run_out(next, to))
    or any scorer: Scorer {
      @is_catch_up_over(scorer, from) != @is_catch_up_over(scorer, to)
    }
}

// Whether a play that's on the scoreboard gets the benefit of the doubt.
spec fn Reconciler.may_stay(self, possession: Possession, play: Play, now: MonotonicTime) -> Bool {
  two_scorers(scorer => @backs(scorer, possession, play) or not @has_say(scorer, possession))
    and (@two_back_as_read(possession, play) or not @is_dropped(possession, play, now))
}

spec fn Reconciler.should_show(
  self,
  board: Board,
  possession: Possession,
  play: Play,
  now: MonotonicTime,
) -> Bool {
  @two_back(possession, play)
    or (board.shows(possession, play) and @may_stay(possession, play, now))
}

// What this scorer's feed is seen to give this team or player, even if it's behind.
spec fn Reconciler.gives_as_read(
  self,
  scorer: Scorer,
  possession: Possession,
  earner: Earner,
) -> Int {
  earner.total(@feeds[scorer].account(possession).plays)
}

spec fn Reconciler.two_give_as_read(self, possession: Possession, earner: Earner) -> Int {
  middle(
    @gives_as_read(0, possession, earner),
    @gives_as_read(1, possession, earner),
    @gives_as_read(2, possession, earner),
  )
}

// The second highest total, where a feed that's behind counts as giving `assumed`.
spec fn Reconciler.two_give(self, possession: Possession, earner: Earner, assumed: Int) -> Int {
  middle(
    if @has_say(0, possession) { @gives_as_read(0, possession, earner) } else { assumed },
    if @has_say(1, possession) { @gives_as_read(1, possession, earner) } else { assumed },
    if @has_say(2, possession) { @gives_as_read(2, possession, earner) } else { assumed },
  )
}

spec fn Reconciler.has_points(self, possession: Possession) -> Bool {
  any team: Team { @two_give(possession, Earner { team }, 0) > 0 }
}

// Whether this basket may have counted toward this team's or player's figure.
spec fn may_have_counted(shown: Verdict, earner: Earner, play: Play) -> Bool {
  earner.credit(play) > 0 and (shown.plays.has(play) or not shown.rests_on_its_plays())
}

// Whether a basket that may have counted toward this figure is dropped, and that counts by now.
spec fn Reconciler.is_shaken(
  self,
  possession: Possession,
  shown: Verdict,
  earner: Earner,
  now: MonotonicTime,
) -> Bool {
  any play: Play {
    may_have_counted(shown, earner, play) and @is_dropped(possession, play, now)
  }
}

// What this team or player gets from the plays that should take the place of what's shown.
spec fn Reconciler.listed_worth(
  self,
  possession: Possession,
  shown: Verdict,
  earner: Earner,
  now: MonotonicTime,
) -> Int {
  opaque
  @listed(possession, shown, now).keys().sum(play => earner.credit(play))
}

spec fn Reconciler.listed(
  self,
  possession: Possession,
  shown: Verdict,
  now: MonotonicTime,
) -> SpecSet<Play> {
  opaque

  claim every play: Play {
    result.has(play)
      == (@two_back(possession, play)
        or (shown.plays.has(play) and @may_stay(possession, play, now)))
  }

  // Any two scorers include one of the first two.
  logged = (@feeds[0].standing(possession) + @feeds[1].standing(possession)).filter_map(
    entry => entry.play
  )
  staying = SpecSet.of(shown.plays.keys()).filter(play => @may_stay(possession, play, now))
  SpecSet.of(logged).filter(play => @two_back(possession, play)).union(staying)
}

// A published possession's figure, before the limit on a team's players.
spec fn Reconciler.figure(
  self,
  possession: Possession,
  shown: Verdict,
  earner: Earner,
  now: MonotonicTime,
) -> Int {
  opaque
  figure = @two_give(possession, earner, shown.figures.of(earner))
  if @is_shaken(possession, shown, earner, now) {
    listed_worth = @listed_worth(possession, shown, earner, now)
    min(figure, max(@two_give_as_read(possession, earner), listed_worth))
  } else {
    figure
  }
}

// Whether these are the figures that should take the place of what's shown.
spec fn Reconciler.should_give(
  self,
  possession: Possession,
  shown: Verdict,
  figures: Figures,
  now: MonotonicTime,
) -> Bool {
  opaque
  any found: Figures {
    figures.is_limited_from(found)
      and every earner: Earner { found.of(earner) == @figure(possession, shown, earner, now) }
  }
}

// Whether these are the figures for a possession's first post.
spec fn Reconciler.should_first_give(self, possession: Possession, figures: Figures) -> Bool {
  opaque
  any found: Figures {
    figures.is_limited_from(found)
      and every earner: Earner { found.of(earner) == @two_give(possession, earner, 0) }
  }
}

// Whether nobody has points that two scorers don't each give, unless they're published already and
// a feed is behind. Nor does a team lack any that two scorers who aren't behind give it.
spec fn Reconciler.is_fair(self, board: Board, possession: Possession, figures: Figures) -> Bool {
  opaque
  is_in_doubt = not every scorer: Scorer { @has_say(scorer, possession) }
  is_backed = every earner: Earner {
    two_scorers(scorer => @gives_as_read(scorer, possession, earner) >= figures.of(earner))
      or (is_in_doubt and figures.of(earner) <= board.gives(possession, earner))
  }

  is_backed and every team: Team {
    figures.of(Earner { team }) >= @two_give(possession, Earner { team }, 0)
  }
}

// Whether each team keeps the published points that this post's plays are worth, unless two scorers
// who aren't behind give it no more than the post does.
spec fn Reconciler.keeps_listed_points(self, board: Board, post: Post) -> Bool {
  opaque
  post.points is some(points) and every team: Team {
    earner = Earner { team }
    figure = if team == :home { points.home } else { points.away }
    worth = post.plays.sum(play => earner.credit(play))
    figure >= min(board.gives(post.possession, earner), worth) or two_scorers(scorer => {
      @has_say(scorer, post.possession)
        and @gives_as_read(scorer, post.possession, earner) <= figure
    })
  }
}

// Whether these are the figures for a possession's next post, be it the first or a correction.
spec fn Reconciler.are_due(
  self,
  board: Board,
  possession: Possession,
  figures: Figures,
  now: MonotonicTime,
) -> Bool {
  published =
    board.published.get(possession - 1) else return @should_first_give(possession, figures)
  @should_give(possession, published.verdict, figures, now)
}

// Whether a possession has the right plays and figures, and isn't left unresolved though two
// scorers agree.
spec fn Reconciler.is_up_to_date(
  self,
  board: Board,
  possession: Possession,
  now: MonotonicTime,
) -> Bool {
  published = board.published.get(possession - 1) else return false
  @should_give(possession, published.verdict, published.verdict.figures, now)
    and (published.verdict.status == :agreed or not @two_agree(possession))
    and every play: Play {
      published.verdict.plays.has(play) == @should_show(board, possession, play, now)
    }
}

spec fn Reconciler.is_begun(self, possession: Possession) -> Bool {
  @feeds.any(feed => not feed.standing(possession).is_empty())
}

// Whether a scorer has dropped this play and no two back it, counting feeds that are behind.
spec fn Reconciler.is_lost_as_read(self, possession: Possession, play: Play) -> Bool {
  @feeds.any(feed => feed.has_dropped(possession, play)) and not @two_back_as_read(possession, play)
}

// Whether a scorer has dropped a basket that may have counted toward this figure, no two are seen
// to give that much, counting feeds that are behind, and the listed baskets are worth less.
spec fn Reconciler.is_too_high_as_read(
  self,
  possession: Possession,
  shown: Verdict,
  earner: Earner,
) -> Bool {
  opaque
  floor = max(@two_give_as_read(possession, earner), earner.total(shown.plays))
  shown.figures.of(earner) > floor and any play: Play {
    may_have_counted(shown, earner, play) and @feeds.any(feed => feed.has_dropped(possession, play))
  }
}

spec fn has_post_for(posts: [Post], possession: Int) -> Bool {
  any post in posts { post.possession == possession }
}

// Whether this is true of two different scorers.
spec fn two_scorers(is_true: fn(Scorer) -> Bool) -> Bool {
  (is_true(0) and is_true(1)) or (is_true(0) and is_true(2)) or (is_true(1) and is_true(2))
}
