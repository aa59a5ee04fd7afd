// Chooses the next post.
part of reconciler

// Returns none if nothing is due. Corrections come first, since the scoreboard is wrong until then.
pub fn Reconciler.next_post(self, board: Board, now: MonotonicTime) -> Post? {
  @choose_post(board, now, settled: 0)
}

// The first `settled` possessions are known to need no correction, and aren't reviewed again.
//
// The claims are grouped by subject, and each is marked as one of three kinds:
// - *Exact* claims together give the one right answer, in the terms of rules.stet.
// - A *rule* is the direct statement of one that must always hold, from NOTES.md.
// - A *covered* claim follows from the exact ones. Like a rule, it's kept because it's worded
//   differently, and so would catch a mistake in their terms.
fn Reconciler.choose_post(self, board: Board, now: MonotonicTime, settled: Size) -> Post? {
  proved require settled <= board.published.size
  proved require every index in 0..settled { @is_up_to_date(board, index + 1, now) }

  // ## Which correction is due

  // Exact: only a possession that's wrong is corrected.
  claim if result is some(post) { not @is_up_to_date(board, post.possession, now) }

  // Exact: corrections go out in the order of their possessions.
  claim if result is some(post) {
    every index in 0..post.possession - 1 { @is_up_to_date(board, index + 1, now) }
  }

  // Exact: none is left out, or waits behind a new possession, even one for late agreement.
  claim if result?.correction is none {
    every index in 0..board.published.size { @is_up_to_date(board, index + 1, now) }
  }

  // Covered by the exact claims together: a correction always changes something.
  claim if result is some(post) and post.correction is some(correction) {
    not correction.withdrawn.is_empty()
      or not correction.added.is_empty()
      or (any figures: Figures {
        post.carries(figures) and board.published[post.possession - 1].verdict.figures != figures
      })
      or (board.published[post.possession - 1].verdict.status == :unresolved
        and post.status == :agreed)
  }

  // ## When a new possession is due

  // Exact, and a rule: it's held until two scorers agree or its deadline passes.
  claim if result is some(post) and post.correction is none and post.status == :unresolved {
    @has_run_out(post.possession, now)
  }

  // Exact, and a rule: it's held no longer than that, whatever the third feed does.
  claim if result is none and board.next_possession() is some(next) {
    not @two_agree(next) and not @has_run_out(next, now)
  }

  // Rule: none goes out that nobody has ended, unless two scorers agree that play has got there.
  claim if result is some(post) and post.correction is none {
    @feeds.any(feed => feed.has_ended(post.possession)) or @two_have_reached(post.possession)
  }

  // Rule: no play that two scorers back is held for good, whatever they leave unsaid, and even
  // behind possessions that nobody logged.
  claim if result is none and now == MonotonicTime.distant_future() {
    every possession: Possession {
      every play: Play {
        possession <= board.published.size or not @two_back(possession, play)
      }
    }
  }

  // Covered by the deadline: nor are points that two scorers give.
  claim if result is none and now == MonotonicTime.distant_future() {
    not (board.next_possession() is some(next) and @has_points(next))
  }

  // ## The post's numbers and status

  // Exact: it's the next post that the scoreboard can take.
  claim if result is some(post) { board.can_take(post) }

  // Exact: it's agreed if two scorers agree, or if it was agreed and its plays don't change.
  claim if result is some(post) {
    (post.status == :agreed)
      == (@two_agree(post.possession)
        or (board.published.get(post.possession - 1) is some(published)
          and published.verdict.status == :agreed
          and every play: Play { post.plays.has(play) == published.verdict.plays.has(play) }))
  }

  // Rule: possessions go out in order, and corrections take the next number and name what they
  // amend.
  claim if result is some(post) {
    if post.correction is some(correction) {
      correction.number == board.correction_count + 1
        and correction.amends == board.published[post.possession - 1].post
    } else {
      post.possession == board.published.size + 1
    }
  }

  // ## Its plays

  // Exact: it has those that two scorers back, and published ones that get the benefit of the
  // doubt.
  claim if result is some(post) {
    every play: Play {
      post.plays.has(play) == @should_show(board, post.possession, play, now)
    }
  }

  // Exact: each list has a position once, so no basket is listed twice, and no shot as both a two
  // and a three. A correction names just the plays that it changes.
  claim if result is some(post) {
    lists_each_position_once(post) and board.is_change_named(post)
  }

  // Rule: it has just the plays that two different scorers back. While a feed is behind, a
  // correction may also leave up a play that's there already.
  claim if result is some(post) {
    every play: Play {
      if @two_back(post.possession, play) {
        post.plays.has(play)
      } else {
        not post.plays.has(play)
          or (@is_any_behind(post.possession) and board.shows(post.possession, play))
      }
    }
  }

  // Rule: no correction is left out for a play that has lost its majority, or gained one.
  claim if result is none {
    every index, published in board.published {
      every play: Play {
        if @two_back(index + 1, play) {
          published.verdict.plays.has(play)
        } else {
          not published.verdict.plays.has(play) or @is_any_behind(index + 1)
        }
      }
    }
  }

  // Covered by `should_show`: no play comes down while the entries that were read show two backers,
  // whoever is behind.
  claim if result is some(post) {
    every play: Play {
      if board.shows(post.possession, play) and @two_back_as_read(post.possession, play) {
        post.plays.has(play)
      }
    }
  }

  // Covered by `is_up_to_date`: a feed that never comes back can't keep up a dropped play that it
  // wasn't seen to back.
  claim if result is none {
    every index, published in board.published {
      every play in published.verdict.plays {
        @two_back_as_read(index + 1, play) or not @is_dropped(index + 1, play, now)
      }
    }
  }

  // Covered by `is_up_to_date`: no retraction that has been read is ignored for good, whichever
  // feeds never come back.
  claim if result is none and now == MonotonicTime.distant_future() {
    every index, published in board.published {
      every play in published.verdict.plays { not @is_lost_as_read(index + 1, play) }
    }
  }

  // ## Its points, players and score

  // Exact: it has the figures that are due, and lists its players in order.
  claim if result is some(post) {
    any figures: Figures {
      post.carries(figures) and @are_due(board, post.possession, figures, now)
    }
  }

  // Exact, and a rule: the score has each possession's latest points, once.
  claim if result is some(post) { board.has_right_score(post) }

  // Rule: nobody gets points unless two scorers each give that many, and no team loses any that two
  // do.
  claim if result is some(post) {
    any figures: Figures {
      post.carries(figures) and @is_fair(board, post.possession, figures)
    }
  }

  // Rule: a team's players never have more points than the team.
  claim if result is some(post) {
    post.points is some(points)
      and post.players_total(:home) <= points.home
      and post.players_total(:away) <= points.away
  }

  // Covered by `are_due`: a basket that stays listed keeps its team's points, unless two scorers
  // who aren't behind give less.
  claim if result is some(post) { @keeps_listed_points(board, post) }

  // Covered by `is_up_to_date`: a feed that never comes back can't keep up a dropped basket's
  // points for good.
  claim if result is none and now == MonotonicTime.distant_future() {
    every index, published in board.published {
      every earner: Earner {
        not @is_too_high_as_read(index + 1, published.verdict, earner)
      }
    }
  }

  // ## The choice itself

  for index in settled..board.published.size {
    invariant every earlier in 0..index { @is_up_to_date(board, earlier + 1, now) }

    if @amendment(board, index + 1, now) is some(verdict) {
      proof due_figures_are_fair(self, board, index + 1, verdict.figures, now)
      post = board.post_for(index + 1, verdict)
      proof due_figures_keep_listed_points(self, board, post, verdict.figures, now)
      return post
    }
  }

  prove every index, published in board.published {
    if now == MonotonicTime.distant_future() {
      every earner: Earner {
        not @is_too_high_as_read(index + 1, published.verdict, earner)
      }
    }
  } by {
    too_high_is_not_due(self, board, index + 1)
  }

  possession = try board.next_possession()
  accounts = @accounts(possession)
  verdict = judge(accounts)
  proof runs_out_only_once_reached(self, possession, accounts, now)
  proof runs_out_before_a_backed_play(self, possession)
  if verdict.status == :unresolved and not @is_overdue(board, now) { return none }
  prove @should_first_give(possession, verdict.figures)
  proof due_figures_are_fair(self, board, possession, verdict.figures, now)
  post = board.post_for(possession, verdict)
  proof due_figures_keep_listed_points(self, board, post, verdict.figures, now)
  post
}

// Returns what a published possession should be corrected to, or none if it's up to date.
fn Reconciler.amendment(
  self,
  board: Board,
  possession: Possession,
  now: MonotonicTime,
) -> Verdict? {
  proved require possession <= board.published.size

  spec published = board.published[possession - 1].verdict
  claim (result is none) == @is_up_to_date(board, possession, now)
  claim if result is some(verdict) {
    needs_correction(published, verdict)
      and has_one_play_per_position(verdict.plays)
      and @should_give(possession, published, verdict.figures, now)
  }

  claim if result is some(verdict) {
    every play: Play {
      verdict.plays.has(play) == @should_show(board, possession, play, now)
    }
  }

  claim if result is some(verdict) {
    (verdict.status == :agreed)
      == (@two_agree(possession)
        or (published.status == :agreed
          and every play: Play { verdict.plays.has(play) == published.plays.has(play) }))
  }

  claim if result is some(verdict) {
    every team: Team {
      verdict.figures.players_total(team) <= verdict.figures.of(Earner { team })
    }
  }

  shown = board.published[possession - 1].verdict
  verdict = @review(possession, shown, now)
  proof only_one_set_of_figures_is_due(self, possession, shown, verdict.figures, shown.figures, now)
  proof equal_if_same_figures(verdict.figures, shown.figures)
  proof equal_if_same_figures(shown.figures, verdict.figures)
  proof equal_if_same_plays(shown.plays, verdict.plays)
  if needs_correction(shown, verdict) { verdict.amending(shown) } else { none }
}
