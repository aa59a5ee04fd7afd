// Facts about the rules. The first is a promise of its own, and the reconciler's proofs use the
// rest.
part of reconciler

// A worker with nothing to post can sleep for `time_to_deadline`, and be late with nothing.
pub proof fn nothing_falls_due_in_sleep(
  reconciler: Reconciler,
  board: Board,
  now: MonotonicTime,
  later: MonotonicTime,
) {
  require reconciler.next_post(board, now) is none
  require now <= later, later - now < reconciler.time_to_deadline(board, now)

  claim reconciler.next_post(board, later) is none

  prove every index in 0..board.published.size {
    reconciler.is_up_to_date(board, index + 1, later)
  } by {
    same_figures_are_due(reconciler, board, index + 1, now, later)
  }
}

proof fn equal_if_same_plays(one: Set<Play>, other: Set<Play>) {
  claim (one == other) == every play: Play { one.has(play) == other.has(play) }
}

proof fn due_figures_are_fair(
  reconciler: Reconciler,
  board: Board,
  possession: Possession,
  figures: Figures,
  now: MonotonicTime,
) {
  require reconciler.are_due(board, possession, figures, now)

  claim reconciler.is_fair(board, possession, figures)

  prove every scorer: Scorer {
    every earner: Earner { reconciler.gives_as_read(scorer, possession, earner) >= 0 }
  }
}

proof fn listed_worth_is_total(
  reconciler: Reconciler,
  possession: Possession,
  shown: Verdict,
  plays: Set<Play>,
  now: MonotonicTime,
) {
  require every play: Play {
    plays.has(play) == reconciler.listed(possession, shown, now).has(play)
  }

  claim every earner: Earner {
    reconciler.listed_worth(possession, shown, earner, now) == earner.total(plays)
  }

  permutation_if_same_members(plays.keys(), reconciler.listed(possession, shown, now).keys())
}

proof fn due_figures_keep_listed_points(
  reconciler: Reconciler,
  board: Board,
  post: Post,
  figures: Figures,
  now: MonotonicTime,
) {
  require post.carries(figures), reconciler.are_due(board, post.possession, figures, now)
  require lists_each_position_once(post)
  require every play: Play {
    post.plays.has(play) == reconciler.should_show(board, post.possession, play, now)
  }

  claim reconciler.keeps_listed_points(board, post)

  if board.published.get(post.possession - 1) is some(published) {
    listed = reconciler.listed(post.possession, published.verdict, now)
    permutation_if_same_members(post.plays, listed.keys())
  }
}

proof fn only_one_set_of_figures_is_due(
  reconciler: Reconciler,
  possession: Possession,
  shown: Verdict,
  one: Figures,
  other: Figures,
  now: MonotonicTime,
) {
  require reconciler.should_give(possession, shown, one, now)

  claim reconciler.should_give(possession, shown, other, now) == (one == other)

  equal_if_same_figures(one, other)
  prove every one_found: Figures {
    every other_found: Figures {
      if one.is_limited_from(one_found)
          and other.is_limited_from(other_found)
          and every earner: Earner { one_found.of(earner) == other_found.of(earner) } {
        one == other
      }
    }
  } by {
    limit_has_one_answer(one, one_found, other, other_found)
  }
}

proof fn same_figures_are_due(
  reconciler: Reconciler,
  board: Board,
  possession: Possession,
  now: MonotonicTime,
  later: MonotonicTime,
) {
  require reconciler.is_up_to_date(board, possession, now)
  require every scorer: Scorer {
    reconciler.is_catch_up_over(scorer, now) == reconciler.is_catch_up_over(scorer, later)
  }

  spec shown = board.published[possession - 1].verdict
  claim reconciler.should_give(possession, shown, shown.figures, later)

  listed_worth_is_total(reconciler, possession, shown, shown.plays, now)
  listed_worth_is_total(reconciler, possession, shown, shown.plays, later)
  prove every earner: Earner {
    reconciler.figure(possession, shown, earner, now)
      == reconciler.figure(possession, shown, earner, later)
  }
}

proof fn too_high_is_not_due(reconciler: Reconciler, board: Board, possession: Possession) {
  require reconciler.is_up_to_date(board, possession, MonotonicTime.distant_future())

  spec shown = board.published[possession - 1].verdict
  claim every earner: Earner {
    not reconciler.is_too_high_as_read(possession, shown, earner)
  }

  listed_worth_is_total(reconciler, possession, shown, shown.plays, MonotonicTime.distant_future())
}

proof fn runs_out_only_once_reached(
  reconciler: Reconciler,
  possession: Possession,
  accounts: Accounts,
  now: MonotonicTime,
) {
  require every scorer: Scorer {
    every play in accounts[scorer].plays { reconciler.backs(scorer, possession, play) }
  }

  require every earner: Earner {
    two_scorers_give(accounts, earner) == reconciler.two_give(possession, earner, 0)
  }

  claim if reconciler.has_run_out(possession, now) {
    reconciler.feeds.any(feed => feed.has_ended(possession))
      or reconciler.two_have_reached(possession)
  }
}

proof fn runs_out_before_a_backed_play(reconciler: Reconciler, possession: Possession) {
  spec end = MonotonicTime.distant_future()
  claim every later: Possession {
    every play: Play {
      if later > possession and reconciler.two_back(later, play) {
        reconciler.has_run_out(possession, end)
      }
    }
  } by {
    prove two_scorers(scorer => reconciler.feeds[scorer].had_begun_by(later, end))
  }
}
