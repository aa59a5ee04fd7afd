// Facts about the rules, which the reconciler's proofs use.
part of reconciler

proof fn equal_if_same_plays(one: Set<Play>, other: Set<Play>) {
  claim (one == other) == every play: Play { one.has(play) == other.has(play) }
}

proof fn due_figures_are_fair(
  reconciler: Reconciler,
  board: Board,
  possession: Possession,
  figures: Figures,
  now: MonotonicTime,
) {
  require reconciler.are_due(board, possession, figures, now)

  claim reconciler.is_fair(board, possession, figures)

  prove every scorer: Scorer {
    every earner: Earner { reconciler.gives_as_read(scorer, possession, earner) >= 0 }
  }
}

proof fn only_one_set_of_figures_is_due(
  reconciler: Reconciler,
  possession: Possession,
  shown: Verdict,
  one: Figures,
  other: Figures,
  now: MonotonicTime,
) {
  require reconciler.should_give(possession, shown, one, now)

  claim reconciler.should_give(possession, shown, other, now) == (one == other)

  equal_if_same_figures(one, other)
  prove every one_found: Figures {
    every other_found: Figures {
      if one.is_limited_from(one_found)
          and other.is_limited_from(other_found)
          and every earner: Earner { one_found.of(earner) == other_found.of(earner) } {
        one == other
      }
    }
  } by {
    limit_has_one_answer(one, one_found, other, other_found)
  }
}

proof fn same_figures_are_due(
  reconciler: Reconciler,
  possession: Possession,
  shown: Verdict,
  now: MonotonicTime,
  later: MonotonicTime,
) {
  require reconciler.should_give(possession, shown, shown.figures, now)
  require every scorer: Scorer {
    reconciler.is_catch_up_over(scorer, now) == reconciler.is_catch_up_over(scorer, later)
  }

  claim reconciler.should_give(possession, shown, shown.figures, later)

  prove every earner: Earner {
    reconciler.figure(possession, shown, earner, now)
      == reconciler.figure(possession, shown, earner, later)
  }
}

proof fn too_high_is_not_due(reconciler: Reconciler, possession: Possession, shown: Verdict) {
  require reconciler.should_give(possession, shown, shown.figures, MonotonicTime.distant_future())

  claim every earner: Earner {
    not reconciler.is_too_high_as_read(possession, shown, earner)
  }
}
