// What's left to report when the worker stops. Nothing here decides what's posted.
part of reconciler

// `posts` are due, in this order. After those, the `uncorrected` possessions would still be waiting
// for a feed to catch up, and the `held` ones to be published.
pub data Backlog { posts: List<Post>, uncorrected: List<Possession>, held: List<Possession> }

pub fn Reconciler.backlog(self, take board: Board, now: MonotonicTime) -> Backlog {
  claim result.posts.first() == @next_post(old board, now)

  // Every possession that a scorer has begun is published or reported.
  claim every possession: Possession {
    if @is_begun(possession) and possession > old board.published.size {
      has_post_for(result.posts, possession) or result.held.has(possession)
    }
  }

  // Every correction that's due is reported.
  claim every index in 0..old board.published.size {
    @is_up_to_date(old board, index + 1, now) or has_post_for(result.posts, index + 1)
  }

  // So is every retraction that costs a play its majority, even in a feed that's behind.
  claim every index, published in old board.published {
    if any play in published.verdict.plays { @is_lost_as_read(index + 1, play) } {
      has_post_for(result.posts, index + 1) or result.uncorrected.has(index + 1)
    }
  }

  // And so is every one that leaves a figure higher than two scorers are seen to give, and than its
  // listed baskets are worth.
  claim every index, published in old board.published {
    if any earner: Earner { @is_too_high_as_read(index + 1, published.verdict, earner) } {
      has_post_for(result.posts, index + 1) or result.uncorrected.has(index + 1)
    }
  }

  // A published possession is never merely held, and it's only uncorrected while a feed is behind.
  claim every possession in result.held {
    @is_begun(possession) and possession > old board.published.size
  }

  claim every possession in result.uncorrected { @is_any_behind(possession) }

  // Reviewing the whole scoreboard for each post would make a long report overrun the grace period.
  var posts = List<Post>(), settled = 0
  while @choose_post(board, now, settled) is some(post) {
    invariant 0 <= settled <= board.published.size
    invariant every index in 0..settled { @is_up_to_date(board, index + 1, now) }
    invariant if posts.is_empty() {
      identical(board, old board) and settled == 0
    } else {
      posts.first() == @next_post(old board, now)
    }

    invariant board.published.size >= old board.published.size
    invariant every index in 0..board.published.size {
      has_post_for(posts, index + 1)
        or (index < old board.published.size
          and identical(board.published[index], (old board).published[index]))
    }

    board.apply(post) catch _ { panic("each post is made to follow the last") }
    settled = post.possession - 1
    posts.push(post)
  }

  begun = Set.of(@feeds.flat_map(feed => feed.possessions())).keys().sorted()
  held = begun.filter(possession => possession > board.published.size)
  Backlog { posts, uncorrected: @awaiting_catch_up(board), held }
}

// Returns the published possessions whose correction is only waiting for a feed that's behind:
// either for its time to run out, or for it to be read to its end.
fn Reconciler.awaiting_catch_up(self, board: Board) -> List<Possession> {
  claim every index, published in board.published {
    if @is_any_behind(index + 1)
        and any play in published.verdict.plays { @is_lost_as_read(index + 1, play) } {
      result.has(index + 1)
    }
  }

  claim every index, published in board.published {
    if @is_any_behind(index + 1)
        and any earner: Earner { @is_too_high_as_read(index + 1, published.verdict, earner) } {
      result.has(index + 1)
    }
  }

  claim every possession in result { @is_any_behind(possession) }

  var waiting = List<Possession>()
  for index, published in board.published {
    shown = published.verdict
    if @is_any_behind(index + 1) and needs_correction(shown, @review_for_report(index + 1, shown)) {
      waiting.push(index + 1)
    }
  }

  waiting
}

// Like `review`, but as if no feed were behind and every dropping counted at once. It only says
// what's reported as uncorrected, and no post is made from it. A play or a figure that no scorer is
// seen to have dropped stays, since its backers' entries may be unread.
fn Reconciler.review_for_report(self, possession: Possession, shown: Verdict) -> Verdict {
  claim every play in result.plays { not @is_lost_as_read(possession, play) }
  claim every earner: Earner {
    if @is_too_high_as_read(possession, shown, earner) {
      result.figures.of(earner) < shown.figures.of(earner)
    }
  }

  accounts = @accounts_as_read(possession)
  dropped = @dropped_from(shown, possession, scorers)
  undropped = shown.plays.difference(dropped)
  prove every earner: Earner {
    if @is_too_high_as_read(possession, shown, earner) {
      dropped.any(play => earner.scores_by(play))
    }
  }

  seen = figures_of(accounts)
  figures = lowered(shown.figures, dropped, seen, listed: shown.plays).at_least(seen)
  verdict = judge(accounts)
  prove every play in verdict.plays { @two_back_as_read(possession, play) }
  prove every play in undropped { not @is_lost_as_read(possession, play) }
  Verdict { ..verdict.keeping(undropped), figures: figures.within_team_points() }
}
