// Decides what to post next, from the three feeds, the scoreboard and the time. It keeps no queue
// of posts, so a play that's retracted before its turn never goes out.
import ./agreement {
  Accounts, judge, needs_correction, scorer_count, two_scorers_agree, two_scorers_back,
}
import ./board { Board, Post }
import ./feed { Entry, Feed, MissingEntry, has_one_play_per_position }
import ./plays { Play, Possession }

pub type Scorer = Int where 0 <= it < scorer_count

// `hold` is how long a possession that's over may wait for agreement.
pub type Reconciler { feeds: [Feed; scorer_count], hold: Duration }

pub fn Reconciler.new(hold: Duration) -> Reconciler {
  Reconciler { feeds: [Feed.new(), Feed.new(), Feed.new()], hold }
}

pub fn Reconciler.heard(self, scorer: Scorer) -> Int { @feeds[scorer].heard }

pub fn Reconciler.record(edit self, scorer: Scorer, entry: Entry, now: MonotonicTime)
    fails MissingEntry {
  // A scorer can't speak for another.
  claim every other in 0..scorer_count {
    other == scorer or identical(@feeds[other], (old @feeds)[other])
  }

  @feeds[scorer].record(entry, now)
}

fn Reconciler.accounts(self, possession: Possession) -> Accounts {
  [@feeds[0].account(possession), @feeds[1].account(possession), @feeds[2].account(possession)]
}

// Returns when the next possession goes out even without agreement, or none if it isn't over.
//
// It's over once one scorer ends it, or two go on to later ones. It takes two, or one mistyped
// number would close every possession up to it before they'd been played.
pub fn Reconciler.deadline(self, board: Board) -> MonotonicTime? {
  possession = try board.next_possession()
  var signs = @feeds.filter_map(feed => feed.ended_at(possession))
  departures = @feeds.filter_map(feed => feed.moved_on_at(possession)).sorted()
  if departures.get(1) is some(second) { signs.push(second) }
  (try signs.min()) + @hold
}

// Returns none if nothing is due. Corrections come first, since the scoreboard is wrong until then.
pub fn Reconciler.next_post(self, board: Board, now: MonotonicTime) -> Post? {
  // Possessions go out in order, and corrections take the next number and name what they amend.
  claim if result is some(post) { board.can_take(post) }

  // A post has just the plays that two different scorers back.
  claim if result is some(post) {
    every play: Play {
      post.plays.has(play) == two_scorers_back(@accounts(post.possession), play)
    }
  }

  // One shot never counts as both a two and a three.
  claim if result is some(post) { has_one_play_per_position(Set.of(post.plays)) }

  // A possession is held until two scorers agree or its deadline passes.
  claim if result is some(post) {
    (post.status == :agreed) == two_scorers_agree(@accounts(post.possession))
  }

  claim if result is some(post) and post.correction is none and post.status == :unresolved {
    @is_overdue(board, now)
  }

  // It's held no longer than that, whatever the third feed does.
  claim if result is none and board.next_possession() is some(next) {
    not two_scorers_agree(@accounts(next)) and not @is_overdue(board, now)
  }

  // No correction is left out.
  claim if result is none {
    every index, published in board.published {
      every play: Play {
        published.verdict.plays.has(play) == two_scorers_back(@accounts(index + 1), play)
      }
    }
  }

  for index, published in board.published {
    verdict = judge(@accounts(index + 1))
    if needs_correction(published.verdict, verdict) { return board.post_for(index + 1, verdict) }
  }

  possession = try board.next_possession()
  verdict = judge(@accounts(possession))
  if verdict.status == :unresolved and not @is_overdue(board, now) { return none }
  board.post_for(possession, verdict)
}

fn Reconciler.is_overdue(self, board: Board, now: MonotonicTime) -> Bool {
  @deadline(board) is some(deadline) and now >= deadline
}

// `posts` are due, in this order. `held` are the possessions that some scorer has begun, and that
// would still be unpublished after those.
pub data Backlog { posts: List<Post>, held: List<Possession> }

pub fn Reconciler.backlog(self, take board: Board, now: MonotonicTime) -> Backlog {
  var posts = List<Post>()
  while @next_post(board, now) is some(post) {
    board.apply(post) catch _ { panic("each post is made to follow the last") }
    posts.push(post)
  }

  begun = Set.of(@feeds.flat_map(feed => feed.possessions())).keys().sorted()
  Backlog { posts, held: begun.filter(possession => possession > board.published.size) }
}
