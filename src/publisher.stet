// Sends posts to the scoreboard, one at a time.
import tasks
import ./board { Board, Post }
import ./follower { Game, news }
import ./leftovers { Leftovers }
import ./outage { Outage }
import ./pace { Pace }
import ./reading { Reading }
import ./scoreboard { Scoreboard }

pub type Publisher {
  scoreboard: Scoreboard,
  pace: Pace,

  // The scoreboard as it was last known, which is empty at the start. While `reading` is set, at
  // the start or after a conflict, it may be out of date, and so nothing is posted.
  board: Board,
  reading: Reading?,

  // A post that may have reached the scoreboard. It's sent again unchanged until that's settled,
  // even if the scorers have changed their minds.
  unconfirmed: Post? = none,

  // Only a stored post ends this, and not a good page, so that endless conflicts still back off.
  outage: Outage,
}

pub fn Publisher.new(take scoreboard: Scoreboard) -> Publisher {
  claim result.reading is not none and result.unconfirmed is none

  Publisher {
    scoreboard,
    pace: Pace.new(),
    board: Board.new(),
    reading: Reading.new(),
    outage: Outage.new("scoreboard"),
  }
}

// Runs until it's canceled, and fails if the scoreboard refuses a post.
pub fn Publisher.run(edit self) {
  claim if fails { @unconfirmed is not none }

  while not tasks.is_canceled() {
    now = Clock.monotonic()
    if not @step(now) { _ = news.wait(Game.time_to_deadline(@board, now)) }
  }
}

// Like `run`, but it also ends once the feeds have been read and nothing is due.
pub fn Publisher.finish(edit self) {
  @pace = Pace.new()  // A shutdown begins by trying at once.
  while not tasks.is_canceled() {
    now = Clock.monotonic()
    if @step(now) { continue }
    if Game.unread().is_empty() { return }
    _ = news.wait(Game.time_to_deadline(@board, now))
  }
}

// Returns all that the scoreboard isn't known to have. It goes by `board` even during a reading,
// whose pages may be only the start of the scoreboard, since a guess is more use than no report.
// The report then says that it may be out of date.
pub fn Publisher.leftovers(self) -> Leftovers {
  claim result.unconfirmed == @unconfirmed and result.is_board_known == (@reading is none)
  claim last Game.unread() returned unread and result.unread == unread

  // The backlog is the reconciler's, for the scoreboard as it is once the post in doubt is stored.
  claim any Game.backlog(asked, _) returned found {
    result.backlog == found
      and if @unconfirmed is some(post) {
        asked.post_count() == post.number
      } else {
        identical(asked, @board)
      }
  }

  var board = @board
  if @unconfirmed is some(post) {
    board.apply(post) catch _ { panic("each post is made to follow the last") }
  }

  backlog = Game.backlog(board, Clock.monotonic())
  Leftovers {
    is_board_known: @reading is none,
    unread: Game.unread(),
    unconfirmed: @unconfirmed,
    backlog,
  }
}

// Makes one attempt at whatever is next, or else waits as the scoreboard asked, after which the
// post may be out of date. Returns false, without waiting, if there's nothing to do.
fn Publisher.step(edit self, now: MonotonicTime) -> Bool {
  // Nothing is posted until the scoreboard has been read. A post in doubt is sent again unchanged,
  // and any other is the one that the reconciler chose for this board.
  claim before Scoreboard.put(_, sent, _) {
    old @reading is none
      and if old @unconfirmed is some(post) {
        sent == post
      } else {
        any Game.next_post(board, time) returned chosen {
          identical(board, old @board) and time == now and chosen == sent
        }
      }
  }

  if @reading is not none {
    if @pace.is_ready() { @read_page() } else { @pace.sleep_until_ready() }
  } else {
    post = @unconfirmed else Game.next_post(@board, now) else return false
    if @pace.is_ready() { @send(post) } else { @pace.sleep_until_ready() }
  }

  true
}

fn Publisher.read_page(edit self) {
  // The scoreboard is only known once it has no more posts, and the reconciler is told what it had.
  claim if @reading is none {
    identical(old @reading?.so_far, @board)
      and (any Scoreboard.read_page(_, after, _) returned page {
        after == @board.post_count() and page.is_empty()
      })
      and any Game.take_over(told, _) returned _ { identical(told, @board) }
  }

  // A call that fails costs none of the pages that were read.
  claim if Scoreboard.read_page failed { identical(@reading?.so_far, old @reading?.so_far) }

  edit reading = @reading else panic("a page is only read during a reading")
  is_whole = reading.advance(@scoreboard, edit @pace) catch e { return @outage.back_off("{e}") }
  if not is_whole { return }

  @board = reading.so_far
  @reading = none
  Game.take_over(@board, Clock.monotonic())
  news.wake_all()
  Log.line("scoreboard: read, and the next post is number {@board.post_count() + 1}")
}

fn Publisher.send(edit self, post: Post) {
  // A post only counts as sent once the scoreboard has said that it's stored.
  claim before Board.apply(_, applied) { Scoreboard.put(post: applied) returned :stored }

  // Until then it stays in doubt, even if it's refused, or else the scoreboard is read afresh. An
  // attempt that's turned away neither raises a doubt nor settles one.
  claim if Scoreboard.put returned :stored {
    @unconfirmed is none and @board.post_count() == post.number
  } else if Scoreboard.put returned :conflict {
    @unconfirmed is none and @reading?.so_far.post_count() == 0
  } else if Scoreboard.put returned :turned_away(_) {
    @unconfirmed == old @unconfirmed and identical(@board, old @board)
  } else {
    @unconfirmed == post and identical(@board, old @board)
  }

  earlier = replace(edit @unconfirmed, post)
  match @scoreboard.put(post, edit @pace) {
    :stored => {
      @outage.end()
      @board.apply(post) catch _ { panic("each post is made to follow the last") }
      @unconfirmed = none
      Log.line("sent {post}")
    }
    :conflict => {
      // Another worker got there first, or an earlier run's last post arrived late.
      @unconfirmed = none
      @reading = Reading.new()
      @outage.back_off("its posts have changed, and have to be read again")
    }
    :turned_away(e) => {
      @unconfirmed = earlier
      @outage.back_off("{e}")
    }
    :in_doubt(e) => @outage.back_off("{e}")
    :refused(e) => fail e
  }
}
