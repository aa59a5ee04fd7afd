// Sends posts to the scoreboard, one at a time.
import tasks
import ./board { Board, Post }
import ./follower { Game, news }
import ./leftovers { Leftovers }
import ./outage { Outage }
import ./scoreboard { Scoreboard }

// `unconfirmed` is a post that may have reached the scoreboard. It's sent again unchanged until
// that's settled, even if the scorers have changed their minds.
pub type Publisher {
  scoreboard: Scoreboard,
  board: Board,
  unconfirmed: Post? = none,
  outage: Outage,
}

pub fn Publisher.new(take scoreboard: Scoreboard) -> Publisher {
  Publisher { scoreboard, board: Board.new(), outage: Outage.new("scoreboard") }
}

// Runs until it's canceled, and fails if the scoreboard refuses a post.
pub fn Publisher.run(edit self) {
  while not tasks.is_canceled() {
    now = Clock.monotonic()
    if @next_post(now) is some(post) {
      @send(post)
    } else {
      _ = news.wait(Game.time_to_deadline(@board, now))
    }
  }
}

// Runs until nothing is due or it's canceled, and fails if the scoreboard refuses a post.
pub fn Publisher.finish(edit self) {
  while not tasks.is_canceled() { @send(@next_post(Clock.monotonic()) else return) }
}

// Returns all that the scoreboard isn't known to have.
pub fn Publisher.leftovers(self) -> Leftovers {
  var board = @board
  if @unconfirmed is some(post) {
    board.apply(post) catch _ { panic("each post is made to follow the last") }
  }

  Leftovers { unconfirmed: @unconfirmed, backlog: Game.backlog(board, Clock.monotonic()) }
}

fn Publisher.next_post(self, now: MonotonicTime) -> Post? {
  @unconfirmed else Game.next_post(@board, now)
}

fn Publisher.send(edit self, post: Post) {
  // A post only counts as sent once the scoreboard has said that it's stored.
  claim before Board.apply(_, applied) { Scoreboard.put(post: applied) returned :stored }

  @unconfirmed = post
  match @scoreboard.put(post) {
    :stored => {
      @outage.end()
      @board.apply(post) catch _ { panic("each post is made to follow the last") }
      @unconfirmed = none
      Log.line("sent {post}")
    }
    :try_again(e) => @outage.wait("{e}", e.wait())
    :refused(e) => fail e
  }
}
