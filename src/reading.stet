// Reads the scoreboard from its first post to its last, a page at a time.
import ./board { Board, OutOfSequence }
import ./outage { Outage }
import ./pace { Pace }
import ./scoreboard { Scoreboard }

// `so_far` has the pages that have been read. Each page that comes ends `outage`.
pub type Reading { pub readonly so_far: Board, outage: Outage }

pub fn Reading.new() -> Reading {
  Reading { so_far: Board.new(), outage: Outage.new("scoreboard") }
}

// Makes one attempt at the next page, and backs off if the call fails. Returns true once `so_far`
// is the whole scoreboard. It fails, and goes back to the first page, if a post doesn't follow.
pub fn Reading.advance(edit self, scoreboard: Scoreboard, edit pace: Pace) -> Bool
    fails OutOfSequence {
  page = scoreboard.read_page(after: @so_far.post_count(), edit pace) catch e {
    @outage.back_off("{e}")
    return false
  }

  @outage.end()
  for post in page {
    @so_far.apply(post) catch e {
      // The earlier pages may have been lost or replaced since they were read.
      @so_far = Board.new()
      fail e
    }
  }

  page.is_empty()
}
