// Posts, and the worker's copy of what they've put on the scoreboard.
import json { Json }
import ./agreement { Status, Verdict }
import ./plays { Play, Possession }

// Posts are numbered from 1, and the scoreboard takes each number once.
pub data Post { number: Int, possession: Possession, status: Status, plays: List<Play> }
pub Post is Json

// What the scoreboard says about a possession, and the number of the post that said it.
pub data Published { verdict: Verdict, post: Int }

// Possession n is at `published[n - 1]`.
pub type Board { pub readonly post_count: Size = 0, pub readonly published: List<Published> = [] }

pub data OutOfSequence { post: Int }

OutOfSequence is Shown {
  fn text(self) -> LogLine { "post {@post} doesn't follow from the ones before it" }
}

pub fn Board.new() -> Board { Board {} }

// Returns none if the game can have no more possessions.
pub fn Board.next_possession(self) -> Possession? { Possession.of(@published.size + 1) }

pub fn Board.can_take(self, post: Post) -> Bool {
  post.number == @post_count + 1 and post.possession == @published.size + 1
}

// Records a post that the scoreboard has stored.
pub fn Board.apply(edit self, post: Post) {
  claim succeeds == (old self).can_take(post)
  claim if fails { identical(self, old self) }

  // No post can be applied twice.
  claim if succeeds { @post_count == post.number and not @can_take(post) }

  if not @can_take(post) { fail OutOfSequence { post: post.number } }

  @post_count += 1
  verdict = Verdict { status: post.status, plays: Set.of(post.plays) }
  @published.push(Published { verdict, post: post.number })
}

// Returns the post that publishes the next possession.
pub fn Board.first_post(self, possession: Possession, verdict: Verdict) -> Post {
  Post {
    number: @post_count + 1,
    possession,
    status: verdict.status,
    plays: in_order(verdict.plays),
  }
}

fn in_order(plays: Set<Play>) -> List<Play> {
  claim every play: Play { result.has(play) == plays.has(play) }

  plays.keys().sorted_by(play => play.position)
}
