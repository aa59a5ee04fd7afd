// The scoreboard service, which keeps a numbered list of posts for each game.
import error
import json
import web
import ./board { Post }

pub type Scoreboard { api: web.Client, game: Text }

pub fn at(url: Url, game: Str) -> Scoreboard {
  Scoreboard { api: web.Client { site: web.site(url), timeout: 5s }, game }
}

// After `try_again`, the post may or may not have been stored.
pub type Delivery = stored | try_again(error.Error) | refused(error.Error)

// The post's number is its address, so sending it again can't store it twice.
pub fn Scoreboard.put(self, post: Post) -> Delivery {
  body = json.encode(post)
  call = web.Request { method: "PUT", body: :json(body) }
  match web.verdict(call, @api.send("/games/{@game}/posts/{post.number}", call)) {
    :done(_) => :stored
    :retry(e) | :busy(e) | :outcome_unknown(e) => :try_again(e)
    :give_up(e, _) => :refused(e)
  }
}
