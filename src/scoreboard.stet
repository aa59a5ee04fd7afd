// The scoreboard service, which keeps a numbered list of posts for each game.
import error
import json { Json }
import web
import ./board { OutOfSequence, Post }
import ./client
import ./pace { Pace }

pub type Scoreboard { api: web.Client, game: Text }

pub fn at(url: Url, game: Str) -> Scoreboard { Scoreboard { api: client.at(url), game } }

data Page is Json { posts: List<Post> }

// Returns the next few posts, or an empty list if there are no more. It fails if the page skips or
// repeats one.
pub fn Scoreboard.read_page(self, after: Int, edit pace: Pace) -> List<Post> {
  page = client.get_page<Page>(@api, "/games/{@game}/posts?after={after}", edit pace)
  for index, post in page.posts {
    if post.number != after + index + 1 {
      fail error.other("{OutOfSequence { post: post.number }}")
    }
  }

  page.posts
}

// `conflict` means that the post's number is taken by another post, or isn't the next. After
// `turned_away` this attempt certainly stored nothing, and after `in_doubt` it may have.
pub type Delivery =
  | stored
  | conflict
  | turned_away(error.Error)
  | in_doubt(error.Error)
  | refused(error.Error)

// The post's number is its address, so sending it again can't store it twice.
pub fn Scoreboard.put(self, post: Post, edit pace: Pace) -> Delivery {
  claim if result is :stored {
    any web.Client.send(_, _, _) returned sent { sent.status() is some(200 | 201) }
  }

  claim if result is :turned_away(_) {
    every web.Client.send(_, _, _) returned sent { sent.denies_effect() }
  }

  body = json.encode(post)
  call = web.Request { method: "PUT", body: :json(body) }
  sent = pace.send(@api, "/games/{@game}/posts/{post.number}", call)
  if sent.status() == 409 { return :conflict }

  match web.verdict(call, sent) {
    :done(response) if response.status is 200 | 201 => :stored
    :done(response) => :in_doubt(error.other("a {response.status} doesn't say that it's stored"))
    :retry(e) | :busy(e) if e.had_no_effect() => :turned_away(e)
    :retry(e) | :busy(e) | :outcome_unknown(e) => :in_doubt(e)
    :give_up(e, _) => :refused(e)
  }
}
