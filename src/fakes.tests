// The two services that README.md describes. The scoreboard reads only the JSON, and checks the
// rules on every post that it's sent.
import json
import server/scenarios { FakeResponse, PeerRequest, Peers }
import ./feed { Entry, Event }

const page_size = 3

pub const too_many_calls = FakeResponse { status: 429, headers: [("Retry-After", "1")] }

// `feeds` has each entry's JSON, by its feed's name. `points` has the `points` of each possession's
// latest post, home and away. `plays_worth` is what both teams' published plays are worth together.
//
// The scoreboard's GETs go round and round `read_faults`, and its PUTs `post_faults`, where none
// lets a call through. `pages_given` has the `after` of each GET that got through.
pub shared type Services {
  pub feeds: Map<Text, List<Text>> = Map(),
  pub failing_feeds: List<Text> = [],
  pub posts: List<Text> = [],
  pub plays_worth: Int = 0,
  pub points: List<(Int, Int)> = [],
  pub corrections: Int = 0,
  pub last_post_of: List<Int> = [],
  pub posts_per_page: Size = page_size,
  pub read_faults: List<FakeResponse?> = [none],
  pub post_faults: List<FakeResponse?> = [none],
  pub pages_given: List<Int?> = [],
  pub scoreboard_calls_per_second: Int? = none,
  pub calls_taken_at: List<Moment> = [],
}

pub Services is Peers {
  fn respond(edit self, request: PeerRequest) -> FakeResponse {
    if request.peer == "scoreboard" and not @takes_call(request.at) { return too_many_calls }

    after = request.query.get("after")?.to_int()
    match (request.peer[..], request.route) {
      ("scoring", ["GET", "games", "final", "feeds", feed]) => {
        if @failing_feeds.has(feed) { return FakeResponse { status: 500 } }
        page("entries", @feeds.get_or_insert(feed, []), after)
      }
      ("scoreboard", ["GET", "games", "final", "posts"]) => {
        if next_fault(edit @read_faults) is some(fault) { return fault }
        @pages_given.push(after)
        page("posts", @posts, after, @posts_per_page)
      }
      ("scoreboard", ["PUT", "games", "final", "posts", number]) => {
        expect "{request.int_at("number")}" == number
        expect ["points", "players", "score"].all(field => request.body.contains("\"{field}\":"))
        if next_fault(edit @post_faults) is some(fault) { return fault }
        FakeResponse { status: @store(request.int_at("number"), request.body) }
      }
      else => FakeResponse { status: 404 }
    }
  }
}

fn Services.takes_call(edit self, now: Moment) -> Bool {
  limit = @scoreboard_calls_per_second else return true
  @calls_taken_at.retain(at => now - at < 1s)
  if @calls_taken_at.size >= limit { return false }
  @calls_taken_at.push(now)
  true
}

fn next_fault(edit faults: List<FakeResponse?>) -> FakeResponse? {
  fault = faults.remove(0)
  faults.push(fault)
  fault
}

fn page(name: Str, items: [Text], after: Int?, size: Size = page_size) -> FakeResponse {
  start = min(after else panic("a page is asked for with `after`"), items.size)
  FakeResponse { body: json.object().raw_list(name, items[start..].first_items(size)).finish() }
}

// Adds these events to each of these feeds, whose names are numbers.
pub fn Services.log(edit self, feeds: [Int], events: [Event]) {
  @log_named(feeds.map(feed => "{feed}"), events)
}

pub fn Services.log_named(edit self, feeds: [Text], events: [Event]) {
  for feed in feeds {
    edit entries = @feeds.get_or_insert(feed, [])
    for event in events {
      entries.push(json.encode(Entry { number: entries.size + 1, event }))
    }
  }
}

// Adds an entry whose event is this JSON, which needn't make sense.
pub fn Services.log_raw(edit self, feed: Int, event: Str) {
  edit entries = @feeds.get_or_insert("{feed}", [])
  entries.push(`{"number":` + "{entries.size + 1}" + `,"event":` + event + `}`)
}

// This also ends any faults.
pub fn Services.forget_posts(edit self, after: Size = 0) {
  kept = copy @posts[..after]
  self = Services { feeds: @feeds, posts_per_page: @posts_per_page }
  for body in kept { expect @resend(body) == 201 }
}

// Sends a post by hand, as an operator might from a shutdown report. Returns the status.
pub fn Services.resend(edit self, body: Str) -> Int {
  number = json.parse(body).at("number").int() catch e { panic("a report has a bad post: {e}") }
  @store(number, body)
}

fn Services.store(edit self, number: Int, body: Str) -> Int {
  if @posts.get(number - 1) is some(stored) {
    return if stored == body { 200 } else { 409 }
  }

  if number != @posts.size + 1 { return 409 }

  {
    @count(number, body)
    @check_figures(json.parse(body).root())
  } catch e {
    panic("the scoreboard can't read a post: {e}")
  }

  @posts.push(body)
  201
}

// `plays_worth` is kept by adding and subtracting, so a post that counted twice would show.
fn Services.count(edit self, number: Int, body: Str) fails json.Error {
  post = json.parse(body)
  possession = post.at("possession").int()
  if post.at("correction").at("number").opt_int() is some(correction) {
    @corrections += 1
    expect correction == @corrections
    expect post.at("correction").at("amends").int() == @last_post_of[possession - 1]
    @last_post_of[possession - 1] = number
    @plays_worth += worth_of(post.at("correction").at("added"))
    @plays_worth -= worth_of(post.at("correction").at("withdrawn"))
  } else {
    expect possession == @last_post_of.size + 1
    @last_post_of.push(number)
    @plays_worth += worth_of(post.at("plays"))
  }
}

pub fn Services.score(self) -> (Int, Int) {
  (@points.sum(points => points.0), @points.sum(points => points.1))
}

fn Services.check_figures(edit self, post: json.Node) fails json.Error {
  possession = post.at("possession").int()
  @points.grow_to(possession, (0, 0))
  if post.at("points").at("home").opt_int() is none {
    plays = post.at("plays")
    @points[possession - 1] = (worth_of(plays, ["home"]), worth_of(plays, ["away"]))
    return
  }

  @points[possession - 1] = home_and_away(post.at("points"))
  expect home_and_away(post.at("score")) == @score()
  for team in ["home", "away"] {
    var total = 0
    for player in post.at("players").items() {
      if player.at("team").text() == team { total += player.at("points").int(min: 1) }
    }

    expect total <= post.at("points").at(team).int()
  }
}

fn home_and_away(pair: json.Node) -> (Int, Int) { (pair.at("home").int(), pair.at("away").int()) }

fn worth_of(plays: json.Node, teams: [Str] = ["home", "away"]) -> Int {
  var points = 0
  for play in plays.items() {
    if not teams.has(play.at("team").text()) { continue }
    points += match play.at("action").text() {
      "made_three" => 3
      "made_two" => 2
      "made_free_throw" => 1
      else => 0
    }
  }

  points
}
