// A slow, plain version of the rules in README.md and NOTES.md, for generated games to be compared
// with. It works from the raw entries and posts, and calls none of the worker's code. The only
// plays that it knows are `drawn_plays`.
import ./agreement { Status }
import ./board { Correction, Post }
import ./feed { Event }
import ./plays { Play, Team }
import ./samples { drawn_plays, retracts, with_figures }

const teams: [Team] = [:home, :away]

// These are the only players who score, in the order that a post lists them.
const known_players: List<(Team, Text)> = [(:home, "23"), (:home, "7"), (:away, "7")]
const scorers = [0, 1, 2]
const pairs = [(0, 1), (0, 2), (1, 2)]

pub data Heard { event: Event, at: MonotonicTime }

// `feeds` has what the worker has read, and `posts` what the scoreboard has. The worker last read
// the scoreboard at `read_at`, and found `inherited` possessions there.
pub data Model {
  hold: Duration,
  feeds: List<List<Heard>> = [[], [], []],
  posts: List<Post> = [],
  read_at: MonotonicTime,
  inherited: Int = 0,
  is_behind: [Bool; 3] = [false; 3],
}

pub fn Model.read_scoreboard(edit self, now: MonotonicTime) {
  @read_at = now
  @inherited = @published_count()
  @is_behind = [true; 3]
}

pub fn Model.published_count(self) -> Int { @posts.count(post => post.correction is none) }

fn Model.latest_post(self, possession: Int) -> Post {
  @posts.last_where(post => post.possession == possession) else panic("it has been published")
}

// Returns the possessions that a scorer has begun, and that the scoreboard doesn't have.
pub fn Model.unpublished(self) -> List<Int> {
  begun =
    scorers.flat_map(scorer => @standing(scorer).filter_map(heard => possession_of(heard.event)))
  Set.of(begun).keys().sorted().filter(possession => possession > @published_count())
}

// Returns the published possessions that the entries read so far show to be wrong, whoever is
// behind. A play or a figure that merely lacks backers isn't wrong until one of them drops a play.
// Even then, the points that its listed baskets are worth aren't.
pub fn Model.uncorrected(self) -> List<Int> {
  as_read = Model { ..self, is_behind: [false; 3] }
  var wrong = List<Int>()
  for possession in 1..=@published_count() {
    latest = @latest_post(possession)
    majority = as_read.majority(possession)
    is_lost = latest.plays.any(play => {
      not majority.has(play) and scorers.any(scorer => @has_dropped(scorer, possession, play))
    })

    is_missing = majority.any(play => not latest.plays.has(play))
    is_settled = latest.status == :unresolved and as_read.status(possession) == :agreed
    refigured = @with_totals(latest, (team, player) => {
      is_shaken = baskets_behind(latest, team, player)
        .any(play => scorers.any(scorer => @has_dropped(scorer, possession, play)))
      published = gives(latest, team, player)
      kept = if is_shaken { min(published, worth(latest.plays, team, player)) } else { published }
      max(@seen(possession, team, player), kept)
    })

    if is_lost or is_missing or is_settled or not has_same_figures(refigured, latest) {
      wrong.push(possession)
    }
  }

  wrong
}

// Whether a possession's latest post has the figures that the scorers give, whoever is behind.
pub fn Model.has_right_figures(self, possession: Int) -> Bool {
  latest = @latest_post(possession)
  has_same_figures(latest, @with_totals(latest, (team, player) => @seen(possession, team, player)))
}

// Returns the posts that are due, and adds them to the scoreboard.
pub fn Model.post_all(edit self, now: MonotonicTime) -> List<Post> {
  start = @posts.size
  for possession in 1..=@published_count() {
    while @correction(possession, now) is some(post) { @posts.push(post) }
  }

  loop {
    possession = @published_count() + 1
    status = @status(possession)
    has_points = teams.any(team => @seen(possession, team, none) > 0)
    is_overdue = @was_over(possession, now - @hold)
      or ((@majority(possession) != [] or has_points) and @is_quiet_since(now - @hold * 4))
    if status == :unresolved and not is_overdue { break }
    post = Post { number: @posts.size + 1, possession, status, plays: @majority(possession) }
    @posts.push(@with_totals(post, (team, player) => @seen(possession, team, player)))
  }

  copy @posts[start..]
}

fn Model.correction(self, possession: Int, now: MonotonicTime) -> Post? {
  latest = @latest_post(possession)
  right = drawn_plays.filter(play => {
    @majority(possession).has(play) or (latest.plays.has(play) and @may_stay(possession, play, now))
  })

  status = if right == latest.plays and latest.status == :agreed {
    latest.status
  } else {
    @status(possession)
  }

  correction = Correction {
    number: @posts.size - @published_count() + 1,
    amends: latest.number,
    withdrawn: latest.plays.filter(play => not right.has(play)),
    added: right.filter(play => not latest.plays.has(play)),
  }

  post = @with_totals(
    Post { number: @posts.size + 1, possession, status, plays: right, correction },
    (team, player) => @figure(possession, right, team, player, now),
  )

  if right == latest.plays and status == latest.status and has_same_figures(post, latest) {
    none
  } else {
    post
  }
}

// Gives a post the figures that `figure` finds for each team and player, and the score that
// follows.
fn Model.with_totals(self, post: Post, figure: fn(Team, Text?) -> Int) -> Post {
  players = known_players.map(known => (known.0, known.1, figure(known.0, known.1)))
  listed = players.filter(one => {
    one.2 > 0
      and players.filter(other => other.0 == one.0).sum(other => other.2) <= figure(one.0, none)
  })

  points = (figure(:home, none), figure(:away, none))
  var score = copy points
  for other in 1..=@published_count() {
    if other == post.possession { continue }
    score.0 += gives(@latest_post(other), :home, none)
    score.1 += gives(@latest_post(other), :away, none)
  }

  with_figures(post, points, listed, score)
}

// Returns a published possession's figure for a player, or with none, for the team.
fn Model.figure(
  self,
  possession: Int,
  listed: [Play],
  team: Team,
  player: Text?,
  now: MonotonicTime,
) -> Int {
  latest = @latest_post(possession)
  totals = scorers.map(scorer => if @not_behind(possession).has(scorer) {
    worth(@backed(scorer, possession), team, player)
  } else {
    gives(latest, team, player)
  })

  is_shaken = baskets_behind(latest, team, player).any(play => {
    scorers.any(scorer => @has_dropped(scorer, possession, play) and @has_had_time(scorer, now))
  })

  var figure = totals.sorted()[1]
  while is_shaken
      and figure > @seen(possession, team, player)
      and figure > worth(listed, team, player) {
    figure -= 1
  }

  figure
}

fn Model.has_had_time(self, scorer: Int, now: MonotonicTime) -> Bool {
  now >= @read_at + @hold
    and (not @is_behind[scorer] or @feeds[scorer].all(heard => heard.at <= now - @hold))
}

// Returns the baskets that may have counted toward one of this post's figures.
fn baskets_behind(post: Post, team: Team, player: Text?) -> List<Play> {
  is_plain =
    post.status == :agreed and has_same_figures(post, Post { ..post, points: none, players: none })
  drawn_plays.filter(
    play => worth([play], team, player) > 0 and (post.plays.has(play) or not is_plain)
  )
}

// Returns what two scorers are seen to give, whoever is behind.
fn Model.seen(self, possession: Int, team: Team, player: Text?) -> Int {
  scorers.map(scorer => worth(@backed(scorer, possession), team, player)).sorted()[1]
}

fn has_same_figures(one: Post, other: Post) -> Bool {
  teams.all(team => gives(one, team, none) == gives(other, team, none))
    and known_players.all(known => gives(one, known.0, known.1) == gives(other, known.0, known.1))
}

fn gives(post: Post, team: Team, player: Text?) -> Int {
  (some(points), some(players)) =
    (post.points, post.players) else return worth(post.plays, team, player)
  if player is none {
    return if team == :home { points.home } else { points.away }
  }

  players.first_where(listed => listed.team == team and listed.player == player)?.points else 0
}

fn worth(plays: [Play], team: Team, player: Text?) -> Int {
  plays
    .filter(play => play.team == team and (player is none or play.player == player))
    .sum(play => match play.action {
      :made_three => 3
      :made_two => 2
      :made_free_throw => 1
      else => 0
    })
}

fn Model.may_stay(self, possession: Int, play: Play, now: MonotonicTime) -> Bool {
  if scorers.count(scorer => @backed(scorer, possession).has(play)) >= 2 { return true }

  against = @not_behind(possession).filter(scorer => not @backed(scorer, possession).has(play))
  if against.size >= 2 { return false }

  now < @read_at + @hold or not scorers.any(scorer => {
    is_still = @feeds[scorer].all(heard => heard.at <= now - @hold)
    @has_dropped(scorer, possession, play) and (against.has(scorer) or is_still)
  })
}

fn Model.has_dropped(self, scorer: Int, possession: Int, play: Play) -> Bool {
  not @backed(scorer, possession).has(play) and @feeds[scorer].any(heard => {
    heard.event is :play(logged) and logged.possession == possession and logged.play == play
  })
}

fn Model.not_behind(self, possession: Int) -> List<Int> {
  scorers.filter(scorer => possession > @inherited or not @is_behind[scorer])
}

fn Model.majority(self, possession: Int) -> List<Play> {
  drawn_plays.filter(play => {
    @not_behind(possession).count(scorer => @backed(scorer, possession).has(play)) >= 2
  })
}

fn Model.status(self, possession: Int) -> Status {
  ended = @not_behind(possession).filter(scorer => {
    @standing(scorer).any(heard => heard.event is :end(end) and end.possession == possession)
  })

  is_agreed = pairs.any(((one, other)) => {
    ended.has(one) and ended.has(other) and @backed(one, possession) == @backed(other, possession)
  })

  if is_agreed { :agreed } else { :unresolved }
}

fn Model.was_over(self, possession: Int, time: MonotonicTime) -> Bool {
  var begun = List<List<Int>>()
  for scorer in scorers {
    events = @standing(scorer).filter(heard => heard.at <= time).map(heard => heard.event)
    if events.any(event => event is :end(end) and end.possession == possession) { return true }
    begun.push(events.filter_map(event => possession_of(event)))
  }

  pairs.any(
    ((one, other)) => begun[one].any(later => later > possession and begun[other].has(later))
  )
}

fn Model.is_quiet_since(self, time: MonotonicTime) -> Bool {
  @feeds.all(feed => feed.all(heard => heard.at <= time))
}

fn Model.backed(self, scorer: Int, possession: Int) -> List<Play> {
  var at_position = Map<Int, Play>()
  for heard in @standing(scorer) {
    if heard.event is :play(logged) and logged.possession == possession {
      at_position[logged.play.position] = logged.play
    }
  }

  drawn_plays.filter(play => at_position.get(play.position) == play)
}

fn Model.standing(self, scorer: Int) -> List<Heard> {
  feed = @feeds[scorer]
  var standing = List<Heard>()
  for index, heard in feed {
    if not feed[index..].any(later => later.event == retracts(index + 1)) { standing.push(heard) }
  }

  standing
}

fn possession_of(event: Event) -> Int? {
  match event {
    :play(logged) => logged.possession
    :end(end) => end.possession
    :retraction(_) => none
  }
}
