// A slow, plain version of the rules in README.md and NOTES.md, for generated games to be compared
// with. It works from the raw entries and posts, and calls none of the worker's code.
import ./agreement { Status }
import ./board { Correction, Post }
import ./feed { Event }
import ./plays { Play }
import ./samples { assist, layup, retracts, three }

// These are the only plays that the model knows, in the order that a post lists them.
const known_plays = [layup, three, assist]
const scorers = [0, 1, 2]
const pairs = [(0, 1), (0, 2), (1, 2)]

pub data Heard { event: Event, at: MonotonicTime }

// `feeds` has what the worker has read, and `posts` what the scoreboard has. The worker last read
// the scoreboard at `read_at`, and found `inherited` possessions there.
pub data Model {
  hold: Duration,
  feeds: List<List<Heard>> = [[], [], []],
  posts: List<Post> = [],
  read_at: MonotonicTime,
  inherited: Int = 0,
  is_behind: [Bool; 3] = [false; 3],
}

pub fn Model.read_scoreboard(edit self, now: MonotonicTime) {
  @read_at = now
  @inherited = @published_count()
  @is_behind = [true; 3]
}

pub fn Model.published_count(self) -> Int { @posts.count(post => post.correction is none) }

fn Model.latest_post(self, possession: Int) -> Post {
  @posts.last_where(post => post.possession == possession) else panic("it has been published")
}

// Returns the possessions that a scorer has begun, and that the scoreboard doesn't have.
pub fn Model.unpublished(self) -> List<Int> {
  begun =
    scorers.flat_map(scorer => @standing(scorer).filter_map(heard => possession_of(heard.event)))
  Set.of(begun).keys().sorted().filter(possession => possession > @published_count())
}

// Returns the published possessions that the entries read so far show to be wrong, with or without
// a say. A play that merely lacks backers isn't wrong until one of them drops it.
pub fn Model.uncorrected(self) -> List<Int> {
  as_read = Model { ..self, is_behind: [false; 3] }
  var wrong = List<Int>()
  for possession in 1..=@published_count() {
    latest = @latest_post(possession)
    majority = as_read.majority(possession)
    is_lost = latest.plays.any(play => {
      not majority.has(play) and scorers.any(scorer => @has_dropped(scorer, possession, play))
    })

    is_missing = majority.any(play => not latest.plays.has(play))
    is_settled = latest.status == :unresolved and as_read.status(possession) == :agreed
    if is_lost or is_missing or is_settled { wrong.push(possession) }
  }

  wrong
}

// Returns the posts that are due, and adds them to the scoreboard.
pub fn Model.post_all(edit self, now: MonotonicTime) -> List<Post> {
  start = @posts.size
  for possession in 1..=@published_count() {
    if @correction(possession, now) is some(post) { @posts.push(post) }
  }

  loop {
    possession = @published_count() + 1
    status = @status(possession)
    is_overdue = @was_over(possession, now - @hold)
      or (@majority(possession) != [] and @is_quiet_since(now - @hold * 4))
    if status == :unresolved and not is_overdue { break }
    @posts.push(Post { number: @posts.size + 1, possession, status, plays: @majority(possession) })
  }

  copy @posts[start..]
}

fn Model.correction(self, possession: Int, now: MonotonicTime) -> Post? {
  latest = @latest_post(possession)
  status = @status(possession)
  right = known_plays.filter(play => {
    @majority(possession).has(play) or (latest.plays.has(play) and @may_stay(possession, play, now))
  })

  if right == latest.plays and (status == :unresolved or latest.status == :agreed) { return none }
  correction = Correction {
    number: @posts.size - @published_count() + 1,
    amends: latest.number,
    withdrawn: latest.plays.filter(play => not right.has(play)),
    added: right.filter(play => not latest.plays.has(play)),
  }

  Post { number: @posts.size + 1, possession, status, plays: right, correction }
}

fn Model.may_stay(self, possession: Int, play: Play, now: MonotonicTime) -> Bool {
  if scorers.count(scorer => @backed(scorer, possession).has(play)) >= 2 { return true }

  against = @with_say(possession).filter(scorer => not @backed(scorer, possession).has(play))
  if against.size >= 2 { return false }

  now < @read_at + @hold or not scorers.any(scorer => {
    is_still = @feeds[scorer].all(heard => heard.at <= now - @hold)
    @has_dropped(scorer, possession, play) and (against.has(scorer) or is_still)
  })
}

fn Model.has_dropped(self, scorer: Int, possession: Int, play: Play) -> Bool {
  not @backed(scorer, possession).has(play) and @feeds[scorer].any(heard => {
    heard.event is :play(logged) and logged.possession == possession and logged.play == play
  })
}

fn Model.with_say(self, possession: Int) -> List<Int> {
  scorers.filter(scorer => possession > @inherited or not @is_behind[scorer])
}

fn Model.majority(self, possession: Int) -> List<Play> {
  known_plays.filter(play => {
    @with_say(possession).count(scorer => @backed(scorer, possession).has(play)) >= 2
  })
}

fn Model.status(self, possession: Int) -> Status {
  ended = @with_say(possession).filter(scorer => {
    @standing(scorer).any(heard => heard.event is :end(end) and end.possession == possession)
  })

  is_agreed = pairs.any(((one, other)) => {
    ended.has(one) and ended.has(other) and @backed(one, possession) == @backed(other, possession)
  })

  if is_agreed { :agreed } else { :unresolved }
}

fn Model.was_over(self, possession: Int, time: MonotonicTime) -> Bool {
  var moved_on = 0
  for scorer in scorers {
    events = @standing(scorer).filter(heard => heard.at <= time).map(heard => heard.event)
    if events.any(event => event is :end(end) and end.possession == possession) { return true }
    if events.any(event => possession_of(event) is some(other) and other > possession) {
      moved_on += 1
    }
  }

  moved_on >= 2
}

fn Model.is_quiet_since(self, time: MonotonicTime) -> Bool {
  @feeds.all(feed => feed.all(heard => heard.at <= time))
}

fn Model.backed(self, scorer: Int, possession: Int) -> List<Play> {
  var at_position = Map<Int, Play>()
  for heard in @standing(scorer) {
    if heard.event is :play(logged) and logged.possession == possession {
      at_position[logged.play.position] = logged.play
    }
  }

  known_plays.filter(play => at_position.get(play.position) == play)
}

fn Model.standing(self, scorer: Int) -> List<Heard> {
  feed = @feeds[scorer]
  var standing = List<Heard>()
  for index, heard in feed {
    if not feed[index..].any(later => later.event == retracts(index + 1)) { standing.push(heard) }
  }

  standing
}

fn possession_of(event: Event) -> Int? {
  match event {
    :play(logged) => logged.possession
    :end(end) => end.possession
    :retraction(_) => none
  }
}
