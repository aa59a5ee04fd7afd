// One scorer's feed, and what that scorer stands by after their repeats and retractions.
import json { Json }
import ./plays { Play, Possession, last_position }

pub type EntryNumber = Int where it >= 1

// A feed numbers its entries from 1, and never changes one.
pub data Entry { number: EntryNumber, event: Event }
pub Entry is Json

pub type Event = play(LoggedPlay) | end(End) | retraction(Retraction)
pub Event is Json { tag = :member("type") }

pub data LoggedPlay { possession: Possession, play: Play }
pub data End { possession: Possession }
pub data Retraction { entry: EntryNumber }

// What one scorer says about one possession.
pub data Account { plays: Set<Play> = Set(), has_ended: Bool = false }

// An entry that hasn't been retracted. One with no play ends its possession.
pub data Standing { number: EntryNumber, play: Play?, heard_at: MonotonicTime }

// `heard` is the number of the last entry that was recorded, and `last_heard_at` is when.
pub type Feed {
  pub readonly heard: Size = 0,
  pub readonly last_heard_at: MonotonicTime = MonotonicTime.distant_past(),
  by_possession: Map<Possession, List<Standing>> = Map(),
  logged: Map<Possession, Set<Play>> = Map(),
}
  // A possession's entries are kept in the order that the scorer logged them.
  claim every _, entries in @by_possession { is_in_order(entries, @heard) }
  claim every _, entries in @by_possession { is_oldest_first(entries, @last_heard_at) }

pub data MissingEntry { number: Int }

MissingEntry is Shown {
  fn text(self) -> LogLine { "entry {@number} is missing" }
}

pub fn Feed.new() -> Feed {
  claim result.is_blank()

  Feed {}
}

// Returns the entries that stand for this possession, oldest first.
pub fn Feed.standing(self, possession: Possession) -> [Standing] {
  @by_possession.get(possession) else []
}

// Records the feed's next entry, and ignores one that's delivered again. It refuses to skip an
// entry, since that could be a retraction.
pub fn Feed.record(edit self, entry: Entry, now: MonotonicTime) {
  require now >= @last_heard_at

  claim fails == (entry.number > old @heard + 1)
  claim if entry.number == old @heard + 1 {
    @heard == entry.number and @last_heard_at == now and @follows(old self, entry, now)
  } else {
    identical(self, old self)
  }

  // A retracted entry no longer stands.
  claim if entry.number == old @heard + 1 and entry.event is :retraction(retraction) {
    every possession: Possession {
      @standing(possession).all(standing => standing.number != retraction.entry)
    }
  }

  if entry.number <= @heard { return }
  if entry.number - 1 > @heard { fail MissingEntry { number: @heard + 1 } }

  @heard = entry.number
  @last_heard_at = now
  match entry.event {
    :play(logged) => {
      @logged.get_or_insert(logged.possession, Set()).add(logged.play)
      @by_possession.get_or_insert(logged.possession, [])
        .push(Standing { number: entry.number, play: logged.play, heard_at: now })
    }
    :end(end) => @by_possession.get_or_insert(end.possession, [])
      .push(Standing { number: entry.number, play: none, heard_at: now })
    :retraction(retraction) => for _, edit entries in @by_possession {
      entries.retain(standing => standing.number != retraction.entry)
    }
  }
}

pub fn Feed.account(self, possession: Possession) -> Account {
  // A scorer backs only what they logged and haven't retracted.
  claim every play in result.plays { @standing(possession).any(entry => entry.play == play) }

  // They back the latest play that stands at each position.
  claim every play: Play { result.plays.has(play) == @backs(possession, play) }

  claim result.has_ended == @has_ended(possession)

  // Nobody backs two versions of one play.
  claim has_one_play_per_position(result.plays)

  var account = Account {}, is_filled = [false; last_position]
  entries = @standing(possession)
  for at, entry in reverse entries {
    invariant every play in account.plays { is_filled[play.position - 1] }
    invariant every position in 1..=last_position {
      is_filled[position - 1] == any i in at..entries.size { entries[i].play?.position == position }
    }

    invariant every play: Play {
      account.plays.has(play) == any i in at..entries.size {
        entries[i].play == play
          and every j in i + 1..entries.size { entries[j].play?.position != play.position }
      }
    }

    if entry.play is some(play) {
      if not replace(edit is_filled[play.position - 1], true) { account.plays.add(play) }
    } else {
      account.has_ended = true
    }
  }

  account
}

// Returns the plays that the scorer logged, and has since retracted or replaced.
pub fn Feed.dropped(self, possession: Possession) -> Set<Play> {
  claim every play: Play { result.has(play) == @has_dropped(possession, play) }

  logged = @logged.get(possession) else return Set()
  logged.difference(@account(possession).plays)
}

// Returns when the scorer first ended this possession.
pub fn Feed.ended_at(self, possession: Possession) -> MonotonicTime? {
  claim every time: MonotonicTime {
    (result is some(at) and at <= time) == @had_ended_by(possession, time)
  }

  @standing(possession).filter(entry => entry.play is none).map(entry => entry.heard_at).min()
}

// Returns when the oldest entry that stands for this possession was heard.
fn Feed.began_at(self, possession: Possession) -> MonotonicTime? {
  claim every time: MonotonicTime {
    (result is some(at) and at <= time) == @had_begun_by(possession, time)
  }

  @standing(possession).first()?.heard_at
}

// Returns when this scorer and the other first both had an entry for the same later possession.
pub fn Feed.moved_on_with(self, other: Feed, possession: Possession) -> MonotonicTime? {
  claim every time: MonotonicTime {
    (result is some(at) and at <= time) == any later: Possession {
      later > possession and @had_begun_by(later, time) and other.had_begun_by(later, time)
    }
  }

  @by_possession
    .filter_map((later, _) => if later > possession {
      max(try @began_at(later), try other.began_at(later))
    } else {
      none
    })
    .min()
}

// Returns the possessions that have a standing entry.
pub fn Feed.possessions(self) -> List<Possession> {
  claim every possession: Possession {
    result.has(possession) == not @standing(possession).is_empty()
  }

  @by_possession.filter_map((possession, entries) => if entries.is_empty() {
    none
  } else {
    possession
  })
}

// ## The terms that the claims use

pub spec fn Feed.is_blank(self) -> Bool {
  @heard == 0 and @last_heard_at == MonotonicTime.distant_past() and every possession: Possession {
    @standing(possession).is_empty() and every play: Play { not @ever_logged(possession, play) }
  }
}

// Whether this is the `earlier` feed with one more entry. A play or an end stands for its own
// possession, a retraction removes the entry that it names, and nothing else changes.
pub spec fn Feed.follows(self, earlier: Feed, entry: Entry, now: MonotonicTime) -> Bool {
  every possession: Possession {
    stood = earlier.standing(possession)
    stands = @standing(possession)
    is_right = match entry.event {
      :play(logged) if logged.possession == possession =>
        stands == stood + [Standing { number: entry.number, play: logged.play, heard_at: now }]
      :end(end) if end.possession == possession =>
        stands == stood + [Standing { number: entry.number, play: none, heard_at: now }]
      :retraction(retraction) => stands == stood.filter(each => each.number != retraction.entry)
      else => stands == stood
    }

    is_right and every play: Play {
      @ever_logged(possession, play)
        == (earlier.ever_logged(possession, play)
          or entry.event == :play(LoggedPlay { possession, play }))
    }
  }
}

// Whether this play stands, and no play that stands at its position has a higher entry number.
pub spec fn Feed.backs(self, possession: Possession, play: Play) -> Bool {
  any entry in @standing(possession) {
    entry.play == play and every other in @standing(possession) {
      other.play?.position != play.position or other.number <= entry.number
    }
  }
}

// It's true even if the scorer has since retracted or replaced the play.
spec fn Feed.ever_logged(self, possession: Possession, play: Play) -> Bool {
  @logged.get(possession) is some(plays) and plays.has(play)
}

// Whether the scorer logged this play, and has since retracted or replaced it.
pub spec fn Feed.has_dropped(self, possession: Possession, play: Play) -> Bool {
  opaque
  @ever_logged(possession, play) and not @backs(possession, play)
}

pub spec fn Feed.has_ended(self, possession: Possession) -> Bool {
  any entry in @standing(possession) { entry.play is none }
}

// Whether an end of this possession stands, and was heard by this time.
pub spec fn Feed.had_ended_by(self, possession: Possession, time: MonotonicTime) -> Bool {
  any entry in @standing(possession) { entry.play is none and entry.heard_at <= time }
}

// Whether a play or an end of this possession stands, and was heard by this time.
pub spec fn Feed.had_begun_by(self, possession: Possession, time: MonotonicTime) -> Bool {
  any entry in @standing(possession) { entry.heard_at <= time }
}

spec fn is_in_order(entries: [Standing], heard: Int) -> Bool {
  every i in 0..entries.size {
    entries[i].number <= heard and every j in 0..i { entries[j].number < entries[i].number }
  }
}

spec fn is_oldest_first(entries: [Standing], latest: MonotonicTime) -> Bool {
  every i in 0..entries.size {
    entries[i].heard_at <= latest and every j in 0..i { entries[j].heard_at <= entries[i].heard_at }
  }
}

pub spec fn has_one_play_per_position(plays: Set<Play>) -> Bool {
  every one in plays {
    every other in plays { one.position != other.position or one == other }
  }
}
