// One scorer's feed, and what that scorer stands by after their repeats and retractions.
import json { Json }
import ./plays { Play, Possession, last_position }

pub type EntryNumber = Int where it >= 1

// A feed numbers its entries from 1, and never changes one.
pub data Entry { number: EntryNumber, event: Event }
pub Entry is Json

pub type Event = play(LoggedPlay) | end(End) | retraction(Retraction)
pub Event is Json { tag = :member("type") }

pub data LoggedPlay { possession: Possession, play: Play }
pub data End { possession: Possession }
pub data Retraction { entry: EntryNumber }

// What one scorer says about one possession.
pub data Account { plays: Set<Play> = Set(), has_ended: Bool = false }

// An entry that hasn't been retracted. One with no play ends its possession.
pub data Standing { number: EntryNumber, play: Play?, heard_at: MonotonicTime }

// `heard` is the number of the last entry that was recorded.
pub type Feed {
  pub readonly heard: Size = 0,
  by_possession: Map<Possession, List<Standing>> = Map(),
  logged: Set<LoggedPlay> = Set(),
}

pub data MissingEntry { number: Int }

MissingEntry is Shown {
  fn text(self) -> LogLine { "entry {@number} is missing" }
}

pub fn Feed.new() -> Feed { Feed {} }

// Returns the entries that stand for this possession, oldest first.
pub fn Feed.standing(self, possession: Possession) -> [Standing] {
  @by_possession.get(possession) else []
}

// Records the feed's next entry, and ignores one that's delivered again. It refuses to skip an
// entry, since that could be a retraction.
pub fn Feed.record(edit self, entry: Entry, now: MonotonicTime) {
  claim fails == (entry.number > old @heard + 1)
  claim if entry.number == old @heard + 1 {
    @heard == entry.number
  } else {
    identical(self, old self)
  }

  // A retracted entry no longer stands.
  claim if entry.number == old @heard + 1 and entry.event is :retraction(retraction) {
    every possession: Possession {
      @standing(possession).all(standing => standing.number != retraction.entry)
    }
  }

  if entry.number <= @heard { return }
  if entry.number - 1 > @heard { fail MissingEntry { number: @heard + 1 } }

  @heard = entry.number
  match entry.event {
    :play(logged) => {
      @logged.add(logged)
      @by_possession.get_or_insert(logged.possession, [])
        .push(Standing { number: entry.number, play: logged.play, heard_at: now })
    }
    :end(end) => @by_possession.get_or_insert(end.possession, [])
      .push(Standing { number: entry.number, play: none, heard_at: now })
    :retraction(retraction) => for _, edit entries in @by_possession {
      entries.retain(standing => standing.number != retraction.entry)
    }
  }
}

// A scorer backs the latest play that stands at each position.
pub fn Feed.account(self, possession: Possession) -> Account {
  // A scorer backs only what they logged and haven't retracted.
  claim every play in result.plays { @standing(possession).any(entry => entry.play == play) }

  claim result.has_ended == @standing(possession).any(entry => entry.play is none)

  // Nobody backs two versions of one play.
  claim has_one_play_per_position(result.plays)

  var account = Account {}, is_filled = [false; last_position]
  for entry in reverse @standing(possession) {
    invariant every play in account.plays { is_filled[play.position - 1] }

    if entry.play is some(play) {
      if not replace(edit is_filled[play.position - 1], true) { account.plays.add(play) }
    } else {
      account.has_ended = true
    }
  }

  account
}

// It's true even if the scorer has since retracted or replaced the play.
pub fn Feed.ever_logged(self, possession: Possession, play: Play) -> Bool {
  @logged.has(LoggedPlay { possession, play })
}

// Returns when the scorer ended this possession.
pub fn Feed.ended_at(self, possession: Possession) -> MonotonicTime? {
  @standing(possession).first_where(entry => entry.play is none)?.heard_at
}

// Returns when the scorer first logged something for a later possession.
pub fn Feed.moved_on_at(self, possession: Possession) -> MonotonicTime? {
  @by_possession
    .filter_map((other, entries) => if other > possession {
      entries.first()?.heard_at
    } else {
      none
    })
    .min()
}

// Returns the possessions that have a standing entry.
pub fn Feed.possessions(self) -> List<Possession> {
  @by_possession.filter_map((possession, entries) => if entries.is_empty() {
    none
  } else {
    possession
  })
}

pub spec fn has_one_play_per_position(plays: Set<Play>) -> Bool {
  every one in plays {
    every other in plays { one.position != other.position or one == other }
  }
}
