// What counts as agreement between the three scorers.
import ./feed { Account, has_one_play_per_position }
import ./figures { Earner, Figures, middle, same_plays_have_same_totals, second_highest, worth_of }
import ./plays { Play, Team }

pub const scorer_count = 3

// Each scorer's account of the same possession.
pub type Accounts = [Account; scorer_count]

pub type Status = agreed | unresolved

// What the scoreboard should say about a possession.
pub data Verdict { status: Status, plays: Set<Play>, figures: Figures }

pub spec fn two_scorers_back(accounts: Accounts, play: Play) -> Bool {
  any one in 0..scorer_count {
    any other in 0..scorer_count {
      one != other and accounts[one].plays.has(play) and accounts[other].plays.has(play)
    }
  }
}

pub spec fn two_scorers_agree(accounts: Accounts) -> Bool {
  any one in 0..scorer_count {
    any other in 0..scorer_count {
      one != other
        and accounts[one].has_ended
        and accounts[other].has_ended
        and accounts[one].plays == accounts[other].plays
    }
  }
}

pub spec fn two_scorers_give(accounts: Accounts, earner: Earner) -> Int {
  middle(
    earner.total(accounts[0].plays),
    earner.total(accounts[1].plays),
    earner.total(accounts[2].plays),
  )
}

pub fn judge(accounts: Accounts) -> Verdict {
  claim every play: Play { result.plays.has(play) == two_scorers_back(accounts, play) }
  claim (result.status == :agreed) == two_scorers_agree(accounts)

  claim any found: Figures {
    result.figures.is_limited_from(found)
      and every earner: Earner { found.of(earner) == two_scorers_give(accounts, earner) }
  }

  claim every team: Team {
    result.figures.players_total(team) <= result.figures.of(Earner { team })
  }

  // One shot never counts as both a two and a three.
  claim if accounts.all(account => has_one_play_per_position(account.plays)) {
    has_one_play_per_position(result.plays)
  }

  [a, b, c] = accounts
  if agree(a, b) or agree(a, c) { return agreed_on(a.plays) }
  if agree(b, c) { return agreed_on(b.plays) }

  plays = shared_plays(a, b).union(shared_plays(a, c)).union(shared_plays(b, c))
  Verdict { status: :unresolved, plays, figures: figures_of(accounts).within_team_points() }
}

// When two scorers agree, the third's account changes nothing, so no time is spent on it.
fn agreed_on(plays: Set<Play>) -> Verdict {
  claim result.status == :agreed and identical(result.plays, plays)
  claim every earner: Earner { result.figures.of(earner) == earner.total(plays) }
  claim every team: Team {
    result.figures.players_total(team) == result.figures.of(Earner { team })
  }

  claim result.figures.is_limited_from(result.figures)

  Verdict { status: :agreed, plays, figures: worth_of(plays) }
}

// Returns the figures before the limit on a team's players.
pub fn figures_of(accounts: Accounts) -> Figures {
  claim every earner: Earner { result.of(earner) == two_scorers_give(accounts, earner) }

  [a, b, c] = accounts
  second_highest([worth_of(a.plays), worth_of(b.plays), worth_of(c.plays)])
}

fn shared_plays(one: Account, other: Account) -> Set<Play> { one.plays.intersection(other.plays) }

// Without the ends, two scorers would seem to agree on the first half of a possession.
fn agree(one: Account, other: Account) -> Bool {
  claim result == (one.has_ended and other.has_ended and one.plays == other.plays)
  claim if result {
    every earner: Earner { earner.total(one.plays) == earner.total(other.plays) }
  } by {
    same_plays_have_same_totals(one.plays, other.plays)
  }

  one.has_ended and other.has_ended and one.plays == other.plays
}

// An agreed possession isn't corrected just because no two accounts match any longer.
pub fn needs_correction(shown: Verdict, current: Verdict) -> Bool {
  shown.plays != current.plays
    or shown.figures != current.figures
    or (shown.status == :unresolved and current.status == :agreed)
}

// An agreed possession stays agreed while its plays don't change, even if its figures do.
pub fn Verdict.amending(self, shown: Verdict) -> Verdict {
  claim identical(result, Verdict { ..self, status: result.status })
  claim (result.status == :agreed)
    == (@status == :agreed or (shown.status == :agreed and shown.plays == @plays))

  if shown.status == :agreed and shown.plays == @plays {
    Verdict { ..self, status: :agreed }
  } else {
    self
  }
}

// Whether no basket but its own plays can have counted toward its figures. Otherwise there's no
// telling which ones did.
pub fn Verdict.rests_on_its_plays(self) -> Bool {
  claim result
    == (@status == :agreed and every earner: Earner { @figures.of(earner) == earner.total(@plays) })

  @status == :agreed and @figures == worth_of(@plays)
}

// Adds each of these plays whose position is free.
pub fn Verdict.keeping(self, earlier: Set<Play>) -> Verdict {
  claim result.status == @status and identical(result.figures, @figures)
  claim every play in @plays { result.plays.has(play) }
  claim every play in result.plays { @plays.has(play) or earlier.has(play) }
  claim if has_one_play_per_position(@plays) { has_one_play_per_position(result.plays) }
  claim every play in earlier { result.plays.any(other => other.position == play.position) }
  claim if has_one_play_per_position(earlier) {
    every play in earlier {
      result.plays.has(play) or @plays.any(other => other.position == play.position)
    }
  }

  var plays = @plays
  for play in earlier {
    if not plays.any(other => other.position == play.position) { plays.add(play) }
  }

  Verdict { ..self, plays }
}
