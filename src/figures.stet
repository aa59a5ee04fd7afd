// The points that teams and players get in a possession. They come from each scorer's totals, so
// they don't depend on the scorers' plays matching.
import ./plays { Action, Play, Team, last_position }

// A possession can have at most a three at each position.
pub type Points = Int where 0 <= it <= 3 * last_position

// One of a team's players, or with no `player`, the team itself.
pub data Earner { team: Team, player: Text? = none }

pub table worth(action: Action) -> Points {
  :made_three      => 3
  :made_two        => 2
  :made_free_throw => 1
  else             => 0
}

// Whether this play is a basket for this team or player.
pub fn Earner.scores_by(self, play: Play) -> Bool {
  claim result == (@credit(play) > 0)

  worth(play.action) > 0 and play.team == @team and (@player is none or @player == play.player)
}

// Each earner's points in one possession. Those with none are left out, so that `==` compares just
// the figures.
pub type Figures { by_earner: Map<Earner, Points> = Map() }
  claim every _, points in @by_earner { points > 0 }

pub fn Figures.new() -> Figures { Figures {} }

pub fn Figures.of(self, earner: Earner) -> Points { @by_earner.get(earner) else 0 }

pub fn Figures.has_points(self) -> Bool {
  claim result == any team: Team { @of(Earner { team }) > 0 }

  @of(Earner { team: :home }) > 0 or @of(Earner { team: :away }) > 0
}

// Returns those who have points.
pub fn Figures.earners(self) -> List<Earner> {
  claim every earner: Earner { result.has(earner) == (@of(earner) > 0) }
  claim result.all_distinct(earner => earner)
  claim every team: Team {
    result.sum(earner => if earner.team == team and earner.player is not none {
      @of(earner)
    } else {
      0
    }) == @players_total(team)
  }

  @by_earner.keys()
}

pub fn Figures.set(edit self, earner: Earner, points: Points) {
  claim every other: Earner {
    @of(other) == if other == earner { points } else { (old self).of(other) }
  }

  if points == 0 { @by_earner.swap_remove(earner) } else { @by_earner.set(earner, points) }
}

pub fn worth_of(plays: Set<Play>) -> Figures {
  claim every earner: Earner { result.of(earner) == earner.total(plays) }
  claim every team: Team { result.players_total(team) == result.of(Earner { team }) }

  var by_earner = Map<Earner, Points>()
  for at in 0..plays.size {
    invariant every _, figure in by_earner { figure > 0 }
    invariant every earner: Earner {
      (by_earner.get(earner) else 0) == plays.keys()[..at].sum(done => earner.credit(done))
    }

    invariant every team: Team {
      players_total(by_earner, team) == (by_earner.get(Earner { team }) else 0)
    }

    play = plays.key_at(at)
    points = worth(play.action)
    if points == 0 { continue }
    by_earner.get_or_insert(Earner { team: play.team }, 0) += points
    by_earner.get_or_insert(Earner { team: play.team, player: play.player }, 0) += points
  }

  Figures { by_earner }
}

// Gives each earner the most that two of these three do.
pub fn second_highest(given: [Figures; 3]) -> Figures {
  claim every earner: Earner {
    result.of(earner) == middle(given[0].of(earner), given[1].of(earner), given[2].of(earner))
  }

  [a, b, c] = given
  var figures = Figures.new()

  // Whoever has points from two of them has points from one of the first two.
  earners = a.earners() + b.earners()
  for at, earner in earners {
    invariant every other: Earner {
      figures.of(other)
        == if earners[..at].has(other) { middle(a.of(other), b.of(other), c.of(other)) } else { 0 }
    }

    (x, y, z) = (a.of(earner), b.of(earner), c.of(earner))
    figures.set(earner, max(min(x, y), min(max(x, y), z)))
  }

  figures
}

// Raises each figure that's lower than in `floor`.
pub fn Figures.at_least(take self, floor: Figures) -> Figures {
  claim every earner: Earner {
    result.of(earner) == max((old self).of(earner), floor.of(earner))
  }

  for earner, points in floor.by_earner {
    if points > @of(earner) { @set(earner, points) }
  }

  self
}

// Leaves out all of a team's players if they add up to more than the team, since there's no telling
// which of them is wrong.
pub fn Figures.within_team_points(self) -> Figures {
  claim result.is_limited_from(self)
  claim every team: Team { result.players_total(team) <= result.of(Earner { team }) }

  @without_players(Team.all.filter(team => @add_up_players(team) > @of(Earner { team })))
}

pub fn Figures.without_players(self, teams: [Team]) -> Figures {
  claim every earner: Earner {
    result.of(earner)
      == if earner.player is not none and teams.has(earner.team) { 0 } else { @of(earner) }
  }

  claim every team: Team {
    result.players_total(team) == if teams.has(team) { 0 } else { @players_total(team) }
  }

  Figures {
    by_earner: @by_earner.filter(
      (earner, _) => earner.player is none or not teams.has(earner.team)
    ),
  }
}

fn Figures.add_up_players(self, team: Team) -> Int {
  claim result == @players_total(team)

  var total = 0
  for earner, points in @by_earner {
    if earner.team == team and earner.player is not none { total += points }
  }

  total
}

// ## The terms that the claims use

// What this play is worth to this team or player.
pub spec fn Earner.credit(self, play: Play) -> Int {
  if play.team != @team or (@player is some(player) and player != play.player) { return 0 }
  match play.action {
    :made_three => 3
    :made_two => 2
    :made_free_throw => 1
    else => 0
  }
}

pub spec fn Earner.total(self, plays: Set<Play>) -> Int { plays.keys().sum(play => @credit(play)) }

// The second highest of three numbers.
pub spec fn middle(a: Int, b: Int, c: Int) -> Int {
  a + b + c - max(a, max(b, c)) - min(a, min(b, c))
}

pub spec fn Figures.players_total(self, team: Team) -> Int { players_total(@by_earner, team) }

spec fn players_total(by_earner: Map<Earner, Points>, team: Team) -> Int {
  by_earner.entry_list().sum(entry => if entry.key.team == team and entry.key.player is not none {
    entry.value
  } else {
    0
  })
}

// Whether these are the `found` figures, without the players of any team that they add up to more
// than.
pub spec fn Figures.is_limited_from(self, found: Figures) -> Bool {
  every earner: Earner {
    is_overcounted = found.players_total(earner.team) > found.of(Earner { team: earner.team })
    @of(earner) == if earner.player is not none and is_overcounted { 0 } else { found.of(earner) }
  }
}

pub proof fn equal_if_same_figures(one: Figures, other: Figures) {
  claim (one == other) == every earner: Earner { one.of(earner) == other.of(earner) }
}

proof fn same_figures_have_same_totals(one: Figures, other: Figures) {
  require every earner: Earner { one.of(earner) == other.of(earner) }

  claim every team: Team { one.players_total(team) == other.players_total(team) }

  permutation_of_equal_maps(one.by_earner, other.by_earner)
}

// The limit on a team's players gives one answer, whatever order the figures were found in.
pub proof fn limit_has_one_answer(
  one: Figures,
  one_found: Figures,
  other: Figures,
  other_found: Figures,
) {
  require one.is_limited_from(one_found), other.is_limited_from(other_found)
  require every earner: Earner { one_found.of(earner) == other_found.of(earner) }

  claim one == other

  same_figures_have_same_totals(one_found, other_found)
}

pub proof fn same_plays_have_same_totals(one: Set<Play>, other: Set<Play>) {
  require one == other

  claim every earner: Earner { earner.total(one) == earner.total(other) }

  permutation_if_same_members(one.keys(), other.keys())
}

pub proof fn permutation_if_same_members(one: [Play], other: [Play]) {
  require one.all_distinct(play => play), other.all_distinct(play => play)
  require every play: Play { one.has(play) == other.has(play) }

  claim is_permutation(one, other)
}
