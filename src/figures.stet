// The points that teams and players get in a possession. They come from each scorer's totals, so
// they don't depend on the scorers' plays matching.
import ./plays { Action, Play, Team, last_position }

// A possession can have at most a three at each position.
pub type Points = Int where 0 <= it <= 3 * last_position

// One of a team's players, or with no `player`, the team itself.
pub data Earner { team: Team, player: Text? = none }

pub table worth(action: Action) -> Points {
  :made_three      => 3
  :made_two        => 2
  :made_free_throw => 1
  else             => 0
}

// Whether this play is a basket for this team or player.
pub fn Earner.scores_by(self, play: Play) -> Bool {
  worth(play.action) > 0 and play.team == @team and (@player is none or @player == play.player)
}

// Each earner's points in one possession. Those with none are left out, so that `==` compares just
// the figures.
pub type Figures { by_earner: Map<Earner, Points> = Map() }

pub fn Figures.new() -> Figures { Figures {} }

pub fn Figures.of(self, earner: Earner) -> Points { @by_earner.get(earner) else 0 }

pub fn Figures.is_empty(self) -> Bool { @by_earner.is_empty() }

// Returns those who have points.
pub fn Figures.earners(self) -> List<Earner> { @by_earner.keys() }

pub fn Figures.set(edit self, earner: Earner, points: Points) {
  if points == 0 { @by_earner.swap_remove(earner) } else { @by_earner.set(earner, points) }
}

pub fn worth_of(plays: Set<Play>) -> Figures {
  var by_earner = Map<Earner, Points>()
  for play in plays {
    points = worth(play.action)
    if points == 0 { continue }
    by_earner.get_or_insert(Earner { team: play.team }, 0) += points
    by_earner.get_or_insert(Earner { team: play.team, player: play.player }, 0) += points
  }

  Figures { by_earner }
}

// Gives each earner the most that two of these three do.
pub fn second_highest(given: [Figures; 3]) -> Figures {
  [a, b, c] = given
  var figures = Figures.new()

  // Whoever has points from two of them has points from one of the first two.
  for earner in a.earners() + b.earners() {
    (x, y, z) = (a.of(earner), b.of(earner), c.of(earner))
    figures.set(earner, max(min(x, y), min(max(x, y), z)))
  }

  figures
}

// Leaves out all of a team's players if they add up to more than the team, since there's no telling
// which of them is wrong.
pub fn Figures.within_team_points(self) -> Figures {
  @without_players(Team.all.filter(team => @players_total(team) > @of(Earner { team })))
}

pub fn Figures.without_players(self, teams: [Team]) -> Figures {
  Figures {
    by_earner: @by_earner.filter(
      (earner, _) => earner.player is none or not teams.has(earner.team)
    ),
  }
}

fn Figures.players_total(self, team: Team) -> Int {
  @earners()
    .sum(earner => if earner.team == team and earner.player is not none { @of(earner) } else { 0 })
}
