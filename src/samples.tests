// Plays and entries for the tests to share.
import random { Rng }
import ./feed { End, Event, LoggedPlay, Retraction }
import ./plays { Play, Possession }

pub const layup = Play { position: 1, team: :home, player: "23", action: :made_two }
pub const three = Play { position: 1, team: :home, player: "23", action: :made_three }
pub const assist = Play { position: 2, team: :home, player: "00", action: :assist }

pub fn logs(possession: Possession, play: Play) -> Event { :play(LoggedPlay { possession, play }) }
pub fn ends(possession: Possession) -> Event { :end(End { possession }) }
pub fn retracts(entry: Int) -> Event { :retraction(Retraction { entry }) }

// Draws what some scorers log next, and returns their indexes with it. The ranges are small, so
// that scorers often speak of the same thing.
pub fn draw_move(edit rng: Rng) -> (List<Int>, List<Event>) {
  groups: List<List<Int>> = [[0], [1], [2], [0, 1], [0, 2], [1, 2]]
  possession = 1 + rng.below(3)
  play = [layup, three, assist][rng.below(3)]
  events: List<Event> = match rng.below(6) {
    0 => [logs(possession, play)]
    1 => [ends(possession)]
    2 | 3 => [logs(possession, play), ends(possession)]
    else => [retracts(1 + rng.below(8))]
  }

  (groups[rng.below(groups.size)], events)
}
