// The terms that the scoring service and the scoreboard share.
import json { Json }

// Possessions are numbered through the game, which has about 200 of them.
pub const last_possession = 999
pub type Possession = Int where 1 <= it <= last_possession

// A play's place in its possession. It's what tells a second free throw from a repeat of the first.
pub const last_position = 99
pub type Position = Int where 1 <= it <= last_position

pub type Team = home | away

pub type Action =
  | made_two
  | made_three
  | made_free_throw
  | missed_two
  | missed_three
  | missed_free_throw
  | assist
  | rebound
  | steal
  | block
  | turnover
  | foul

// Two scorers logged the same play only if all of these fields match. `player` is text because
// 0 and 00 are different jerseys.
pub data Play { position: Position, team: Team, player: Text, action: Action }
pub Play is Json
