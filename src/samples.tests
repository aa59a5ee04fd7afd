// Plays and entries for the tests to share.
import ./feed { End, Event, LoggedPlay, Retraction }
import ./plays { Play, Possession }

pub const layup = Play { position: 1, team: :home, player: "23", action: :made_two }
pub const three = Play { position: 1, team: :home, player: "23", action: :made_three }
pub const assist = Play { position: 2, team: :home, player: "00", action: :assist }

pub fn logs(possession: Possession, play: Play) -> Event { :play(LoggedPlay { possession, play }) }
pub fn ends(possession: Possession) -> Event { :end(End { possession }) }
pub fn retracts(entry: Int) -> Event { :retraction(Retraction { entry }) }
