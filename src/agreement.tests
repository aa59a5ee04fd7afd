import ./figures { Earner }
import ./samples { assist, layup, three }

fn ended(plays: [Play]) -> Account { Account { plays: Set.of(plays), has_ended: true } }
fn open(plays: [Play]) -> Account { Account { plays: Set.of(plays) } }

// Its figures are just what its plays are worth.
fn verdict(status: Status, plays: [Play]) -> Verdict {
  Verdict { status, plays: Set.of(plays), figures: worth_of(Set.of(plays)) }
}

test "any two scorers outvote the third" {
  var accounts = [ended([layup, assist]), ended([assist, layup]), ended([three])]
  accounts.swap(each(0..3), 2)
  expect judge(accounts) == verdict(:agreed, [layup, assist])
}

test "a lone scorer decides nothing" {
  expect judge([ended([layup]), open([]), open([])]) == verdict(:unresolved, [])
}

test "two silent scorers don't agree that nothing happened, but two who end the possession do" {
  expect judge([open([]), open([]), open([])]) == verdict(:unresolved, [])
  expect judge([ended([]), ended([]), open([])]) == verdict(:agreed, [])
}

test "a possession isn't agreed until both scorers have ended it" {
  expect judge([ended([layup]), open([layup]), open([])]) == verdict(:unresolved, [layup])
}

test "a dispute about the assist leaves the basket" {
  expect judge([ended([layup, assist]), ended([layup]), open([])]) == verdict(:unresolved, [layup])
}

test "a basket has its points though two scorers put it at different positions" {
  moved = Play { ..layup, position: 2 }
  expect judge([ended([layup]), ended([moved]), open([])])
    == Verdict { ..verdict(:unresolved, []), figures: worth_of(Set.of([layup])) }
}

test "a wrong jersey costs the player the points, and not the team" {
  figures = judge([ended([layup]), ended([Play { ..three, player: "32" }]), open([])]).figures
  expect figures.earners() == [Earner { team: :home }] and figures.of(Earner { team: :home }) == 2
}
