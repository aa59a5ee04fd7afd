import ./samples { assist, layup, three }

const home = Earner { team: :home }
const away = Earner { team: :away }
const home_23 = Earner { team: :home, player: "23" }
const home_7 = Earner { team: :home, player: "7" }
const away_23 = Earner { team: :away, player: "23" }

fn figures(points: List<(Earner, Points)>) -> Figures {
  Figures { by_earner: Map.of_pairs(points) }
}

test "a basket's worth goes to its team and its player" {
  free_throw = Play { position: 3, team: :home, player: "7", action: :made_free_throw }
  plays = [layup, assist, free_throw, Play { ..three, position: 4, team: :away }]
  expect worth_of(Set.of(plays))
    == figures([(home, 3), (home_23, 2), (home_7, 1), (away, 3), (away_23, 3)])
}

test "no other play is worth anything" {
  action = each(Action.all)
  expect (worth_of(Set.of([Play { ..layup, action }])) == Figures.new())
    == not action.name.starts_with("made_")
}

test "a figure is the second highest of the three" {
  totals: [Points; 3] = [each(0..4), each(0..4), each(0..4)]
  var given = [Figures.new(), Figures.new(), Figures.new()], expected = Figures.new()
  for index, total in totals { given[index].set(home, total) }
  expected.set(home, totals.sorted()[1])
  expect second_highest(given) == expected
}

test "players who add up to more than their team are left out, and the other team's stay" {
  expect figures([(home, 3), (home_23, 2), (home_7, 2), (away, 3), (away_23, 3)])
      .within_team_points()
    == figures([(home, 3), (away, 3), (away_23, 3)])
}

test "players who add up to no more than their team stay" {
  all = figures([(home, each(4, 5)), (home_23, 2), (home_7, 2)])
  expect all.within_team_points() == all
}
