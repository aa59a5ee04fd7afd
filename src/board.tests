import ./samples { layup, three }

const older = Post { number: 1, possession: 1, status: :agreed, plays: [layup] }

// Its plays are worth more than its points, and its score is wrong.
const newer = Post {
  number: 2,
  possession: 2,
  status: :unresolved,
  plays: [three],
  points: TeamPoints { home: 1, away: 3 },
  players: [PlayerPoints { team: :away, player: "7", points: 2 }],
  score: Score { home: 50, away: -1 },
}

test "an older post gives the worth of its plays" {
  expect older.figures() == worth_of(Set.of([layup]))
}

test "a post with figures gives just those, whatever its plays" {
  figures = newer.figures()
  expect Map.of(figures.earners(), earner => (earner, figures.of(earner))) == Map.of_pairs([
    (Earner { team: :home }, Points(1)),
    (Earner { team: :away }, 3),
    (Earner { team: :away, player: "7" }, 2),
  ])
}

test "the score is the sum of each possession's latest points, and not a stored score" {
  var board = Board.new()
  board.apply(older)
  board.apply(newer)
  expect (board.score(:home), board.score(:away)) == (3, 3)

  correction = Correction { number: 1, amends: 1, withdrawn: [layup], added: [] }
  board.apply(Post { ..older, number: 3, plays: [], correction })
  expect (board.score(:home), board.score(:away)) == (1, 3)
}

test "a stored figure that no possession could have can't be read" {
  (points, is_possible) = each((-1, false), (0, true), (297, true), (298, false))
  body = `{"number":1,"possession":1,"status":"unresolved","plays":[],"points":{"home":`
  expect (json.try_decode<Post>(body + "{points}" + `,"away":0}}`) is not none) == is_possible
}
