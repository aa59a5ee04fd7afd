# Courtside Feed Reconciler

A worker that follows three basketball scorers' live feeds, posts the plays that two agree on to a
scoreboard, and issues numbered corrections when that agreement changes.

    stet build
    SCORING_URL=http://localhost:8001 SCOREBOARD_URL=http://localhost:8002 tmp/main final --hold 30s

`final` is the game's id. The worker logs to standard error, and runs until SIGTERM, SIGINT or SIGHUP.
It keeps nothing on disk: after a restart, it carries on from what the scoreboard has.

## Agreement
- A scorer **backs** their latest unretracted play at each position of a possession. Two scorers back
  the same play if its position, team, player and action all match.
- A possession is **agreed** once two scorers have ended it and back exactly the same plays.
- Otherwise it goes out **unresolved**, with only the plays that two back, when it has been over for
  `--hold` (30s). It's over once one scorer ends it, or two go on to later possessions.
- A **correction** follows when a published possession's play loses or gains a majority, or an
  unresolved possession becomes agreed.

## Stopping
After a signal, the worker goes on sending for up to `--grace` (10s). Then it prints what's left:

| Line | Meaning |
|-|-|
| `unknown: …` | The scoreboard couldn't be read, so the other lines may be out of date |
| `unconfirmed: POST` | This was sent, but the scoreboard didn't say that it's stored |
| `unsent: POST` | This was due, and wasn't sent |
| `held: possession N` | This, or a correction to it, is still waiting for the scorers or their feeds, so no post was due |

It exits with 0 if every post that was due is stored, and otherwise with 1. A bad argument or setting
gives 2, and 3 means that standard output failed, so the report went to standard error.

## The scoring service
`GET /games/GAME/feeds/F?after=N`, where F is 1, 2 or 3, returns a page of the entries that follow
entry N. It's empty only if there are none yet. Each feed numbers its entries from 1, and never changes
one.

    {"entries": [
      {"number": 1, "event": {"type": "play", "possession": 1,
        "play": {"position": 1, "team": "home", "player": "23", "action": "made_two"}}},
      {"number": 2, "event": {"type": "end", "possession": 1}},
      {"number": 3, "event": {"type": "retraction", "entry": 1}}
    ]}

Possessions run from 1 to 999, and positions from 1 to 99. src/plays.stet lists the actions.

## The scoreboard service
`PUT /games/GAME/posts/N` stores post N and answers 201 if N is the next number. It answers 200 and
changes nothing if it already has that very post, and otherwise 409. That's what makes a retry safe.
`GET /games/GAME/posts?after=N` returns a page of the later posts, as `{"posts": […]}`.

    {"number": 1, "possession": 1, "status": "agreed",
     "plays": [{"position": 1, "team": "home", "player": "23", "action": "made_two"}]}

    {"number": 2, "possession": 1, "status": "unresolved", "plays": [],
     "correction": {"number": 1, "amends": 1, "added": [],
       "withdrawn": [{"position": 1, "team": "home", "player": "23", "action": "made_two"}]}}

`plays` is always the whole possession. `amends` is the number of the previous post about it.

## What's proved
These hold each time the worker chooses its next post, for the entries that it has read by then:
- A post adds a play only if two different scorers back it, and leaves out none that two back. It never
  has two plays at one position.
- The next possession in order goes out once two scorers agree on it, whatever the third feed has. It
  goes out unresolved only when its deadline has passed, and then it does.
- The worker isn't idle while a published play has lost its majority. The exception is a play from
  before a restart or a conflict, while a feed hasn't been read to its end again (see NOTES.md).
- A correction takes the next number, and names the post that it amends and the plays that it changes.

It's also proved that a retracted entry no longer stands, that a scorer backs only plays that stand in
their own feed, and that a post that's sent is counted only once the scoreboard says that it's stored,
and never twice.

## What's only tested
- That a scorer backs every play that they should, when a deadline falls, and when a feed has caught
  up. The first is compared with a plain model, on generated games.
- Everything that crosses the network: the JSON, stalled feeds, retries, restarts, two workers at once,
  and the shutdown report. So "no basket counts twice" is tested from end to end, and relies on the
  scoreboard keeping to the rules above. The tests run the real program against fakes of both services
  (src/fakes.tests), with simulated faults. test/game.py plays the largest game over real sockets.

The order and numbering of the posts that are read back from the scoreboard are checked at run time.
