# Courtside Feed Reconciler

A worker that follows three basketball scorers' live feeds, posts the plays that two agree on to a
scoreboard with the score, and issues numbered corrections when that agreement changes.

    stet build
    SCORING_URL=http://localhost:8001 SCOREBOARD_URL=http://localhost:8002 tmp/main final --hold 30s

`final` is the game's id. The worker logs to standard error, and runs until SIGTERM, SIGINT or SIGHUP.
It keeps nothing on disk: after a restart, it carries on from what the scoreboard has.

## Choosing the feeds
`--feeds A,B,C` names the three feeds to follow, and is `1,2,3` by default.

    tmp/main final --feeds table,baseline,video

A name has 1 to 40 characters, each an ASCII letter, a digit, `-` or `_`. It's used just as it's
written, with its capitals and leading zeros, in calls, the log and the report. Posts don't name the
feeds. Too few names, too many or one of another form is a bad argument. So is naming a feed twice,
since one scorer would then count as two.

To bring in a relief scorer, restart the worker with another list. What's on the scoreboard is then
judged by the feeds that are named now. **A feed that's no longer named backs nothing, so a basket that
needed it comes down unless the new feed has it too.** That goes for the whole game so far.

## Agreement
- A scorer **backs** their latest unretracted play at each position of a possession. Two scorers back
  the same play if its position, team, player and action all match.
- A possession is **agreed** once two scorers have ended it and back exactly the same plays.
- Otherwise it goes out **unresolved**, with only the plays that two back, when it has been over for
  `--hold` (30s). It's over once one scorer ends it, or once two each have an unretracted play or end in
  the same later possession. The hold then counts from when the second of those was read, taking the
  earliest such pair.
- The next possession in order also goes out unresolved if it has points or two scorers back one of its
  plays, and no feed has given a new entry for four times `--hold`. So a buzzer-beater counts even if
  nobody ends it.
- A **correction** follows when a published possession's play loses or gains a majority, its points or
  players change, or an unresolved possession becomes agreed.

## The score
**A scoreboard should show the latest post's `score`, and not add up plays,** since an unresolved
possession's plays can be worth more or less than its points.
- A scorer **gives** a team, and a player of that team, the worth of the plays that they back in a
  possession: 3 for `made_three`, 2 for `made_two` and 1 for `made_free_throw`.
- `points` has the second highest of the three scorers' totals for each team, whatever the positions and
  jerseys.
- `players` has each player's figure, found in the same way, if it's above 0. Home's come first, and
  each team's are in byte order. If a team's players add up to more than its points, none of them is
  listed. So a team can have points that go to no player.
- `score` is the sum of every published possession's latest `points`, once this post is stored. So a
  correction to an early possession carries the whole game's score.

## Stopping
After a signal, the worker reads each feed to its end once more, and sends whatever is due. It stops as
soon as that's done, or else when `--grace` (10s) is up. Then it prints what's left:

| Line | Meaning |
|-|-|
| `unknown: …` | The scoreboard couldn't be read, so the other lines may be out of date |
| `unread: feed F` | This wasn't read to its end since the signal, or not again after a later reading of the scoreboard found posts. So it may have entries that the worker hasn't seen, or hasn't had its say on those posts |
| `unconfirmed: POST` | This was sent, but the scoreboard didn't say that it's stored |
| `unsent: POST` | This was due, and wasn't sent or was turned away |
| `uncorrected: possession N` | This is published, and its correction is waiting on a feed |
| `held: possession N` | This isn't published, and is still waiting for the scorers |

The lines come in that order, with the feeds in the order of `--feeds`, and numbers rising within each
other kind. Any line but `held` makes the exit code 1. So 0 means that every entry logged before the
signal was read, every post that was due is stored, and every named feed has had its say on every
published possession that the worker knows of. A bad argument or setting gives 2, and 3 means that
standard output failed, so the report went to standard error.

## Limits
- Points are matched only within a possession. A basket that two scorers put in different possessions
  counts in neither, unless the third sides with one of them.
- Two scorers who mistype the same possession number still put out every possession before it.
- A shot that one scorer calls a two and another a three counts as two until someone settles it.
- After a restart or a conflict, a dead feed can cost a good basket until it's back. If one scorer has
  dropped the basket and only one is seen to back it, it comes down after `--hold`, though the feed that
  can't be read may back it too. That team's points in the possession then come down to what two
  scorers are seen to give, but no lower than the worth of its baskets that stay listed. So it can also
  lose points there that no listed basket accounts for.
- A page from either service may be at most 16 MiB. A larger one is logged, and asked for again.
- An idle worker doesn't notice that the scoreboard has lost posts, or has another worker's. It finds
  out when it next posts, or when it's restarted. The same goes for pages that it has already read while
  it waits for a later one.

## The scoring service
`GET /games/GAME/feeds/F?after=N`, where F is a feed's name, returns a page of the entries that follow
entry N. It's empty only if there are none yet. Each feed numbers its entries from 1, and never changes
one.

    {"entries": [
      {"number": 1, "event": {"type": "play", "possession": 1,
        "play": {"position": 1, "team": "home", "player": "23", "action": "made_two"}}},
      {"number": 2, "event": {"type": "end", "possession": 1}},
      {"number": 3, "event": {"type": "retraction", "entry": 1}}
    ]}

Possessions run from 1 to 999, and positions from 1 to 99. src/plays.stet lists the actions.

## The scoreboard service
`PUT /games/GAME/posts/N` stores post N and answers 201 if N is the next number. It answers 200 and
changes nothing if it already has that very post, and otherwise 409. That's what makes a retry safe.
`GET /games/GAME/posts?after=N` returns a page of the later posts, as `{"posts": […]}`. A call that
fails costs only its wait, and not the pages already read. After a 409, the worker reads them all again.

    {"number": 1, "possession": 1, "status": "agreed",
     "plays": [{"position": 1, "team": "home", "player": "23", "action": "made_two"}],
     "points": {"home": 2, "away": 0},
     "players": [{"team": "home", "player": "23", "points": 2}],
     "score": {"home": 2, "away": 0}}

    {"number": 2, "possession": 1, "status": "unresolved", "plays": [],
     "points": {"home": 0, "away": 0}, "players": [], "score": {"home": 0, "away": 0},
     "correction": {"number": 1, "amends": 1, "added": [],
       "withdrawn": [{"position": 1, "team": "home", "player": "23", "action": "made_two"}]}}

`plays`, `points` and `players` are always the whole possession's. `amends` is the number of the
previous post about it. `withdrawn` and `added` may both be empty. An older worker's post, with no
`points` or `players`, counts as giving the worth of its plays.

## Waits
The worker obeys a `Retry-After` header for at most 60 seconds, from either service, on any complete reply
but a 200, 201 or 409. It may be ignored on a reply that's cut short. A refused post still stops the
worker, and a shutdown still tries each service at once.

## What's proved
**The feeds' names.** A list is accepted exactly when it has three different names of the form above,
and each is kept as it's written, in order. Every page is asked for by its own scorer's name in
`--feeds`, so no feed speaks for two scorers. Putting that name in the URL, the log and the report is
only tested, as is the default list.

**A scorer's feed.** A play or an end counts for its own possession, and a retraction removes the entry
that it names and no other. A repeated delivery changes nothing, and no entry is skipped. A scorer backs
exactly their latest unretracted play at each position. An entry is recorded only for the scorer whose
feed was asked for. A feed only counts as read to its end when its latest page gave no entries. That an
unreadable page is never taken for an empty one is only tested.

**The next post.** These rules hold each time the worker chooses a post, going by the entries that it
has read and its own copy of the scoreboard. Their one exception is under "Catching up", below. The
claims are on `choose_post`, in src/reconciler.stet.
- A post adds a play only if two different scorers back it, and leaves out none that two back. None of
  its lists has a play twice, or two plays at one position.
- Its `points` and `players` are as "The score" describes. Nobody gets points unless two different
  scorers each give that many, a team gets all that two do, and its players never have more than it.
- Its `score` is its own points plus the latest of every other published possession, each once.
- It's marked agreed exactly when two scorers agree, or it was agreed and its plays are the same.
- The next possession in order is due once two agree, whatever the third feed has. Otherwise it's due at
  the first of the two deadlines under "Agreement", and no sooner. So once it has points, it isn't held
  for good, even if no feed is heard from again. Nor is a play that two back, there or further on,
  even behind possessions that nobody logged.
- A possession that nobody has ended only goes out if two scorers have entries in it, or both in one
  later possession.
- A correction is due when a published play has lost its majority, a play that two back is missing, a
  team's or a player's points are wrong, or an unresolved possession has become agreed. It's chosen
  before any new possession.
- A correction takes the next number, and names the post that it amends and exactly the plays that it
  changes. It always changes a play or some points, or settles an unresolved possession.
- The sleep that an idle worker works out never runs past the next deadline.

**Catching up.** After a restart or a conflict (a 409), the worker reads the scoreboard. Each feed is
then *behind* (it "has no say", in NOTES.md) until it has been read to its end. These rules are proved
for the possessions that were already on the scoreboard:
- A feed that's behind can't help to add a play or points.
- A published play stays if feeds that are behind could give it a majority, and those feeds count as
  giving the published points. This has no time limit, unless a scorer has *dropped* the play, by
  retracting or replacing it. Leaving a feed out of `--feeds` drops nothing.
- A dropped play comes down, unless two other scorers are seen to back it, once `--hold` has passed since
  the scoreboard was read. If the scorer who dropped it is behind, `--hold` must also have passed since
  their last new entry. Points that it may have counted toward then come down to what two scorers are
  seen to give, but no lower than the worth of that team's or player's baskets that stay listed.
- A team keeps the published points that its listed baskets are worth, unless two scorers who aren't
  behind give it less.
- A play is never withdrawn while two scorers are seen to back it, even in feeds that are behind.

**Sending.** These rules are proved for each attempt. Nothing is posted until the scoreboard has been
read, and then only what was chosen as above. A post counts as sent only once the scoreboard answers 200
or 201, and never twice. If a post may have been stored, only that very post can be sent next, unless a
conflict has the scoreboard read again. One that was only ever turned away isn't kept, so the next post
is chosen afresh. A call for a page that fails keeps the pages already read, and a conflict keeps none.

**What's left at shutdown.** These rules are about the list that the report is printed from.
- It has the unconfirmed post, every unpublished possession that a scorer has begun, and every
  possession that's due a correction. Its first unsent post is the one that's due next. That later
  possessions are rightly split between `unsent` and `held` is only tested.
- Even while feeds are behind, it has every possession where a dropped play has lost its majority, or
  has left more points than two scorers are seen to give and than the listed baskets are worth. That
  points which those baskets keep aren't reported is only tested.
- Only an unpublished possession is listed as held, and one is only uncorrected while a feed is behind.
- Each feed is unread from the start of the shutdown until it gives an empty page, and also while it's
  behind. So no feed is behind when the exit code is 0.
- The exit code is 0 only after a shutdown, and only if the scoreboard was read and the list has nothing
  but held possessions.

## What's only tested
The proofs stop at the network, the clock and the printing. They don't show that the worker keeps
running.
- Everything that crosses the network: the URLs, the JSON, reading all of the scoreboard's posts, which
  replies count as a conflict, a retry or being turned away, `Retry-After`, stalled feeds and two workers
  at once. So "no basket counts twice" is tested from end to end, and relies on the scoreboard keeping to
  the rules above. The same goes for the score across retries and restarts, for reading older posts, and
  for getting every post to a scoreboard that fails some calls.
- That the loops do their part: reading every entry, passing on `--hold` and the right time, waking on
  news, sending what's due, keeping an unconfirmed post between attempts, and noticing that a feed has
  reached its end. That includes asking for the last empty page after the signal.
- Signals, that nothing else begins a shutdown, the grace period, the report's text and speed, which game
  ids are refused, and that a clean stop does exit with 0.

The tests run the real program against fakes of both services (src/fakes.tests), with simulated faults.
Drawn games with restarts and stalled feeds are compared with a plain model (src/model.tests), for each
post's plays, figures, status and time. Others are cut short by a signal, to check that what's stored
and what's reported are together all that was due, and that a broken feed is never a success.
test/game.py plays the largest game over real sockets, and test/report.py times the longest report of
each kind.

The order and numbering of the posts that are read back from the scoreboard are checked at run time, and
so is that entries are recorded in the order of their times.
