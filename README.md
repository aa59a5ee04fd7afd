# Courtside Feed Reconciler

Three scorers each log the plays of a basketball game, and any of them can make a mistake. This worker
follows their three live feeds, and posts the plays that two agree on to a scoreboard, with the score. It
posts one possession at a time, which is one team's turn with the ball. When the scorers change their
minds, it issues a numbered correction.

## Try it
You need Stet and Python 3. Run these from the top of a fresh checkout:

    stet build
    python3 test/demo.py

The script starts stand-ins for the scoring service and the scoreboard on the loopback address, runs the
worker against them, and stops by itself in about a second. It prints this:

    Scorers 1 and 2 each log a basket, and end possession 1.
      post 1: possession 1 is agreed, with home 23 made_two, and the score is 2-0
    Scorer 2 retracts the basket, so only one scorer backs it.
      post 2: possession 1 is unresolved, with nothing, and the score is 0-0
      it's correction 1, which amends post 1, and withdraws home 23 made_two
    Scorer 3 begins possession 2, and the worker gets SIGTERM.
      log: scoreboard: read, and the next post is number 1
      log: sent post 1: possession 1, agreed
      log: sent post 2: correction 1 to possession 1, unresolved
      report: held: possession 2
      exit code: 0

## Running it for a game
Set `SCORING_URL` and `SCOREBOARD_URL` to the two services, which are described below, and run
`tmp/main GAME`, where GAME is the game's id.

| Option | Default | Meaning |
|-|-|-|
| `--feeds A,B,C` | `1,2,3` | These are the three feeds to follow. |
| `--hold TIME` | `30s` | A possession that's over may wait this long for agreement. |
| `--grace TIME` | `10s` | The worker may go on reading and sending this long after a signal. |

A game has no end marker, since a retraction can come at any time, so the worker runs until SIGTERM,
SIGINT or SIGHUP. It logs to standard error, and keeps nothing on disk. After a restart, it carries on
from what the scoreboard has.

## Choosing the feeds
A feed's name has 1 to 40 characters, each an ASCII letter, a digit, `-` or `_`, as in
`--feeds table,baseline,video`. The list may even begin with `-`. A name is used just as it's written in
calls, the log and the report, so `a` and `A` are two feeds, as are `7` and `007`. Posts don't name the
feeds. Too few names, too many or one of another form is a bad argument. So is naming a feed twice,
since one scorer would then count as two.

To bring in a relief scorer, restart the worker with another list. What's on the scoreboard is then
judged by the feeds that are named now. **A feed that's no longer named backs nothing, so a basket that
needed it comes down unless the new feed has it too.** That goes for the whole game so far.

## Agreement
- A scorer **backs** their latest unretracted play at each position of a possession. Two scorers back
  the same play if its position, team, player and action all match.
- A possession is **agreed** once two scorers have ended it and back exactly the same plays. It then
  stays agreed while its plays don't change, even if no two scorers still match or its points change.
- Otherwise it goes out **unresolved**, with only the plays that two back, when it has been over for
  `--hold`. It's over once one scorer ends it, or once two each have an unretracted play or end in
  the same later possession. The hold then counts from when the second of those was read, taking the
  earliest such pair.
- The next possession in order also goes out unresolved if it has points or two scorers back one of its
  plays, and no feed has given a new entry for four times `--hold`. So a buzzer-beater counts even if
  nobody ends it.
- A **correction** follows when a published possession's play loses or gains a majority, its points or
  players change, or an unresolved possession becomes agreed. It goes out before any new possession.

## The score
**A scoreboard should show the latest post's `score`, and not add up plays,** since a possession's
plays can be worth more or less than its points.
- A scorer **gives** a team, and a player of that team, the worth of the plays that they back in a
  possession: 3 for `made_three`, 2 for `made_two` and 1 for `made_free_throw`.
- `points` has the second highest of the three scorers' totals for each team, whatever the positions and
  jerseys.
- `players` has each player's figure, found in the same way, if it's above 0. Home's come first, and
  each team's are in byte order. If a team's players add up to more than its points, none of them is
  listed. So a team can have points that go to no player.
- `score` is the sum of every published possession's latest `points`, once this post is stored. So a
  correction to an early possession carries the whole game's score.

## Catching up
After a restart or a conflict (a 409), the worker reads the scoreboard. On the possessions that it finds
there, each feed is then **behind** until it has been read to its end. So one that can't be read, as when
its name is mistyped, stays behind. A scorer is **seen** to back or give whatever has been read of their
feed, even while it's behind.
- A feed that's behind can't help to add a play or points.
- A published play stays if two scorers are seen to back it, or if feeds that are behind could give it a
  majority. Those feeds also count as giving the published points. This has no time limit, unless a scorer
  has **dropped** the play, by retracting or replacing it. Leaving a feed out of `--feeds` drops nothing.
- A dropped play comes down, unless two other scorers are seen to back it, once `--hold` has passed since
  the scoreboard was read. If the scorer who dropped it is behind, `--hold` must also have passed since
  their last new entry.
- The points that it may have counted toward then come down to what two scorers are seen to give, but no
  lower than the worth of that team's or player's baskets that stay listed.

## Stopping
After a signal, the worker reads each feed to its end once more, and sends whatever is due. It stops as
soon as that's done, or else when `--grace` is up. Then it prints what's left:

| Line | Meaning |
|-|-|
| `unknown: …` | The scoreboard couldn't be read, so the other lines may be out of date |
| `unread: feed F` | This wasn't read to its end since the signal, so it may have entries that the worker hasn't seen. Or a later reading of the scoreboard found posts, and it's still behind on them |
| `unconfirmed: POST` | This was sent, but the scoreboard didn't say that it's stored |
| `unsent: POST` | This was due, and wasn't sent or was turned away |
| `uncorrected: possession N` | This is published, and its correction is waiting on a feed |
| `held: possession N` | This isn't published, and is still waiting for the scorers |

The lines come in that order, with the feeds in the order of `--feeds`, and numbers rising within each
other kind. Any line but `held` makes the exit code 1. So 0 means that every entry logged before the
signal was read, every post that was due is stored, and no named feed is behind on any published
possession that the worker knows of. A bad argument or setting gives 2, and 3 means that
standard output failed, so the report went to standard error.

## Limits
- Points are matched only within a possession. A basket that two scorers put in different possessions
  counts in neither, unless the third sides with one of them.
- Two scorers who mistype the same possession number still put out every possession before it.
- A shot that one scorer calls a two and another a three counts as two until someone settles it.
- While a dead feed is behind, it can cost a good basket until it's back. If one scorer has dropped the
  basket and only one is seen to back it, it comes down, though the dead feed may back it too. That team
  can also lose points in the possession that no listed basket accounts for.
- A page from either service may be at most 16 MiB. A larger one is logged, and asked for again.
- An idle worker doesn't notice that the scoreboard has lost posts, or has another worker's, and can even
  exit with 0. It finds out when its next post gets a 409, or when it's restarted. The same goes for pages
  that it has already read while it waits for a later one.

## The scoring service
`GET /games/GAME/feeds/F?after=N`, where F is a feed's name, returns a page of the entries that follow
entry N. It's empty only if there are none yet. Each feed numbers its entries from 1, and never changes
one.

    {"entries": [
      {"number": 1, "event": {"type": "play", "possession": 1,
        "play": {"position": 1, "team": "home", "player": "23", "action": "made_two"}}},
      {"number": 2, "event": {"type": "end", "possession": 1}},
      {"number": 3, "event": {"type": "retraction", "entry": 1}}
    ]}

Possessions run from 1 to 999, and positions from 1 to 99. The team is `home` or `away`. The player is
text, since 0 and 00 are different jerseys. The action is `made_two`, `made_three`, `made_free_throw`,
`missed_two`, `missed_three`, `missed_free_throw`, `assist`, `rebound`, `steal`, `block`, `turnover` or
`foul`.

## The scoreboard service
`PUT /games/GAME/posts/N` stores post N and answers 201 if N is the next number. It answers 200 and
changes nothing if it already has that very post, and otherwise 409. That's what makes a retry safe.
`GET /games/GAME/posts?after=N` returns a page of the later posts, as `{"posts": […]}`. The worker
posts nothing until it has read them all, and reads them all again after a 409.

    {"number": 1, "possession": 1, "status": "agreed",
     "plays": [{"position": 1, "team": "home", "player": "23", "action": "made_two"}],
     "points": {"home": 2, "away": 0},
     "players": [{"team": "home", "player": "23", "points": 2}],
     "score": {"home": 2, "away": 0}}

    {"number": 2, "possession": 1, "status": "unresolved", "plays": [],
     "points": {"home": 0, "away": 0}, "players": [], "score": {"home": 0, "away": 0},
     "correction": {"number": 1, "amends": 1, "added": [],
       "withdrawn": [{"position": 1, "team": "home", "player": "23", "action": "made_two"}]}}

`plays`, `points` and `players` are always the whole possession's. `amends` is the number of the
previous post about it. `withdrawn` and `added` may both be empty.

## Waits
The worker obeys a `Retry-After` header for at most 60 seconds, from either service, on any complete reply
but a 200, 201 or 409, even one that's too large or can't be decompressed. On a reply that's cut short,
it's only obeyed with a 4xx or a 5xx. The wait only delays the next call to the feed or the scoreboard
that sent it, so a good page still counts at once, and a refused post stops the worker at once. A shutdown
begins by trying the scoreboard and each feed at once, whatever wait or call was under way, and obeys any
wait that's asked for after that.

## What's proved
`stet prove --thorough` proves these for every input. Each is about one step that the worker takes,
going by the entries that it has read and its own copy of the scoreboard.
- **No feed speaks for two scorers.** Just the lists under "Choosing the feeds" are accepted, and each
  scorer's entries come only from the feed with their name.
- **No entry is skipped or recorded twice.** A play or an end counts for its own possession, and a
  retraction removes just the entry that it names. A feed only reaches its end on a page with no entries.
- **The next post is the right one, and is due at the right time.** Its plays, status, points, players and
  score are just as "Agreement", "The score" and "Catching up" say. Possessions go out in order, and no
  list has a position twice. A correction takes the next number, changes something, and names what it
  amends and changes. The sleep that an idle worker works out never runs past a deadline.
- **Nothing rests on one scorer.** A post only adds a play or points that two different scorers back or
  give, and only keeps any others while a feed is behind. A possession that nobody has ended only goes
  out once two scorers have reached it.
- **No play that two back is held for good,** even if no feed is heard from again. Nor are the next
  possession's points.
- **Each attempt at sending is safe.** Nothing is posted until the scoreboard has been read, and a page
  that fails costs none of the earlier ones. A post counts as sent once, and only on a 200 or 201. One that
  may have been stored is all that can be sent next, unless a conflict has the scoreboard read afresh. One
  that was only ever turned away is chosen afresh.
- **What's left is on the list that the report is printed from.** It has the unconfirmed post, the unread
  feeds, every unpublished possession that a scorer has begun, and every possession that's due a
  correction. Its first unsent post is the one that's due next. Even while feeds are behind, it has each
  possession where a dropped play has lost its majority, or has left more points than two scorers are seen
  to give and than the listed baskets are worth. Only an unpublished possession is `held`, and one is only
  `uncorrected` while a feed is behind.
- **Exit code 0 hides nothing.** It only follows a shutdown, with the scoreboard read and nothing on that
  list but held possessions. So no feed is behind.

## What's only tested
The proofs stop at the network, the clock and the printing, and they don't show that the worker keeps
running. `stet test --thorough --scripts` runs the tests.
- **Everything that crosses the network is only tested.** That's the URLs, the JSON, reading all of the
  scoreboard's posts, which replies count as a conflict, a retry or being turned away, `Retry-After`,
  stalled feeds and two workers at once. It includes that an unreadable page is never taken for an empty
  one, and that an older worker's posts are read rightly.
- **So "no basket counts twice" is only tested from end to end,** and relies on the scoreboard keeping to
  the rules above. The same goes for the score across retries and restarts, and for getting every post to
  a scoreboard that fails some calls.
- **The loops are only tested.** They have to read every entry, pass on `--hold` and the right time, wake
  on news, send what's due, keep an unconfirmed post between attempts, and notice that a feed has reached
  its end. That includes asking for the last empty page after the signal.
- **Much of a stop is only tested:** the signals, that nothing else begins a shutdown, the grace period,
  the report's text and speed, and that a clean stop does exit with 0. So is that later possessions are
  rightly split between `unsent` and `held`, and that points which listed baskets keep aren't reported.
- **The use of names is only tested:** putting a feed's name in the URL, the log and the report, the
  default list of feeds, and which game ids are refused.

The tests in src/scenes/ run the real program against fakes of both services (src/fakes.tests), with
simulated faults. Drawn games with restarts and stalled feeds are compared with a plain model
(src/model.tests), for each post's plays, figures, status and time. Others are cut short by a signal, to
check that what's stored and what's reported are together all that was due, and that a broken feed is
never a success. test/game.py plays the largest game over real sockets, and test/report.py times the
longest report of each kind.

The order and numbering of the posts that are read back from the scoreboard are checked at run time, and
so is that entries are recorded in the order of their times.

## Reading the code
Start with src/main.stet. src/follower.stet reads the feeds, src/reconciler.stet and its parts decide what
to post, and src/publisher.stet sends it. The claims about the next post are in src/choosing.stet. NOTES.md
has the rules that must always hold, and the finer ones that this page leaves out.
