# Reviews
Bugs 1 to 4 have since been fixed, as has gap 10, and README.md now gives gap 14's limit. The owner has
left the other gaps as they are.

## 2027-01-06, of commit 335dfb0
Two bugs, both seen in the built worker over real sockets. "The basket" is home, player 23, made_two, at
position 1 of possession 1, followed by that possession's end.

### Bug 1: a stop reports nothing and exits with 0, while a basket that one scorer backs is showing
**Input.** This is the ticket's case 6, with a stop at a bad time.
1. With `--feeds table,baseline,video`, feeds table and baseline log the basket. Post 1 is stored, and
   the worker is stopped. Feeds video and relief stay empty.
2. The scoreboard begins to answer 500. Start `final --feeds video,relief,table --hold 1s --grace 10s`,
   and send SIGTERM two seconds later. All three feeds work, and are read to their end after the signal.
3. Half a second after the signal, the scoreboard recovers, and feed relief begins to answer 500.

It also happens with no failed call, and the default `--hold` and `--grace`. After step 1, let each feed
call take 3 seconds and each scoreboard call 4. Start with the new list, and signal a second later.

**Right answer.** The worker has read every entry of every named feed, and only table backs the basket.
So it should store correction 1, with score 0-0, or else report it, as `uncorrected: possession 1`, and
exit with 1. SPEC.md says that it "finishes sending or reports what's unsent", and the ticket that such
a basket comes down. See also NOTES.md's rules 7 and 8, and its rule for `uncorrected`.

**What it did.** It posted nothing, printed no report and exited with 0, leaving the basket agreed and
the score at 2-0. That was so in all four runs of the first input (three with `--grace 3s`), and in the
one run of the second. If relief keeps working in step 3, the correction is stored.

### Bug 2 (minor): `Retry-After` is ignored on a 202, and on a feed's 200 or 302
**Input.** Feeds 1 and 2 log the basket. The scoreboard answers each PUT with 202 and `Retry-After: 5`.

**Right answer.** The next attempt comes after 5 seconds. NOTES.md says "A service's `Retry-After` is
obeyed, except on a 409".

**What it did.** It sent the post at 0, 0.1, 0.3, 0.8, 1.9 and 4.1 seconds. A feed's 302 with that header
was retried as fast, and an empty page with it was asked for again twice a second. The wait was kept
after a post's 307, 408, 429, 500, 502 and 503, and a feed's 404, 429, 500 and 503.

### Known gaps, for the owner to decide
README.md or NOTES.md allows each of these. I saw each one, and it could hurt a user.
1. **An idle worker exits with 0 though the scoreboard is wrong.** It takes no second live worker. One
   was stopped with a withdrawal `unconfirmed`, and the scoreboard stored it just after the next had read
   it. Two of the new feeds backed the basket, but the score stayed 0-0, with no report. It's the same
   if the scoreboard loses its posts. Should a shutdown read the scoreboard again?
2. **One unreadable entry silences a scorer for the rest of the game.** Scorer 1 logged possession 1000,
   retracted that, and then retracted a published basket. The basket stayed up. The log says why, and a
   stop gives `unread` and 1, but entries never change, so the scorer can't put it right.
3. **A stop at the buzzer can leave out the winning basket, and exit with 0.** All three logged it, and
   nobody ended the possession. The only sign was `held`. Even an agreed possession is merely `held` if
   it's waiting behind a disputed one. Should held points make the exit code 1?
4. **A relief feed that begins mid-game takes down the earlier baskets that needed the old one.** With
   the third feed empty, ten corrections took the score from 22-0 to 2-0.
5. **A mistyped relief name keeps up a basket that one named scorer backs,** with no time limit. The log
   has one line about the 404, and a stop gives `unread` and 1.
6. **Two workers with different `--feeds` undo each other,** as when the old one is left running. Each
   new possession brought a correction that took an early basket down or put it back. Both exited with 0.
7. **A scorer who is one possession ahead cancels every basket,** if the third logs nothing. Six baskets
   that both had logged came out as 0-0, in unresolved posts.
8. **A restart with a dead feed costs a good basket,** if one scorer had retracted it and the dead feed
   was one of its two backers. The owner has already accepted this one.
9. **A scoreboard can show a play that it shouldn't.** A late start posted a basket that was retracted on
   the next page, and then corrected it. A basket that a third scorer logged at both of the others'
   positions was listed twice, though its points counted once.

### What else I tried, and found right
- Sixty random games, with repeats, retractions, disputes, lost replies, slow calls, and kills followed
  by another three of four feeds. Every post's numbers and score were right, and each game's final
  plays, points and players matched a separate model.
- Good, bad and option-like feed names, odd game ids and jerseys, base URLs with a path or a query, and
  extreme waits.
- Eighteen statuses in reply to a post, endless 409s, and a post that's stored without a reply just
  before the scoreboard goes down or turns callers away.
- Pages that are cut short, null, deeply nested or sent a byte at a time, a redirect to a feed that isn't
  named, a closed standard error, and all three signals.
- The largest game, 999 possessions of 99 plays in all three feeds, logged before the start. With three
  games running at once, it took 30 seconds if agreed, and 75 if every possession was disputed. An agreed
  game of ordinary size took 0.3.

## 2027-01-06, a second review, of commit e12c90a
Two more bugs, both seen in the built worker over real sockets. The code hasn't changed since the review
above, so its bugs stand, and the numbers carry on from there.

### Bug 3: after a restart or a conflict, a scoreboard with a rate limit never gets another post
**Input.** The scoreboard gives 20 posts a page, and takes 10 calls in any second. It answers any more
with 429 and `Retry-After: 1`. The feeds work, and the options are the defaults.
1. All three scorers log a home two in each of 200 possessions, and end each. A worker stores all 200
   posts in 20 seconds, and is stopped.
2. Scorers 1 and 2 retract the first basket, and all three log and end possession 201. Start a worker.

**Right answer.** The correction and possession 201 are stored within a few seconds, since reading the
scoreboard takes 11 calls and one wait of a second. README.md says that "after a restart, it carries on
from what the scoreboard has", and sets no page size. NOTES.md allows for a 429 and its `Retry-After`.
See also its rules 2 and 4.

**What it did.** It posted nothing in four minutes, and the retracted basket stayed up. It made 1,210
calls to the scoreboard, reading the same ten pages 110 times. Its whole log was one line, `scoreboard:
the peer is busy: 429; trying again`. A stop gave exit code 1, with 201 posts as `unsent`, though 200
of those possessions were published. A running worker that met one 409 got stuck in the same way. With a
limit of 11 calls, both posts were stored in a second.

A scoreboard that only fails now and then costs minutes. With 10 posts a page and a 500 for one call in
five, nine of ten restarts posted nothing for 89 seconds or more, and three still hadn't after four
minutes.

### Bug 4: with a dead feed, retracting an assist takes away the points of a basket that's still listed
**Input.** All entries are for possession 1, scorer 2 logs nothing, and the options are the defaults.
1. Scorer 1 logs home 32 made_two at position 1, and puts the jersey right by logging home 23 made_two
   there. Scorer 3 logs just the latter. Both log home 5 assist at position 2, and end the possession.
2. Start a worker. Post 1 is agreed, with both plays and score 2-0. Stop it.
3. Feed 3 answers 500 from now on. Start a worker, and 40 seconds later let scorer 1 retract the assist.

**Right answer.** One correction withdraws the assist, and the score stays 2-0. Two scorers back the
basket, and nobody has dropped it. NOTES.md says that "a jersey that was put right before an agreed post
costs nothing when a feed is dead", and that "a dispute about an assist doesn't cost a team its basket".
README.md's limit about a dead feed is for a basket that a scorer has dropped. Without the wrong jersey
in step 1, the worker does give this answer.

**What it did.** Correction 1 withdrew the assist, with score 2-0. Correction 2 followed at once, with no
new entry. It still listed the basket, but had points and score 0-0, and no players. That stood for the
minute that I watched. In a run with `--hold 1s`, the points returned once feed 3 did.

It takes no retraction, either. With `--hold 1s`, the score also went to 0-0 when, in step 3, scorers 1
and 2 merely added away 7 foul at position 3.

NOTES.md disagrees with itself here. The sentence before the one about the jersey allows correction 2,
since correction 1 left the possession unresolved. The owner settled that rule as it was built, but its
description doesn't warn of this case, and promises the opposite.

### More gaps, for the owner to decide
I saw each of these, and it could hurt a user.

10. **Two mistyped possession numbers put out most of the game before it's played.** Scorer 1 logged one
    play in possession 120, and later scorer 2 logged one in 130. After the hold, possessions 3 to 119
    went out, empty and unresolved. The next real basket came as a correction, before anyone ended it.
11. **One scorer who keeps repeating a play holds back a buzzer-beater that all three back,** if nobody
    ends it. With `--hold 1s` and a repeat every 3 seconds, nothing went out in 30 seconds. A stop gave
    `held` and 0.
12. **A scoring service that loses its latest entries loses a basket, with exit code 0.** Each feed went
    back from ten entries to six, and then logged a new possession as entries 7 and 8. It wasn't posted,
    logged or reported. That breaks the service's rules, but a restore from a backup could do it.
13. **One 404 or 403 in reply to a post ends the worker mid-game,** even with `Retry-After`. It reports
    the post, and exits with 1.
14. **A page may be at most 16 MiB, which README.md doesn't say.** A larger one is asked for again and
    again, and the log says why. It took the largest game in one page, with every play logged twice.

Bug 2 has one more case: `Retry-After` is ignored on a post's 429 whose body is cut short.

### What else I tried, and found right
- Connections that are kept alive, with a post that's stored, cut off, turned away and retracted.
- Replies to a post that are garbage, only a 100, or cut short. Pages that are `{}`, an error object, a
  204, a 304 or compressed. One feed's long `Retry-After` holds up no other call to the same host, and
  feeds under bug 3's rate limit are read in 5 seconds.
- HTTPS, with a trusted and an untrusted certificate, and a signal to the whole process group.
- A worker that's frozen past a deadline, a signal during a post that hangs, and a full disk for the report.
- Open files and memory stay level for 75 seconds, when idle and when calls hang.
- One play repeated 200,000 times doesn't slow the other two scorers. A scorer who retracts all of the
  largest game gets its 999 corrections in 13 seconds. A restart late in that game takes 3 seconds with
  500 entries a page, and 57 with 20. An ordinary game takes 0.3, even with one entry a page.
