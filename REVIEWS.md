# Reviews

## 2027-01-06, of commit 335dfb0
Two bugs, both seen in the built worker over real sockets. "The basket" is home, player 23, made_two, at
position 1 of possession 1, followed by that possession's end.

### Bug 1: a stop reports nothing and exits with 0, while a basket that one scorer backs is showing
**Input.** This is the ticket's case 6, with a stop at a bad time.
1. With `--feeds table,baseline,video`, feeds table and baseline log the basket. Post 1 is stored, and
   the worker is stopped. Feeds video and relief stay empty.
2. The scoreboard begins to answer 500. Start `final --feeds video,relief,table --hold 1s --grace 10s`,
   and send SIGTERM two seconds later. All three feeds work, and are read to their end after the signal.
3. Half a second after the signal, the scoreboard recovers, and feed relief begins to answer 500.

It also happens with no failed call, and the default `--hold` and `--grace`. After step 1, let each feed
call take 3 seconds and each scoreboard call 4. Start with the new list, and signal a second later.

**Right answer.** The worker has read every entry of every named feed, and only table backs the basket.
So it should store correction 1, with score 0-0, or else report it, as `uncorrected: possession 1`, and
exit with 1. SPEC.md says that it "finishes sending or reports what's unsent", and the ticket that such
a basket comes down. See also NOTES.md's rules 7 and 8, and its rule for `uncorrected`.

**What it did.** It posted nothing, printed no report and exited with 0, leaving the basket agreed and
the score at 2-0. That was so in all four runs of the first input (three with `--grace 3s`), and in the
one run of the second. If relief keeps working in step 3, the correction is stored.

### Bug 2 (minor): `Retry-After` is ignored on a 202, and on a feed's 200 or 302
**Input.** Feeds 1 and 2 log the basket. The scoreboard answers each PUT with 202 and `Retry-After: 5`.

**Right answer.** The next attempt comes after 5 seconds. NOTES.md says "A service's `Retry-After` is
obeyed, except on a 409".

**What it did.** It sent the post at 0, 0.1, 0.3, 0.8, 1.9 and 4.1 seconds. A feed's 302 with that header
was retried as fast, and an empty page with it was asked for again twice a second. The wait was kept
after a post's 307, 408, 429, 500, 502 and 503, and a feed's 404, 429, 500 and 503.

### Known gaps, for the owner to decide
README.md or NOTES.md allows each of these. I saw each one, and it could hurt a user.
1. **An idle worker exits with 0 though the scoreboard is wrong.** It takes no second live worker. One
   was stopped with a withdrawal `unconfirmed`, and the scoreboard stored it just after the next had read
   it. Two of the new feeds backed the basket, but the score stayed 0-0, with no report. It's the same
   if the scoreboard loses its posts. Should a shutdown read the scoreboard again?
2. **One unreadable entry silences a scorer for the rest of the game.** Scorer 1 logged possession 1000,
   retracted that, and then retracted a published basket. The basket stayed up. The log says why, and a
   stop gives `unread` and 1, but entries never change, so the scorer can't put it right.
3. **A stop at the buzzer can leave out the winning basket, and exit with 0.** All three logged it, and
   nobody ended the possession. The only sign was `held`. Even an agreed possession is merely `held` if
   it's waiting behind a disputed one. Should held points make the exit code 1?
4. **A relief feed that begins mid-game takes down the earlier baskets that needed the old one.** With
   the third feed empty, ten corrections took the score from 22-0 to 2-0.
5. **A mistyped relief name keeps up a basket that one named scorer backs,** with no time limit. The log
   has one line about the 404, and a stop gives `unread` and 1.
6. **Two workers with different `--feeds` undo each other,** as when the old one is left running. Each
   new possession brought a correction that took an early basket down or put it back. Both exited with 0.
7. **A scorer who is one possession ahead cancels every basket,** if the third logs nothing. Six baskets
   that both had logged came out as 0-0, in unresolved posts.
8. **A restart with a dead feed costs a good basket,** if one scorer had retracted it and the dead feed
   was one of its two backers. The owner has already accepted this one.
9. **A scoreboard can show a play that it shouldn't.** A late start posted a basket that was retracted on
   the next page, and then corrected it. A basket that a third scorer logged at both of the others'
   positions was listed twice, though its points counted once.

### What else I tried, and found right
- Sixty random games, with repeats, retractions, disputes, lost replies, slow calls, and kills followed
  by another three of four feeds. Every post's numbers and score were right, and each game's final
  plays, points and players matched a separate model.
- Good, bad and option-like feed names, odd game ids and jerseys, base URLs with a path or a query, and
  extreme waits.
- Eighteen statuses in reply to a post, endless 409s, and a post that's stored without a reply just
  before the scoreboard goes down or turns callers away.
- Pages that are cut short, null, deeply nested or sent a byte at a time, a redirect to a feed that isn't
  named, a closed standard error, and all three signals.
- The largest game, 999 possessions of 99 plays in all three feeds, logged before the start. With three
  games running at once, it took 30 seconds if agreed, and 75 if every possession was disputed. An agreed
  game of ordinary size took 0.3.
