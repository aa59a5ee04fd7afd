# Notes

## Rules that must always hold
1. However a possession goes out, two different scorers back each of its plays, however often one
   repeats it.
2. Possessions go out in order, each once: when two scorers agree on it, or else at its deadline,
   marked unresolved.
3. A stalled feed never delays plays that the other two agree on, even during a shutdown.
4. A published play that loses its majority is withdrawn by a correction.
5. Corrections are numbered without gaps, and name what they amend.
6. No basket or point counts twice, whatever is retried, corrected or restarted, and every post's score
   is the sum of the published points.
7. On shutdown, everything is either sent or reported as unsent. Exit code 0 means that every entry
   logged before the signal was read, every post that was due is stored, and no named feed is behind on
   any published possession that the worker knows of.
8. A team or a player gets points in a possession only if two different scorers each gave them at least
   that many.
9. A team's players never have more points than the team.
10. The worker only ever asks for the feeds that are named.
11. A scoreboard that fails some calls, but keeps answering others, gets every post that's due.
12. No possession is over merely because two scorers have entries in different later ones, and a play
    that two back is never held for good behind a possession that nobody logged.

## Other rules
These are the ones that neither SPEC.md nor README.md gives.

### Entries and deadlines
- Plays are matched by position, and not by order. If one scorer logs a steal before a basket and
  another logs just the basket, they don't agree on it. If a third logs it at both positions, it's
  listed twice, in an unresolved possession. Its points count once either way.
- Each copy of a repeated play stands until it's retracted, so taking back a double tap keeps the play.
  Retracting a later play at a position brings back the earlier one. Retracting a retraction, or an
  entry that's still to come, does nothing.
- Order comes before speed. If two scorers dispute one possession and agree on the next, the next
  waits, but only until the disputed one's deadline.
- A deadline counts from when this run read the entry, so a restart begins it again. A repeated delivery
  or an entry that can't be read doesn't begin the four quiet holds again, and a failing feed is quiet.
- A late start doesn't wait for the feeds. A possession that isn't on the scoreboard goes out on the
  pages read so far, so a basket that's retracted on a later page is posted and then corrected.

### Calls
- A game id is refused, with exit code 2, if it's empty, has a slash, or is one that the HTTP client
  won't send, such as `..`, `%2e`, `..;x` or `%00`. Any other is percent-encoded, so `50%` works.
- A quiet feed is asked twice a second, and any call gets 5 seconds.
- A feed that stalls, fails, skips an entry, sends only old ones or sends one that can't be read is
  logged and asked again. Its entries are never skipped, and it goes on backing what came before.
- A page of the scoreboard that fails, or that skips or repeats a number, is asked for again, and the
  earlier pages are kept, even into a shutdown. But a post that has the next number, and doesn't follow
  from those pages, sends the reading back to the first page.
- A post's fate is known if every attempt was turned away: by a failure to connect, a 425, a 429, or a
  503 or 507 with `Retry-After`. A redirect, or a 2xx other than 200 and 201, leaves it unknown. Such a
  post is sent again unchanged, so a basket that's retracted meanwhile can show until its correction.
- Any other refusal of a post, such as a 400 or a 403, stops the worker with its report, even during the
  grace period. If that's before any signal, no feed is reported as unread.

### Points that are already published
- Any dropped basket for a team or player may have counted toward their figure, unless the possession is
  agreed and its figures are just what its plays are worth, when only those plays did. So when a feed is
  dead, a jersey that was put right can only cost points that no listed basket accounts for.
- The baskets that stay listed include any that the same correction adds. They never raise a figure, or
  outweigh two scorers who aren't behind.
- The limit on a team's players applies last. A player that it left out is published as 0, so while a
  feed is behind, the other two can put that player back, until the third is heard.
- An older worker's post, with no `points` or no `players`, counts as giving the worth of its plays there,
  even of one basket that it lists at two positions. It's never corrected just to add them.
- A stored `score` is never used. A stored figure that no possession could have, below 0 or above 297,
  means that the scoreboard can't be read.

### Shutdown
- A shutdown retries a feed that fails, and only reads one to its end again if it has fallen behind. A
  second signal doesn't cut the grace period short.
- A shutdown doesn't bring a deadline forward, or wait for one. One that passes meanwhile is kept, going
  by the entries that were read.
- A published possession is reported as uncorrected if the entries that were read would correct it, but
  some feed is behind. One whose play or points are merely in a feed that couldn't be read isn't
  reported, and nor is one whose points are kept by its listed baskets.
