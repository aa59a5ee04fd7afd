# Notes

## Rules that must always hold
1. However a possession goes out, two different scorers back each of its plays, however often one
   repeats it.
2. Possessions go out in order, each once: when two scorers agree on it, or else at its deadline,
   marked unresolved.
3. A stalled feed never delays plays that the other two agree on, even during a shutdown.
4. A published play that loses its majority is withdrawn by a correction.
5. Corrections are numbered without gaps, and name what they amend.
6. No basket counts twice, whether a post is retried or the worker is restarted.
7. On shutdown, everything is either sent or reported as unsent.
8. Exit code 0 means that every entry logged before the signal was read, and every post that was due is
   stored. Every named feed has had its say on every published possession that the worker knows of.
9. A team or a player gets points in a possession only if two different scorers each gave them at least
   that many.
10. Every post's score is the sum of the published points, and no point counts twice, whatever is
    retried, corrected or restarted.
11. A team's players never have more points than the team.
12. The worker only ever asks for the feeds that are named.
13. A scoreboard that fails some calls, but keeps answering others, gets every post that's due.
14. No possession is over merely because two scorers have entries in different later ones, and a play
    that two back is never held for good behind a possession that nobody logged.

## Other rules
- A game id is refused, with exit code 2, if it's empty, has a slash, or is one that the HTTP client
  won't send, such as `..`, `%2e`, `..;x` or `%00`. Any other is percent-encoded, so `50%` works.
- `--feeds` takes three different names, each of 1 to 40 ASCII letters, digits, `-` or `_`, and is
  `1,2,3` by default. Names are used and compared as they're written, so `a` and `A` are two feeds, as
  are `7` and `007`. Whatever follows `--feeds` is its value, so the first name may begin with `-`.
- A restart with other names is an ordinary restart. So a new feed has no say until it has been read to
  its end, and one that can't be read, as when its name is mistyped, gets the benefit of the doubt.
- A game has no end marker, since a retraction can come at any time. The worker runs until it's stopped.
- Order comes before speed. If two scorers dispute one possession and agree on the next, the next
  waits, but only until the disputed one's deadline.
- An unresolved possession has the plays that two scorers do back, so a dispute about an assist doesn't
  cost a team its basket. Late agreement corrects it, with no need for a retraction.
- Plays are matched by position, and not by order. If one scorer logs a steal before a basket and
  another logs just the basket, they don't agree on it. If a third logs it at both positions, it's
  listed twice, in an unresolved possession. Its points count once either way.
- Each copy of a repeated play stands until it's retracted, so taking back a double tap keeps the play.
  Retracting a later play at a position brings back the earlier one. Retracting a retraction, or an
  entry that's still to come, does nothing.
- A late start doesn't wait for the feeds. A possession that isn't on the scoreboard goes out on the
  pages read so far, so a basket that's retracted on a later page is posted and then corrected.
- A stalled feed goes on backing what it had logged.
- An agreed possession stays agreed while its plays don't change, even if no two accounts still match
  or its figures are corrected. So its points too can differ from its plays' worth.
- Corrections go out before new possessions.
- A feed that fails, skips an entry, sends only old ones or sends one that can't be read is logged and
  asked again. Its entries are never skipped, but those before a bad one count. A quiet feed is asked
  twice a second, and any call gets 5 seconds.
- A `Retry-After` only delays the next call to the feed or the scoreboard that sent it. A good page that
  comes with one, as in a 203, counts at once. The header is obeyed even if the reply is over 16 MiB or
  can't be decompressed. On a reply that's cut short, it's only obeyed with a 4xx or a 5xx.
- A shutdown begins by trying the scoreboard and each feed at once, whatever wait or call was under way.
  It obeys any wait that's asked for after that.
- A post whose fate is unknown is sent again unchanged. If the scorers have changed their minds
  meanwhile, a retracted basket can show until the correction that follows. Its fate is known if every
  attempt was turned away: by a failure to connect, a 425, a 429, or a 503 or 507 with `Retry-After`.
- Nothing is posted until the scoreboard has been read. After a 409 it's read again, and that's the only
  way that a running worker learns of posts that it didn't make, or that were lost. So an idle worker
  can exit with 0 though the scoreboard has lost posts.
- A page of the scoreboard that fails, or that skips or repeats a number, is asked for again, and the
  earlier pages are kept, even into a shutdown. Reading only goes back to the first page after a 409, or
  at a post that has the next number but doesn't follow from those pages.
- Any other refusal of a post, such as a 400 or a 403, stops the worker with its report. A redirect, or
  a 2xx other than 200 and 201, leaves the post's fate unknown.
- After the scoreboard is read, a feed has no say about the possessions already there until it has been
  read to its end. Meanwhile a play stays up if such feeds could give it a majority. But once `--hold`
  has passed since that reading, a play that a scorer has dropped is withdrawn unless two others are
  seen to back it, with or without a say. If that scorer has no say, `--hold` must also have passed
  since their feed's last new entry. The play only goes back up when two scorers with a say back it.
- A feed with no say counts as giving each team and player what's published, so it takes two scorers
  with a say to move a figure. But once the dropping of a basket that counted toward a figure has had
  its time, as above, the figure comes down to what two scorers are seen to give, with or without a say.
  That takes it no lower than the worth of that team's or player's baskets that stay listed, counting any
  that the same correction adds. They never raise a figure, or outweigh two scorers with a say.
- The limit on a team's players applies after that. A player that it left out is published as 0, so
  while a feed has no say, the other two can put that player back, until the third is heard.
- Any dropped basket for a team or player "counted toward" their figure, unless the possession is agreed
  and its figures are just what its plays are worth, when only those plays did. So when a feed is dead, a
  jersey that was put right can only cost points that no listed basket accounts for.
- A stored post with no `points` or no `players` counts as giving the worth of its plays there, and is
  never corrected just to add them. A stored `score` is never used. A stored figure that no possession
  could have, below 0 or above 297, means that the scoreboard can't be read.
- An older post that lists one basket at two positions counts as giving both. That figure gets the
  benefit of the doubt, and comes down once two scorers with a say give less.
- A published possession is reported as uncorrected if the entries that were read would correct it, but
  some feed has no say yet. One whose play or points are merely in a feed that couldn't be read isn't
  reported, and nor is one whose points are kept by its listed baskets.
- A worker that a refused post stops before any signal reports no feed as unread.
- Any new entry, in any feed, begins the four quiet holds again. A repeated delivery or an entry that
  can't be read doesn't, and a feed that's failing counts as quiet.
- A deadline counts from when this run read the entry, so a restart begins it again.
- A shutdown retries a feed that fails, and doesn't poll one that it has read to its end. But if it
  reads the scoreboard after that and finds posts there, it reads the feed again, to give it its say.
  Until it gets to the end again, that feed is unread.
- A shutdown doesn't bring a deadline forward, or wait for one. One that passes meanwhile is kept, going
  by the entries that were read.
- A second signal doesn't cut the grace period short, but a refused post does.
