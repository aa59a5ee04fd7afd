# Notes

## Open questions
- **Order or speed?** The spec wants possessions in order, and also that a stalled feed never blocks
  what the other two agree on. If those two dispute one possession and agree on the next, both can't
  hold. Order wins: the next waits, but only until the disputed one's deadline.
- **Does an unresolved possession have plays?** The spec doesn't say. It goes out with the plays that
  two scorers do back, so a dispute about an assist doesn't cost a team its basket.
- **What if scorers agree late?** The spec only asks for a correction after a retraction. One is also
  issued when a play gains a majority, or an unresolved possession becomes agreed. Otherwise the
  score would stay wrong.

## Rules that must always hold
1. A play is published only when two different scorers back it, however often one repeats it.
2. Possessions go out in order, each once: when two scorers agree on it, or else at its deadline,
   marked unresolved.
3. A stalled feed never blocks plays that the other two agree on.
4. A published play that loses its majority is withdrawn by a correction.
5. Corrections are numbered without gaps, and name what they amend.
6. No basket counts twice, whether a post is retried or the worker is restarted.
7. On shutdown, everything is either sent or reported as unsent.
