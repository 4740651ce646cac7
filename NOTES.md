# Notes

## Open questions about the spec
- Who enters an elder's answer? Here only the elder's own account can, since the spec says that the
  elder selects the occurrences. An elder who uses no computer signs in on a helper's.
- What if two people speak at once? Subtitles can't overlap, so here the first speaker keeps the
  screen and the other follows, with a flag.
- May a subtitle stay up across a shot change? Here borrowed time never crosses one, but speech
  that runs across one may take its subtitle along.

## Rules that must always hold
1. Two subtitles are never on the screen at once.
2. Every subtitle meets the film's limits on line length and reading time, or is flagged.
3. The subtitles have the translator's words, whole, unchanged and in order.
4. I'm asked to shorten a passage only if it won't fit even with the time that it can borrow.
5. An elder's ruling applies to the occurrences that the elder selected, and to no others.
6. A ruling reopens the passages that it touches, until a translator has seen it and answered.
7. Nobody outside a film's crew can see or change it.
