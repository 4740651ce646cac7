# Notes

## Rules that must always hold
1. Two subtitles are never on the screen at once.
2. Every subtitle meets the film's limits on line length and reading time, or is flagged.
3. The service never loses, repeats, splits or changes a word by itself. The subtitles have the
   translator's words in order. A split or a join keeps every word of the speech, the translation and
   the subtitles. A respelling changes only the places that match, and keeps every other character.
4. A subtitle borrows only pauses, within the film's limits, and never across a shot change. One
   that's talked over to its end counts from the other speaker's end, and is flagged.
5. A translator is asked to shorten a passage only if it won't fit even with the time that it can
   borrow.
6. A film isn't finished while a passage's first subtitle appears more than two seconds after its
   speech starts.
7. An invisible character between two letters never changes a subtitle's times or flags, or a task's
   numbers.
8. A doubt marks each place where its expression is spoken, once, and never changes the speech. Each
   occurrence stays on its words, with its id, question and ruling, even through a split or a join.
9. An elder's ruling applies to the occurrences that the elder selected, and to no others. It reopens
   their passages until a translator has seen it and answered.
10. What an elder has left unanswered never changes which new places they're brought.
11. A split, a join or a respelling happens whole or not at all, and a request that names an old
    revision changes nothing.
12. Saving a translation unchanged loses its short form only if the request says so.
13. Nobody outside a film's crew can see or change it.

## Other rules
### Words and characters
- A translation's word is what lies between ASCII spaces, tabs or line breaks. A hyphen, a no-break
  space or an invisible character isn't a place to break, and a line break in a translation is just a
  space.
- A character is what a viewer sees as one. Spaces count, and for reading time so does a line break.
- Invisible characters stay in the subtitles as typed. One that stands alone is still a word, so the
  spaces on both sides of it count. It gets a subtitle to itself only if it doesn't fit in a
  neighbor's.
- A passage whose translation and short form are both blank has no subtitle, and its speech isn't lent
  as a pause.

### Timing
- Only a passage is timed, so its words are taken to be spoken at an even pace. In slow speech they
  stay near when they're spoken, so four words over 30 s become four subtitles.
- Speech that runs across a shot change may take its subtitle along. The aim is to change subtitles on
  a shot change within half a second of a word's start, where both sides can still be read, but that
  isn't promised.
- When two people speak at once, the first keeps the screen and the other follows. The first's
  subtitles come sooner if the other needs the time. One who is talked over to their end may be shown
  during the rest of the first speech, and past a shot change in it.
- A passage borrows the pause after it first. If two need the same pause, the earlier one gets it,
  unless it couldn't fit anyway.
- The first `gap_ms` of a pause isn't lent to the next passage, even if no subtitle ends there. The gap
  is given up only where a subtitle has less time than the gap itself.
- A passage that hasn't even a millisecond for each subtitle, besides the gap after its last, is
  shown as one subtitle, with flags.
- A film has no length. Enter its end as a shot change to keep the last subtitle inside it.
- `room_for` counts all the time that the passage could borrow, so using all of it may leave the next
  passage short. It's an estimate for a passage of several subtitles.

### Changing passages
- A reopened passage's only task is `review`. Until it's settled, its ruled occurrence can't be
  withdrawn, though the whole passage can be deleted.
- A correction or a deletion checks its caller before its `revision`, so an outsider gets 404 even
  without one. A stale correction is `stale_revision` even if its times don't suit the passage now.
- Speech is split where a search ends a word, and a translation or a short form only at an ASCII
  space, tab or line break. Only those are dropped, at a split or a join. So a no-break space after
  the first part's speech goes to the second part.
- A split's time or text that no passage could have, such as a negative time, is `bad_split` too. That
  comes before `splits_occurrence`.
- In a respelling, an accent is any combining mark, and a digit is 0 to 9 in any script, but not `²`
  or `½`. The letter or digit that `from` and `to` need is one by Unicode, so `&` alone is refused.
  They may have a no-break space inside, but no space of any kind at an end.

### Searching the speech
- A search ignores case, invisible characters and the punctuation around words. Speech that's added
  later isn't marked until the doubt is sent again, and inherits no ruling.
- `—`, `–`, `--`, `…`, `.`, `,`, `?`, `!` and `᙮` part two words as a space does, alone or in a run,
  and no other mark does. The first word's `words` go on to the last such mark before the second.
- `'`, `’`, `‘` and `ʼ` (U+02BC) are one apostrophe, which is listed as `'`, and is punctuation at a
  word's ends. `&` is a letter wherever it stands, even alone.
- Where an expression repeats itself, as `ii ii` does in `ii ii ii`, a doubt adds no place that
  overlaps the one that's marked.

### Sittings
- The places that are new to a sitting's elder are chosen first, with the commonest expression first.
  Each expression is brought whole, unless it's the first and overruns the sitting.
- What that elder has left unanswered gets the time that's left, in the film's order. An expression's
  repeats are added after its new places, only if they all fit and none of those was left out. If
  nothing is new, the first expression's repeats may be brought in part.
- A sitting, open or closed, shows each occurrence where it is now. Its page, estimate and summary
  leave out what's been withdrawn since it was booked.
- An occurrence is in at most one open sitting. While that's open, a new ruling on it replaces the
  last. A sitting closes if its elder leaves the crew.
- An elder who uses no computer signs in on a helper's, since nobody else can enter their ruling.

### Members and quotas
- An owner adds members without asking them. A film's owner can't leave or be replaced, and accounts
  can't be deleted.
- A member owns at most 100 films. A film has at most 24 hours, 20,000 shot changes, 10,000 passages,
  2 MB of text, 200 crew, 1,000 sittings, 10,000 rulings, and 4 MB of doubts with their speech (about
  8,000 short ones). A passage's speech, translation and short form may have 4,000 bytes each.
- A join or a respelling that would take the film past its quota of text or of doubts is refused with
  409. `too_long` comes before that.
- One doubt can name about 1,800 `passages` to search, since its request may have 64 KB.
- A line may be set to at most 120 characters, and a subtitle to 4 lines.

### What earlier versions stored
- An old occurrence keeps its words, and stays in a group of its old spelling. A doubt on the same
  expression returns it. One whose words are `sila,sila` stands for both places, until it's withdrawn.
- An old translation of only invisible characters may have a short form. It's blank, so it gets a
  `translate` task, but that short form is still shown.
