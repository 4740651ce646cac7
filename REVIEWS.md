# Reviews

## 2027-01-09, of commit bd79902
**No bug found.** All of this was tried on the built server:
- About 50,000 generated films, with overlaps, shot changes and odd limits. Every word was kept, and a
  passage had a task about the limits just when one of its subtitles missed one.
- About 140,000 random doubts, withdrawals, bookings, rulings, saves, splits, joins and respellings,
  on text with syllabics, accents, odd spaces and invisible characters. Each respelling agreed with a
  separate model, no occurrence was lost or moved, and each ruling reached only what it selected.
- A stranger, an elder and a removed translator, and a key repeated after a restart or on another film.
- Respellings at the same time as saves, with ten kills among them. None was lost or half done.
- A second server on the same data and a data file cut short (both refused), and data behind a link.
- Films with 10,000 passages, 1,000 sittings and 9,600 rulings of 2,000 bytes, and 1,300 doubts in one
  passage. No request that was timed took over 0.6 s.

### For the owner to decide
Each of these follows the ticket, README.md or NOTES.md, but could hurt a user. The worst is first.

1. **Answering a ruling can erase the short form.** The `review` task says "Save its translation
   again, changed or not." Sending the same `translation`, with no `shortened`, gave 200 and erased
   "The weather has changed." for good. The `shorten` task came back. Should an unchanged translation
   keep its short form?
2. **Correcting the speech cuts off an elder's ruling.** To change `sila` to `Sila.`, its ruled
   occurrence has to be withdrawn. Marked again, it has no ruling, so the elder is asked again. The old
   ruling is still listed, but nothing says which passage it was about. Should it keep its context?
3. **A respelling can miss a name that the subtitle shows.** With a line break between `Pond` and
   `Inlet`, respelling `Pond Inlet` gave `replaced` 0, and the finished film still read "We left Pond
   Inlet." Two spaces or a no-break space hide it too. So do `ʼ` (U+02BC) in `Kunukʼs`, and an `é`
   that's typed as two characters in the text and as one in `from`. Should near misses be reported?
4. **A respelling can change part of another word.** `Ak` as `Aki` turned `Ak&aq` into `Aki&aq`, though
   a search takes `&` for a letter. `Igloolik` was also replaced in `Igloolikmiut` where that had a soft
   hyphen before `miut`. There's no preview or undo.
5. **A doubt can miss places, with no warning.** In `sila;una sila:una sila/una sila`, only the last
   `sila` was marked. `ma'na` isn't found where it's typed with `´` or a backquote. Should `;`, `:` and
   `/` part two words, as `,` does?
6. **A finished film can show words long before they're said.** "We waited. Then he drowned." is spoken
   from 0 to 30,000, "And then we went on." 22 times from 1,000 to 30,000, and "Yes." from 30,000 to
   32,000. The first was shown whole from 0 to 2,613, flagged `cross_talk`, and there was no task.
   Should an early subtitle get `untangle`, as a late one does?

The first open question in NOTES.md also stands: a respelled passage stays reopened, although the ticket
saves it "as if we had retyped it". That's the safer reading.

## 2027-01-09, second review, of commit 960352b
**Three small bugs found.** Each breaks a rule in NOTES.md, and none loses data. All were seen on the
built server, with the default limits.

### Bugs, worst first
1. **A sitting asks an elder again about what they left unanswered, and leaves out what's new.**
   - Input: 48 passages, of which 40 say `sila`, five `siku` and three `nanuq`, all marked. Book 15
     minutes, which brings 28 of `sila`. The elder rules on the first ten, and closes the sitting. Book
     15 minutes with that elder again.
   - Right: the 12 new places of `sila`, and all of `siku` and `nanuq`, which take 13 minutes together.
     NOTES.md says that "what that elder has left unanswered before comes last".
   - Seen: 28 of `sila` and nothing else. The elder had already left 16 of those unanswered, which is
     eight of the 15 minutes. `sila` still wasn't whole, and `siku` and `nanuq` need a third sitting.
2. **An invisible character counts as a character, so text that fits has to be shortened.**
   - Input: a passage from 0 to 1,400, with a shot change at 1,400. Its translation is "We came to
     Igloolik Bay", with a soft hyphen (U+00AD) inside `Igloolik`, or a byte-order mark before `We`.
   - Right: no flag and a finished film, as without that character. The viewer sees the same 23, and
     NOTES.md says that "a character is what a viewer sees as one". See its rule 4 too.
   - Seen: `too_fast`, and a `shorten` task with `characters` 24 and `room_for` 23. Likewise, with a
     `line_length` of 12, `Mittimatalik` with a soft hyphen got `line_too_long` and `reword`.
3. **A subtitle can miss a shot change that it could have changed on.**
   - Input: "My father always knew where the seals would be.", from 10,000 to 13,050, with a shot change
     at 11,240. At an even pace, `knew` starts at 11,080.
   - Right: a change at 11,240. NOTES.md promises one "within half a second of a word's start, where
     both sides can still be read". "My father always" until 11,160, and the rest from 11,240, need no
     borrowing and get no flag, as splitting the passage there shows.
   - Seen: "My father always knew" until 11,236, and the rest from 11,316. This happened in 25 of 3,933
     generated passages where both sides could be read without borrowing. If borrowing counts, it can
     miss by more. "We remembered everything that our grandparents taught us.", from 10,000 to 13,600
     with a shot change at 11,300, changed at 11,492, though the pause before it was free.

### For the owner to decide
These are besides the six above. Each follows the written rules, but could hurt a user.

1. **A correction or a deletion takes no revision, so it can erase what its sender never saw.** After
   `sila una` was joined to `siku nanuq`, a `PATCH` of the first passage's speech to `Sila una.`, as read
   before the join, gave 200. `siku nanuq` was gone for good. A `DELETE` takes both halves in the same
   way, with their translations. Should these two check a `revision`, as a save, a split and a join do?
2. **A withdrawal can hit another expression.** With `ak` and `ak&aq` both marked,
   `DELETE F/doubts?expression=ak&aq` gave 204, withdrew `ak` with its question, and left `ak&aq`. A URL
   needs `%26` there, but `&` is an everyday letter here. Should an unknown query name be refused, as an
   unknown JSON field is?
3. **A finished film can have a blank subtitle.** A no-break space, a space and "Yes.", from 0 to 12,000,
   showed a blank until 3,348, and "Yes." only from 3,428, with no `untangle` or flag. A short form of
   only a direction mark (U+200E) hid the whole translation. Should a word that shows nothing count?
4. **`cross_talk` can spread to a passage that overlaps nobody.** With "We went out with the dogs." from
   0 to 5,000 and "Yes." from 3,500 to 4,000, a third passage from 5,000 was shown at 5,001, and flagged.

### Tried, with nothing wrong
- 90 films saved by an early version (7257965) and opened by this one. They read the same, and kept
  every occurrence and ruling through new doubts, about 1,200 splits and joins, and withdrawals.
- Patches that are partial, null, misspelled or out of range, malformed JSON, forged page cursors, a
  list of 202 films, a key reused with another query, names in syllabics, and a logout before a restart.
- A data file that couldn't grow. Writes got 507, and just the accepted ones were there after a kill.
- Long rulings on 1,300 occurrences in one passage, and on over 8,000 in a film of 9,999 passages. No
  booking, ruling, split, join or deletion took over 0.6 s.
- A million subtitles, asked for 12 times at once in 4 GB. All were served. The slowest layout (the
  widest limits, and a million one-letter words) took 6 s here, where README.md says 3 s.
