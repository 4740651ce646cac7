# Reviews

## 2027-01-09, of commit bd79902
**No bug found.** All of this was tried on the built server:
- About 50,000 generated films, with overlaps, shot changes and odd limits. Every word was kept, and a
  passage had a task about the limits just when one of its subtitles missed one.
- About 140,000 random doubts, withdrawals, bookings, rulings, saves, splits, joins and respellings,
  on text with syllabics, accents, odd spaces and invisible characters. Each respelling agreed with a
  separate model, no occurrence was lost or moved, and each ruling reached only what it selected.
- A stranger, an elder and a removed translator, and a key repeated after a restart or on another film.
- Respellings at the same time as saves, with ten kills among them. None was lost or half done.
- A second server on the same data and a data file cut short (both refused), and data behind a link.
- Films with 10,000 passages, 1,000 sittings and 9,600 rulings of 2,000 bytes, and 1,300 doubts in one
  passage. No request that was timed took over 0.6 s.

### For the owner to decide
Each of these follows the ticket, README.md or NOTES.md, but could hurt a user. The worst is first.

1. **Answering a ruling can erase the short form.** The `review` task says "Save its translation
   again, changed or not." Sending the same `translation`, with no `shortened`, gave 200 and erased
   "The weather has changed." for good. The `shorten` task came back. Should an unchanged translation
   keep its short form?
2. **Correcting the speech cuts off an elder's ruling.** To change `sila` to `Sila.`, its ruled
   occurrence has to be withdrawn. Marked again, it has no ruling, so the elder is asked again. The old
   ruling is still listed, but nothing says which passage it was about. Should it keep its context?
3. **A respelling can miss a name that the subtitle shows.** With a line break between `Pond` and
   `Inlet`, respelling `Pond Inlet` gave `replaced` 0, and the finished film still read "We left Pond
   Inlet." Two spaces or a no-break space hide it too. So do `ʼ` (U+02BC) in `Kunukʼs`, and an `é`
   that's typed as two characters in the text and as one in `from`. Should near misses be reported?
4. **A respelling can change part of another word.** `Ak` as `Aki` turned `Ak&aq` into `Aki&aq`, though
   a search takes `&` for a letter. `Igloolik` was also replaced in `Igloolikmiut` where that had a soft
   hyphen before `miut`. There's no preview or undo.
5. **A doubt can miss places, with no warning.** In `sila;una sila:una sila/una sila`, only the last
   `sila` was marked. `ma'na` isn't found where it's typed with `´` or a backquote. Should `;`, `:` and
   `/` part two words, as `,` does?
6. **A finished film can show words long before they're said.** "We waited. Then he drowned." is spoken
   from 0 to 30,000, "And then we went on." 22 times from 1,000 to 30,000, and "Yes." from 30,000 to
   32,000. The first was shown whole from 0 to 2,613, flagged `cross_talk`, and there was no task.
   Should an early subtitle get `untangle`, as a late one does?

The first open question in NOTES.md also stands: a respelled passage stays reopened, although the ticket
saves it "as if we had retyped it". That's the safer reading.
