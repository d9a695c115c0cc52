# Reviews

## 2027-01-08, at fe2a746
Everything here was seen in the built program, on a pseudo-terminal. The examples are at 25 fps with
200 ms of padding, and the times of words are in seconds.

### Bugs, worst first
1. **An open window overwrites another film that has taken its film's place.**
   - Input: run `tmp/main sample-tapes film`, type a card `Old`, wait a second, and leave it open.
     In another terminal, run `mv film draft1` and the same command, type a card `New`, and quit.
     In the first window, press `+` and `q`.
   - Right: the second film survives, and the first window says that it can't save there. Rule 7
     says that no work is lost, and that a film reopens as it was left.
   - Seen: both exit with 0 and no warning. `film` now has the card `Old`, and `New` is in no file.
     A film is lost in the same way, with just one window, if its folder or its `film.json` is moved
     into place while that window is open, as when a backup is put back.
2. **A hold does nothing if a deleted word falls wholly inside the held one.**
   - Input: Joe! 1–2, mm 1.4–1.6, Right 10–11. Add only `Joe!`, and give it a hold of `2.5`.
   - Right: the clip stops at 00:00:04:13, since nobody speaks from 2 s to 10 s. README.md says that
     it lasts until the hold is over, or until one more frame would reach a deleted word.
   - Seen: the screen shows `Joe!(+2.5s)`, but the clip stops dead at 00:00:02:00. It's flagged as
     spoken over, but so is the clip with mm at 0.9–1.6, which gets all of its hold. NOTES.md allows
     "no padding on that side" of an overlap, but this one reaches neither end of the word.
3. **A word that's timed in a segment is dropped without warning, if it overlaps a listed one.**
   - Input: this transcript, with only `a` added to the film.
     ```
     {"words":[{"word":"a","start":1,"end":2},{"word":"b","start":5,"end":6}],
      "segments":[{"words":[{"word":"a","start":1,"end":2},
        {"word":"secret","start":1.6,"end":2.4},{"word":"b","start":5,"end":6}]}]}
     ```
   - Right: it's refused, as README.md says of a segment that times a word that the top lacks.
     Rule 8's limit covers only speech with no times. A later line of NOTES.md looks only at the
     word's middle, which is less than both of those promise.
   - Seen: it opens as `a [3.0s] b`, and a search finds no `secret`. The clip runs to 00:00:02:05
     with no flag, so its padding plays 0.2 s of that word.
4. **A search with no punctuation can miss a phrase that has two kinds of it.**
   - Input: To 0–1, Joe's 1–2, mother-in-law 2–3. Search for `joes mother in law`.
   - Right: it's found. NOTES.md says that a search ignores punctuation, and matches words or their
     parts. `joes` and `mother in law` are each found alone.
   - Seen: `No tape has "joes mother in law".`

### For the owner to decide
README.md or NOTES.md allows each of these, but each could hurt.
- **Should a hold that's cut short be flagged?** With a 1–2 and a deleted um 2.1–2.3, the screen
  shows `a(+2.5s)`, and the clip gets 0.08 s. Nor is there a sign when a hold does nothing before a
  card in the middle of a passage, which is NOTES.md's open question.
- **Should a hold be warned of speech that has no times?** A segment with the text `a secret b`, which
  times only a 1–2 and b 5–6, opens. A hold of `3` on `a` then plays all of the gap where `secret` is
  said, though padding took just 0.2 s of it.
- **Should a forgotten hold keep a film from opening?** Hold a word, delete it, quit, and remove its
  transcript. The film is refused because "it uses the tape", though the hold showed nowhere.
- **Should a pause that a hold has used up be flagged?** With a 1–2 and b 5–6, as `a(+2.9s)`, a card,
  `[3.0s]`, a card and `b`, the pause of 3 s is called "too short to fill a frame".
- **Should other languages work better?** `s` runs on past `？`, `！` and `„Nein.“`. A search for
  `你好` misses the words `你` `好`, and one for `café` misses it where the accent is a separate mark.

### Tried, with no fault found
- 1,500 sessions of 120 random commands, on tapes with overlaps, empty words and words of no length.
  The frames in both lists and the running time matched a model written for this review, and were
  the same after reopening. Nothing panicked.
- Odd answers to `H`, pasted text, corrections, the help, and screens from 1 by 1 to 1,000 by 300.
- Transcripts that were cut short or doubled, or had a byte-order mark, bare CRs, stray quotation
  marks, other separators, 500 tied words, huge times or odd file names.
- Signals and a closed terminal just after an edit, a second window through a link, linked files,
  a `film.json` cut short, one folder inside the other, and the film's folder removed while open.
- 201 tapes with 3 million words open in about 2 s, and are searched in 1 s. In a clip of 60,000
  words, a key takes about 26 ms.
