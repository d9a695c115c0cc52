# Reviews

## 2027-01-08, at fe2a746
Everything here was seen in the built program, on a pseudo-terminal. The examples are at 25 fps with
200 ms of padding, and the times of words are in seconds.

### Bugs, worst first
1. **An open window overwrites another film that has taken its film's place.**
   - Input: run `tmp/main sample-tapes film`, type a card `Old`, wait a second, and leave it open.
     In another terminal, run `mv film draft1` and the same command, type a card `New`, and quit.
     In the first window, press `+` and `q`.
   - Right: the second film survives, and the first window says that it can't save there. Rule 7
     says that no work is lost, and that a film reopens as it was left.
   - Seen: both exit with 0 and no warning. `film` now has the card `Old`, and `New` is in no file.
     A film is lost in the same way, with just one window, if its folder or its `film.json` is moved
     into place while that window is open, as when a backup is put back.
2. **A hold does nothing if a deleted word falls wholly inside the held one.**
   - Input: Joe! 1–2, mm 1.4–1.6, Right 10–11. Add only `Joe!`, and give it a hold of `2.5`.
   - Right: the clip stops at 00:00:04:13, since nobody speaks from 2 s to 10 s. README.md says that
     it lasts until the hold is over, or until one more frame would reach a deleted word.
   - Seen: the screen shows `Joe!(+2.5s)`, but the clip stops dead at 00:00:02:00. It's flagged as
     spoken over, but so is the clip with mm at 0.9–1.6, which gets all of its hold. NOTES.md allows
     "no padding on that side" of an overlap, but this one reaches neither end of the word.
3. **A word that's timed in a segment is dropped without warning, if it overlaps a listed one.**
   - Input: this transcript, with only `a` added to the film.
     ```
     {"words":[{"word":"a","start":1,"end":2},{"word":"b","start":5,"end":6}],
      "segments":[{"words":[{"word":"a","start":1,"end":2},
        {"word":"secret","start":1.6,"end":2.4},{"word":"b","start":5,"end":6}]}]}
     ```
   - Right: it's refused, as README.md says of a segment that times a word that the top lacks.
     Rule 8's limit covers only speech with no times. A later line of NOTES.md looks only at the
     word's middle, which is less than both of those promise.
   - Seen: it opens as `a [3.0s] b`, and a search finds no `secret`. The clip runs to 00:00:02:05
     with no flag, so its padding plays 0.2 s of that word.
4. **A search with no punctuation can miss a phrase that has two kinds of it.**
   - Input: To 0–1, Joe's 1–2, mother-in-law 2–3. Search for `joes mother in law`.
   - Right: it's found. NOTES.md says that a search ignores punctuation, and matches words or their
     parts. `joes` and `mother in law` are each found alone.
   - Seen: `No tape has "joes mother in law".`

### For the owner to decide
README.md or NOTES.md allows each of these, but each could hurt.
- **Should a hold that's cut short be flagged?** With a 1–2 and a deleted um 2.1–2.3, the screen
  shows `a(+2.5s)`, and the clip gets 0.08 s. Nor is there a sign when a hold does nothing before a
  card in the middle of a passage, which is NOTES.md's open question.
- **Should a hold be warned of speech that has no times?** A segment with the text `a secret b`, which
  times only a 1–2 and b 5–6, opens. A hold of `3` on `a` then plays all of the gap where `secret` is
  said, though padding took just 0.2 s of it.
- **Should a forgotten hold keep a film from opening?** Hold a word, delete it, quit, and remove its
  transcript. The film is refused because "it uses the tape", though the hold showed nowhere.
- **Should a pause that a hold has used up be flagged?** With a 1–2 and b 5–6, as `a(+2.9s)`, a card,
  `[3.0s]`, a card and `b`, the pause of 3 s is called "too short to fill a frame".
- **Should other languages work better?** `s` runs on past `？`, `！` and `„Nein.“`. A search for
  `你好` misses the words `你` `好`, and one for `café` misses it where the accent is a separate mark.

### Tried, with no fault found
- 1,500 sessions of 120 random commands, on tapes with overlaps, empty words and words of no length.
  The frames in both lists and the running time matched a model written for this review, and were
  the same after reopening. Nothing panicked.
- Odd answers to `H`, pasted text, corrections, the help, and screens from 1 by 1 to 1,000 by 300.
- Transcripts that were cut short or doubled, or had a byte-order mark, bare CRs, stray quotation
  marks, other separators, 500 tied words, huge times or odd file names.
- Signals and a closed terminal just after an edit, a second window through a link, linked files,
  a `film.json` cut short, one folder inside the other, and the film's folder removed while open.
- 201 tapes with 3 million words open in about 2 s, and are searched in 1 s. In a clip of 60,000
  words, a key takes about 26 ms.

## 2027-01-08, a second look, at e90a96d
The code is as it was for the review above, so its four bugs are still open. This one looked
elsewhere, again at the built program on a pseudo-terminal, and with the same settings.

### Bugs, worst first
1. **Accepting a card without changing it throws away all that could be redone.**
   - Input: on the sample tapes, type a card `Title`, and press `s` and Enter three times. Press `u`
     three times, then Tab and Home. Press Enter to open the card, Enter to close it, and `rrr`.
   - Right: the three clips come back, with 274 frames, since the film hasn't changed since they
     were undone. They do if the card is closed with Esc, or if `L` is given its present length.
     Rule 7 says that no work is lost.
   - Seen: `There's nothing to redo.` The clips are gone for good. The next `u` says `Undid an edit.`
     and changes nothing.
2. **A segment's word is dropped without warning if the top lacks it and it's badly written.**
   - Input: this transcript, with only `a` added to the film.
     ```
     {"words":[{"word":"a","start":1,"end":2},{"word":"b","start":5,"end":6}],
      "segments":[{"words":[{"word":"a","start":1,"end":2},
        {"word":"secret","start":"2.1","end":"2.5"},{"word":"b","start":5,"end":6}]}]}
     ```
   - Right: it's refused, as it is without the quotation marks around those times, or without the
     list at the top. Rule 8 excuses only speech with no times. Unlike bug 3 above, no listed word
     overlaps this one.
   - Seen: it opens as `a [3.0s] b`, and the clip runs to 00:00:02:05 with no flag, so it plays 0.1 s
     of `secret`. It's the same if the word starts at -0.01, ends just before it starts, or has good
     times but is under `"text"` in place of `"word"`.
3. **An edit made just before Ctrl-Z isn't saved for as long as the program is suspended.**
   - Input: from a shell, open a new film on the sample tapes, and press `s`, Enter and, 0.2 s later,
     Ctrl-Z. Wait ten seconds, and look at `cuts.txt`.
   - Right: it has the clip. NOTES.md says that changes are saved within about half a second.
   - Seen: it has no clips, so someone who steps out to copy the list gets the old cut, with no
     warning. `fg`, `kill` and closing the terminal each save it. After `kill -9` the edit is lost.
4. **A film that opened once won't reopen, if its folder is among the tapes and ends in `.json`.**
   - Input: in a folder of transcripts, run `main . film.json`, add a sentence, quit, and run it again.
   - Right: the film reopens. README.md says to run the same command to carry on, and that each
     `.json` *file* is a tape.
   - Seen: the first run saves and exits with 0. The second exits with 1, and says only
     `"./film.json": it's a folder`.
5. **Up and Down keep a correction that wasn't accepted, when there's no row to move to.**
   - Input: open a new film on the sample tapes, press `c`, type `xx`, and press Up and Enter.
   - Right: the word is still `Is`. NOTES.md says that Up and Down drop such a correction.
   - Seen: it's saved as `Isxx`. Down does the same on a tape's last row.

### For the owner to decide
- **Should a window notice that a transcript has changed under it?** With a film open, transcribe
  again a tape that it doesn't use, which is safe when it's closed. The window still offers the old
  words. Add one sentence, and it saves and quits with no warning, but then the whole film won't
  open without the old transcript, which may be gone.
- **Should a tape's name be exactly its file's?** `Ann  and Joe.csv`, with two spaces, is `Ann and Joe`
  in `film.edl`, and a narrow no-break space becomes a plain one. README.md says to link recordings
  by name. `...and then.csv` is taken for a hidden file, and left out without a word.
- **Should long names be told apart?** `Christmas at the farm with Granny 1997 tape 1` and `… tape 2`
  look the same in the list of tapes, even at 200 columns. At 80, they do in both panes and at `T`'s
  prompt too.
- **Should `s` know abbreviations?** In "We thank Mr. and Mrs. Smith." it stops at "Mr."
- **Should a search for a symbol find it?** On a tape that has `♪`, it says `No tape has "♪".`

### Tried, with no fault found
- 300 sets of drawn tapes, with overlaps, wide characters and very long words, and 120 random
  commands in each session. Nothing panicked, and:
  - Films with no holds had the same two lists as at 536e715, before there were holds (rule 12).
  - Films saved at that commit reopened with the same lists, and those from a91554a with the same words.
  - Keys sent all at once gave the same lists as keys sent one by one.
  - Undoing everything, and then redoing it, brought back the lists at each end.
- 27 odd key sequences and terminal replies, none of which changed the film. A paste with control
  characters at prompts and in dialogs, one that stalls halfway, and one of a million characters.
- Saving while a key is held or a prompt is open, under a limit on a file's size, and with a folder
  in the place of `cuts.txt`. Pipes into and out of the program, which it refuses.
- Odd times, `NaN` and comment marks as words, half a surrogate pair, and a file name in Latin-1.
- JSON of 40,000 words in seven shapes opens in under half a second. A film of 3,000 clips from 200
  tapes, with 3 million words, reopens in under a second with the same list.
