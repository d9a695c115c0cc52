# Notes

## Open questions about the spec
There are none.

## Rules that must always hold
These go by the times in the transcripts. README.md lists the known limits under "Troubles".

1. Words that are still consecutive on one tape play as a single clip, unless a card parts them. The
   clips play my text in order, with nothing added or left out.
2. Neither padding nor a hold lets me hear a word that I deleted, not even by rounding to a frame.
3. The words that I keep are heard. At most part of one frame is lost at either end of a clip.
4. The running time is exactly the sum of the clips, in whole frames.
5. Words that I type are title cards, and never claim any footage. A card never changes the frames
   that my film plays, or its running time, unless a clip beside it is flagged as spoken over.
6. A correction, a card's length or a starting timecode never changes which footage plays, or the
   running time.
7. A hold never changes my film's text, or which words make up each clip.
8. The timeline plays exactly the frames in my list of cuts, in order, with no gap or overlap, and
   lasts the running time plus the cards. Or it's empty, and I'm told why.
9. Speech in a transcript is on its tape, or I'm told why the transcript can't be read. The limits
   are that a text isn't compared with its words, that a word in a segment counts as listed if any
   word at the top covers its middle, and that a file whose name begins with a dot is passed over.
10. Any edit can be undone. A command that changes nothing leaves undo and redo as they were.
11. A film reopens exactly as I left it, or not at all. If a transcript's change would stop it from
    reopening, I'm told by the time I quit.
12. A window never saves over a film that it didn't read or write.

## Other rules

### Clips
- There's no padding after a tape's last word, unless it has a hold.
- A clip's padding or hold counts from when all of its words have ended, though the hold is that of
  the last word in its text. A hold shows only in the film's pane, and as it was set, even where
  there's no room for it.
- A kept word wins over one that's spoken across it, with no padding or hold on that side. A deleted
  word that's wholly inside a clip's last word counts as spoken across its end. The flag goes by the
  transcript's times, even if the cut happens to miss the overlap.
- A clip that's too short and also spoken over is cut as one that's spoken over. Both warnings are
  shown, "too short" first.

### Title cards
- Where only cards part two clips that are consecutive on one tape, both are listed, and they meet:
  - between two words, at the frame boundary nearest the middle of the gap, or the later of two. The
    gap runs from when all earlier words have ended, and may be longer than the padding or a hold.
  - between a word and a kept pause, where the word's padding or hold would end if the pause were
    deleted. With a card on each side of the pause, a hold wins over the next word's padding, so
    that no frame plays twice (rule 5).
  - at the nearer end of the unbroken clip, if that point is outside it. This can leave no frames.
- Words across such a card aren't deleted words, so part of a frame of one may be on the other side.
  But one that overlaps a clip's words flags it as spoken over, and it then meets neither neighbor.
  The clips on either side of it still meet the rest of their chain.
- The length with cards is shown whenever there's a card, even one of no length.
- Text that's pasted from another program becomes a title card. A card that's left blank is removed.

### Lengths and timecodes
- A card's length or a hold has three decimals at most, and keeps its seconds at any rate.
- A starting timecode is zero at first. When it's typed, it must be under 24 hours and exist at the
  film's rate, and its last colon may be a semicolon at any rate. It's kept as typed, by the tape's
  name, even while an otherwise unused transcript is missing or made again. A rate that lacks it may
  move it on to 24:00:00:00, since no timecode wraps round to zero. The heading of `cuts.txt` speaks
  of starting timecodes once the film has one that isn't zero.
- If several events would reach 24 hours, the screen gives the first such cause.

### Editing
- From the tape, passages and title cards go at the end of the film. In the film, cards and pastes
  go before the cursor, and a paste replaces a selection.
- `L`, `H` and `T` show the present value beside an empty line. Spaces around an answer are ignored.
  A bad answer leaves the prompt open. The cursor stays put.
- A word that's corrected to nothing shows as `_`, and keeps its footage. Esc drops a correction
  that wasn't accepted, and so do Up and Down if there's a row to move to.
- Esc with another key within 50 ms is read as Alt and that key, which is never a command.
- A search ignores case, punctuation, symbols and pauses. It matches the beginnings of whole words,
  or else of their parts, as "law" does in "mother-in-law", but never some of each in one phrase.
- A pause of 2 s or more ends a sentence and a paragraph. `s` leaves out the pauses before a
  sentence. At the film's end, it acts as on the last item.

### Transcripts
- Times are read to the nearest millisecond, and words are put in order of their start.
- A CSV is unreadable if a quoted cell has a line break and a whole row's worth of separators, since
  that's how speech in unescaped quotation marks looks.
- A JSON file's words are those at its top, or if there are none, those in its segments. A text or a
  word is speech only if it has a letter or digit, in any script. Messages count segments from 1.
- With words at the top, a segment's entry must still be well written, whatever its text, if it has
  a start or an end other than null, even NaN.

### Saving and reopening
- A film can be open in one window at a time. `cuts.txt` and `film.edl` are rewritten at each save,
  and a folder that has either but no `film.json` is refused.
- `film.json` is compared byte for byte, and only at a save. So a window with nothing to save quits
  as usual, even if its film was replaced.
- The warning that a film won't reopen names the first such tape in the film's text, or else one
  that has only corrections or holds. A second transcript for a tape in use brings it too.
- Transcripts are looked at after each save, even a failed one, and however the window is quit. On a
  disk with a coarse clock, a change that keeps a file's size may be noticed only at quitting.
