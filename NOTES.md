# Notes

## Open questions about the spec
- Should the screen also warn of an unreadable transcript that the film doesn't use? It stops the
  program from starting, so rule 15 covers it, but the ticket's warning is only for tapes in use.
  For now it's named only at quitting.

## Rules that must always hold
1. Words that are still consecutive on one tape play as a single clip, unless a card parts them. The
   clips play my text in order, with nothing added or left out.
2. Padding never lets me hear a word that I deleted, not even by rounding to a frame.
3. The words that I keep are heard. At most part of one frame is lost at either end of a clip.
4. The running time is exactly the sum of the clips, in whole frames.
5. Words that I type are title cards, and never claim any footage. A card never changes the frames
   that my film plays, or its running time, unless a clip beside it is flagged as spoken over.
6. Correcting a word never changes the cut.
7. I don't lose work: any edit can be undone, and a film reopens exactly as I left it or not at all.
8. Speech in a transcript is on its tape, or I'm told why the transcript can't be read. The limit is
   that a text isn't compared with its words, which would be a guess. So speech goes unnoticed if a
   segment times only some of its text, or if the words at a file's top leave out something that a
   segment has only as text, or with no times. A word that a segment times counts as listed if any
   word at the top is being spoken at its middle, so it can go unnoticed too.
9. The timeline plays exactly the frames in my list of cuts, in order, with no gap or overlap, and
   lasts the running time plus the cards. Or it's empty, and I'm told why.
10. Neither a card's length nor a starting timecode ever changes which footage plays, or the running
    time.
11. A hold never changes my film's text, or which words make up each clip.
12. A film with no holds has the same `cuts.txt` and `film.edl` as before there were holds, except
    that a clip that's too short now also says if it's spoken over.
13. A command that changes nothing leaves undo and redo as they were.
14. A window never saves over a film that it didn't read or write.
15. If a transcript's change would stop my film from reopening, I'm told by the time I quit.

## Other rules
- A silence of 0.7 s or more is a pause. One of 2 s or more also ends a sentence and a paragraph.
- A new film has 25 fps and 200 ms of padding. Timecodes at 29.97 and 59.94 fps are drop-frame.
- A film has one frame rate, and every tape is counted in it from its starting timecode.
- A starting timecode is zero at first. It must be under 24 hours, and exist at the film's rate when
  it's typed. Its last colon may be a semicolon at any rate, which makes no difference.
- It's kept as typed, and a rate that lacks it uses the next timecode that it has. In the day's last
  second that can be 24:00:00:00. No timecode wraps round to zero.
- It's kept by the tape's name, even while an otherwise unused transcript is missing or made again.
  The heading of `cuts.txt` speaks of starting timecodes once the film has one that isn't zero.
- Title cards are counted beside the running time, and add nothing to it. The length with cards is
  shown whenever there's a card, even one of no length.
- A card lasts 3 s at first, or from 0 to 600 s with three decimals at most. It keeps its seconds at
  any rate, and takes the nearest whole number of frames, or the greater on a tie.
- `L`, `H` and `T` show the present value beside an empty line. Spaces around an answer are ignored.
  A bad answer leaves the prompt open. The cursor stays put.
- `film.edl` has an event for each clip or card that has any frames. While an event's timecode would
  reach 24 hours, on a tape or in the film, it has none, and the screen gives the first such cause.
- Deleting a pause splits a clip. Each side may pad into the half of the pause that's next to it.
  A hold may take all of the pause, and the word after it still has its own padding.
- There's no padding after a tape's last word, unless it has a hold.
- A clip has the hold of the last word in its text. Like padding, that counts from when all of the
  clip's words have ended, and stops short of a deleted word (rule 2).
- A hold adds no footage before a card in the middle of a passage (rule 5).
- A hold shows only in the film's pane, and as it was set, even where there's no room for it.
- A tape with a hold or a correction counts as used, even if the film has none of its words.
- A kept word wins over one that's spoken across it, with no padding on that side, and the clip is
  flagged. The flag goes by the transcript's times, even if the cut happens to miss the overlap.
- Where only cards part two clips that are consecutive on one tape, both are listed, and they meet:
  - between two words, at the frame boundary nearest the middle of the gap, or the later of two. The
    gap runs from when all earlier words have ended, and may be longer than the padding or a hold.
  - between a word and a kept pause, where the word's padding or hold would end if the pause were
    deleted. With a card on each side of the pause, a hold wins over the next word's padding, so
    that no frame plays twice (rule 5).
  - at the nearer end of the unbroken clip, if that point is outside it. This can leave no frames.
- Words across such a card aren't deleted words, so part of a frame of one may be on the other side.
- A clip is flagged as spoken over even by a word across a card, and then meets neither neighbor.
  The clips on either side of it still meet the rest of their chain.
- A word that was moved elsewhere in the film counts as deleted for the clips that it left.
- A word with no whole frame to itself makes a clip of no frames, which is listed and flagged.
  If it's also spoken over, it's cut as such, and both warnings are shown, "too short" first.
- Times are read to the nearest millisecond, and words are put in order of their start.
- A CSV is unreadable if a quoted cell has a line break and a whole row's worth of separators, since
  that's how speech in unescaped quotation marks looks.
- A JSON file's words are those at its top, or if there are none, those in its segments. Such a
  segment is unreadable if it has no words but its text has a letter or digit, in any script. So is
  a whole file. Messages count segments from 1.
- A JSON file with words at its top is unreadable if a segment times a word, with a letter or digit,
  in the middle of which no word at the top is being spoken. So it is if a segment's entry has a
  start or an end other than null, even NaN, and isn't well written, whatever its text.
- One unreadable transcript, or two for one tape, stops the program from starting, and is named.
- From the tape, passages and title cards go at the end of the film. In the film, cards and pastes
  go before the cursor, and a paste replaces a selection.
- Text that's pasted from another program becomes a title card. A card that's left blank is removed.
- A correction belongs to the film, and shows wherever that word appears. A word that's corrected to
  nothing shows as `_`, and keeps its footage. Esc, Up and Down drop a correction not yet accepted.
- Esc with another key within 50 ms is read as Alt and that key, which is never a command.
- On the tape, words that the film uses are green. Corrected words are in italics.
- A search ignores case, punctuation and pauses, and matches the beginnings of words, or of their
  parts, as "law" does in "mother-in-law".
- `s` leaves out the pauses before a sentence. At the film's end, it acts as on the last item.
- Changes are saved within about half a second. A failed save is shown and tried again, and if the
  last one fails, the film is printed. Undo goes back to when the film was opened.
- A film can be open in one window at a time. `cuts.txt` and `film.edl` are rewritten at each save,
  and a folder that has either but no `film.json` is refused.
- `film.json` is compared byte for byte, and only at a save. So a window with nothing to save quits
  as usual, even if its film was replaced.
- The warning that a film won't reopen names the first such tape in the film's text, or else one
  that has only corrections or holds. A second transcript for a tape in use brings it too.
- Transcripts are looked at after each save, even a failed one, and however the window is quit. On a
  disk with a coarse clock, a change that keeps a file's size may be noticed only at quitting.
