# papercut

Cut a film by editing the transcripts of its tapes. Paste passages together, delete the rambling
and keep the pauses you like, while the running time updates. papercut writes the tape names and
the start and stop times as a list to follow, and as a timeline that a video editor can import.

    stet build
    tmp/main sample-tapes tmp/anniversary

The first folder holds the transcripts, and is only read. The second gets `film.json`, which is your
work, `cuts.txt`, the list of cuts, and `film.edl`, the timeline. All are saved as you go. Run the
same command to carry on.

If `film.json` is replaced while a window is open, as by a backup or a new film under the same name,
that window writes none of the three files, and shows `NOT SAVED`. It saves again once its own
`film.json` is back, or there's none. If you quit first, it prints its film, and exits with 1.

## Try it
A tape is on the left, and your film is on the right. `?` lists all the keys.

1. Press `t`, type `Thirty years` and press Enter, for a title card.
2. Press `/`, type `pier` and press Enter, to search every tape.
3. Press `s` to select that sentence, and Enter to add it to the film.
4. Press Tab to go to the film, move to "um," with the arrows, and press `d`.
5. Press `q`. `tmp/anniversary/cuts.txt` now says:

```
Running time 00:00:03:05 (80 frames, 2 clips, 1 title card)
With cards 00:00:06:05 (155 frames)
Times are hours:minutes:seconds:frames at 25 fps, from the start of each tape.
A clip plays up to its stop time, and doesn't include that frame.

   1  TITLE CARD  75 frames
      in the film at 00:00:00:00
      "Thirty years"

   2  2006-beach  00:01:05:19 to 00:01:06:20  26 frames
      by the clock, 0:01:05.760 to 0:01:06.800
      in the film at 00:00:03:00
      "We met,"

   3  2006-beach  00:01:07:05 to 00:01:09:09  54 frames
      by the clock, 0:01:07.200 to 0:01:09.360
      in the film at 00:00:04:01
      "at the end of the pier."
```

A pause shows as `[1.5s]`, and is kept, moved or deleted like a word. `c` corrects misheard words:
retype one, press Enter, and press Esc when you're done. `F` sets the frame rate, which should match
your tapes', and `+` and `-` set the padding around each clip.

A title card in the middle of a passage parts it into two clips that meet, so the film plays the
same frames as before. The exception is a card beside a clip that's flagged as spoken over.

## Holding a shot
To let a shot linger after its last word, move to that word in the film, press `H`, and type from 0
to 600 seconds, such as `2.5`. The film then shows `Joe!(+2.5s)`. Zero takes the hold away.

- When a clip ends with that word, the hold is its padding at that end, in place of the film's,
  whether longer or shorter. In the middle of a clip it does nothing, but is kept.
- Like a correction, it belongs to that word of that tape, wherever the film uses it.
- It may take the whole of a deleted pause. The word after the pause keeps its own padding, so a few
  frames may play twice. **It always stops short of a deleted word,** however long you make it.
- It may go past a tape's last word. **papercut can't tell where the recording ends,** so check in
  your video editor that the footage is there.
- Where two clips meet at a title card, a hold adds no frames. Before a kept pause, it sets how much
  of the pause plays before the card. Between two words, it does nothing.

## The timeline
`film.edl` is a CMX 3600 edit decision list, with an event for each clip or card that has any frames.

1. Press `F` until the film has your recordings' frame rate. **Every recording must have the film's
   rate,** so convert any that doesn't.
2. If a recording's own timecode doesn't start at zero, open its tape with `o`, press `T`, and type
   the timecode that your video editor shows for its first frame, such as `10:00:00:00`. That tape's
   timecodes then count from there. Times by the clock don't move.
3. A card lasts 3 seconds. To change that, move to it in the film, press `L`, and type from 0 to 600
   seconds, such as `1.5`. Zero suits a caption over footage, and `cuts.txt` says where it goes. The
   running time is the clips alone, and the line below it gives the length with cards.
4. In the video editor, make a project at the film's rate, with drop-frame timecode at 29.97 or
   59.94 fps. Add the recordings, and import `film.edl` as an EDL. Each clip has its tape's name as
   its clip name, and all have the reel `AX`, so link them to the recordings by name.
5. A card comes in as black, with its words as a comment. Put your title there.

**Some editors stop at 999 events.** papercut goes on past that, so check that a long film came in
whole. While an event's timecode would reach 24 hours, on a tape or in the film, `film.edl` has no
events, and the top of the screen says why. The other two files are still saved.

## Transcripts
Each `.csv` or `.json` file is one tape, named after the file. JSON is Whisper's, with word
timestamps. CSV has these columns, with times in seconds or as `0:01:02.5`:

    start,end,word
    62.00,62.31,Tell

papercut won't start while a transcript is unreadable, and says which one. Move it out of the
folder if the film doesn't use it, or mend it:
- **It isn't UTF-8.** Open it in a text editor, and save it as UTF-8.
- **It has speech with no word times,** such as a segment with text but no words. Transcribe the
  tape again with word timestamps, or add those words and their times by hand.
- **A segment times a word that the list of words at the top lacks.** Add the word to that list.
- **A segment has a badly written word,** such as one with its times in quotation marks, or with a
  start and no end. Mend it, even if there's a list of words at the top.
- **It's a link out of the folder,** which shows as "access is denied". Put a copy there instead.

**A text isn't compared with its words,** since that would be a guess. So a transcript still opens
if a segment times only some of its text, or if the words at the top leave out something that a
segment has only as text, or with no times. It also opens if the top lacks a word that a segment
times, so long as some word at the top is being spoken at its middle. Such speech is taken for
silence, which a clip may play.

**A film won't open if a transcript that it uses was made again,** so that it has new times, or has
gained or lost a word, or if that transcript is missing. New spellings are fine. Put the old one
back, and keep a copy before you transcribe a tape again. To use the new one too, give it another
file name, which makes it another tape.

An open window keeps the words that it read when it started. At each save and at quitting, it warns
you if the film wouldn't reopen because a transcript that it uses has changed, become unreadable or
gone. The film is still saved, so **before you quit, undo your use of that tape, or put the old
transcript back.** Quitting also names any other transcript that would stop papercut from starting.

Adding missing words counts as making it again. So if a film already uses a transcript that's
refused for them, save the mended one under another name. In the old one, blank the `text` that has
no words, or take out the word that the top lacks. The film then opens with that speech taken for
silence, which its clips may play, so replace the passages around it from the mended tape.

## What's proved
A passage is a stretch of the film's words and pauses that are still consecutive on one tape. For
that passage, everything else on the tape counts as deleted, even if the film uses it elsewhere.

The cuts:
- They follow the film's text in order, with nothing added or left out. A passage with no title card
  in it makes exactly one clip, from its own tape.
- A title card in a passage parts it into clips that meet, and together play the same frames as
  before. The exception is a clip that's spoken over, which is cut as if it stood alone.
- Neither padding nor a hold ever reaches a deleted word, even by rounding to a frame.
- A clip counts as spoken over exactly when the transcript has one of the clip's words and a word
  from outside it spoken at once. No other clip plays any part of a deleted word.
- Padding goes no further than the middle of a deleted pause, and a hold no further than its end.
- Neither is longer than you set it, rounded out to whole frames, except where clips meet at a card.
- A clip that ends with a held word, and meets no other there, lasts until the hold is over, or
  until one more frame would reach a deleted word. This is proved only if the clip isn't spoken
  over. **One that is may get none of its hold,** even when silence follows.
- A clip covers the words that you kept, apart from less than a frame at each end. That can be all
  of a very short word.
- The running time, in frames, is the sum of the clips.
- The four numbers of a timecode are valid, and name the right frame at every rate.

The timeline:
- Its events are just the clips and cards that have any frames, in order. A clip's event has exactly
  that clip's frames, counted from its tape's starting timecode.
- It begins at zero, has no gap or overlap, and lasts the running time plus the cards.
- It fails the check for 24 hours exactly when one of its timecodes would reach 24:00:00:00.
- A card takes the nearest whole number of frames, or the greater on a tie.
- Neither a card's length nor a starting timecode changes any clip, or the running time.
- A starting timecode names the right frame. If the film's rate lacks it, the next one is used.

The editing:
- Typing or rewording a title card changes that card and nothing else in the text, so no word or
  pause is added, repeated, moved or dropped. A card never becomes a clip.
- Rewording a card keeps its length. Setting a card's length, a word's hold or a tape's starting
  timecode changes that and nothing else.
- Setting a hold leaves the film's text, and the words that make up each clip, as they were.
- Correcting a word changes how that word reads and nothing else, so the cuts stay as they were.
- Any command that changes the film can be undone in one step, which restores the film as it was.
  Undo and redo take the latest step first, and each reverses the other.
- Any command that leaves the film as it was is no step to undo, and keeps all that could be redone.
- No command, undo or redo puts a word or pause in the film that isn't on its tapes.
- Every change to the film is marked as needing a save.

The files:
- Each word that was read from a transcript is on its tape, with its own times.
- A film that's reopened never points past the end of a tape. That it has the words you left in it,
  and that a changed transcript is noticed, are only tested.

## Where the proofs stop
They start from the words once they're read, and end at numbers. They cover the calls that finish:
positions in the text and arithmetic are checked at run time where the compiler couldn't prove them.
Everything else is only tested, often on "drawn" input, which is made at random:
- **Reading transcripts, and finding their pauses.** Drawn times, quotation marks and speech are
  compared with plain models. Drawn JSON files must give all of their speech, or be refused.
  A segment's entry is tried with each kind of value for its word, its start and its end.
- **That a clip gets all the padding there's room for,** unless it's spoken over, and none but a
  hold after a tape's last word. A model decides each frame in turn, on drawn speech with overlaps,
  pauses and holds.
- **Where in a gap or a pause two clips meet at a card.** Drawn films, with and without holds, are
  compared with a model. A card is also typed at each place in them, and the frames before and after
  are compared.
- **The text of `cuts.txt`, and the table of frame rates.** Drawn sheets are read back at every
  rate, by a reader with its own table. Their tapes, times and warnings must be those of the proved
  cuts, and add up to the running time shown.
- **The text of `film.edl`, leaving it empty, and finding each tape's start.** Drawn timelines are
  read back at every rate, and must play what the sheet lists, or be empty if that reaches 24 hours.
  No real video editor was at hand to import one.
- **Reading a typed length, hold or timecode.**
- **What each key and command does,** including selecting, cutting, pasting and tidying typed text.
  Drawn edits, cards, corrections, holds, settings, undos and redos are compared with a list of the
  film's versions after each step. Random keys are checked one at a time, and Alt keys at each
  prompt.
- **Saving and reopening,** with kills, crashes, a full disk and transcripts that have changed.
- **That a window doesn't save over another film.** `film.json` is replaced in drawn ways between
  saves, and at each step of one. A film that arrives in the instant between a save's last look and
  its rename is still lost.
- **The warning that a film won't reopen.** Transcripts are changed in drawn ways under an open
  window, and what it says at quitting is compared with whether the program then starts.
- **The screen and searching,** by examples.
