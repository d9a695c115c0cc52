# papercut

papercut is a terminal program for making a film out of long recordings of people talking, such as
thirty years of family tapes. You give it a transcript of each tape, with a start and an end time
for every word, and you edit the film as text. You paste passages together, delete the rambling and
keep the pauses that you like, while the running time updates.

It never touches the recordings. It writes the tape names and the start and stop times as a list for
you to follow in a video editor, and as a timeline that the video editor can import.

## Try it
Run these commands in the project's folder:

    stet build
    tmp/main sample-tapes tmp/anniversary

The first folder holds the transcripts, and is only read. The second is for your film, and is made
if it's missing. The screen shows a tape on the left, and your film on the right.

1. Press `t`, type `Thirty years` and press Enter, to add a title card.
2. Press `/`, type `pier` and press Enter, to search every tape for that word.
3. Press `s` to select its sentence, and Enter to add the sentence to the film.
4. Press Tab to go to the film. Press Home, and then Right three times, to reach "um,".
5. Press `d` to delete that word, and `q` to quit.

`tmp/anniversary/cuts.txt` now has this list of cuts:

```
Running time 00:00:03:05 (80 frames, 2 clips, 1 title card)
With cards 00:00:06:05 (155 frames)
Times are hours:minutes:seconds:frames at 25 fps, from the start of each tape.
A clip plays up to its stop time, and doesn't include that frame.

   1  TITLE CARD  75 frames
      in the film at 00:00:00:00
      "Thirty years"

   2  2006-beach  00:01:05:19 to 00:01:06:20  26 frames
      by the clock, 0:01:05.760 to 0:01:06.800
      in the film at 00:00:03:00
      "We met,"

   3  2006-beach  00:01:07:05 to 00:01:09:09  54 frames
      by the clock, 0:01:07.200 to 0:01:09.360
      in the film at 00:00:04:01
      "at the end of the pier."
```

Beside it are `film.edl`, which is the timeline, and `film.json`, which is your work. All three are
saved within about half a second of each change. Run the same command again to carry on.

## Cutting a film
Press `?` to list all the keys. `o` opens another tape, and Space starts a selection. In the film,
`x`, `y` and `p` cut, copy and paste. `u` undoes your changes, as far back as when you opened the
film, and `r` redoes them. On the tape, the words that the film uses are green.

- **A clip** is a piece of one tape that plays without a cut. Words that are still consecutive on
  their tape make one clip, so deleting a word from the middle makes two.
- **A pause** is a silence of 0.7 seconds or more. It shows as `[1.5s]`, and you keep, move or
  delete it like a word.
- **Padding** is the silence that a clip keeps at each end, where there's room. It never reaches a
  deleted word. A new film has 200 ms of it, which `+` and `-` change.
- **The frame rate** of a new film is 25 fps. Press `F` until it matches your recordings. Timecodes
  at 29.97 and 59.94 fps are drop-frame.
- **A title card** is made of words that you type, so it has no footage, and adds nothing to the
  running time. One in the middle of a clip parts it into two clips that meet.
- **A correction** mends a misheard word wherever it appears, and never changes the cut. Press `c`,
  retype the word and press Enter, and press Esc when you're done. Corrected words are in italics.

The screen and `cuts.txt` flag two kinds of clip for you to check:
- A clip is **spoken over** if one of its words overlaps a word that isn't in it, as when two people
  talk at once. Your word is kept, so you may hear the other too. Such a clip doesn't meet its
  neighbor at a title card, so a card beside it can change which frames play.
- A clip is **too short** if it has no whole frame to itself. It's listed, but plays nothing.

### Holding a shot
To let a shot linger after its last word, move to that word in the film, press `H`, and type from 0
to 600 seconds, such as `2.5`. The film then shows `Joe!(+2.5s)`. Zero takes the hold away.

- When a clip ends with that word, the hold is its padding at that end, in place of the film's,
  whether it's longer or shorter. In the middle of a clip it does nothing, but is kept.
- Like a correction, it belongs to that word of that tape, wherever the film uses it.
- It may take the whole of a deleted pause. The word after the pause keeps its own padding, so a few
  frames may play twice. **It always stops short of a deleted word,** however long you make it.
- It may go past a tape's last word. **papercut can't tell where the recording ends,** so check in
  your video editor that the footage is there.
- Where two clips meet at a title card, a hold adds no frames. Before a kept pause, it sets how much
  of the pause plays before the card. Between two words, it does nothing.

### Taking the film to a video editor
`film.edl` is a CMX 3600 edit decision list, with an event for each clip or card that has any
frames.

1. Press `F` until the film has your recordings' frame rate. **Every recording must have the film's
   rate,** so convert any that doesn't.
2. If a recording's own timecode doesn't start at zero, open its tape with `o`, press `T`, and type
   the timecode that your video editor shows for its first frame, such as `10:00:00:00`. That tape's
   timecodes then count from there. Times by the clock don't move.
3. A card lasts 3 seconds. To change that, move to it in the film, press `L`, and type from 0 to 600
   seconds, such as `1.5`. Zero suits a caption over footage, and `cuts.txt` says where it goes. The
   running time is the clips alone, and the line below it gives the length with cards.
4. In the video editor, make a project at the film's rate, with drop-frame timecode at 29.97 or
   59.94 fps. Add the recordings, and import `film.edl` as an EDL. Each clip has its tape's name as
   its clip name, and all have the reel `AX`, so link them to the recordings by name.
5. A card comes in as black, with its words as a comment. Put your title there.

## Transcripts
Each `.csv` or `.json` file in the first folder is one tape, which is named after the file. A JSON
file is one that Whisper wrote with word timestamps. Its words may be in a list at the top of the
file, or inside its segments. A CSV file has these columns, with times in seconds or as `0:01:02.5`:

    start,end,word
    62.00,62.31,Tell

## Troubles

### papercut won't start
It won't start while a tape has two transcripts, or a transcript is unreadable, and it says which
one. Move that file out of the folder if the film doesn't use it, or else mend it:
- **It isn't UTF-8.** Open it in a text editor, and save it as UTF-8.
- **It has speech with no word times,** such as a segment with text but no words. Transcribe the
  tape again with word timestamps, or add those words and their times by hand.
- **A segment times a word that the list of words at the top lacks.** Add the word to that list.
- **A segment has a badly written word,** such as one with a start and no end. Mend it, even if
  there's a list of words at the top.
- **A time is in quotation marks,** which shows as "is a string, so read it with text". Take the
  marks away. A time of `NaN` or `Infinity` can bring the same message.
- **It's a link out of the folder,** which shows as "access is denied". Put a copy there instead.

### A film won't reopen
**A film won't open if a transcript that it uses is missing, or was made again,** so that it has new
times, or has gained or lost a word. New spellings are fine. Put the old one back, and keep a copy
before you transcribe a tape again. To use the new one too, give it another file name, which makes
it another tape. A hold or a correction makes its tape used, even if you've deleted its word.

An open window keeps the words that it read when it started. At each save and at quitting, it warns
you if the film wouldn't reopen because a transcript that it uses has changed, become unreadable or
gone. The film is still saved, so **before you quit, undo your use of that tape, or put the old
transcript back.** An unreadable transcript that the film doesn't use is named only at quitting.

Adding missing words counts as making a transcript again. So if a film already uses one that's
refused for them, save the mended one under another name. In the old one, blank the `text` that has
no words, or take out the word that the top lacks. The film then opens with that speech taken for
silence, which its clips may play, so replace the passages around it from the mended tape.

**A film also won't reopen if its folder is among the tapes and is named like a transcript,** as a
folder called `film.json` is. Rename the folder, or move it out.

### A film isn't saved
- **A save fails,** as it does on a full disk. The screen shows `NOT SAVED`, and papercut keeps
  trying. If you quit before it succeeds, it prints the film, and exits with 1.
- **`film.json` is replaced while a window is open,** as by a backup or a new film under the same
  name. That window's saves then fail, and it writes none of the three files, until its own
  `film.json` is back or there's none. But a film that arrives in the instant between a save's last
  look and its rename is lost.
- **You suspend papercut with Ctrl-Z.** An edit made just before that isn't saved until the program
  goes on.

### A clip isn't what you expected
- **A clip that's spoken over may get none of its hold,** even when silence follows. A deleted word
  that's wholly inside a clip's last word takes away both the hold and the padding there.
- **Speech that has no times is taken for silence,** so a hold, padding or a kept pause can play it.
  A transcript's text isn't compared with its words, since that would be a guess. So it still opens
  if a segment times only some of its text, or if the words at the top leave out something that a
  segment has only as text, or with no times. It also opens if the top lacks a word that a segment
  times, so long as some word at the top is being spoken at its middle.

### The timeline is short or empty
- Some video editors stop at 999 events. papercut goes on past that, so check that a long film came
  in whole.
- While an event's timecode would reach 24 hours, on a tape or in the film, `film.edl` has no
  events, and the top of the screen says why. The other two files are still saved.

### Limits of searches, keys and names
- A search for `joes mother in law` misses "Joe's mother-in-law", so type the punctuation, or fewer
  words. Searches also miss symbols such as `♪`, accents that are stored as separate marks, and
  phrases of several Chinese words that are typed without spaces.
- `s` stops at "Mr.", and runs past `？` and `„Nein.“`. Select such a sentence with Space instead.
- Up on the first row, or Down on the last, keeps a correction that you haven't accepted. Press Esc
  to drop it.
- Long tape names are cut short on the screen, and runs of spaces in a name become one. A file whose
  name begins with a dot is passed over.

## What's proved
`stet prove` proves the following for every film and every tape. A passage here is a stretch of the
film's words and pauses that are still consecutive on one tape. For that passage, everything else on
the tape counts as deleted, even if the film uses it elsewhere.

### The cuts
- The cuts follow the film's text in order, with nothing added or left out. A passage with no title
  card in it makes exactly one clip, from its own tape.
- A title card in a passage parts it into clips that meet, and together play the same frames as
  before. The exception is a clip that's spoken over, which is cut as if it stood alone.
- Neither padding nor a hold ever reaches a deleted word, even by rounding to a frame.
- A clip counts as spoken over exactly when the transcript has one of the clip's words and a word
  from outside it spoken at once. No other clip plays any part of a deleted word.
- Padding goes no further than the middle of a deleted pause, and a hold no further than its end.
- Neither is longer than you set it, rounded out to whole frames, except where clips meet at a card.
- A clip that ends with a held word, and meets no other there, lasts until the hold is over, or
  until one more frame would reach a deleted word. This is proved only if the clip isn't spoken
  over.
- A clip covers the words that you kept, apart from less than a frame at each end. That can be all
  of a very short word.
- The running time, in frames, is the sum of the clips.
- The four numbers of a timecode are valid, and name the right frame at every rate.

### The timeline
- Its events are just the clips and cards that have any frames, in order. A clip's event has exactly
  that clip's frames, counted from its tape's starting timecode.
- It begins at zero, has no gap or overlap, and lasts the running time plus the cards.
- It fails the check for 24 hours exactly when one of its timecodes would reach 24:00:00:00.
- A card takes the nearest whole number of frames, or the greater on a tie.
- Neither a card's length nor a starting timecode changes any clip, or the running time.
- A starting timecode names the right frame. If the film's rate lacks it, the next one is used.

### The editing
- Typing or rewording a title card changes that card and nothing else in the text, so no word or
  pause is added, repeated, moved or dropped. A card never becomes a clip.
- Rewording a card keeps its length. Setting a card's length, a word's hold or a tape's starting
  timecode changes that and nothing else.
- Setting a hold leaves the film's text, and the words that make up each clip, as they were.
- Correcting a word changes how that word reads and nothing else, so the cuts stay as they were.
- Any command that changes the film can be undone in one step, which restores the film as it was.
  Undo and redo take the latest step first, and each reverses the other.
- Any command that leaves the film as it was is no step to undo, and keeps all that could be redone.
- No command, undo or redo puts a word or pause in the film that isn't on its tapes.
- Every change to the film is marked as needing a save.

### The files
- Each word that was read from a transcript is on its tape, with its own times.
- A film that's reopened never points past the end of a tape. That it has the words you left in it,
  and that a changed transcript is noticed, are only tested.

## What's only tested
The proofs start from the words once they're read, and end at numbers. They cover the calls that
finish. Positions in the text and arithmetic are checked at run time where the compiler couldn't
prove them. Everything else is only tested, by `stet test --scripts`, and often on "drawn" input,
which is made at random:
- **Reading transcripts, and finding their pauses.** Drawn times, quotation marks and speech are
  compared with plain models. Drawn JSON files must give all of their speech, or be refused.
  A segment's entry is tried with each kind of value for its word, its start and its end.
- **That a clip gets all the padding there's room for,** unless it's spoken over, and none but a
  hold after a tape's last word. A model decides each frame in turn, on drawn speech with overlaps,
  pauses and holds.
- **Where in a gap or a pause two clips meet at a card.** Drawn films, with and without holds, are
  compared with a model. A card is also typed at each place in them, and the frames before and after
  are compared.
- **The text of `cuts.txt`, and the table of frame rates.** Drawn sheets are read back at every
  rate, by a reader with its own table. Their tapes, times and warnings must be those of the proved
  cuts, and add up to the running time shown.
- **The text of `film.edl`, leaving it empty, and finding each tape's start.** Drawn timelines are
  read back at every rate, and must play what the sheet lists, or be empty if that reaches 24 hours.
  No real video editor was at hand to import one.
- **Reading a typed length, hold or timecode.** Drawn values are read back, and bad ones refused.
- **What each key and command does,** including selecting, cutting, pasting and tidying typed text.
  Drawn edits, cards, corrections, holds, settings, undos and redos are compared with a list of the
  film's versions after each step. Random keys are checked one at a time, and Alt keys at each
  prompt.
- **Saving and reopening.** These are tried with kills, crashes, a full disk and transcripts that
  have changed.
- **That a window doesn't save over another film.** `film.json` is replaced in drawn ways between
  saves, and at each step of one.
- **The warning that a film won't reopen.** Transcripts are changed in drawn ways under an open
  window, and what it says at quitting is compared with whether the program then starts.
- **The screen and searching.** These are checked by examples.
