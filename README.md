# papercut

Cut a film by editing the transcripts of its tapes. Paste passages together, delete the rambling
and keep the pauses you like, while the running time updates. papercut writes the tape names and
the start and stop times for you to follow in a video editor.

    stet build
    tmp/main sample-tapes tmp/anniversary

The first folder holds the transcripts, and is only read. The second gets `film.json`, which is your
work, and `cuts.txt`, the list of cuts. Both are saved as you go. Run the same command to carry on.

## Try it
A tape is on the left, and your film is on the right. `?` lists all the keys.

1. Press `t`, type `Thirty years` and press Enter, for a title card.
2. Press `/`, type `pier` and press Enter, to search every tape.
3. Press `s` to select that sentence, and Enter to add it to the film.
4. Press Tab to go to the film, move to "um," with the arrows, and press `d`.
5. Press `q`. `tmp/anniversary/cuts.txt` now says:

```
Running time 00:00:03:05 (80 frames, 2 clips, 1 title card)
Times are hours:minutes:seconds:frames at 25 fps, from the start of each tape.
A clip plays up to its stop time, and doesn't include that frame.

   1  TITLE CARD
      "Thirty years"

   2  2006-beach  00:01:05:19 to 00:01:06:20  26 frames
      by the clock, 0:01:05.760 to 0:01:06.800
      "We met,"

   3  2006-beach  00:01:07:05 to 00:01:09:09  54 frames
      by the clock, 0:01:07.200 to 0:01:09.360
      "at the end of the pier."
```

A pause shows as `[1.5s]`, and is kept, moved or deleted like a word. `c` corrects misheard words:
retype one, press Enter, and press Esc when you're done. `F` sets the frame rate, which should match
your tapes', and `+` and `-` set the padding around each clip.

A title card in the middle of a passage parts it into two clips that meet, so the film plays the
same frames as before. The exception is a card beside a clip that's flagged as spoken over.

## Transcripts
Each `.csv` or `.json` file is one tape, named after the file. JSON is Whisper's, with word
timestamps. CSV has these columns, with times in seconds or as `0:01:02.5`:

    start,end,word
    62.00,62.31,Tell

papercut won't start while a transcript is unreadable, and says which one. Move it out of the
folder if the film doesn't use it, or mend it:
- **It isn't UTF-8.** Open it in a text editor, and save it as UTF-8.
- **It has speech with no word times,** such as a segment with text but no words. Transcribe the
  tape again with word timestamps, or add those words and their times by hand.
- **A segment times a word that the list of words at the top lacks.** Add the word to that list.
- **It's a link out of the folder,** which shows as "access is denied". Put a copy there instead.

**A text isn't compared with its words,** since that would be a guess. So a transcript still opens
if a segment times only some of its text, or if the words at the top leave out something that a
segment has only as text, or with no times. That speech is taken for silence, which a clip may play.

**A film won't open if a transcript that it uses was made again,** so that it has new times, or has
gained or lost a word, or if that transcript is missing. New spellings are fine. Put the old one
back, and keep a copy before you transcribe a tape again. To use the new one too, give it another
file name, which makes it another tape.

Adding missing words counts as making it again. So if a film already uses a transcript that's
refused for them, save the mended one under another name. In the old one, blank the `text` that has
no words, or take out the word that the top lacks. The film then opens with that speech taken for
silence, which its clips may play, so replace the passages around it from the mended tape.

## What's proved
The cuts:
- They follow the film's text in order, with nothing added or left out. Words and pauses that are
  still consecutive on one tape make exactly one clip, from that tape.
- Where only title cards part clips that are consecutive on one tape, and none is spoken over, each
  starts on the frame at which the one before stops. Together they play exactly the frames of the
  unbroken clip. Every other clip is cut as if it stood alone.
- Padding never reaches a deleted word, even by rounding to a frame.
- A clip counts as spoken over exactly when the transcript has one of the clip's words and a word
  from outside it spoken at once. No other clip plays any part of a deleted word.
- A clip goes no further than the middle of a deleted pause. Except where it meets another at a
  card, it has no more padding than you set, rounded out to whole frames.
- A clip covers the words that you kept, apart from less than a frame at each end. That can be all
  of a very short word.
- The running time, in frames, is the sum of the clips.
- The four numbers of a timecode are valid, and name the right frame at every rate.

The editing:
- Typing or rewording a title card changes that card and nothing else in the text, so no word or
  pause is added, repeated, moved or dropped. A card never becomes a clip.
- Correcting a word changes how that word reads and nothing else, so the cuts stay as they were.
- Any command that changes the film can be undone in one step, which restores the film as it was.
  Undo and redo take the latest step first, and each reverses the other.
- No command, undo or redo puts a word or pause in the film that isn't on its tapes.
- Every change to the film is marked as needing a save.

The files:
- Each word that was read from a transcript is on its tape, with its own times.
- A saved film opens only if its tapes have every word and pause in its text.

## Where the proofs stop
They start from the words once they're read, and end at numbers. They cover the calls that finish:
positions in the text and arithmetic are checked at run time where the compiler couldn't prove them.
Everything else is only tested:
- **Reading transcripts, and finding their pauses.** Drawn times, quotation marks and speech are
  compared with plain models. Drawn JSON files must give all of their speech, or be refused.
- **That a clip gets all the padding there's room for,** and none after a tape's last word. A model
  decides each frame in turn, on drawn speech with overlaps and pauses.
- **Where in a gap or a pause two clips meet at a card.** Drawn films are compared with a model. A
  card is also typed at each place in them, and the frames before and after are compared.
- **The text of `cuts.txt`, and the table of frame rates.** Drawn sheets are read back at every rate,
  by a reader with its own table. Their tapes, times and warnings must be those of the proved cuts,
  and add up to the running time shown.
- **What each key and command does,** including selecting, cutting, pasting and tidying typed text.
  Drawn edits, cards, corrections, settings, undos and redos are compared with a list of the film's
  versions after each step. Random keys are checked one at a time, and Alt keys at each prompt.
- **Saving and reopening,** with kills, crashes, a full disk and transcripts that have changed.
- **The screen and searching,** by examples.
