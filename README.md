# papercut

Cut a film by editing the transcripts of its tapes. Paste passages together, delete the rambling
and keep the pauses you like, while the running time updates. papercut writes the tape names and
the start and stop times for you to follow in a video editor.

    stet build
    tmp/main sample-tapes tmp/anniversary

The first folder holds the transcripts, and is only read. The second gets `film.json`, which is your
work, and `cuts.txt`, the list of cuts. Both are saved as you go. Run the same command to carry on.

## Try it
A tape is on the left, and your film is on the right. `?` lists all the keys.

1. Press `t`, type `Thirty years` and press Enter, for a title card.
2. Press `/`, type `pier` and press Enter, to search every tape.
3. Press `s` to select that sentence, and Enter to add it to the film.
4. Press Tab to go to the film, move to "um," with the arrows, and press `d`.
5. Press `q`. `tmp/anniversary/cuts.txt` now says:

```
Running time 00:00:03:05 (80 frames, 2 clips, 1 title card)
Times are hours:minutes:seconds:frames at 25 fps, from the start of each tape.
A clip plays up to its stop time, and doesn't include that frame.

   1  TITLE CARD
      "Thirty years"

   2  2006-beach  00:01:05:19 to 00:01:06:20  26 frames
      by the clock, 0:01:05.760 to 0:01:06.800
      "We met,"

   3  2006-beach  00:01:07:05 to 00:01:09:09  54 frames
      by the clock, 0:01:07.200 to 0:01:09.360
      "at the end of the pier."
```

A pause shows as `[1.5s]`, and is kept, moved or deleted like a word. `c` corrects misheard words:
retype one, press Enter, and press Esc when you're done. `F` sets the frame rate, which should match
your tapes', and `+` and `-` set the padding around each clip.

## Transcripts
Each `.csv` or `.json` file is one tape, named after the file. JSON is Whisper's, with word
timestamps. CSV has these columns, with times in seconds or as `0:01:02.5`:

    start,end,word
    62.00,62.31,Tell

## What's proved
- The cuts follow the film's text in order, with nothing added or left out. Words and pauses that
  are still consecutive on one tape make exactly one clip, from that tape.
- Padding never reaches a deleted word, even by rounding to a frame. A clip overlaps a deleted word
  only where the transcript has it spoken over the passage that you kept.
- A clip covers the words that you kept, apart from less than a frame at each end.
- The running time, in frames, is the sum of the clips.
- Typing or rewording a title card brings in no new footage, and a card never becomes a clip.
- Correcting a word leaves the cuts exactly as they were.
- Each change comes with an undo that restores the film.

Everything else is only tested. That includes reading transcripts and finding their pauses, how much
padding a clip gets, writing frames as timecodes, the layout of `cuts.txt`, the keys and the screen,
searching, the order of undo and redo, and saving and reopening, with crashes and a full disk.
Positions in the text and arithmetic are checked at run time where the compiler couldn't prove them.
