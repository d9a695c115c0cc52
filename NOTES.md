# Notes

## Open questions about the spec
- **Do title cards add to the running time?** The spec says that it's exactly the sum of the clips,
  so they don't. They're counted beside it, and get their length in the video editor.
- **Are two words still consecutive once the pause between them is deleted?** Taken as no, or no
  pause could be trimmed. A pause is a piece of the text, like a word. A title card parts two words too.
- **What if a deleted word is spoken over a kept one?** The kept word wins, with no padding on that
  side, and the clip is flagged.
- **How long is a tape?** A transcript doesn't say, so there's no padding after a tape's last word.
- **Can tapes differ in frame rate?** A film has one rate, and every tape is counted in it from zero.

## Rules that must always hold
1. Words that are still consecutive on one tape play as a single clip, and the clips play my text in
   order, with nothing added or left out.
2. Padding never lets me hear a word that I deleted, not even by rounding to a frame.
3. The words that I keep are heard. At most part of one frame is lost at either end of a clip.
4. The running time is exactly the sum of the clips, in whole frames.
5. Words that I type are title cards, and never claim any footage.
6. Correcting a word never changes the cut.
7. I don't lose work: any edit can be undone, and a film reopens exactly as I left it or not at all.
