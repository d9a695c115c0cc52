// Writes the list of cuts for a person to follow in a video editor.
import ./cuts { Clip, Cut }
import ./film { Film }
import ./timecode { Rate }

// A long clip is quoted by this many words from each end, which is where the cuts are made.
const quoted_words = 5

const indent = "      "

pub fn write(film: Film) -> Text {
  list = film.cuts()
  rate = film.settings.rate
  var sheet = """
    Running time {summary(list, rate)}
    Times are hours:minutes:seconds:frames at {rate.title} fps, from the start of each tape.
    A clip plays up to its stop time, and doesn't include that frame.

    """

  for index, cut in list {
    lines = match cut.shot {
      :clip(clip) => describe_clip(film, cut, clip)
      :card(text) => ["TITLE CARD", "\"{text}\""]
    }

    sheet.add("\n{"{index + 1}".pad_start(4)}  {lines.join("\n{indent}")}\n")
  }

  sheet
}

pub fn summary(list: [Cut], rate: Rate) -> Text {
  total = cuts.running_time(list)
  clips = list.count(cut => cut.shot is :clip(_))
  counts = [
    total.with_noun("frame", "frames"),
    clips.with_noun("clip", "clips"),
    (list.size - clips).with_noun("title card", "title cards"),
  ]

  "{rate.timecode(total)} ({counts.join(", ")})"
}

pub fn warning(clip: Clip) -> Str? {
  if clip.frames.count() == 0 { return "too short to fill a frame" }
  if clip.has_crosstalk { return "a deleted word is spoken over it" }
  none
}

fn describe_clip(film: Film, cut: Cut, clip: Clip) -> List<Text> {
  rate = film.settings.rate
  (start, stop) = (clip.frames.start, clip.frames.stop)
  length = clip.frames.count().with_noun("frame", "frames")
  var lines: List<Text> = [
    "{film.tapes.value[clip.tape].name}  {rate.timecode(start)} to {rate.timecode(stop)}  {length}",
    "by the clock, {rate.clock_range(start, stop)}",
    "\"{quotation(film, cut)}\"",
  ]

  if warning(clip) is some(problem) { lines.push("CHECK: {problem}") }
  lines
}

fn quotation(film: Film, cut: Cut) -> Text {
  if cut.to - cut.from <= 2 * quoted_words + 1 { return film.text_between(cut.from, cut.to) }

  opening = film.text_between(cut.from, cut.from + quoted_words)
  closing = film.text_between(cut.to - quoted_words, cut.to)
  "{opening} ... {closing}"
}
