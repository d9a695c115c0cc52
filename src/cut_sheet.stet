// Writes the list of cuts for a person to follow in a video editor.
import ./cuts { Clip, Cut }
import ./film { Film }
import ./timecode { Rate }
import ./totals

// A long clip is quoted by this many words from each end, which is where the cuts are made.
const quoted_words = 5

const indent = "      "

pub fn write(film: Film) -> Text {
  list = film.cuts()
  rate = film.settings.rate
  origin = if film.starts.is_empty() {
    "the start of each tape"
  } else {
    "each tape's starting timecode"
  }

  var sheet = """
    {total_lines(list, rate).join("\n")}
    Times are hours:minutes:seconds:frames at {rate.title} fps, from {origin}.
    A clip plays up to its stop time, and doesn't include that frame.

    """

  var now: Size = 0
  for index, cut in list {
    position = "in the film at {rate.timecode(now)}"
    lines = match cut.shot {
      :clip(clip) => describe_clip(film, cut, clip, position)
      :card(card) => [
        "TITLE CARD  {in_frames(card.frame_count(rate))}",
        position,
        "\"{card.text}\"",
      ]
    }

    sheet.add("\n{"{index + 1}".pad_start(4)}  {lines.join("\n{indent}")}\n")
    now += cut.frame_count(rate)
  }

  sheet
}

// Returns the lines that head both the sheet and the screen.
pub fn total_lines(list: [Cut], rate: Rate) -> List<Text> {
  var lines: List<Text> = ["Running time {summary(list, rate)}"]
  if list.any(cut => cut.shot is :card(_)) {
    length = totals.length_with_cards(list, rate)
    lines.push("With cards {rate.timecode(length)} ({in_frames(length)})")
  }

  lines
}

pub fn in_frames(count: Size) -> Text { count.with_noun("frame", "frames") }

fn summary(list: [Cut], rate: Rate) -> Text {
  total = totals.running_time(list)
  clips = list.count(cut => cut.shot is :clip(_))
  counts = [
    in_frames(total),
    clips.with_noun("clip", "clips"),
    (list.size - clips).with_noun("title card", "title cards"),
  ]

  "{rate.timecode(total)} ({counts.join(", ")})"
}

pub fn warnings(clip: Clip) -> List<Text> {
  var found = List<Text>()
  if clip.frames.count() == 0 { found.push("too short to fill a frame") }
  if clip.is_spoken_over { found.push("a deleted word is spoken over it") }
  found
}

fn describe_clip(film: Film, cut: Cut, clip: Clip, position: Str) -> List<Text> {
  rate = film.settings.rate
  (start, stop) = (clip.frames.start, clip.frames.stop)
  times = "{film.timecode_on(clip.tape, start)} to {film.timecode_on(clip.tape, stop)}"
  length = in_frames(clip.frames.count())
  var lines: List<Text> = [
    "{film.tapes.value[clip.tape].name}  {times}  {length}",
    "by the clock, {rate.clock_range(start, stop)}",
    position,
    "\"{quotation(film, cut)}\"",
  ]

  for warning in warnings(clip) { lines.push("CHECK: {warning}") }
  lines
}

fn quotation(film: Film, cut: Cut) -> Text {
  if cut.to - cut.from <= 2 * quoted_words + 1 { return film.text_between(cut.from, cut.to) }

  opening = film.text_between(cut.from, cut.from + quoted_words)
  closing = film.text_between(cut.to - quoted_words, cut.to)
  "{opening} ... {closing}"
}
