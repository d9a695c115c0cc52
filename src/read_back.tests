// Writes cuts.txt and film.edl for drawn films, and reads both back as a video editor would.
import ./card { Card }
import ./clip { Frames, Settings }
import ./cut_sheet
import ./cuts { Cut }
import ./edl
import ./film { Film }
import ./helpers { Utterance, times_of }
import ./item { passage }
import ./length { Length }
import ./tape { Tape, Word }
import ./timecode { Rate }

// What a video editor knows of the rate that the sheet names. It shares nothing with `Rate`.
data Standard { nominal: Int, is_slowed: Bool = false, skipped: Int = 0 }

fn standard_named(name: Str) -> Standard {
  match name {
    "23.976" => Standard { nominal: 24, is_slowed: true }
    "29.97" => Standard { nominal: 30, is_slowed: true, skipped: 2 }
    "59.94" => Standard { nominal: 60, is_slowed: true, skipped: 4 }
    else => Standard { nominal: number(name) }
  }
}

fn number(text: Str) -> Int {
  text.replace(",", "").to_int() else panic("{text} isn't a number")
}

fn Standard.read_timecode(self, text: Str) -> Int {
  (clock, some(last)) =
    text.cut_last(if @skipped > 0 { ';' } else { ':' }) else panic("{text} has the wrong separator")
  [hours, minutes, seconds] =
    clock.split(':').map(part => number(part))[..] else panic("{text} isn't a timecode")
  frames = number(last)
  expect text.size == 11 and minutes < 60 and seconds < 60 and frames < @nominal
  expect seconds > 0 or minutes % 10 == 0 or frames >= @skipped

  all_minutes = hours * 60 + minutes
  (all_minutes * 60 + seconds) * @nominal + frames - @skipped * (all_minutes - all_minutes / 10)
}

fn Standard.frames_in(self, seconds: Length) -> Int {
  (F64(seconds.units * @nominal) / if @is_slowed { 1001.0 } else { 1000.0 }).round().to_int()
    else panic("a card is short")
}

// Returns a time such as 0:01:02.500 in frames, with its fraction.
fn Standard.read_clock(self, text: Str) -> F64 {
  [hours, minutes, millis] =
    text.replace(".", "").split(':').map(part => number(part))[..] else panic("{text} isn't a time")
  expect minutes < 60 and millis < 60_000
  F64(((hours * 60 + minutes) * 60_000 + millis) * @nominal)
    / if @is_slowed { 1001.0 } else { 1000.0 }
}

// Returns the frames that an entry names, once its timecodes, its length and its clock times agree.
fn Standard.read_clip(self, lines: [Str]) -> Frames {
  [_, _, from, "to", to, length, _] = lines[0].words().list()[..] else panic("{lines[0]}")
  (start, stop) = (@read_timecode(from), @read_timecode(to))
  expect number(length) == stop - start

  [_, _, _, clock_from, "to", clock_to] = lines[1].words().list()[..] else panic("{lines[1]}")
  expect @read_clock(clock_from).floor() == F64(start)
  expect if start == stop {
    clock_to == clock_from
  } else {
    @read_clock(clock_to).ceil() == F64(stop)
  }

  Frames { start, stop }
}

// An event, with its four timecodes as frames.
data Event { columns: Text, frames: List<Int>, comments: List<Text> }

// Returns the events that someone would make by following the sheet.
fn Standard.follow_sheet(self, sheet: Str) -> List<Event> {
  var events = List<Event>(), now = 0
  for lines in sheet.split_text("\n\n").map(entry => entry.lines())[1..] {
    heading = lines[0].words().list()
    length = number(heading[heading.size - 2])
    if length == 0 { continue }

    count = (events.size + 1).zero_pad(3)
    if heading[1] == "TITLE" {
      events.push(Event {
        columns: "{count}  BL       V     C        ",
        frames: [0, length, now, now + length],
        comments: ["* TITLE CARD: {lines[2].trim().trim_chars("\"")}"],
      })
    } else {
      events.push(Event {
        columns: "{count}  AX       AA/V  C        ",
        frames: [@read_timecode(heading[2]), @read_timecode(heading[4]), now, now + length],
        comments: ["* FROM CLIP NAME: {heading[1]}"] + lines[4..].map(line => "* {line.trim()}"),
      })
    }

    now += length
  }

  events
}

fn Standard.read_event(self, lines: [Str]) -> Event {
  Event {
    columns: lines[0][..29],
    frames: lines[0][29..].split(' ').map(time => @read_timecode(time)),
    comments: lines[1..].map(line => "{line}"),
  }
}

type Piece = passage(is_wedding: Bool, from: u8, length: u8) | card(Length)

// After a word at the very start and a long pause, the speech straddles the start of a minute,
// where a drop-frame timecode skips. A film that keeps that pause is long too.
fn late_tape(name: Str, speech: [Utterance], minute: Size) -> Tape {
  times = times_of(speech, minute * 60_000 + 59_500)
  late = times.map(((start, end)) => Word { text: "word", start, end })
  Tape.new(name, [Word { text: "first", start: 0, end: 300 }] + late)
}

fn drawn_film(speech: [Utterance], minutes: (u8, u8), pieces: [Piece], padding: u8) -> Film {
  tapes = [late_tape("beach", speech, Int(minutes.0)), late_tape("wedding", speech, Int(minutes.1))]
  var film = Film {
    ..Film.new(tapes),
    settings: Settings { rate: each(Rate.all), padding: Int(padding) },
  }

  for piece in pieces.first_items(20) {
    match piece {
      :card(seconds) =>
        film.items.push(:card(Card { text: "beach  00:00:01:00 to 00:00:02:00", seconds }))
      :passage(is_wedding, start, length) => {
        tape = if is_wedding { 1 } else { 0 }
        count = tapes[tape].tokens.size
        from = start % count
        film.items.append(passage(tape, from, from + 1 + length % (count - from)))
      }
    }
  }

  film
}

fn clips_of(film: Film) -> List<Cut> { film.cuts().filter(cut => cut.shot is :clip(_)) }

test "at every rate, the sheet reads back as the proved cuts, and adds up to its running time" (
  speech: [Utterance; 4],
  minutes: (u8, u8),
  pieces: List<Piece>,
  padding: u8,
) {
  film = drawn_film(speech, minutes, pieces, padding)
  sheet = cut_sheet.write(film)
  paragraphs = sheet.split_text("\n\n").map(paragraph => paragraph.lines())
  [_, _, running_time, frames, _, clips, _, cards, ..] =
    paragraphs[0][0].words().list()[..] else panic("{paragraphs[0][0]}")
  rate_name = paragraphs[0].last_items(2)[0].words().list()[4]
  expect rate_name == film.settings.rate.name.trim_prefix("fps_").replace("_", ".")
  standard = standard_named(rate_name)

  list = film.cuts()
  expect paragraphs.size == 1 + list.size
  var total = 0, clip_count = 0, card_frames = 0
  for index, lines in paragraphs[1..] {
    heading = lines[0].words().list()
    expect number(heading[0]) == index + 1
    position = lines[if list[index].shot is :card(_) { 1 } else { 2 }]
    expect standard.read_timecode(position.trim_prefix("      in the film at "))
      == total + card_frames
    :clip(played) = list[index].shot else {
      :card(shown) = list[index].shot else panic("it isn't a clip")
      length = standard.frames_in(shown.seconds)
      expect heading[1..].join(" ") == "TITLE CARD {length.with_noun("frame", "frames")}"
      expect lines.size == 3
      card_frames += length
      continue
    }

    listed = standard.read_clip(lines)
    expect heading[1] == film.tapes.value[played.tape].name and listed == played.frames
    var checks = List<Text>()
    if listed.start == listed.stop { checks.push("CHECK: too short to fill a frame") }
    if played.is_spoken_over { checks.push("CHECK: a deleted word is spoken over it") }
    expect lines[4..].map(line => "{line.trim()}") == checks

    total += listed.stop - listed.start
    clip_count += 1
  }

  expect standard.read_timecode(running_time) == total and number(frames[1..]) == total
  expect number(clips) == clip_count and number(cards) == list.size - clip_count
  if paragraphs[0][1].words().list()[..] is ["With", "cards", time, count, _] {
    expect clip_count < list.size and standard.read_timecode(time) == total + card_frames
    expect number(count[1..]) == total + card_frames
  } else {
    expect clip_count == list.size
  }
}

test "at every rate, the timeline plays what the sheet lists, or is empty for reaching 24 hours" (
  speech: [Utterance; 4],
  minutes: (u8, u8),
  pieces: List<Piece>,
  padding: u8,
  start: timecode.Start,
) {
  var film = drawn_film(speech, minutes, pieces, padding)
  film.starts["beach"] = timecode.Label { ..start, hours: each(start.hours, 23) }
  standard = standard_named(film.settings.rate.title)
  expected = standard.follow_sheet(cut_sheet.write(film))
  day = 24 * (3600 * standard.nominal - 54 * standard.skipped)
  is_too_late = expected.any(event => event.frames.any(frame => frame >= day))

  paragraphs = edl.write(film).split_text("\n\n").map(paragraph => "{paragraph}")
  expect paragraphs[0].lines()[1]
    == if standard.skipped > 0 { "FCM: DROP FRAME" } else { "FCM: NON-DROP FRAME" }
  expect paragraphs[1..].map(event => standard.read_event(event.lines()))
    == if is_too_late { [] } else { expected }
  expect (edl.problem(film, film.cuts()) is not none) == is_too_late
}

test "no card's length or starting timecode changes the footage, or the running time" (
  speech: [Utterance; 4],
  pieces: List<Piece>,
  padding: u8,
  seconds: Length,
  start: timecode.Start,
) {
  before = drawn_film(speech, (0, 0), pieces, padding)
  var after = copy before
  after.starts["beach"] = start
  for edit item in after.items {
    if edit item is :card(typed) { typed.seconds = seconds }
  }

  expect clips_of(after) == clips_of(before)
    and cut_sheet.write(after).lines()[0] == cut_sheet.write(before).lines()[0]
}
