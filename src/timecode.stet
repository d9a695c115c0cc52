// Times on a tape, the frames that they fall in, and how both are written.

// Milliseconds from the start of a tape. The limit, some 31 years, only keeps arithmetic in range.
pub type Millis = Int where 0 <= it <= 1_000_000_000_000

// A rate shows exactly `frames` frames every `millis` milliseconds, and its timecode calls that a
// second. A drop-frame timecode keeps up with the clock by skipping `dropped` frame numbers at the
// start of each minute, except every tenth.
pub table Rate | title: Str | frames: Int | millis: Int | dropped: Int {
  fps_23_976   | "23.976"   | 24          | 1001        | 0
  fps_24       | "24"       | 24          | 1000        | 0
  fps_25       | "25"       | 25          | 1000        | 0
  fps_29_97    | "29.97"    | 30          | 1001        | 2
  fps_30       | "30"       | 30          | 1000        | 0
  fps_50       | "50"       | 50          | 1000        | 0
  fps_59_94    | "59.94"    | 60          | 1001        | 4
  fps_60       | "60"       | 60          | 1000        | 0
}

// These compare the instant at which a frame begins with a time, exactly.
pub spec fn Rate.begins_by(self, frame: Int, time: Int) -> Bool {
  frame * @millis <= time * @frames
}

pub spec fn Rate.begins_from(self, frame: Int, time: Int) -> Bool {
  frame * @millis >= time * @frames
}

// Returns the last frame that begins at or before this time.
pub fn Rate.round_down(self, time: Size) -> Size {
  claim @begins_by(result, time) and not @begins_by(result + 1, time)

  time * @frames / @millis
}

// Returns the first frame that begins at or after this time.
pub fn Rate.round_up(self, time: Size) -> Size {
  claim @begins_from(result, time) and not @begins_from(result - 1, time)

  (time * @frames).ceil_div(@millis)
}

// Returns the frame that begins nearest the middle of these times, or the later of two.
pub fn Rate.round_middle(self, from: Millis, to: Millis) -> Size {
  // Both sides are doubled, to compare the middle with half a frame before and after the result.
  claim @begins_by(2 * result - 1, from + to) and not @begins_by(2 * result + 1, from + to)

  ((from + to) * @frames + @millis) / (2 * @millis)
}

// Writes a frame as hours:minutes:seconds:frames, with a semicolon last if it's drop-frame.
pub fn Rate.timecode(self, frame: Size) -> Text {
  label = @label(frame)
  parts = [label.hours, label.minutes, label.seconds].map(part => part.zero_pad(2))
  separator = if @dropped > 0 { ";" } else { ":" }
  "{parts.join(":")}{separator}{label.frames.zero_pad(2)}"
}

// The four numbers of a timecode.
pub data Label { hours: Int, minutes: Int, seconds: Int, frames: Int }

fn Rate.label(self, frame: Size) -> Label {
  claim @uses_label(result) and @frame_labeled(result) == frame

  number = frame + @numbers_skipped(frame)
  seconds = number / @frames
  Label {
    hours: seconds / 3600,
    minutes: seconds / 60 % 60,
    seconds: seconds % 60,
    frames: number % @frames,
  }
}

// Each number is in its range, and the timecode isn't one that's skipped.
spec fn Rate.uses_label(self, label: Label) -> Bool {
  label.hours >= 0
    and 0 <= label.minutes < 60
    and 0 <= label.seconds < 60
    and 0 <= label.frames < @frames
    and (label.seconds > 0 or label.minutes % 10 == 0 or label.frames >= @dropped)
}

// The frame that a video editor goes to for this timecode.
spec fn Rate.frame_labeled(self, label: Label) -> Int {
  minutes = label.hours * 60 + label.minutes
  (minutes * 60 + label.seconds) * @frames + label.frames - @dropped * (minutes - minutes / 10)
}

fn Rate.numbers_skipped(self, frame: Size) -> Int {
  short_minute = 60 * @frames - @dropped
  ten_minutes = 10 * short_minute + @dropped
  short_minutes_begun = max(frame % ten_minutes - @dropped, 0) / short_minute
  @dropped * (9 * (frame / ten_minutes) + short_minutes_begun)
}

pub fn Rate.is_under_24_hours(self, frame: Size) -> Bool {
  claim result == (@label(frame).hours < 24)

  short_minutes_an_hour = 54
  frame < 24 * (3600 * @frames - short_minutes_an_hour * @dropped)
}

// The timecode of a tape's first frame. It exists at some rate, but maybe not at the film's.
pub type Start = Label
  where 0 <= it.hours < 24 and 0 <= it.minutes < 60 and 0 <= it.seconds < 60 and 0 <= it.frames < 60

pub const zero: Start = Label { hours: 0, minutes: 0, seconds: 0, frames: 0 }

pub table BadStart | message: Str {
  malformed        | "A timecode is four pairs of digits, as in 10:00:00:00."
  too_late         | "A starting timecode must be under 24 hours."
  not_at_rate      | "That timecode doesn't exist at the film's frame rate."
}

// The last colon may be a semicolon, whether or not the rate is drop-frame.
pub fn Rate.parse_start(self, text: Str) -> Start {
  claim if succeeds { @uses_label(result) }

  [_, _, ':', _, _, ':', _, _, ':' | ';', _, _] = text.bytes else fail BadStart.malformed
  label = Label {
    hours: pair_at(text, 0),
    minutes: pair_at(text, 3),
    seconds: pair_at(text, 6),
    frames: pair_at(text, 9),
  }

  if label.hours >= 24 { fail BadStart.too_late }
  start = Start.of(label) else fail BadStart.not_at_rate
  if @label(@frame_at(start)) != start { fail BadStart.not_at_rate }
  start
}

fn pair_at(text: [u8], at: Size) -> Int {
  Int(text[at..at + 2].parse_digits(10) else fail BadStart.malformed)
}

// Returns the frame that has this timecode, or else the next timecode that exists at this rate.
pub fn Rate.frame_at(self, start: Start) -> Size {
  claim if @uses_label(start) { result == @frame_labeled(start) }
  claim every other: Label {
    if @uses_label(other) { (@frame_labeled(other) < result) == is_earlier(other, start) }
  }

  number =
    ((start.hours * 60 + start.minutes) * 60 + start.seconds) * @frames + min(start.frames, @frames)
  minutes = number / (60 * @frames)
  first_of_minute = minutes * 60 * @frames + if minutes % 10 == 0 { 0 } else { @dropped }
  max(number, first_of_minute) - @dropped * (minutes - minutes / 10)
}

spec fn is_earlier(a: Label, b: Label) -> Bool {
  (a.hours, a.minutes, a.seconds, a.frames) < (b.hours, b.minutes, b.seconds, b.frames)
}

// Writes the frames `start..stop` by the clock. The times round inward, since one that's a fraction
// of a millisecond outside the clip would bring in a whole frame more.
pub fn Rate.clock_range(self, start: Size, stop: Size) -> Text {
  begins = (start * @millis).ceil_div(@frames)
  ends = if stop == start { begins } else { stop * @millis / @frames }
  "{exact_clock(begins)} to {exact_clock(ends)}"
}

// Writes a time as a player shows it, such as 1:02:03.
pub fn clock(time: Size) -> Text {
  seconds = time / 1000
  "{seconds / 3600}:{(seconds / 60 % 60).zero_pad(2)}:{(seconds % 60).zero_pad(2)}"
}

fn exact_clock(time: Size) -> Text { "{clock(time)}.{(time % 1000).zero_pad(3)}" }
