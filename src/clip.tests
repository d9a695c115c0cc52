import ./helpers { Utterance, timed_tape, times_of }
import ./length { Seconds }

// By default a frame is 40 ms, and the padding is five frames.
fn second_token(times: [(Millis, Millis)], hold: Hold? = none) -> (Int, Int) {
  clip = frames(timed_tape(times), 1, 2, hold, Settings {})
  (clip.start, clip.stop)
}

test "a word with room around it gets all of its padding" {
  expect second_token([(0, 400), (1000, 1400), (2000, 2400)]) == (20, 40)
}

test "padding stops at the last whole frame before a deleted word" {
  expect second_token([(0, 890), (1000, 1400), (1490, 2400)]) == (23, 37)
}

test "a frame that's shared with a deleted word is left out" {
  expect second_token([(0, 1010), (1010, 1430), (1430, 2400)]) == (26, 35)
  expect second_token([(0, 1010), (1010, 1030), (1030, 2400)]) == (26, 26)
}

test "padding stays between the start of the tape and its last word" {
  expect frames(timed_tape([(100, 410)]), 0, 1, none, Settings {}) == Frames { start: 0, stop: 11 }
}

test "the two sides of a deleted pause don't overlap, however much padding there is" {
  tape = timed_tape([(0, 400), (1400, 2000)])
  settings = Settings { padding: 5000 }
  expect frames(tape, 0, 1, none, settings).stop == 22
    and frames(tape, 2, 3, none, settings).start == 23
}

test "neither side gets more than half of a pause that's an odd number of milliseconds" {
  tape = timed_tape([(0, 400), (1441, 2000)])  // Frame 23 begins at 920 ms, just before the middle.
  settings = Settings { padding: 5000 }
  expect frames(tape, 0, 1, none, settings).stop == 23
    and frames(tape, 2, 3, none, settings).start == 24
}

test "a pause by itself plays its silence and no more" {
  expect second_token([(0, 410), (1410, 2000)]) == (11, 35)
}

test "a word that's spoken over is kept whole, and flagged" {
  expect second_token([(0, 3000), (1000, 1400)]) == (25, 35)
  expect second_token([(0, 400), (1000, 1400), (1200, 2000)]) == (20, 35)
  expect is_spoken_over(timed_tape([(0, 3000), (1000, 1400)]), 1, 2)
  expect is_spoken_over(timed_tape([(0, 3000), (1000, 1400)]), 0, 1)
  expect not is_spoken_over(timed_tape([(0, 1000), (1000, 1400), (1400, 1500)]), 1, 2)
}

test "the flag is set by a long word from further back, and not by a deleted pause" {
  expect is_spoken_over(timed_tape([(0, 3000), (500, 600), (1000, 1400)]), 2, 3)
  expect is_spoken_over(timed_tape([(0, 3000), (500, 600), (1000, 1400)]), 0, 2)
  expect not is_spoken_over(timed_tape([(0, 3000), (500, 600), (4000, 4400)]), 0, 2)
  expect not is_spoken_over(timed_tape([(0, 3000), (500, 600), (4000, 4400)]), 3, 4)
}

test "an overlap is flagged even if rounding to a frame happens to cut it off" {
  times: [(Millis, Millis); 3] = [(0, 400), (1000, 1410), (1405, 2000)]
  expect second_token(times) == (20, 35) and is_spoken_over(timed_tape(times), 1, 2)
}

test "a hold stands in for the padding at a clip's end, whether it's longer or shorter" {
  expect second_token([(0, 400), (1000, 1400), (2000, 2400)], 0.5) == (20, 48)
  expect second_token([(0, 400), (1000, 1400), (2000, 2400)], 0.001) == (20, 36)
}

test "a hold goes past the middle of a deleted pause, and past the tape's last word" {
  expect second_token([(0, 400), (1000, 1400), (4400, 5000)], 2) == (20, 85)
  expect second_token([(0, 400), (1000, 1400)], 600) == (20, 15_035)
}

test "a hold never reaches a deleted word" {
  expect second_token([(0, 400), (1000, 1400), (1490, 2400)], 5) == (20, 37)
  expect second_token([(0, 400), (1000, 1400), (4430, 5000)], 5) == (20, 110)
  expect second_token([(0, 400), (1000, 1400), (1200, 2000)], 5) == (20, 35)
  expect second_token([(0, 3000), (1000, 1400)], 5) == (25, 35)
  expect second_token([(0, 3000), (1000, 1400), (9000, 9400)], 5) == (25, 35)
}

test "a hold counts from when all of the clip's words have ended" {
  expect frames(timed_tape([(0, 3000), (1000, 1400)]), 0, 2, 1, Settings {}).stop == 100
}

// The model asks of each frame in turn whether it's wanted, and whether it's clear of deleted
// words.
test "a clip is every wanted frame that no deleted word touches" (
  steps: [(u8, u8); 4],
  padding: u8,
  rate: Rate,
) {
  var times = List<(Millis, Millis)>(), now = 0
  for (gap, length) in steps {
    times.push((now + gap, now + gap + length + 1))
    now += Int(gap) + length + 1
  }

  clip = frames(timed_tape(times), 1, 3, none, Settings { rate, padding: Int(padding) })
  for frame in 0..150 {
    (begins, ends) = (frame * rate.millis, (frame + 1) * rate.millis)
    is_wanted =
      ends > (times[1].0 - padding) * rate.frames and begins < (times[2].1 + padding) * rate.frames
    is_clear = begins >= times[0].1 * rate.frames and ends <= times[3].0 * rate.frames
    expect (clip.start <= frame < clip.stop) == (is_wanted and is_clear)
  }
}

// The model for any speech looks at every deleted token in turn, and not at `heard_until`.
fn is_played(
  frame: Int,
  tokens: [Token],
  from: Size,
  to: Size,
  hold: Millis,
  settings: Settings,
) -> Bool {
  // Times are multiplied by the rate's frames, so that a frame's edges are whole numbers.
  scale = settings.rate.frames
  (begins, ends) = (frame * settings.rate.millis, (frame + 1) * settings.rate.millis)
  kept_start = tokens[from].start * scale
  kept_end = (tokens[from..to].map(kept => kept.end).max() else panic("some are kept")) * scale
  padding = settings.padding * scale
  tail = if hold == 0 { padding } else { hold * scale }
  if ends <= kept_start - padding or begins >= kept_end + tail { return false }
  if hold == 0 and to == tokens.size and begins >= kept_end { return false }

  (is_lead, is_tail) = (begins < kept_start, ends > kept_end)
  for index, deleted in tokens {
    (start, end) = (deleted.start * scale, deleted.end * scale)
    half = (deleted.end - deleted.start) / 2 * scale  // The odd millisecond goes to neither side.
    is_reached = match deleted.sound {
      :pause if index < from => begins < end - half
      :pause => hold == 0 and index >= to and ends > start + half
      :word(_) if index < from => is_lead and begins < end or is_tail and kept_end < end
      :word(_) => index >= to and is_tail and start < ends
    }

    if is_reached { return false }
  }

  true
}

test "with overlapping words and pauses, every passage has the model's frames" (
  speech: [Utterance; 4],
  padding: u8,
  held: u8,
  rate: Rate,
) {
  tape = timed_tape(times_of(speech, 100))
  settings = Settings { rate, padding: Int(padding) * each(1, 7) }
  millisecond: Seconds = 0.001
  hold = Int(held) * each(0, 7)
  last_frame = 600  // This is 10 s at the fastest rate, which is past any such tape and padding.
  for from in 0..tape.tokens.size {
    for to in from + 1..=tape.tokens.size {
      clip = frames(tape, from, to, Hold.of(millisecond * hold), settings)
      expect clip.stop <= last_frame
      for frame in 0..=last_frame {
        expect (clip.start <= frame < clip.stop)
          == is_played(frame, tape.tokens, from, to, hold, settings)
      }
    }
  }
}
