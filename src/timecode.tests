test "a time between two frames rounds either way, and one on a frame stays there" {
  expect Rate.fps_25.round_down(1010) == 25 and Rate.fps_25.round_up(1010) == 26
  expect Rate.fps_25.round_down(1000) == 25 and Rate.fps_25.round_up(1000) == 25
  expect Rate.fps_29_97.round_down(3_600_000) == 107_892
}

test "timecodes and clock times" {
  expect Rate.fps_25.timecode(0) == "00:00:00:00"
  expect Rate.fps_25.timecode(93_099) == "01:02:03:24"
  expect Rate.fps_25.clock_range(0, 93_099) == "0:00:00.000 to 1:02:03.960"
  expect Rate.fps_29_97.clock_range(1, 2) == "0:00:00.034 to 0:00:00.066"
  expect Rate.fps_29_97.timecode(107_892) == "01:00:00;00"
  expect Rate.fps_59_94.timecode(215_784) == "01:00:00;00"
}

test "a timecode matches a counter that ticks a frame at a time" {
  rate = each(Rate.all)
  var frame = 0
  for minute in 0..12 {
    for second in 0..60 {
      first = if second == 0 and minute % 10 != 0 { rate.dropped } else { 0 }
      for tick in first..rate.frames {
        expect rate.timecode(frame).replace(";", ":")
          == "00:{minute.zero_pad(2)}:{second.zero_pad(2)}:{tick.zero_pad(2)}"
        frame += 1
      }
    }
  }
}

test "a start is at the counter's frame, or at its next one if the counter skips that timecode" {
  rate = each(Rate.all)
  var frame = 0
  for minutes in 0..62 {
    for seconds in 0..60 {
      first = if seconds == 0 and minutes % 10 != 0 { rate.dropped } else { 0 }
      for frames in 0..60 {
        expect rate.frame_at(Label { hours: minutes / 60, minutes: minutes % 60, seconds, frames })
          == frame
        if first <= frames < rate.frames { frame += 1 }
      }
    }
  }
}

test "a start that's past the day's last frame doesn't wrap round" {
  start = Label { hours: 23, minutes: 59, seconds: 59, frames: 29 }
  expect Rate.fps_25.timecode(Rate.fps_25.frame_at(start)) == "24:00:00:00"
}

test "every timecode of the day is read back, with either separator" (drawn: u32, rate: Rate) {
  frame = Int(drawn) % (24 * (3600 * rate.frames - 54 * rate.dropped))
  written = rate.timecode(frame)
  expect rate.frame_at(rate.parse_start("{written[..8]}{each(":", ";")}{written[9..]}")) == frame
}

test "a start that's malformed, too late or not at the rate is refused" {
  for text in [
    "10:00:00", "", "1:00:00:00", "10;00:00:00", "10:00:00.00", "+1:00:00:00", "é:00:00:00",
    "10:00:00:000",
  ] {
    expect Rate.fps_25.parse_start(text) fails :malformed
  }

  expect Rate.fps_25.parse_start("24:00:00:00") fails :too_late
  for text in ["10:00:00:25", "00:60:00:00", "00:00:60:00", "00:00:00:99"] {
    expect Rate.fps_25.parse_start(text) fails :not_at_rate
  }

  expect Rate.fps_29_97.parse_start("00:01:00;00") fails :not_at_rate
  expect Rate.fps_59_94.parse_start("00:01:00:03") fails :not_at_rate
}
