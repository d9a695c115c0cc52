test "a time between two frames rounds either way, and one on a frame stays there" {
  expect Rate.fps_25.round_down(1010) == 25 and Rate.fps_25.round_up(1010) == 26
  expect Rate.fps_25.round_down(1000) == 25 and Rate.fps_25.round_up(1000) == 25
  expect Rate.fps_29_97.round_down(3_600_000) == 107_892
}

test "timecodes and clock times" {
  expect Rate.fps_25.timecode(0) == "00:00:00:00"
  expect Rate.fps_25.timecode(93_099) == "01:02:03:24"
  expect Rate.fps_25.clock_range(0, 93_099) == "0:00:00.000 to 1:02:03.960"
  expect Rate.fps_29_97.clock_range(1, 2) == "0:00:00.034 to 0:00:00.066"
  expect Rate.fps_29_97.timecode(107_892) == "01:00:00;00"
  expect Rate.fps_59_94.timecode(215_784) == "01:00:00;00"
}

test "a timecode matches a counter that ticks a frame at a time" {
  rate = each(Rate.all)
  var frame = 0
  for minute in 0..12 {
    for second in 0..60 {
      first = if second == 0 and minute % 10 != 0 { rate.dropped } else { 0 }
      for tick in first..rate.frames {
        expect rate.timecode(frame).replace(";", ":")
          == "00:{minute.zero_pad(2)}:{second.zero_pad(2)}:{tick.zero_pad(2)}"
        frame += 1
      }
    }
  }
}
