fn frames_in(seconds: Length, rate: Rate) -> Size { Card { text: "a", seconds }.frame_count(rate) }

test "a card takes the nearest whole number of frames, or the greater on a tie" {
  expect frames_in(3, :fps_25) == 75 and frames_in(3, :fps_29_97) == 90
  expect frames_in(1.5, :fps_25) == 38 and frames_in(1.499, :fps_25) == 37
  expect frames_in(0.019, :fps_25) == 0 and frames_in(600, :fps_59_94) == 35_964
}

test "a length is written with just the decimals that it needs" {
  lengths: List<Length> = [0, 0.05, 1.5, 600]
  expect lengths.map(seconds => Card { text: "a", seconds }.length_text())
    == ["0 s", "0.05 s", "1.5 s", "600 s"]
}

test "a length is read to the millisecond" (length: Length) {
  expect parse_length("{length.units / 1000}.{(length.units % 1000).zero_pad(3)}") == length
}

test "a length needn't have all its decimals" {
  expect ["0", ".5", "1.5", "1.25", "600"].map(text => parse_length(text)?.units)
    == [0, 500, 1500, 1250, 600_000]
}

test "anything but 0 to 600 with three decimals at most is refused" {
  expect parse_length(each("-1", "600.001", "1.2345", "1e2", "")) is none
  expect parse_length(
    each("1.5000", "-0", "+1", ".", "1.2.3", "1,5", "3 s", "99999999999999999999")
  ) is none
}
