fn frames_in(seconds: Length, rate: Rate) -> Size { Card { text: "a", seconds }.frame_count(rate) }

test "a card takes the nearest whole number of frames, or the greater on a tie" {
  expect frames_in(3, :fps_25) == 75 and frames_in(3, :fps_29_97) == 90
  expect frames_in(1.5, :fps_25) == 38 and frames_in(1.499, :fps_25) == 37
  expect frames_in(0.019, :fps_25) == 0 and frames_in(600, :fps_59_94) == 35_964
}

test "a length is written with just the decimals that it needs" {
  lengths: List<Length> = [0, 0.05, 1.5, 600]
  expect lengths.map(seconds => Card { text: "a", seconds }.length_text())
    == ["0 s", "0.05 s", "1.5 s", "600 s"]
}
