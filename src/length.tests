test "a length is read to the millisecond" (length: Length) {
  expect parse_length("{length.units / 1000}.{(length.units % 1000).zero_pad(3)}") == length
}

test "a length needn't have all its decimals" {
  expect ["0", ".5", "1.5", "1.25", "600"].map(text => parse_length(text)?.units)
    == [0, 500, 1500, 1250, 600_000]
}

test "anything but 0 to 600 with three decimals at most is refused" {
  expect parse_length(each("-1", "600.001", "1.2345", "1e2", "")) is none
  expect parse_length(
    each("1.5000", "-0", "+1", ".", "1.2.3", "1,5", "3 s", "99999999999999999999")
  ) is none
}
