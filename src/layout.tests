fn sample() -> List<Row> {
  speech = Paragraph { heading: [], first: 0, texts: ["We", "met", "um", "at", "the", "海辺"] }
  card = Paragraph { heading: [], first: 6, texts: ["Thirty years on"] }
  wrap([speech, card, Paragraph { heading: [], first: 7, texts: ["end"] }], 9)
}

test "items wrap by their width on the screen, and only a long one is split" {
  lines = sample().map(row => match row {
    :heading(_) => "#"
    :spans(spans) => spans.map(span => span.text).join("|")
  })

  expect lines == ["#", "We|met|um", "at|the", "海辺", "#", "Thirty ", "years on", "#", "end"]
}

test "moving up and down keeps the column, and steps over headings and long items" {
  expect item_at_distance(sample(), 1, 1) == 4 and item_at_distance(sample(), 4, -1) == 1
  expect item_at_distance(sample(), 5, 1) == 6 and item_at_distance(sample(), 6, 1) == 7
  expect item_at_distance(sample(), 7, -1) == 6 and item_at_distance(sample(), 6, -1) == 5
  expect item_at_distance(sample(), 1, -1) == 1 and item_at_distance(sample(), 1, 99) == 7
}

test "the cursor's row is always in view" {
  (item, height) = (each(0..8), each(1..12))
  top = top_row(sample(), item, height)
  expect row_of(sample(), item) is some(row) and top <= row < top + height
}
