import ./helpers { family_tapes }

fn cut(items: [Item]) -> List<Cut> { list(items, family_tapes(), Settings {}) }

fn shots(items: [Item]) -> List<Text> {
  cut(items).map(each => match each.shot {
    :clip(played) => "{played.tape}: {played.frames.start}-{played.frames.stop}"
    :card(text) => "card {text}"
  })
}

test "an empty film has no cuts and no length" {
  expect cut([]).is_empty() and running_time([]) == 0
}

test "consecutive words are one clip, even across a pause or if they were pasted apart" {
  expect shots(passage(0, 1, 4) + passage(0, 4, 9)) == ["0: 20-215"]
}

test "deleting a word or a pause splits the clip" {
  expect shots(passage(0, 0, 2) + passage(0, 3, 5)) == ["0: 0-40", "0: 70-115"]
  expect shots(passage(0, 5, 6) + passage(0, 7, 8)) == ["0: 120-140", "0: 170-190"]
}

test "words that are swapped, repeated or on different tapes aren't consecutive" {
  expect shots(passage(0, 2, 3) + passage(0, 1, 2)) == ["0: 45-65", "0: 20-40"]
  expect shots(passage(0, 1, 2) + passage(0, 1, 2)) == ["0: 20-40", "0: 20-40"]
  expect shots(passage(0, 1, 2) + passage(1, 2, 3)) == ["0: 20-40", "1: 45-65"]
}

test "typing a deleted word back makes a card, which takes no time" {
  items = passage(0, 1, 2) + [Item.card("um")] + passage(0, 3, 4)
  expect shots(items) == ["0: 20-40", "card um", "0: 70-90"]
  expect running_time(cut(items)) == 40
}
