import ./helpers { Utterance, family_tapes, timed_tape, times_of, title }
import ./hold { Hold }
import ./item { Place, passage }
import ./length { Length, Seconds }
import ./tape { Token }
import ./timecode { Millis, Rate }
import ./totals { running_time }

fn cut(
  items: [Item],
  tapes: [Tape] = family_tapes(),
  holds: Holds = Map(),
  settings: Settings = Settings {},
) -> List<Cut> {
  list(Material { items, tapes, holds, settings })
}

fn shots(items: [Item]) -> List<Text> {
  cut(items).map(each => match each.shot {
    :clip(played) => "{played.tape}: {played.frames.start}-{played.frames.stop}"
    :card(shown) => "card {shown.text}"
  })
}

test "an empty film has no cuts and no length" {
  expect cut([]).is_empty() and running_time([]) == 0
}

test "consecutive words are one clip, even across a pause or if they were pasted apart" {
  expect shots(passage(0, 1, 4) + passage(0, 4, 9)) == ["0: 20-215"]
}

test "deleting a word or a pause splits the clip" {
  expect shots(passage(0, 0, 2) + passage(0, 3, 5)) == ["0: 0-40", "0: 70-115"]
  expect shots(passage(0, 5, 6) + passage(0, 7, 8)) == ["0: 120-140", "0: 170-190"]
}

test "words that are swapped, repeated or on different tapes aren't consecutive" {
  expect shots(passage(0, 2, 3) + passage(0, 1, 2)) == ["0: 45-65", "0: 20-40"]
  expect shots(passage(0, 1, 2) + passage(0, 1, 2)) == ["0: 20-40", "0: 20-40"]
  expect shots(passage(0, 1, 2) + passage(1, 2, 3)) == ["0: 20-40", "1: 45-65"]
}

test "typing a deleted word back makes a card, which adds no running time" {
  items = passage(0, 1, 2) + [title("um")] + passage(0, 3, 4)
  expect shots(items) == ["0: 20-40", "card um", "0: 70-90"]
  expect running_time(cut(items)) == 40
}

// In the text, a digit is the position of a token on the tape, and a bar is a title card. `held`
// has the positions of the words with holds, and their seconds.
fn clips_of(times: [(Millis, Millis)], text: Str, held: [(Size, Length)] = []) -> Text {
  items = text.bytes.map(mark => match mark.to_digit(10) {
    some(token) => Item.footage(Place { tape: 0, token })
    none => title("card")
  })

  holds = Map.of(held, ((token, seconds)) => (Place { tape: 0, token }, seconds))
  cut(items, [timed_tape(times)], holds, Settings {})
    .map(each => match each.shot {
      :clip(played) => "{played.frames.start}-{played.frames.stop}"
        + if played.is_spoken_over { " flagged" } else { "" }
      :card(_) => "|"
    })
    .join(" ")
}

test "clips meet at a card, at the frame nearest the middle of the gap, or the later of two" {
  expect clips_of([(1000, 2000), (2200, 3000)], "01") == "20-75"
  expect clips_of([(1000, 2000), (2200, 3000)], "0|1") == "20-53 | 53-75"
  expect clips_of([(1000, 2000), (2199, 3000)], "0|1") == "20-52 | 52-75"
  expect clips_of([(1000, 2010), (2010, 3000)], "0|1") == "20-50 | 50-75"
  expect clips_of([(1000, 2000), (2640, 3000)], "0|1") == "20-58 | 58-75"
}

test "the gap at a card begins when all the earlier words have ended" {
  expect clips_of([(1000, 2000), (1200, 1400), (2400, 3000)], "01|2") == "20-55 | 55-75"
}

test "at a card beside a kept pause, the word keeps its padding and the pause gets the rest" {
  expect clips_of([(1000, 2000), (4000, 5000)], "0|1|2") == "20-55 | 55-95 | 95-125"
  expect clips_of([(1000, 2000), (4000, 5000)], "0|1") == "20-55 | 55-100"
  expect clips_of([(1000, 2000), (4000, 5000)], "1|2") == "50-95 | 95-125"
}

test "clips meet across several cards, and all along a chain" {
  expect clips_of([(1000, 2000), (2200, 3000), (3400, 4000)], "|0||1|2|")
    == "| 20-53 | | 53-80 | 80-100 |"
}

test "a meeting point outside the unbroken clip moves to its nearer end" {
  expect clips_of([(1000, 2010), (2010, 2030), (2030, 3000)], "0|1") == "20-50 | 50-50"
  expect clips_of([(1000, 2025), (2025, 2030), (2030, 3000)], "0|1") == "20-50 | 50-50"
  expect clips_of([(1000, 2005), (2005, 2010), (2010, 3000)], "1|2") == "51-51 | 51-75"
}

test "a clip that's spoken over meets no other, but the rest of its chain does" {
  expect clips_of([(1000, 2400), (2000, 3000)], "0|1") == "20-60 flagged | 50-75 flagged"

  times: [(Millis, Millis); 4] = [(0, 1100), (1000, 2000), (2200, 3000), (3200, 4000)]
  expect clips_of(times, "1|2|3") == "25-55 flagged | 50-78 | 78-100"
  expect clips_of([(1000, 2000), (2200, 3000), (3200, 4000), (3900, 5000)], "0|1|2")
    == "20-53 | 53-80 | 75-100 flagged"
}

test "a card doesn't join clips that aren't consecutive" {
  expect clips_of([(1000, 2000), (2100, 2300), (2400, 3000)], "0|2") == "20-52 | 58-75"
  expect clips_of([(1000, 2000), (4000, 5000)], "0|2") == "20-55 | 95-125"
  expect clips_of([(1000, 2000), (2200, 3000)], "1|0|0") == "50-75 | 20-55 | 20-55"
  expect shots(passage(0, 1, 2) + [title("1994")] + passage(1, 2, 3))
    == ["0: 20-40", "card 1994", "1: 45-65"]
}

test "only the hold of a clip's last word counts" {
  expect clips_of([(1000, 2000), (5000, 6000)], "02", [(0, 2.9)]) == "20-123 120-150"
  expect clips_of([(1000, 2000), (5000, 6000)], "012", [(0, 2)]) == "20-150"
  expect clips_of([(1000, 2000), (5000, 6000)], "01", [(0, 2)]) == "20-125"
  expect clips_of([(1000, 2000), (5000, 6000)], "0120", [(0, 2), (2, 1)]) == "20-175 20-100"
}

test "a hold adds frames before a card, unless its clip meets the next one there" {
  expect clips_of([(1000, 2000), (5000, 6000)], "0|2", [(0, 2)]) == "20-100 | 120-150"
  expect clips_of([(1000, 2000), (2640, 3000)], "0|1|", [(0, 2), (1, 1)]) == "20-58 | 58-100 |"
}

test "at a card before a kept pause, a word keeps its hold and the pause gets the rest" {
  expect clips_of([(1000, 2000), (5000, 6000)], "0|12", [(0, 2)]) == "20-100 | 100-150"
  expect clips_of([(1000, 2000), (5000, 6000)], "0|12", [(0, 0.05)]) == "20-52 | 52-150"
  expect clips_of([(1000, 2000), (5000, 6000)], "0|12", [(0, 600)]) == "20-125 | 125-150"
  expect clips_of([(1000, 2000), (5000, 6000)], "01|2", [(0, 600)]) == "20-120 | 120-150"
}

test "with a card on each side of a kept pause, no hold makes a frame play twice" {
  expect clips_of([(1000, 2000), (5000, 6000)], "0|1|2", [(0, 2)]) == "20-100 | 100-120 | 120-150"
  expect clips_of([(1000, 2000), (5000, 6000)], "0|1|2", [(0, 2.9)]) == "20-123 | 123-123 | 123-150"
}

// A drawn film goes on along its tape, so that it has long chains, until it skips or turns back.
type Step = next | card_and_next | card | skip | back | other_tape

fn drawn_film(steps: [Step], token_count: Size) -> List<Item> {
  var items = List<Item>(), tape = 0, token = 0
  for step in steps {
    if step is :card | :card_and_next { items.push(title("card")) }
    if step is :next | :card_and_next { items.push(:footage(Place { tape, token })) }
    match step {
      :next | :card_and_next | :skip => token = (token + 1) % token_count
      :back => token = max(token - 1, 0)
      :other_tape => tape = 1 - tape
      :card => {}
    }
  }

  items
}

// With a `scale` of 8, several words can fall within one frame.
fn drawn_tape(speech: [Utterance], scale: Int) -> Tape {
  timed_tape(times_of(speech, 500).map(((start, end)) => (start / scale, end / scale)))
}

// Each is a drawn token of either tape, and a hold that may be longer than any drawn pause.
fn drawn_holds(held: [(u8, u8)], tape: Tape) -> Holds {
  step: Seconds = 0.005
  var holds: Holds = Map()
  for (which, length) in held {
    place = Place { tape: which % 2, token: which / 2 % tape.tokens.size }
    if tape.tokens[place.token].sound is :word(_) { holds[place] = step * Int(length) }
  }

  holds
}

fn clips_in(cuts: [Cut]) -> List<Clip> {
  cuts.filter_map(each => if each.shot is :clip(played) { played } else { none })
}

fn frames_played(cuts: [Cut]) -> List<(Size, Size)> {
  var played = List<(Size, Size)>()
  for each in clips_in(cuts) {
    for frame in each.frames.start..each.frames.stop { played.push((each.tape, frame)) }
  }

  played
}

test "a card never changes the frames that are played, unless a clip beside it is flagged" (
  speech: [Utterance; 5],
  steps: [Step; 10],
  padding: u8,
  held: [(u8, u8); 6],
  rate: Rate,
) {
  tape = drawn_tape(speech, each(1, 8))
  settings = Settings { rate, padding: Int(padding) * each(1, 7) }
  items = drawn_film(steps, tape.tokens.size)
  holds = drawn_holds(held[..each(0, 6)], tape)
  before = cut(items, [tape, tape], holds, settings)
  for at in 0..=items.size {
    after = cut(items[..at] + [title("new")] + items[at..], [tape, tape], holds, settings)
    card = after.partition_point(each => each.from < at)
    beside = clips_in(after[..card]).last_items(1) + clips_in(after[card..]).first_items(1)
    if not beside.any(each => each.is_spoken_over) {
      expect frames_played(after) == frames_played(before)
      expect running_time(after) == running_time(before)
    }
  }
}

// The model is given the two clips as each is cut alone, and tries every frame in turn.
fn meeting_of(first: Clip, second: Clip, tokens: [Token], next: Size, rate: Rate) -> Int {
  if tokens[next].sound is :pause { return first.frames.stop }
  if tokens[next - 1].sound is :pause { return second.frames.start }

  gap_start = tokens[..next].map(token => token.end).max() else panic("a word comes before")
  twice_middle = (gap_start + tokens[next].start) * rate.frames
  frames = List.filled_by(700, frame => frame)  // This is past the end of any drawn tape.
  frames.min_by(frame => ((2 * frame * rate.millis - twice_middle).abs(), -frame))
    else panic("there are frames")
}

test "clips meet where the model says, and are otherwise cut and flagged as they are alone" (
  speech: [Utterance; 5],
  steps: [Step; 10],
  padding: u8,
  held: [(u8, u8); 6],
  rate: Rate,
) {
  tape = drawn_tape(speech, each(1, 8))
  (tapes, settings) = ([tape, tape], Settings { rate, padding: Int(padding) * each(1, 7) })
  items = drawn_film(steps, tape.tokens.size)
  holds = drawn_holds(held[..each(0, 6)], tape)
  cuts = cut(items, tapes, holds, settings).filter(each => each.shot is :clip(_))
  alone = cuts.flat_map(each => clips_in(cut(items[each.from..each.to], tapes, holds, settings)))

  var expected = List<(Int, Int)>(), first = 0
  while first < alone.size {
    var end = first + 1
    while end < alone.size
        and alone[end].tape == alone[first].tape
        and alone[end].unbroken.from == alone[end - 1].unbroken.to
        and not (alone[end].is_spoken_over or alone[end - 1].is_spoken_over) {
      end += 1
    }

    last = Place { tape: alone[first].tape, token: alone[end - 1].unbroken.to - 1 }
    hold = Hold.of(holds.get(last) else 0)
    whole = clip.frames(tape, alone[first].unbroken.from, last.token + 1, hold, settings)
    var start: Int = whole.start
    for index in first + 1..end {
      next = alone[index].unbroken.from
      meeting = meeting_of(alone[index - 1], alone[index], tape.tokens, next, rate)
      follows_hold = index - 2 >= first
        and holds.has(Place { tape: alone[first].tape, token: alone[index - 2].unbroken.to - 1 })
      stop = meeting.clamp(if follows_hold { start } else { whole.start }, whole.stop)
      expected.push((start, stop))
      start = stop
    }

    expected.push((start, whole.stop))
    first = end
  }

  expect clips_in(cuts).map(each => (Int(each.frames.start), Int(each.frames.stop))) == expected
  expect clips_in(cuts).map(each => each.is_spoken_over) == alone.map(each => each.is_spoken_over)
}
