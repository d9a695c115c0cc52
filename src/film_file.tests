import ./cut_sheet
import ./helpers { Utterance, family_tapes, script, spoken_tape, timed_tape, times_of }

type TapeNumber = Int where 0 <= it < 2
type TokenNumber = Int where 0 <= it < 4

type Step =
  | keep(TapeNumber, TokenNumber)
  | card(Card)
  | correct(TapeNumber, TokenNumber, Text)
  | hold(TapeNumber, TokenNumber, Length)

test "a film reads back as it was saved" (steps: List<Step>, settings: Settings) {
  var film = Film { ..Film.new(family_tapes()), settings }
  for step in steps {
    match step {
      :keep(tape, token) => film.items.push(:footage(Place { tape, token }))
      :card(typed) => film.items.push(:card(Card { ..typed, text: prose.tidy(typed.text) }))
      :correct(tape, token, text) => film.corrections[Place { tape, token }] = prose.tidy(text)
      :hold(tape, token, seconds) => film.holds[Place { tape, token }] = seconds
    }
  }

  expect decode(encode(film), family_tapes()) == film
}

// A change to a fingerprint would lock everyone out of the films that they've saved.
test "a film that's already on disk opens, with or without a fingerprint of its pauses" {
  pauses = each(
    "",
    `"pauses": {"tape": "faee935763044f124d7526755a5058a33f9402a595994d59eddd4be8546ff201"},`,
  )
  contents = [
    `{"fps": "25", "padding_ms": 200,`,
    `"tapes": {"tape": "bfbc7baef20c0508416ab55bcc1cc5398ca3b090ad17db6fa358cfa6e9799eca"},`,
    pauses,
    `"film": [{"card": "1994"}, {"passage": {"tape": "tape", "from": 1, "to": 3}}],`,
    `"corrections": [{"tape": "tape", "token": 2, "text": "met."}]}`,
  ].join("")
  film = decode(contents, [timed_tape([(1000, 1400), (2200, 2600)])])
  expect script(film) == "1994 [0.8s] met."
  expect film.items[0] == :card(Card { text: "1994", seconds: 3 })
  expect film.holds.is_empty()
}

test "a saved film's clips meet at its cards" {
  contents = [
    `{"fps": "25", "padding_ms": 200, "corrections": [],`,
    `"tapes": {"tape": "bfbc7baef20c0508416ab55bcc1cc5398ca3b090ad17db6fa358cfa6e9799eca"},`,
    `"film": [{"passage": {"tape": "tape", "from": 0, "to": 1}}, {"card": "1994"},`,
    `{"passage": {"tape": "tape", "from": 1, "to": 3}}]}`,
  ].join("")
  sheet = cut_sheet.write(decode(contents, [timed_tape([(1000, 1400), (2200, 2600)])]))
  expect sheet.starts_with("Running time 00:00:01:20 (45 frames, 2 clips, 1 title card)")
  expect sheet.contains("00:00:00:20 to 00:00:01:15")
    and sheet.contains("00:00:01:15 to 00:00:02:15")
}

fn toast() -> Film { Film { ..Film.new(family_tapes()), items: passage(1, 0, 4) } }

fn refusal(contents: Str, tapes: List<Tape>) -> Text {
  _ = decode(contents, tapes) catch e { return e.reason }
  "accepted"
}

test "adding tapes, removing unused ones and respelling words leave the cut alone" {
  tapes = [spoken_tape("wedding", "To Ann and Joe! Day met at last."), spoken_tape("zoo", "Look!")]
  expect cut_sheet.write(decode(encode(toast()), tapes)) == cut_sheet.write(toast())
}

test "a film isn't opened on transcripts other than its own" {
  retimed = spoken_tape("wedding", "To Ann - and Joe! They met at last.")
  expect refusal(encode(toast()), [retimed]).contains("of wedding have changed")
  expect refusal(encode(toast()), []).contains("wedding, whose transcript is missing")
}

test "moving any one time by a millisecond, or adding or losing a word, is noticed" {
  film = Film { ..Film.new([timed_tape([(10, 400), (500, 900)])]), items: passage(0, 0, 1) }
  changed: List<List<(Millis, Millis)>> = [
    [(11, 400), (500, 900)],
    [(10, 401), (500, 900)],
    [(10, 400), (499, 900)],
    [(10, 400), (500, 899)],
    [(10, 400)],
    [(10, 400), (500, 900), (900, 900)],
  ]
  for times in changed {
    expect refusal(encode(film), [timed_tape(times)]).contains("have changed")
  }
}

test "a word that's taken out of a transcript is noticed, though it leaves a pause of its length" {
  tapes = [timed_tape([(1000, 1400), (1400, 2200), (2200, 2600)])]
  film = Film { ..Film.new(tapes), items: passage(0, 0, 1) + passage(0, 2, 3) }
  expect refusal(encode(film), [timed_tape([(1000, 1400), (2200, 2600)])]).contains("have changed")
}

// Returns the transcript with each word in turn taken out or lengthened, and with a new word from
// the end of each one to the start of each other.
fn revisions(times: [(Millis, Millis)]) -> List<List<(Millis, Millis)>> {
  var revised = List<List<(Millis, Millis)>>()
  for index, (start, end) in times {
    revised.push(times[..index] + times[index + 1..])
    revised.push(times[..index] + [(start, end + 1)] + times[index + 1..])
    for (later, _) in times {
      if end <= later { revised.push(times + [(end, later)]) }
    }
  }

  revised
}

test "a film opens only while its tape has the same words at the same times" (
  speech: [Utterance; 4],
) {
  times = times_of(speech)
  saved = encode(Film { ..Film.new([timed_tape(times)]), items: passage(0, 0, 1) })
  expect refusal(saved, [timed_tape(times)]) == "accepted"
  for revised in revisions(times) {
    expect refusal(saved, [timed_tape(revised)]).contains("have changed")
    expect not can_stand_in(timed_tape(revised), timed_tape(times))
  }
}

test "corrections follow their tape to a new position, even if none of it is in the film" {
  var film = Film.new(family_tapes())
  film.corrections[Place { tape: 1, token: 1 }] = "Anne"
  reopened = decode(encode(film), family_tapes().reversed())
  expect reopened.corrections == Map.of_pairs([(Place { tape: 0, token: 1 }, "Anne")])
  expect refusal(encode(film).replace(`"token": 1`, `"token": 99`), family_tapes())
    .contains("isn't on the tape")
}

test "holds follow their tape too, and never land on a transcript that was made again" {
  var film = Film.new(family_tapes())
  film.holds[Place { tape: 1, token: 3 }] = 2.5
  reopened = decode(encode(film), family_tapes().reversed())
  expect reopened.holds.size == 1 and reopened.holds.get(Place { tape: 0, token: 3 }) == 2.5
  expect refusal(encode(film), [spoken_tape("wedding", "To Ann - and Joe!")])
    .contains("have changed")
}

test "a zero that was written by hand is no hold, but stays in the file" {
  joe = Place { tape: 1, token: 3 }
  var film = toast()
  film.holds[joe] = 2.5
  edited = encode(film).replace("2.500", "0.000")
  reopened = decode(edited, family_tapes())
  expect reopened.hold(joe) is none and reopened.cuts() == toast().cuts()
  expect encode(reopened) == edited
}

test "a hold that's impossible, or isn't on a word, is refused" {
  var film = toast()
  film.holds[Place { tape: 0, token: 5 }] = 2.5
  (good, bad, reason) = each(
    ("2.500", "600.001", "seconds"),
    (`"token": 5`, `"token": 6`, "a hold on a pause"),
    (`"token": 5`, `"token": 99`, "isn't on the tape"),
  )
  expect refusal(encode(film).replace(good, bad), family_tapes()).contains(reason)
}

test "a damaged film is refused" {
  (good, bad) = each(
    (`"to": 4`, `"to": 9`),
    (`"from": 0`, `"from": 4`),
    (`"tape": "wedding"`, `"tape": "beach"`),
    (`"25"`, `"26"`),
    (`"padding_ms": 200`, `"padding_ms": -1`),
    (`"corrections"`, `"music": 1, "corrections"`),
  )
  expect refusal(encode(toast()).replace(good, bad), family_tapes()) != "accepted"
}

test "a card with an impossible length is refused" {
  saved = encode(Film { ..toast(), items: [helpers.title("June")] })
  expect refusal(saved.replace("3.000", each("-1", "600.001", "1.2345")), family_tapes())
    .contains("seconds")
}

test "a starting timecode is kept while its unused transcript is missing or made again" (
  start: Start,
) {
  film = Film { ..toast(), starts: Map.of_pairs([("beach", start)]) }
  others: List<Tape> = if each(true, false) { [] } else { [spoken_tape("beach", "- We met")] }
  meanwhile = decode(encode(film), others + [family_tapes()[1]])
  expect decode(encode(meanwhile), family_tapes()) == film
}

test "a starting timecode that no rate has is refused" {
  saved = encode(Film { ..toast(), starts: Map.of_pairs([("beach", timecode.zero)]) })
  (part, value) = each(("hours", 24), ("minutes", 60), ("seconds", -1), ("frames", 60))
  expect refusal(saved.replace("\"{part}\": 0", "\"{part}\": {value}"), family_tapes())
    .contains("starts")
}
