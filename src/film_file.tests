import ./cut_sheet
import ./helpers { family_tapes, spoken_tape }

type TapeNumber = Int where 0 <= it < 2
type TokenNumber = Int where 0 <= it < 4
type Step = keep(TapeNumber, TokenNumber) | card(Text) | correct(TapeNumber, TokenNumber, Text)

test "a film reads back as it was saved" (steps: List<Step>, settings: Settings) {
  var film = Film { ..Film.new(family_tapes()), settings }
  for step in steps {
    match step {
      :keep(tape, token) => film.items.push(:footage(Place { tape, token }))
      :card(text) => film.items.push(:card(prose.tidy(text)))
      :correct(tape, token, text) => film.corrections[Place { tape, token }] = prose.tidy(text)
    }
  }

  expect decode(encode(film), family_tapes()) == film
}

fn toast() -> Film {
  Film { ..Film.new(family_tapes()), items: cuts.passage(1, 0, 4) }
}

fn refusal(contents: Str, tapes: List<Tape>) -> Text {
  _ = decode(contents, tapes) catch e { return e.reason }
  "accepted"
}

test "adding tapes, removing unused ones and respelling words leave the cut alone" {
  tapes = [spoken_tape("wedding", "To Ann and Joe! Day met at last."), spoken_tape("zoo", "Look!")]
  expect cut_sheet.write(decode(encode(toast()), tapes)) == cut_sheet.write(toast())
}

test "a film isn't opened on transcripts other than its own" {
  retimed = spoken_tape("wedding", "To Ann - and Joe! They met at last.")
  expect refusal(encode(toast()), [retimed]).contains("of wedding have changed")
  expect refusal(encode(toast()), []).contains("wedding, whose transcript is missing")
}

test "a damaged film is refused" {
  (good, bad) = each(
    (`"to": 4`, `"to": 9`),
    (`"from": 0`, `"from": 4`),
    (`"tape": "wedding"`, `"tape": "beach"`),
    (`"25"`, `"26"`),
    (`"padding_ms": 200`, `"padding_ms": -1`),
    (`"corrections"`, `"music": 1, "corrections"`),
  )
  expect refusal(encode(toast()).replace(good, bad), family_tapes()) != "accepted"
}
