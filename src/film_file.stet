// The saved form of a film. It names its tapes, so others can be added to the folder later.
import codec
import json { Json }
import sha256
import ./card { Card }
import ./clip { Settings }
import ./film { Film }
import ./item { Place, passage }
import ./length { Length }
import ./prose
import ./run { runs }
import ./tape { Tape }
import ./timecode { Millis, Rate, Start }

data Saved {
  fps: Text,
  padding_ms: Millis,
  // Words are saved by position, so this has a fingerprint of the times on each tape that's used.
  tapes: Map<Text, Text>,
  // A word and a pause can have the same times, so this has a fingerprint of which are the pauses.
  // An older film has none until it's next saved.
  pauses: Map<Text, Text> = Map(),
  film: List<Piece>,
  corrections: List<Correction>,
  holds: List<Hold> = [],
  // A tape that's only named here doesn't count as used, and needn't have a transcript.
  starts: Map<Text, Start> = Map(),
}

Saved is Json { is_saved = true }

// `card` is how an older film has its cards, which had no length.
type Piece = passage(Passage) | card(Text) | timed_card(Card)
data Passage { tape: Text, from: Size, to: Size } where from < to
data Correction { tape: Text, token: Size, text: Text }
data Hold { tape: Text, token: Size, seconds: Length }

pub data Unusable { reason: Text }

pub fn encode(film: Film) -> Text {
  tapes = film.tapes.value
  var pieces = List<Piece>(), corrections = List<Correction>()
  for run in runs(film.items) {
    if run.footage is some(kept) {
      pieces.push(:passage(Passage { tape: tapes[kept.tape].name, from: kept.from, to: kept.to }))
    } else {
      pieces.push(:timed_card(run.card(film.items)))
    }
  }

  for place, text in film.corrections {
    corrections.push(Correction { tape: tapes[place.tape].name, token: place.token, text })
  }

  var holds = List<Hold>()
  for place, seconds in film.holds {
    holds.push(Hold { tape: tapes[place.tape].name, token: place.token, seconds })
  }

  used = used_tapes(film)
  saved = Saved {
    fps: film.settings.rate.title,
    padding_ms: film.settings.padding,
    tapes: Map.of(used, index => (tapes[index].name, fingerprint(tapes[index]))),
    pauses: Map.of(used, index => (tapes[index].name, pause_fingerprint(tapes[index]))),
    film: pieces,
    corrections,
    holds,
    starts: film.starts,
  }

  json.pretty(json.encode(saved)) + "\n"
}

// Returns the tapes that the film can't be opened without, in the order that it first uses them.
pub fn used_tapes(film: Film) -> List<Size> {
  var used = Set<Size>()
  for run in runs(film.items) {
    if run.footage is some(kept) { used.add(kept.tape) }
  }

  for place, _ in film.corrections { used.add(place.tape) }
  for place, _ in film.holds { used.add(place.tape) }
  used.keys()
}

pub fn decode(contents: [u8], take tapes: List<Tape>) -> Film {
  claim if succeeds { result.is_on_its_tapes() }

  saved = json.decode_saved<Saved>(contents) catch e { fail Unusable { reason: "{e}" } }
  rate = Rate.all.first_where(each => each.title == saved.fps)
    else fail Unusable { reason: "{saved.fps} isn't a frame rate" }
  positions = match_tapes(saved, tapes)

  var film = Film.new(tapes)
  film.settings = Settings { rate, padding: saved.padding_ms }
  film.starts = saved.starts
  for piece in saved.film {
    match piece {
      :card(text) => film.items.push(:card(Card { text: prose.tidy(text) }))
      :timed_card(typed) => film.items.push(:card(Card { ..typed, text: prose.tidy(typed.text) }))
      :passage(kept) => {
        last = find_place(film, positions, kept.tape, kept.to - 1)
        film.items.append(passage(last.tape, kept.from, kept.to))
      }
    }
  }

  for correction in saved.corrections {
    place = find_place(film, positions, correction.tape, correction.token)
    film.corrections[place] = prose.tidy(correction.text)
  }

  for hold in saved.holds {
    place = find_place(film, positions, hold.tape, hold.token)
    if film.word(place) is none {
      fail Unusable { reason: "it has a hold on a pause of the tape {hold.tape}" }
    }

    film.holds[place] = hold.seconds
  }

  film
}

// Returns where each tape that the film uses is found now.
fn match_tapes(saved: Saved, tapes: [Tape]) -> Map<Text, Size> {
  var positions = Map<Text, Size>()
  for name, expected in saved.tapes {
    position = tapes.find_where(each => each.name == name)
      else fail Unusable { reason: "it uses the tape {name}, whose transcript is missing" }

    has_other_pauses =
      saved.pauses.get(name) is some(pauses) and pause_fingerprint(tapes[position]) != pauses
    if fingerprint(tapes[position]) != expected or has_other_pauses {
      fail Unusable {
        reason: "the times in the transcript of {name} have changed, so put the old one back",
      }
    }

    positions[name] = position
  }

  positions
}

fn find_place(film: Film, positions: Map<Text, Size>, name: Str, token: Size) -> Place {
  if positions.get(name) is some(position) and token < film.tapes.value[position].tokens.size {
    return Place { tape: position, token }
  }

  fail Unusable { reason: "it uses a word that isn't on the tape {name}" }
}

// Returns whether a film that was saved with the tape `own` would open with this one in its place.
pub fn can_stand_in(other: Tape, own: Tape) -> Bool {
  fingerprint(other) == fingerprint(own) and pause_fingerprint(other) == pause_fingerprint(own)
}

// This leaves out the spelling, which can safely be changed in the transcript.
fn fingerprint(source: Tape) -> Text {
  var times = List<u8>()
  for token in source.tokens {
    times.put_le64(u64(token.start))
    times.put_le64(u64(token.end))
  }

  codec.hex(sha256.sha256(times))
}

fn pause_fingerprint(source: Tape) -> Text {
  marks = source.tokens.map(token => if token.sound is :pause { u8(1) } else { u8(0) })
  codec.hex(sha256.sha256(marks))
}
