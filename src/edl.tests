// These are examples. read_back.tests has drawn films, at every rate.
import ./card { Card }
import ./clip { Settings }
import ./helpers { timed_tape, title }
import ./item { Item, passage }
import ./timecode { Rate }

const heading = "TITLE: papercut\nFCM: NON-DROP FRAME\n"

fn one_word(start: Str, rate: Rate = :fps_25) -> Film {
  Film {
    ..Film.new([timed_tape([(1000, 2000)])]),
    items: passage(0, 0, 1),
    settings: Settings { rate },
    starts: Map.of_pairs([("tape", rate.parse_start(start))]),
  }
}

test "an empty film's timeline is the first two lines" {
  film = Film.new([timed_tape([])])
  expect write(film) == heading and problem(film, film.cuts()) is none
}

test "at 29.97 fps, every timecode is drop-frame" {
  var film = one_word("00:00:59;00", :fps_29_97)
  film.items.insert(0, title("1994"))
  expect write(film) == """
    TITLE: papercut
    FCM: DROP FRAME

    001  BL       V     C        00:00:00;00 00:00:03;00 00:00:00;00 00:00:03;00
    * TITLE CARD: 1994

    002  AX       AA/V  C        00:00:59;23 00:01:01;02 00:00:03;00 00:00:04;07
    * FROM CLIP NAME: tape

    """
}

test "a clip of no frames is on the sheet, but has no event" {
  film = Film {
    ..Film.new([timed_tape([(1000, 2010), (2010, 2030), (2030, 3000)])]),
    items: passage(0, 0, 1) + [title("1994")] + passage(0, 1, 2),
  }

  expect cut_sheet.write(film).count("in the film at") == 3
  expect write(film).count("\n\n") == 2
    and write(film).ends_with("00:00:04:05\n* TITLE CARD: 1994\n")
}

test "a clip that's spoken over has its warning as a second comment" {
  film = Film { ..Film.new([timed_tape([(1000, 2400), (2000, 3000)])]), items: passage(0, 0, 1) }

  expect write(film)
    .ends_with("* FROM CLIP NAME: tape\n* CHECK: a deleted word is spoken over it\n")
}

test "events take more digits past 999" {
  text = write(Film { ..Film.new([timed_tape([])]), items: List.filled(1000, title("a")) })
  expect text.contains("\n999  BL       V  ") and text.contains("\n1000  BL       V  ")
}

test "a clip that would stop at 24 hours empties the timeline" {
  expect write(one_word("23:59:57:24")).contains("23:59:58:19 23:59:59:24")

  film = one_word("23:59:58:00")
  expect write(film) == heading
  expect problem(film, film.cuts()) == "clip 1 reaches 24 hours by the timecode of tape"
}

test "a film that would last 24 hours empties the timeline" {
  ten_minutes = Item.card(Card { text: "a", seconds: 600 })
  var film = Film { ..Film.new([timed_tape([])]), items: List.filled(144, ten_minutes) }
  expect write(film) == heading
  expect problem(film, film.cuts()) == "the film's length reaches 24 hours"

  film.items[0] = :card(Card { text: "a", seconds: 599.96 })
  expect write(film).ends_with("23:59:59:24\n* TITLE CARD: a\n")
}

test "a clip past 24 hours does no harm if it has no frames" {
  film = Film {
    ..one_word("23:59:59:00"),
    tapes: Frozen.of([timed_tape([(1000, 2010), (2010, 2030), (2030, 3000)])]),
    items: passage(0, 1, 2) + [title("1994")],
  }

  expect write(film).starts_with("{heading}\n001  BL")
}
