import ./card { Card }
import ./cut_sheet
import ./helpers { timed_tape }
import ./item { Item, passage }
import ./length { Length }
import ./totals

fn with_card_between(seconds: Length) -> Film {
  items = passage(0, 0, 1) + [Item.card(Card { text: "card", seconds })] + passage(0, 1, 2)
  Film { ..Film.new([timed_tape([(1000, 2000), (2200, 3000)])]), items }
}

fn times_in(film: Film) -> List<Text> {
  rate = film.settings.rate
  events(film, film.cuts())
    .map(event => "{rate.timecode(event.in_film.start)} {rate.timecode(event.in_film.stop)}")
}

test "a card makes room between two clips, and leaves the running time alone" {
  film = with_card_between(1.5)
  expect times_in(film)
    == ["00:00:00:00 00:00:01:08", "00:00:01:08 00:00:02:21", "00:00:02:21 00:00:03:18"]
  expect totals.running_time(film.cuts()) == 55
}

test "a card of no length has no event, but the sheet says where it is" {
  film = with_card_between(0)
  expect times_in(film) == ["00:00:00:00 00:00:01:08", "00:00:01:08 00:00:02:05"]
  expect cut_sheet.write(film).count("in the film at 00:00:01:08") == 2
}
