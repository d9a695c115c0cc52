import ./helpers { family_tapes, script, title }
import ./item { passage }

const pier = Place { tape: 0, token: 5 }

fn beach_film() -> Film { Film { ..Film.new(family_tapes()), items: passage(0, 3, 9) } }

test "a splice replaces items, and returns its own undo" {
  var film = beach_film()
  undo = film.apply(:splice(Splice { from: 3, to: 5, items: [title("1994")] }))
  expect script(film) == "at the pier. 1994 was"
  _ = film.apply(undo)
  expect script(film) == "at the pier. [1.6s] It was"
}

test "a correction shows wherever its word is used, and a blank one keeps its footage" {
  var film = beach_film()
  film.items.push(:footage(pier))
  before = film.cuts()
  _ = film.apply(:correct(pier, "old pier."))
  expect script(film) == "at the old pier. [1.6s] It was old pier."
  _ = film.apply(:correct(pier, ""))
  expect script(film) == "at the _ [1.6s] It was _" and film.cuts() == before
}
