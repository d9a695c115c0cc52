// A hold lets a shot linger after a word. "No hold" is always none, and never zero.
import ./item { Place }
import ./length { Length }

pub type Hold = Length where it > 0

// These are as film.json lists them. A file that was edited by hand may list a zero, which is
// saved again as it was, but is no hold. So look them up only with `hold_on`.
pub type Holds = Map<Place, Length>

pub fn hold_on(holds: Holds, word: Place) -> Hold? {
  claim if holds.get(word) is some(seconds) and seconds > 0 {
    result is some(held) and held == seconds
  } else {
    result is none
  }

  Hold.of(try holds.get(word))
}
