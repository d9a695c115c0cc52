// The pieces that the film's text is made of.
import ./card { Card }

// A word or a pause, by the position of its tape and its position on that tape.
pub data Place { tape: Size, token: Size }

// One piece of the film's text. What was typed has no Place, so it has no way to name any footage.
pub type Item = footage(Place) | card(Card)

// Returns the items for the tokens `from..to` of one tape.
pub fn passage(tape: Size, from: Size, to: Size) -> List<Item> {
  require from <= to

  List.filled_by(to - from, offset => Item.footage(Place { tape, token: from + offset }))
}
