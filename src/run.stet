// Parts the film's text into runs. A run is one title card, or else as many words and pauses as
// follow one another both in the text and on their tape.
import ./card { Card }
import ./item { Item, Place }

// The tokens `from..to` of one tape.
pub data Stretch { tape: Size, from: Size, to: Size } where from < to

pub fn Stretch.last(self) -> Place {
  claim result.tape == @tape and result.token + 1 == @to

  Place { tape: @tape, token: @to - 1 }
}

// The film's items `from..to`, and where they are on their tape. A card has no footage.
pub data Run { from: Size, to: Size, footage: Stretch? } where from < to

pub fn Run.card(self, items: [Item]) -> Card {
  require @footage is none

  :card(typed) = items[@from] else panic("a run with no footage is a card")
  typed
}

pub fn runs(items: [Item]) -> List<Run> {
  claim covers_in_order(result, items.size)
  claim every run in result { is_whole(run, items) }
  claim every run in result { has_its_footage(run, items) }

  var found = List<Run>(), from: Size = 0
  while from < items.size {
    run = run_from(items, from)
    found.push(run)
    from = run.to
  }

  found
}

fn run_from(items: [Item], from: Size) -> Run {
  require from < items.size

  claim result.from == from and is_whole(result, items) and has_its_footage(result, items)

  :footage(first) = items[from] else return Run { from, to: from + 1, footage: none }
  var to = from + 1
  while to < items.size
      and items[to] == :footage(Place { ..first, token: first.token + to - from }) {
    to += 1
  }

  footage = Stretch { tape: first.tape, from: first.token, to: first.token + to - from }
  Run { from, to, footage }
}

// Each of the first `count` items is in exactly one run.
pub spec fn covers_in_order(found: [Run], count: Int) -> Bool {
  (found.last()?.to else 0) == count and every index, run in found {
    run.from == if index == 0 { 0 } else { found[index - 1].to }
  }
}

// A run holds only consecutive words, and doesn't end while they go on.
pub spec fn is_whole(run: Run, items: [Item]) -> Bool {
  run.to <= items.size
    and every index in run.from + 1..run.to { are_consecutive(items[index - 1], items[index]) }
    and (run.to == items.size or not are_consecutive(items[run.to - 1], items[run.to]))
}

pub spec fn are_consecutive(first: Item, second: Item) -> Bool {
  first is :footage(a) and second is :footage(b) and a.tape == b.tape and a.token + 1 == b.token
}

// A run's footage begins at its first item, and has a token for each of its items.
pub spec fn has_its_footage(run: Run, items: [Item]) -> Bool {
  run.from < items.size and match items[run.from] {
    :card(_) => run.footage is none
    :footage(first) => run.footage is some(own)
      and own.tape == first.tape
      and own.from == first.token
      and own.to - own.from == run.to - run.from
  }
}
