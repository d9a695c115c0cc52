// Turns the film's text into its list of cuts.
import ./clip { Frames, Settings }
import ./tape { Tape }

// A word or a pause, by the position of its tape and its position on that tape.
pub data Place { tape: Size, token: Size }

// One piece of the film's text. What was typed has no Place, so it has no way to name any footage.
pub type Item = footage(Place) | card(Text)

pub data Clip { tape: Size, frames: Frames, has_crosstalk: Bool }
pub type Shot = clip(Clip) | card(Text)

// What's shown for the film's items `from..to`.
pub data Cut { from: Size, to: Size, shot: Shot }

pub fn list(items: [Item], tapes: [Tape], settings: Settings) -> List<Cut> {
  claim result.map(cut => Run { from: cut.from, to: cut.to }) == runs(items)
  claim every cut in result { is_faithful(cut, items, tapes, settings) }
  claim every first in result {
    every second in result {
      if are_joined(first, second, items) { meet(first.shot, second.shot) }
    }
  }

  runs(items).map(run => cut_for(run, items, tapes, settings))
}

// A card shows just what was typed. A clip comes from its words' own tape, plays those words, and
// spares all the others. If it plays any of a deleted word, it's flagged.
spec fn is_faithful(cut: Cut, items: [Item], tapes: [Tape], settings: Settings) -> Bool {
  match items[cut.from] {
    :card(typed) => cut.shot is :card(shown) and shown == typed
    :footage(first) => {
      (source, to) = (tapes[first.tape], first.token + cut.to - cut.from)
      cut.shot is :clip(played)
        and played.tape == first.tape
        and clip.plays_kept_words(played.frames, source, first.token, to, settings.rate)
        and clip.spares_deleted_words(played.frames, source, first.token, to, settings.rate)
        and clip.spares_half_of_pauses(played.frames, source, first.token, to, settings.rate)
        and clip.adds_only_padding(played.frames, source, first.token, to, settings)
        and played.has_crosstalk == clip.is_talked_over(source, first.token, to)
        and (played.has_crosstalk
          or not clip.plays_deleted_word(played.frames, source, first.token, to, settings.rate))
    }
  }
}

// Only cards part these two clips, which are consecutive on one tape, and neither is flagged.
spec fn are_joined(first: Cut, second: Cut, items: [Item]) -> Bool {
  first.shot is :clip(a)
    and second.shot is :clip(b)
    and not a.has_crosstalk
    and not b.has_crosstalk
    and 0 < first.to <= second.from < items.size
    and are_consecutive(items[first.to - 1], items[second.from])
    and every index in first.to..second.from { items[index] is :card(_) }
}

spec fn meet(first: Shot, second: Shot) -> Bool {
  first is :clip(a) and second is :clip(b) and a.frames.stop == b.frames.start
}

fn cut_for(run: Run, items: [Item], tapes: [Tape], settings: Settings) -> Cut {
  claim result.from == run.from and result.to == run.to
  claim is_faithful(result, items, tapes, settings)

  shot: Shot = match items[run.from] {
    :card(text) => :card(text)
    :footage(first) => {
      source = tapes[first.tape]
      to = first.token + run.to - run.from
      :clip(Clip {
        tape: first.tape,
        frames: clip.frames(source, first.token, to, settings),
        has_crosstalk: clip.has_crosstalk(source, first.token, to),
      })
    }
  }

  Cut { from: run.from, to: run.to, shot }
}

// The items `from..to`, which play without a cut.
data Run { from: Size, to: Size } where from < to

fn runs(items: [Item]) -> List<Run> {
  claim covers_in_order(result, items.size)
  claim every run in result { is_whole(run, items) }

  var found = List<Run>(), from: Size = 0
  while from < items.size {
    run = run_from(items, from)
    found.push(run)
    from = run.to
  }

  found
}

fn run_from(items: [Item], from: Size) -> Run {
  require from < items.size

  claim result.from == from and is_whole(result, items)

  :footage(first) = items[from] else return Run { from, to: from + 1 }
  var to = from + 1
  while to < items.size
      and items[to] == :footage(Place { ..first, token: first.token + to - from }) {
    to += 1
  }

  Run { from, to }
}

// Each of the first `count` items is in exactly one run.
spec fn covers_in_order(found: [Run], count: Int) -> Bool {
  (found.last()?.to else 0) == count and every index, run in found {
    run.from == if index == 0 { 0 } else { found[index - 1].to }
  }
}

// A run holds only consecutive words, and doesn't end while they go on.
spec fn is_whole(run: Run, items: [Item]) -> Bool {
  run.to <= items.size
    and every index in run.from + 1..run.to { are_consecutive(items[index - 1], items[index]) }
    and (run.to == items.size or not are_consecutive(items[run.to - 1], items[run.to]))
}

spec fn are_consecutive(first: Item, second: Item) -> Bool {
  first is :footage(a) and second is :footage(b) and a.tape == b.tape and a.token + 1 == b.token
}

// Returns the film's length in frames.
pub fn running_time(cuts: [Cut]) -> Size {
  claim result == cuts.sum(cut => if cut.shot is :clip(played) {
    played.frames.stop - played.frames.start
  } else {
    0
  })

  var total: Size = 0
  for cut in cuts {
    if cut.shot is :clip(played) { total += played.frames.count() }
  }

  total
}

// Returns the items for the tokens `from..to` of one tape.
pub fn passage(tape: Size, from: Size, to: Size) -> List<Item> {
  require from <= to

  List.filled_by(to - from, offset => Item.footage(Place { tape, token: from + offset }))
}
