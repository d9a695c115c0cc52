// Turns the film's text into its list of cuts.
part card_lengths

import ./card { Card }
import ./clip { Frames, Settings, Unbroken }
import ./hold { Hold, Holds, hold_on }
import ./item { Item, Place }
import ./tape { Tape }
import ./timecode { Rate }
import ./totals

// Returns the hold of a clip that has this tape's tokens up to `to`.
fn hold_before(holds: Holds, tape: Size, to: Size) -> Hold? {
  require to > 0

  claim every last: Place {
    if last.tape == tape and last.token + 1 == to { result == hold_on(holds, last) }
  }

  hold_on(holds, Place { tape, token: to - 1 })
}

// `unbroken` is the clip together with those that it meets across title cards, if there are any.
pub data Clip { tape: Size, frames: Frames, is_spoken_over: Bool, unbroken: Unbroken }
pub type Shot = clip(Clip) | card(Card)

// What's shown for the film's items `from..to`.
pub data Cut { from: Size, to: Size, shot: Shot }

pub fn Cut.frame_count(self, rate: Rate) -> Size {
  match @shot {
    :clip(played) => played.frames.count()
    :card(shown) => shown.frame_count(rate)
  }
}

pub fn list(items: [Item], tapes: [Tape], holds: Holds, settings: Settings) -> List<Cut> {
  claim result.size == runs(items).size
  claim every index, cut in result {
    cut.from == runs(items)[index].from and cut.to == runs(items)[index].to
  }

  claim every cut in result { is_faithful(cut, items, tapes, holds, settings) }
  claim every index in 0..result.size { is_linked(result, index, runs(items), items, tapes) }

  all = runs(items)
  var found = List<Cut>()
  found.reserve(all.size)
  while found.size < all.size { add_chain(edit found, all, items, tapes, holds, settings) }

  found
}

// A card shows just what was typed. A clip comes from its words' own tape, and has its share of an
// unbroken clip that's cut cleanly. A clip that's flagged has the whole of one.
spec fn is_faithful(
  cut: Cut,
  items: [Item],
  tapes: [Tape],
  holds: Holds,
  settings: Settings,
) -> Bool {
  match items[cut.from] {
    :card(typed) => cut.shot is :card(shown) and shown == typed
    :footage(first) => {
      to = first.token + cut.to - cut.from
      cut.shot is :clip(played)
        and tapes.get(first.tape) is some(source)
        and played.tape == first.tape
        and clip.is_share(played.frames, played.unbroken, source, first.token, to, settings.rate)
        and is_part_of(cut, played.unbroken, items, tapes, holds, settings)
        and is_clean(played.unbroken, played.is_spoken_over, first.tape, tapes, holds, settings)
        and played.is_spoken_over == clip.overlaps_deleted_word(source, first.token, to)
        and (not played.is_spoken_over
          or played.unbroken.from == first.token and played.unbroken.to == to)
    }
  }
}

// It has the frames that its words would have with no cards. They play those words and spare all
// the others, unless there's a flag to say otherwise.
spec fn is_clean(
  unbroken: Unbroken,
  is_flagged: Bool,
  tape: Size,
  tapes: [Tape],
  holds: Holds,
  settings: Settings,
) -> Bool {
  Unbroken { from, to, frames } = unbroken
  (source, hold) = (tapes[tape], hold_before(holds, tape, to))
  frames == clip.frames(source, from, to, hold, settings)
    and clip.plays_kept_words(frames, source, from, to, settings.rate)
    and clip.spares_deleted_words(frames, source, from, to, settings.rate)
    and clip.spares_half_of_pauses(frames, source, from, to, hold, settings.rate)
    and clip.adds_only_padding(frames, source, from, to, hold, settings)
    and clip.plays_its_hold(frames, source, from, to, hold, settings.rate)
    and (is_flagged or not clip.plays_deleted_word(frames, source, from, to, settings.rate))
}

// A clip meets the one that it's joined to. Where it's joined to none, its unbroken clip ends too.
spec fn is_linked(cuts: [Cut], index: Int, all: [Run], items: [Item], tapes: [Tape]) -> Bool {
  if cuts[index].shot is :clip(played) and items[all[index].from] is :footage(first) {
    (played.unbroken.from == first.token
        or any earlier in 0..index { are_joined(all, earlier, index, items, tapes) })
      and (played.unbroken.to == first.token + all[index].size()
        or any later in index + 1..all.size { are_joined(all, index, later, items, tapes) })
      and every earlier in 0..index {
        if are_joined(all, earlier, index, items, tapes) {
          cuts[earlier].shot is :clip(before)
            and before.unbroken == played.unbroken
            and before.frames.stop == played.frames.start
        }
      }
  } else {
    true
  }
}

// Only cards part these two runs, which are consecutive on one tape, and neither is spoken over.
spec fn are_joined(all: [Run], earlier: Int, later: Int, items: [Item], tapes: [Tape]) -> Bool {
  items[all[earlier].from] is :footage(a)
    and items[all[later].from] is :footage(b)
    and a.tape == b.tape
    and a.token + all[earlier].size() == b.token
    and is_clear(a, all[earlier].size(), tapes)
    and is_clear(b, all[later].size(), tapes)
    and every between in earlier + 1..later { items[all[between].from] is :card(_) }
}

// The tape has this many tokens from that place on, and no other word is spoken over them.
spec fn is_clear(first: Place, count: Int, tapes: [Tape]) -> Bool {
  tapes.get(first.tape) is some(source)
    and first.token + count <= source.tokens.size
    and not clip.overlaps_deleted_word(source, first.token, first.token + count)
}

// No run before this position is joined to one from there on.
spec fn is_break(all: [Run], position: Int, items: [Item], tapes: [Tape]) -> Bool {
  every earlier in 0..position {
    every later in position..all.size { not are_joined(all, earlier, later, items, tapes) }
  }
}

// Adds the cuts for the next chain, which is one card, or clips that meet and the cards between.
fn add_chain(
  edit found: List<Cut>,
  all: [Run],
  items: [Item],
  tapes: [Tape],
  holds: Holds,
  settings: Settings,
) {
  require found.size < all.size
  proved require every run in all { run.to <= items.size }
  proved require is_break(all, found.size, items, tapes)

  spec had = (old found).size
  claim had < found.size <= all.size and found[..had] == old found
  claim is_break(all, found.size, items, tapes)
  claim every index in had..found.size {
    found[index].from == all[index].from
      and found[index].to == all[index].to
      and is_faithful(found[index], items, tapes, holds, settings)
      and is_linked(found, index, all, items, tapes)
  }

  from = found.size
  first = match items[all[from].from] {
    :card(typed) =>
      return found.push(Cut { from: all[from].from, to: all[from].to, shot: :card(typed) })
    :footage(place) => place
  }

  (last, to) = chain_end(all, from, first, items, tapes)
  hold = hold_before(holds, first.tape, to)
  frames = clip.frames(tapes[first.tape], first.token, to, hold, settings)
  unbroken = Unbroken { from: first.token, to, frames }
  var start = frames.start
  spec var previous = from
  for index in from..last + 1 {
    invariant found.size == index and found[..from] == old found
    invariant every done in from..index {
      found[done].from == all[done].from
        and found[done].to == all[done].to
        and is_faithful(found[done], items, tapes, holds, settings)
        and is_part_of(found[done], unbroken, items, tapes, holds, settings)
        and is_linked(found, done, all, items, tapes)
    }

    invariant if index == from {
      start == frames.start
    } else {
      from <= previous < index
        and found[previous].shot is :clip(before)
        and before.frames.stop == start
        and leaves_the_rest(found[previous], items, tapes, settings.rate)
        and every between in previous + 1..index { items[all[between].from] is :card(_) }
    }

    cut = cut_for(all[index], unbroken, start, items, tapes, holds, settings)
    if cut.shot is :clip(played) {
      start = played.frames.stop
      spec previous = index
    }

    found.push(cut)
  }
}

// A clip stops where the unbroken clip cuts, unless the hold before it has already gone further.
spec fn is_part_of(
  cut: Cut,
  unbroken: Unbroken,
  items: [Item],
  tapes: [Tape],
  holds: Holds,
  settings: Settings,
) -> Bool {
  if cut.shot is :clip(played) and items[cut.from] is :footage(first) {
    (source, to) = (tapes[first.tape], first.token + cut.to - cut.from)
    stop = unbroken.cut_before(source, to, hold_before(holds, first.tape, to), settings)
    played.unbroken == unbroken
      and played.frames.stop == max(played.frames.start, stop)
      and (not holds.is_empty()
        or played.frames.start == unbroken.cut_before(source, first.token, none, settings)
          and played.frames.stop == stop)
  } else {
    true
  }
}

// The next part can start where this clip stops.
spec fn leaves_the_rest(cut: Cut, items: [Item], tapes: [Tape], rate: Rate) -> Bool {
  if cut.shot is :clip(played) and items[cut.from] is :footage(first) {
    to = first.token + cut.to - cut.from
    played.unbroken.can_cut(played.frames.stop, tapes[first.tape], to, rate)
  } else {
    true
  }
}

fn cut_for(
  run: Run,
  unbroken: Unbroken,
  start: Size,
  items: [Item],
  tapes: [Tape],
  holds: Holds,
  settings: Settings,
) -> Cut {
  proved require run.to <= items.size
  proved require if items[run.from] is :footage(first) {
    to = first.token + run.size()
    tapes.get(first.tape) is some(source)
      and unbroken.from <= first.token
      and to <= unbroken.to <= source.tokens.size
      and is_clean(
        unbroken,
        clip.overlaps_deleted_word(source, first.token, to),
        first.tape,
        tapes,
        holds,
        settings,
      )
      and (unbroken.from == first.token and unbroken.to == to or is_clear(first, run.size(), tapes))
      and unbroken.can_cut(start, source, first.token, settings.rate)
      and (not holds.is_empty()
        or start == unbroken.cut_before(source, first.token, none, settings))
  }

  claim result.from == run.from and result.to == run.to
  claim is_faithful(result, items, tapes, holds, settings)
  claim is_part_of(result, unbroken, items, tapes, holds, settings)
  claim if result.shot is :clip(played) { played.frames.start == start }
  claim leaves_the_rest(result, items, tapes, settings.rate)

  shot: Shot = match items[run.from] {
    :card(typed) => :card(typed)
    :footage(first) => {
      source = tapes[first.tape]
      to = first.token + run.size()
      hold = hold_before(holds, first.tape, to)
      proof clip.cuts_are_in_order(unbroken, source, first.token, to, settings)
      :clip(Clip {
        tape: first.tape,
        frames: unbroken.part(source, first.token, to, start, hold, settings),
        is_spoken_over: clip.is_spoken_over(source, first.token, to),
        unbroken,
      })
    }
  }

  Cut { from: run.from, to: run.to, shot }
}

// Follows the chain from the run `from`, which begins at `first`. Returns its last run, and the
// token at which that stops.
fn chain_end(all: [Run], from: Size, first: Place, items: [Item], tapes: [Tape]) -> (Size, Size) {
  require from < all.size
  proved require every run in all { run.to <= items.size }
  proved require items[all[from].from] == :footage(first)

  claim is_chain(all, from, result.0, first, result.1, items, tapes)
  claim every later in result.0 + 1..all.size { not are_joined(all, result.0, later, items, tapes) }

  source = tapes[first.tape]
  var last = from, to = first.token + all[from].size()
  for index in from + 1..all.size {
    invariant last < index and is_chain(all, from, last, first, to, items, tapes)
    invariant every between in last + 1..index { items[all[between].from] is :card(_) }

    :footage(next) = items[all[index].from] else continue
    if next != Place { ..first, token: to }
        or clip.is_spoken_over(source, to - all[last].size(), to)
        or clip.is_spoken_over(source, to, to + all[index].size()) {
      break
    }

    last = index
    to += all[index].size()
  }

  (last, to)
}

// The clips among the runs `from..=last` are joined, and have the tokens from `first` up to `to`.
spec fn is_chain(
  all: [Run],
  from: Int,
  last: Int,
  first: Place,
  to: Int,
  items: [Item],
  tapes: [Tape],
) -> Bool {
  from <= last < all.size
    and items[all[last].from] is :footage(final)
    and final.token + all[last].size() == to
    and (last == from or is_clear(first, to - first.token, tapes))
    and every index in from..last + 1 {
      if items[all[index].from] is :footage(own) {
        own.tape == first.tape
          and first.token <= own.token
          and own.token + all[index].size() <= to
          and (last == from or is_clear(own, all[index].size(), tapes))
          and (index == from
            or any earlier in from..index { are_joined(all, earlier, index, items, tapes) })
          and (index == last
            or any later in index + 1..last + 1 { are_joined(all, index, later, items, tapes) })
      }
    }
}

// The items `from..to`, which play without a cut.
data Run { from: Size, to: Size } where from < to

fn Run.size(self) -> Size { @to - @from }

fn runs(items: [Item]) -> List<Run> {
  claim covers_in_order(result, items.size)
  claim every run in result { is_whole(run, items) }

  var found = List<Run>(), from: Size = 0
  while from < items.size {
    run = run_from(items, from)
    found.push(run)
    from = run.to
  }

  found
}

fn run_from(items: [Item], from: Size) -> Run {
  require from < items.size

  claim result.from == from and is_whole(result, items)

  :footage(first) = items[from] else return Run { from, to: from + 1 }
  var to = from + 1
  while to < items.size
      and items[to] == :footage(Place { ..first, token: first.token + to - from }) {
    to += 1
  }

  Run { from, to }
}

// Each of the first `count` items is in exactly one run.
spec fn covers_in_order(found: [Run], count: Int) -> Bool {
  (found.last()?.to else 0) == count and every index, run in found {
    run.from == if index == 0 { 0 } else { found[index - 1].to }
  }
}

// A run holds only consecutive words, and doesn't end while they go on.
spec fn is_whole(run: Run, items: [Item]) -> Bool {
  run.to <= items.size
    and every index in run.from + 1..run.to { are_consecutive(items[index - 1], items[index]) }
    and (run.to == items.size or not are_consecutive(items[run.to - 1], items[run.to]))
}

spec fn are_consecutive(first: Item, second: Item) -> Bool {
  first is :footage(a) and second is :footage(b) and a.tape == b.tape and a.token + 1 == b.token
}
