// Proves that what's on a film's cards, including their lengths, makes no difference to its clips.
part of cuts

pub proof fn cards_leave_the_clips_alone(
  a: [Item],
  b: [Item],
  tapes: [Tape],
  holds: Holds,
  settings: Settings,
) {
  require differ_only_in_cards(a, b)

  // `list` begins by calling `runs`, so this covers every film that can be cut.
  claim if runs(a) returns _
      and runs(b) returns _
      and list(a, tapes, holds, settings) returns x
      and list(b, tapes, holds, settings) returns y {
    have_same_clips(x, y) and totals.clip_frames(x) == totals.clip_frames(y)
  }

  if runs(a) returns _
      and runs(b) returns _
      and list(a, tapes, holds, settings) returns x
      and list(b, tapes, holds, settings) returns y {
    same_runs(runs(a), runs(b), a, b, runs(a).size)
    same_clips(x, y, runs(a), a, b, tapes, holds, settings)
  }
}

spec fn differ_only_in_cards(a: [Item], b: [Item]) -> Bool {
  a.size == b.size and every index in 0..a.size {
    a[index] == b[index] or a[index] is :card(_) and b[index] is :card(_)
  }
}

spec fn have_same_clips(x: [Cut], y: [Cut]) -> Bool {
  x.size == y.size and every index in 0..x.size {
    x[index] == y[index] or x[index].shot is :card(_) and y[index].shot is :card(_)
  }
}

proof fn same_runs(x: [Run], y: [Run], a: [Item], b: [Item], count: Int) {
  require differ_only_in_cards(a, b), 0 <= count <= x.size
  require covers_in_order(x, a.size), every run in x { is_whole(run, a) }
  require covers_in_order(y, b.size), every run in y { is_whole(run, b) }

  claim count <= y.size and every index in 0..count { x[index] == y[index] }
  claim count < x.size or x == y

  if count > 0 { same_runs(x, y, a, b, count - 1) }
}

// This is what `list` claims of its result.
spec fn are_cuts_of(
  cuts: [Cut],
  all: [Run],
  items: [Item],
  tapes: [Tape],
  holds: Holds,
  settings: Settings,
) -> Bool {
  cuts.size == all.size
    and (every run in all { run.to <= items.size })
    and every index in 0..cuts.size {
      cuts[index].from == all[index].from
        and cuts[index].to == all[index].to
        and is_faithful(cuts[index], items, tapes, holds, settings)
        and is_linked(cuts, index, all, items, tapes)
    }
}

proof fn same_clips(
  x: [Cut],
  y: [Cut],
  all: [Run],
  a: [Item],
  b: [Item],
  tapes: [Tape],
  holds: Holds,
  settings: Settings,
) {
  require differ_only_in_cards(a, b)
  require are_cuts_of(x, all, a, tapes, holds, settings),
    are_cuts_of(y, all, b, tapes, holds, settings)

  claim have_same_clips(x, y)

  same_chains(x, y, all, a, b, tapes, holds, settings, all.size)
  same_frames(x, y, all, a, b, tapes, holds, settings, all.size)
}

// Each of the first `count` clips starts where the one that it meets stops, so they agree in turn.
proof fn same_frames(
  x: [Cut],
  y: [Cut],
  all: [Run],
  a: [Item],
  b: [Item],
  tapes: [Tape],
  holds: Holds,
  settings: Settings,
  count: Int,
) {
  require differ_only_in_cards(a, b), 0 <= count <= all.size
  require are_cuts_of(x, all, a, tapes, holds, settings),
    are_cuts_of(y, all, b, tapes, holds, settings)
  require every index in 0..all.size {
    if x[index].shot is :clip(p) and y[index].shot is :clip(q) { p.unbroken == q.unbroken }
  }

  claim every index in 0..count {
    if x[index].shot is :clip(p) and y[index].shot is :clip(q) { p.frames == q.frames }
  }

  if count > 0 {
    at = count - 1
    same_frames(x, y, all, a, b, tapes, holds, settings, at)
    prove every earlier in 0..at {
      are_joined(all, earlier, at, a, tapes) == are_joined(all, earlier, at, b, tapes)
    }

    if x[at].shot is :clip(p) and y[at].shot is :clip(q) {
      prove p.frames.start == q.frames.start
      prove p.frames == q.frames
    }
  }
}

// The first `count` clips agree on where their unbroken clips begin, and the last on where they
// end.
proof fn same_chains(
  x: [Cut],
  y: [Cut],
  all: [Run],
  a: [Item],
  b: [Item],
  tapes: [Tape],
  holds: Holds,
  settings: Settings,
  count: Int,
) {
  require differ_only_in_cards(a, b), 0 <= count <= all.size
  require are_cuts_of(x, all, a, tapes, holds, settings),
    are_cuts_of(y, all, b, tapes, holds, settings)

  claim every index in 0..count {
    if x[index].shot is :clip(p) and y[index].shot is :clip(q) {
      p.unbroken.from == q.unbroken.from
    }
  }

  claim every index in all.size - count..all.size {
    if x[index].shot is :clip(p) and y[index].shot is :clip(q) { p.unbroken.to == q.unbroken.to }
  }

  if count > 0 {
    same_chains(x, y, all, a, b, tapes, holds, settings, count - 1)
    at = all.size - count
    prove every later in at + 1..all.size {
      are_joined(all, at, later, a, tapes) == are_joined(all, at, later, b, tapes)
    }

    if x[at].shot is :clip(p) and y[at].shot is :clip(q) {
      prove every later in at + 1..all.size {
        if are_joined(all, at, later, a, tapes) { p.unbroken.to == q.unbroken.to }
      }

      prove p.unbroken.to == q.unbroken.to
    }
  }
}
