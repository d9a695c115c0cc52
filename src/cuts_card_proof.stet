// Proves that what's on a film's cards, including their lengths, makes no difference to its clips.
part of cuts

pub proof fn cards_leave_the_clips_alone(a: Material, b: Material) {
  require differ_only_in_cards(a, b)

  // `list` begins by calling `runs`, so this covers every film that can be cut.
  claim if runs(a.items) returns _
      and runs(b.items) returns _
      and list(a) returns x
      and list(b) returns y {
    have_same_clips(x, y) and totals.clip_frames(x) == totals.clip_frames(y)
  }

  if runs(a.items) returns all
      and runs(b.items) returns others
      and list(a) returns x
      and list(b) returns y {
    same_runs(all, others, a, b, all.size)
    same_clips(x, y, all, a, b)
  }
}

spec fn differ_only_in_cards(a: Material, b: Material) -> Bool {
  a.tapes == b.tapes
    and identical(a.holds, b.holds)
    and a.settings == b.settings
    and a.items.size == b.items.size
    and every index in 0..a.items.size {
      a.items[index] == b.items[index] or a.items[index] is :card(_) and b.items[index] is :card(_)
    }
}

spec fn have_same_clips(x: [Cut], y: [Cut]) -> Bool {
  x.size == y.size and every index in 0..x.size {
    x[index] == y[index] or x[index].shot is :card(_) and y[index].shot is :card(_)
  }
}

// This is what `runs` claims of its result.
spec fn are_runs_of(all: [Run], items: [Item]) -> Bool {
  covers_in_order(all, items.size)
    and every run in all { is_whole(run, items) and has_its_footage(run, items) }
}

// This is what `list` claims of its result.
spec fn are_cuts_of(cuts: [Cut], all: [Run], material: Material) -> Bool {
  cuts.size == all.size and every index in 0..cuts.size {
    is_faithful(cuts[index], all[index], material) and is_linked(cuts, index, all, material.tapes)
  }
}

proof fn same_runs(x: [Run], y: [Run], a: Material, b: Material, count: Int) {
  require differ_only_in_cards(a, b), 0 <= count <= x.size
  require are_runs_of(x, a.items), are_runs_of(y, b.items)

  claim count <= y.size and every index in 0..count { x[index] == y[index] }
  claim count < x.size or x == y

  if count > 0 { same_runs(x, y, a, b, count - 1) }
}

proof fn same_clips(x: [Cut], y: [Cut], all: [Run], a: Material, b: Material) {
  require differ_only_in_cards(a, b), are_cuts_of(x, all, a), are_cuts_of(y, all, b)

  claim have_same_clips(x, y)

  same_chains(x, y, all, a, b, all.size)
  same_frames(x, y, all, a, b, all.size)
}

// The first `count` clips agree on where their unbroken clips begin, and the last on where they
// end.
proof fn same_chains(x: [Cut], y: [Cut], all: [Run], a: Material, b: Material, count: Int) {
  require differ_only_in_cards(a, b), are_cuts_of(x, all, a), are_cuts_of(y, all, b)
  require 0 <= count <= all.size

  claim every index in 0..count {
    if x[index].shot is :clip(p) and y[index].shot is :clip(q) {
      p.unbroken.from == q.unbroken.from
    }
  }

  claim every index in all.size - count..all.size {
    if x[index].shot is :clip(p) and y[index].shot is :clip(q) { p.unbroken.to == q.unbroken.to }
  }

  if count > 0 {
    same_chains(x, y, all, a, b, count - 1)
    at = all.size - count
    if x[at].shot is :clip(p) and y[at].shot is :clip(q) {
      prove every later in at + 1..all.size {
        if are_joined(all, at, later, a.tapes) { p.unbroken.to == q.unbroken.to }
      }

      prove p.unbroken.to == q.unbroken.to
    }
  }
}

// Each of the first `count` clips starts where the one that it meets stops, so they agree in turn.
proof fn same_frames(x: [Cut], y: [Cut], all: [Run], a: Material, b: Material, count: Int) {
  require differ_only_in_cards(a, b), are_cuts_of(x, all, a), are_cuts_of(y, all, b)
  require 0 <= count <= all.size
  require every index in 0..all.size {
    if x[index].shot is :clip(p) and y[index].shot is :clip(q) { p.unbroken == q.unbroken }
  }

  claim every index in 0..count {
    if x[index].shot is :clip(p) and y[index].shot is :clip(q) { p.frames == q.frames }
  }

  if count > 0 { same_frames(x, y, all, a, b, count - 1) }
}
