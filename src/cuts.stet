// Turns the film's text into its list of cuts, which has a clip or a card for each run.
//
//   text      We met  CARD  at the pier.   It was raining.    (the pause before "It" is deleted)
//   runs      [----]  [--]  [----------]   [-------------]
//   chains    [------------------------]   [-------------]
//
// A chain's footage is first cut as if its cards weren't there, which gives one `Unbroken` clip.
// Each run of footage in the chain then gets a part of those frames, which starts where the part
// before it stopped. That's why a card adds no frame, and loses none.
part cuts_spec, cuts_card_proof

import ./card { Card }
import ./chain { are_cards, are_joined, chain_from, is_break, is_clear }
import ./clip { Frames, Settings, Unbroken }
import ./hold { Holds, hold_on }
import ./item { Item }
import ./run { Run, Stretch, covers_in_order, has_its_footage, is_whole, runs }
import ./tape { Tape }
import ./timecode { Rate }
import ./totals

// All of a film that has a say in its cuts.
pub data Material { items: [Item], tapes: [Tape], holds: read Holds, settings: Settings }

// `unbroken` is the clip of its whole chain, and `frames` is its own part of that.
pub data Clip { tape: Size, frames: Frames, is_spoken_over: Bool, unbroken: Unbroken }
pub type Shot = clip(Clip) | card(Card)

// What's shown for the film's items `from..to`.
pub data Cut { from: Size, to: Size, shot: Shot }

pub fn Cut.frame_count(self, rate: Rate) -> Size {
  match @shot {
    :clip(played) => played.frames.count()
    :card(shown) => shown.frame_count(rate)
  }
}

pub fn list(material: Material) -> List<Cut> {
  claim result.size == runs(material.items).size
  claim every index, cut in result {
    cut.from == runs(material.items)[index].from and cut.to == runs(material.items)[index].to
  }

  claim every index, cut in result { is_faithful(cut, runs(material.items)[index], material) }
  claim every index in 0..result.size {
    is_linked(result, index, runs(material.items), material.tapes)
  }

  all = runs(material.items)
  var found = List<Cut>()
  found.reserve(all.size)
  while found.size < all.size { add_chain(edit found, all, material) }

  found
}

// Adds the cuts for the next chain, or for a card that's in none.
fn add_chain(edit found: List<Cut>, all: [Run], material: Material) {
  require found.size < all.size
  proved require is_break(all, found.size, material.tapes)

  spec had = (old found).size
  claim had < found.size <= all.size and found[..had] == old found
  claim is_break(all, found.size, material.tapes)
  claim every index in had..found.size {
    is_faithful(found[index], all[index], material) and is_linked(found, index, all, material.tapes)
  }

  chain = chain_from(all, found.size, material.tapes)
    else return found.push(card_cut(all[found.size], material))
  Stretch { tape, from, to } = chain.footage
  hold = hold_on(material.holds, chain.footage.last())
  frames = clip.frames(material.tapes[tape], from, to, hold, material.settings)
  unbroken = Unbroken { from, to, frames }

  var start = frames.start
  spec var previous = chain.first
  for index in chain.first..chain.last + 1 {
    invariant found.size == index and found[..chain.first] == old found
    invariant every done in chain.first..index {
      is_faithful(found[done], all[done], material)
        and is_linked(found, done, all, material.tapes)
        and if found[done].shot is :clip(played) { played.unbroken == unbroken }
    }

    invariant if index == chain.first {
      start == frames.start
    } else {
      chain.first <= previous < index
        and found[previous].shot is :clip(before)
        and before.frames.stop == start
        and all[previous].footage is some(done)
        and unbroken.can_cut(start, material.tapes[tape], done.to, material.settings.rate)
        and are_cards(all, previous + 1, index)
    }

    run = all[index]
    if run.footage is some(own) {
      played = clip_for(own, unbroken, start, material)
      found.push(Cut { from: run.from, to: run.to, shot: :clip(played) })
      start = played.frames.stop
      spec previous = index
    } else {
      found.push(card_cut(run, material))
    }
  }
}

fn card_cut(run: Run, material: Material) -> Cut {
  Cut { from: run.from, to: run.to, shot: :card(run.card(material.items)) }
}

// Returns the part of the unbroken clip that begins at the frame `start`, and plays this footage.
fn clip_for(own: Stretch, unbroken: Unbroken, start: Size, material: Material) -> Clip {
  proved require material.tapes.get(own.tape) is some(source)
    and unbroken.from <= own.from
    and own.to <= unbroken.to <= source.tokens.size
    and is_clean(unbroken, clip.overlaps_deleted_word(source, own.from, own.to), own.tape, material)
    and (unbroken.from == own.from and unbroken.to == own.to or is_clear(own, material.tapes))
    and unbroken.can_cut(start, source, own.from, material.settings.rate)
    and only_holds_move(start, unbroken, source, own.from, material)

  claim is_clip_of(result, own, material)
  claim result.unbroken == unbroken and result.frames.start == start
  claim unbroken.can_cut(
    result.frames.stop,
    material.tapes[own.tape],
    own.to,
    material.settings.rate,
  )

  source = material.tapes[own.tape]
  hold = hold_on(material.holds, own.last())
  proof clip.cuts_are_in_order(unbroken, source, own.from, own.to, material.settings)
  Clip {
    tape: own.tape,
    frames: unbroken.part(source, own.from, own.to, start, hold, material.settings),
    is_spoken_over: clip.is_spoken_over(source, own.from, own.to),
    unbroken,
  }
}
