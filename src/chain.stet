// Finds the chains among the film's runs. Two runs are joined if they'd be one but for the title
// cards between them, and neither is spoken over. A chain is all the runs that are joined in a row,
// with those cards. A run of footage that's joined to no other is a chain by itself.
import ./clip
import ./run { Run, Stretch }
import ./tape { Tape }

// The runs `first..=last`, and all of their footage.
pub data Chain { first: Size, last: Size, footage: Stretch }

// Returns the chain that begins with the run `first`, or none if that's a card.
pub fn chain_from(all: [Run], first: Size, tapes: [Tape]) -> Chain? {
  require first < all.size

  claim (result is none) == (all[first].footage is none)
  claim if result is some(found) { found.first == first and is_chain(found, all, tapes) }
  claim if result is some(found) {
    every later in found.last + 1..all.size { not are_joined(all, found.last, later, tapes) }
  }

  var latest = try all[first].footage
  var chain = Chain { first, last: first, footage: latest }
  source = tapes[latest.tape]
  for index in first + 1..all.size {
    invariant is_chain(chain, all, tapes) and all[chain.last].footage == latest
    invariant chain.last < index and are_cards(all, chain.last + 1, index)

    next = all[index].footage else continue
    if next.tape != latest.tape
        or next.from != latest.to
        or clip.is_spoken_over(source, latest.from, latest.to)
        or clip.is_spoken_over(source, next.from, next.to) {
      break
    }

    chain.last = index
    chain.footage.to = next.to
    latest = next
  }

  chain
}

// The runs of footage in the chain are joined, and its footage goes from the first to the last.
pub spec fn is_chain(chain: Chain, all: [Run], tapes: [Tape]) -> Bool {
  Chain { first, last, footage } = chain
  first <= last < all.size
    and all[first].footage?.from == footage.from
    and all[last].footage?.to == footage.to
    and (last == first or is_clear(footage, tapes))
    and every index in first..last + 1 {
      if all[index].footage is some(own) {
        own.tape == footage.tape
          and footage.from <= own.from
          and own.to <= footage.to
          and (last == first or is_clear(own, tapes))
          and (index == first
            or any earlier in first..index { are_joined(all, earlier, index, tapes) })
          and (index == last
            or any later in index + 1..last + 1 { are_joined(all, index, later, tapes) })
      }
    }
}

// Only cards part these two runs, which are consecutive on one tape, and neither is spoken over.
pub spec fn are_joined(all: [Run], earlier: Int, later: Int, tapes: [Tape]) -> Bool {
  all[earlier].footage is some(a)
    and all[later].footage is some(b)
    and a.tape == b.tape
    and a.to == b.from
    and is_clear(a, tapes)
    and is_clear(b, tapes)
    and are_cards(all, earlier + 1, later)
}

pub spec fn are_cards(all: [Run], from: Int, to: Int) -> Bool {
  every index in from..to { all[index].footage is none }
}

// The tape has these tokens, and no other word is spoken over them.
pub spec fn is_clear(footage: Stretch, tapes: [Tape]) -> Bool {
  tapes.get(footage.tape) is some(source)
    and footage.to <= source.tokens.size
    and not clip.overlaps_deleted_word(source, footage.from, footage.to)
}

// No run before this position is joined to one from there on.
pub spec fn is_break(all: [Run], position: Int, tapes: [Tape]) -> Bool {
  every earlier in 0..position {
    every later in position..all.size { not are_joined(all, earlier, later, tapes) }
  }
}
