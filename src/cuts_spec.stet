// What `list` claims of each cut. None of this runs.
part of cuts

// The cut is for just this run's items. A card shows what was typed, and footage makes a clip.
spec fn is_faithful(cut: Cut, run: Run, material: Material) -> Bool {
  cut.from == run.from and cut.to == run.to and match cut.shot {
    :card(shown) =>
      run.footage is none and material.items.get(run.from) is some(:card(typed)) and shown == typed
    :clip(played) => run.footage is some(own) and is_clip_of(played, own, material)
  }
}

// A clip comes from its words' own tape, and has its share of an unbroken clip that's cut cleanly.
// A clip that's spoken over has the whole of one.
spec fn is_clip_of(played: Clip, own: Stretch, material: Material) -> Bool {
  Clip { frames, unbroken, .. } = played
  material.tapes.get(own.tape) is some(source)
    and played.tape == own.tape
    and clip.is_share(frames, unbroken, source, own.from, own.to, material.settings.rate)
    and stops_at_its_cut(played, own, material)
    and only_holds_move(frames.start, unbroken, source, own.from, material)
    and only_holds_move(frames.stop, unbroken, source, own.to, material)
    and is_clean(unbroken, played.is_spoken_over, own.tape, material)
    and played.is_spoken_over == clip.overlaps_deleted_word(source, own.from, own.to)
    and (not played.is_spoken_over or unbroken.from == own.from and unbroken.to == own.to)
}

// A part stops where the unbroken clip is cut, unless the hold before it has already gone further.
spec fn stops_at_its_cut(played: Clip, own: Stretch, material: Material) -> Bool {
  hold = hold_on(material.holds, own.last())
  stop = played.unbroken.cut_before(material.tapes[own.tape], own.to, hold, material.settings)
  played.frames.stop == max(played.frames.start, stop)
}

// `edge` is the frame at which two parts meet, before this token. A hold on an earlier part can
// move it, so it isn't always where the padding would put it. In a film with no holds, it is.
spec fn only_holds_move(
  edge: Int,
  unbroken: Unbroken,
  source: Tape,
  token: Size,
  material: Material,
) -> Bool {
  not material.holds.is_empty()
    or edge == unbroken.cut_before(source, token, none, material.settings)
}

// It has the frames that its words would have with no cards. They play those words and spare all
// the others, unless there's a flag to say otherwise.
spec fn is_clean(unbroken: Unbroken, is_flagged: Bool, tape: Size, material: Material) -> Bool {
  Unbroken { from, to, frames } = unbroken
  (source, settings) = (material.tapes[tape], material.settings)
  hold = hold_on(material.holds, Stretch { tape, from, to }.last())
  frames == clip.frames(source, from, to, hold, settings)
    and clip.plays_kept_words(frames, source, from, to, settings.rate)
    and clip.spares_deleted_words(frames, source, from, to, settings.rate)
    and clip.spares_half_of_pauses(frames, source, from, to, hold, settings.rate)
    and clip.adds_only_padding(frames, source, from, to, hold, settings)
    and clip.plays_its_hold(frames, source, from, to, hold, settings.rate)
    and (is_flagged or not clip.plays_deleted_word(frames, source, from, to, settings.rate))
}

// A clip meets the one that it's joined to. Where it's joined to none, its unbroken clip ends too.
spec fn is_linked(cuts: [Cut], index: Int, all: [Run], tapes: [Tape]) -> Bool {
  if cuts[index].shot is :clip(played) and all[index].footage is some(own) {
    (played.unbroken.from == own.from
        or any earlier in 0..index { are_joined(all, earlier, index, tapes) })
      and (played.unbroken.to == own.to
        or any later in index + 1..all.size { are_joined(all, index, later, tapes) })
      and every earlier in 0..index {
        if are_joined(all, earlier, index, tapes) {
          cuts[earlier].shot is :clip(before)
            and before.unbroken == played.unbroken
            and before.frames.stop == played.frames.start
        }
      }
  } else {
    true
  }
}
