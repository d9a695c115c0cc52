// Adds up a list of cuts.
import ./cuts { Cut }
import ./timecode { Rate }

// Returns the length of the film's clips in frames.
pub fn running_time(list: [Cut]) -> Size {
  claim result == clip_frames(list)

  var total: Size = 0
  for cut in list {
    if cut.shot is :clip(played) { total += played.frames.count() }
  }

  total
}

pub fn length_with_cards(list: [Cut], rate: Rate) -> Size {
  claim result == clip_frames(list) + card_frames(list, rate)

  running_time(list)
    + list.sum(cut => if cut.shot is :card(shown) { shown.frame_count(rate) } else { 0 })
}

pub spec fn clip_frames(list: [Cut]) -> Int {
  list.sum(cut => if cut.shot is :clip(played) {
    played.frames.stop - played.frames.start
  } else {
    0
  })
}

pub spec fn card_frames(list: [Cut], rate: Rate) -> Int {
  list.sum(cut => if cut.shot is :card(shown) { shown.frame_count(rate) } else { 0 })
}
