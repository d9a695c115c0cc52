// Lays the film's clips and cards end to end, as a video editor will play them.
import ./clip { Frames }
import ./cuts { Cut }
import ./film { Film }
import ./timecode { Rate }
import ./totals

// `cut` is a position in the list of cuts. `source` counts from timecode zero, and not from the
// tape's first frame.
pub data Event { cut: Size, source: Frames, in_film: Frames }

// `list` is the film's list of cuts.
pub fn events(film: Film, list: [Cut]) -> List<Event> {
  claim result.map(event => event.cut)
    == range_list(0, list.size).filter(index => has_frames(list[index], film.settings.rate))
  claim every event in result {
    event.cut < list.size and plays(event, list[event.cut], film)
  }

  claim has_no_gap_or_overlap(result)
  claim (result.last()?.in_film.stop else 0)
    == totals.clip_frames(list) + totals.card_frames(list, film.settings.rate)

  // This runs for every key, so each tape's start is looked up just once.
  first_frames = List.filled_by(film.tapes.value.size, tape => film.first_frame(tape))
  var found = List<Event>(), now: Size = 0
  found.reserve(list.size)
  for index, cut in list {
    invariant now == (found.last()?.in_film.stop else 0)
    invariant now
      == totals.clip_frames(list[..index]) + totals.card_frames(list[..index], film.settings.rate)

    length = cut.frame_count(film.settings.rate)
    if length == 0 { continue }

    start = if cut.shot is :clip(played) {
      first_frames[played.tape] + played.frames.start
    } else {
      0
    }

    found.push(Event {
      cut: index,
      source: Frames { start, stop: start + length },
      in_film: Frames { start: now, stop: now + length },
    })

    now += length
  }

  found
}

spec fn has_frames(cut: Cut, rate: Rate) -> Bool {
  match cut.shot {
    :clip(played) => played.frames.start < played.frames.stop
    :card(shown) => shown.frame_count(rate) > 0
  }
}

// The event has just this cut's frames, and takes as many in the film.
spec fn plays(event: Event, cut: Cut, film: Film) -> Bool {
  event.in_film.count() == event.source.count() and match cut.shot {
    :clip(played) => event.source.start == film.first_frame(played.tape) + played.frames.start
      and event.source.stop == film.first_frame(played.tape) + played.frames.stop
    :card(shown) =>
      event.source.start == 0 and event.source.stop == shown.frame_count(film.settings.rate)
  }
}

spec fn has_no_gap_or_overlap(all: [Event]) -> Bool {
  every index, event in all {
    event.in_film.start == if index == 0 { 0 } else { all[index - 1].in_film.stop }
  }
}
