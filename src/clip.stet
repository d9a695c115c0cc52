// Finds the frames that a stretch of one tape plays. From the clip's point of view, every other
// word on that tape is deleted. Title cards may then part the clip, without changing its frames.
import ./hold { Hold }
import ./tape { Tape, Token }
import ./timecode { Millis, Rate }

// `padding` is the silence that's kept on each side of a clip, where there's room.
pub data Settings { rate: Rate = :fps_25, padding: Millis = 200 }

// `start` is the first frame that's played, and `stop` is the first that isn't.
pub data Frames { start: Size, stop: Size } where start <= stop

pub fn Frames.count(self) -> Size { @stop - @start }

// Returns the frames for the tokens `from..to`. There are none if a very short word has no whole
// frame to itself between its neighbors. A hold takes the place of the padding at the end.
pub fn frames(tape: Tape, from: Size, to: Size, hold: Hold?, settings: Settings) -> Frames {
  require from < to <= tape.tokens.size

  claim spares_deleted_words(result, tape, from, to, settings.rate)
  claim spares_half_of_pauses(result, tape, from, to, hold, settings.rate)
  claim plays_kept_words(result, tape, from, to, settings.rate)
  claim adds_only_padding(result, tape, from, to, hold, settings)
  claim plays_its_hold(result, tape, from, to, hold, settings.rate)
  claim overlaps_deleted_word(tape, from, to)
    or not plays_deleted_word(result, tape, from, to, settings.rate)

  rate = settings.rate
  kept_start = tape.tokens[from].start
  kept_end = latest_end(tape.tokens[from..to])

  // Padding rounds outward, and the limits on it round inward.
  padded_start = rate.round_down(max(kept_start - settings.padding, 0))
  padded_stop = rate.round_up(kept_end + end_padding(hold, settings))
  start = max(padded_start, rate.round_up(silence_begins(tape, from)))
  latest_stop = if earlier_word_outlasts(tape, from, kept_end) {
    rate.round_down(kept_end)
  } else if tape.tokens.get(to) is some(next) {
    rate.round_down(max(silence_ends(next, hold), kept_end))
  } else if hold is not none {
    padded_stop
  } else {
    rate.round_up(kept_end)  // This is the last frame that the tape is known to have.
  }

  Frames { start, stop: max(start, min(padded_stop, latest_stop)) }
}

// A clip reaches a deleted word only where a kept word is still being spoken, so never by padding.
pub spec fn spares_deleted_words(clip: Frames, tape: Tape, from: Int, to: Int, rate: Rate) -> Bool {
  has_no_lead = rate.begins_from(clip.start, tape.tokens[from].start)
  has_no_tail = any kept in tape.tokens[from..to] { rate.begins_by(clip.stop, kept.end) }
  clip.start == clip.stop or every index, deleted in tape.tokens {
    if deleted.sound is :pause {
      true
    } else if index < from {
      is_outlasted = any kept in tape.tokens[from..to] { deleted.end <= kept.end }
      (has_no_lead or rate.begins_from(clip.start, deleted.end)) and (has_no_tail or is_outlasted)
    } else {
      index < to or has_no_tail or rate.begins_by(clip.stop, deleted.start)
    }
  }
}

// A clip goes no further than the middle of a deleted pause, or with a hold, than its end. Both
// sides are doubled, since the middle may fall between two milliseconds.
pub spec fn spares_half_of_pauses(
  clip: Frames,
  tape: Tape,
  from: Int,
  to: Int,
  hold: Hold?,
  rate: Rate,
) -> Bool {
  clip.start == clip.stop or every index, deleted in tape.tokens {
    if deleted.sound is not :pause {
      true
    } else if index < from {
      rate.begins_from(2 * clip.start, deleted.start + deleted.end)
    } else if hold is not none {
      index < to or rate.begins_by(clip.stop, deleted.end)
    } else {
      index < to or rate.begins_by(2 * clip.stop, deleted.start + deleted.end)
    }
  }
}

// Every frame has some of the kept passage or its padding in it.
pub spec fn adds_only_padding(
  clip: Frames,
  tape: Tape,
  from: Int,
  to: Int,
  hold: Hold?,
  settings: Settings,
) -> Bool {
  (rate, padding) = (settings.rate, settings.padding)
  tail = if hold is some(held) { held.units } else { padding }
  not rate.begins_by(clip.start + 1, tape.tokens[from].start - padding)
    and any kept in tape.tokens[from..to] { not rate.begins_from(clip.stop - 1, kept.end + tail) }
}

// A clip that has a hold lasts until it's over, or one more frame would reach a deleted word.
pub spec fn plays_its_hold(
  clip: Frames,
  tape: Tape,
  from: Int,
  to: Int,
  hold: Hold?,
  rate: Rate,
) -> Bool {
  held = hold else return true
  (every kept in tape.tokens[from..to] { rate.begins_from(clip.stop, kept.end + held.units) })
    or any index, deleted in tape.tokens {
      if deleted.sound is :pause {
        index >= to and not rate.begins_by(clip.stop + 1, deleted.end)
      } else if index < from {
        every kept in tape.tokens[from..to] { kept.end < deleted.end }
      } else {
        index >= to and not rate.begins_by(clip.stop + 1, deleted.start)
      }
    }
}

// One more frame at each end would more than cover every kept word and pause.
pub spec fn plays_kept_words(clip: Frames, tape: Tape, from: Int, to: Int, rate: Rate) -> Bool {
  every kept in tape.tokens[from..to] {
    not rate.begins_from(clip.start - 1, kept.start) and not rate.begins_by(clip.stop + 1, kept.end)
  }
}

// Some instant of the clip is an instant of a deleted word.
pub spec fn plays_deleted_word(clip: Frames, tape: Tape, from: Int, to: Int, rate: Rate) -> Bool {
  clip.start < clip.stop and any index, deleted in tape.tokens {
    deleted.sound is :word(_)
      and (index < from or index >= to)
      and not rate.begins_from(clip.start, deleted.end)
      and not rate.begins_by(clip.stop, deleted.start)
  }
}

// Of a deleted word and a kept one, the later begins before the earlier has ended.
pub spec fn overlaps_deleted_word(tape: Tape, from: Int, to: Int) -> Bool {
  any index, deleted in tape.tokens {
    deleted.sound is :word(_) and any kept in tape.tokens[from..to] {
      kept.sound is :word(_)
        and (index < from and kept.start < deleted.end or index >= to and deleted.start < kept.end)
    }
  }
}

// Returns whether a deleted word overlaps the tokens `from..to`, so that no cut could remove it.
// This is the "spoken over" warning.
pub fn is_spoken_over(tape: Tape, from: Size, to: Size) -> Bool {
  require from < to <= tape.tokens.size

  claim result == overlaps_deleted_word(tape, from, to)

  earlier_word_outlasts(tape, from, tape.tokens[from].start)
    or tape.tokens.get(to) is some(next) and next.start < latest_end(tape.tokens[from..to])
}

// Returns whether a word before the token `from` is still being spoken at this time.
fn earlier_word_outlasts(tape: Tape, from: Size, time: Millis) -> Bool {
  tape.tokens[from].heard_until > time
}

fn latest_end(tokens: [Token]) -> Millis {
  require tokens.size > 0

  claim every token in tokens { token.end <= result }
  claim any token in tokens { token.end == result }

  last = tokens.max_by(token => token.end) else panic("there's at least one token")
  last.end
}

// Returns how far back padding may reach from the token `from`.
fn silence_begins(tape: Tape, from: Size) -> Millis {
  first = tape.tokens[from]
  previous_end = min(first.heard_until, first.start)
  if from > 0 and tape.tokens[from - 1].sound is :pause {
    first.start - share_of_pause(previous_end, first.start)
  } else {
    previous_end
  }
}

fn end_padding(hold: Hold?, settings: Settings) -> Millis { hold?.units else settings.padding }

// Returns how far padding may reach toward the token that follows a clip.
fn silence_ends(next: Token, hold: Hold?) -> Millis {
  match next.sound {
    :word(_) => next.start
    :pause if hold is not none => next.end
    :pause => next.start + share_of_pause(next.start, next.end)
  }
}

// The film's padding gets half of a deleted pause on each side, so that it never repeats a frame.
fn share_of_pause(start: Millis, end: Millis) -> Millis { (end - start) / 2 }

// The tokens `from..to`, and the frames that they play as one clip, with no cards among them.
pub data Unbroken { from: Size, to: Size, frames: Frames }

// Returns the share of the frames that goes to the tokens `from..to`, which cards have parted from
// the rest. Nobody may be talking across those cards. `start` is where the part before stopped.
pub fn Unbroken.part(
  self,
  tape: Tape,
  from: Size,
  to: Size,
  start: Size,
  hold: Hold?,
  settings: Settings,
) -> Frames {
  require @from <= from < to <= @to <= tape.tokens.size
  proved require plays_kept_words(@frames, tape, @from, @to, settings.rate)
  proved require from == @from and to == @to or not overlaps_deleted_word(tape, from, to)
  proved require @can_cut(start, tape, from, settings.rate)

  claim is_share(result, self, tape, from, to, settings.rate)
  claim result.start == start and result.stop == max(start, @cut_before(tape, to, hold, settings))
  claim @can_cut(result.stop, tape, to, settings.rate)

  // A hold can take so much of a pause that the next word hasn't room for all of its padding.
  Frames { start, stop: max(start, @cut_before(tape, to, hold, settings)) }
}

// A part that begins with this token can start at this frame, and lose less than a frame of a word.
pub spec fn Unbroken.can_cut(self, frame: Int, tape: Tape, token: Int, rate: Rate) -> Bool {
  @frames.start <= frame <= @frames.stop
    and (token > @from or frame == @frames.start)
    and every index in token..@to {
      tape.tokens[index].sound is :pause
        or not rate.begins_from(frame - 1, tape.tokens[index].start)
    }
}

// A part lies inside the unbroken clip, and has any end that it shares with it. One more frame at
// each end would more than cover its own words.
pub spec fn is_share(
  part: Frames,
  whole: Unbroken,
  tape: Tape,
  from: Int,
  to: Int,
  rate: Rate,
) -> Bool {
  whole.from <= from < to <= whole.to <= tape.tokens.size
    and whole.frames.start <= part.start
    and part.stop <= whole.frames.stop
    and (from > whole.from or part.start == whole.frames.start)
    and (to < whole.to or part.stop == whole.frames.stop)
    and every kept in tape.tokens[from..to] {
      if kept.sound is :word(_) {
        not rate.begins_from(part.start - 1, kept.start)
          and not rate.begins_by(part.stop + 1, kept.end)
      }
    }
}

// Returns the frame at which a part that begins with this token starts, and the one before stops.
// `hold` is that of the part before.
pub fn Unbroken.cut_before(self, tape: Tape, token: Size, hold: Hold?, settings: Settings) -> Size {
  if token == @from { return @frames.start }
  if token == @to { return @frames.stop }
  meeting_point(tape, token, hold, settings).clamp(@frames.start, @frames.stop)
}

// Only a hold can take one cut past the next.
pub proof fn cuts_are_in_order(
  whole: Unbroken,
  tape: Tape,
  from: Size,
  to: Size,
  settings: Settings,
) {
  require whole.from <= from < to <= whole.to <= tape.tokens.size
  require from == whole.from or not overlaps_deleted_word(tape, from, to)

  claim whole.cut_before(tape, from, none, settings) <= whole.cut_before(tape, to, none, settings)
}

// Returns the frame at which two clips meet, if there's a card before this token. Beside a pause,
// a word keeps the padding or hold that it would have if the pause were deleted.
fn meeting_point(tape: Tape, token: Size, hold: Hold?, settings: Settings) -> Size {
  (rate, next) = (settings.rate, tape.tokens[token])
  if next.sound is :pause {
    padded_stop = rate.round_up(next.start + end_padding(hold, settings))
    min(padded_stop, rate.round_down(silence_ends(next, hold)))
  } else if tape.tokens[token - 1].sound is :pause {
    frames(tape, token, token + 1, none, settings).start
  } else {
    rate.round_middle(next.heard_until, next.start)
  }
}
