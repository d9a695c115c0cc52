// A tape's transcript, as the pieces that can be kept or deleted: its words, and its pauses.
import ./timecode { Millis }

// A shorter silence is just the gap between two words.
const shortest_pause = 700
const shortest_long_pause = 2000

pub data Word { text: Text, start: Millis, end: Millis } where start <= end

pub type Sound = word(Text) | pause

// Words overlap when people talk at once, so the word before a token needn't be the last to end.
// `heard_until` is when all the words before it have ended.
pub data Token { sound: Sound, start: Millis, end: Millis, heard_until: Millis } where start <= end

// A long pause ends a sentence and a paragraph, even in a transcript with no punctuation.
pub fn Token.is_long_pause(self) -> Bool {
  @sound is :pause and @end - @start >= shortest_long_pause
}

pub type Tape { pub readonly name: Text, pub readonly tokens: List<Token> }
  claim is_in_order(@tokens)
  claim was_really_heard(@tokens)
  claim has_no_short_pause(@tokens)

pub spec fn is_in_order(tokens: [Token]) -> Bool {
  every later in 0..tokens.size {
    every earlier in 0..later { comes_before(tokens[earlier], tokens[later]) }
  }
}

// Only words can overlap. Nobody is speaking during a pause.
pub spec fn comes_before(earlier: Token, later: Token) -> Bool {
  earlier.start <= later.start
    and later.heard_until >= if earlier.sound is :pause { earlier.start } else { earlier.end }
    and (earlier.sound is :word(_) and later.sound is :word(_) or earlier.end <= later.start)
}

// No `heard_until` is later than it has to be.
pub spec fn was_really_heard(tokens: [Token]) -> Bool {
  every index, token in tokens { ends_a_word(token.heard_until, tokens[..index]) }
}

pub spec fn ends_a_word(time: Int, tokens: [Token]) -> Bool {
  time == 0 or any token in tokens { token.sound is :word(_) and token.end == time }
}

pub spec fn has_no_short_pause(tokens: [Token]) -> Bool {
  every token in tokens {
    token.sound is not :pause or token.end - token.start >= shortest_pause
  }
}

// A word that was left off its tape couldn't be spared by the padding.
spec fn has_word(tokens: [Token], word: Word) -> Bool {
  any token in tokens {
    token.sound is :word(text)
      and text == word.text
      and token.start == word.start
      and token.end == word.end
  }
}

// The words may be in any order.
pub fn Tape.new(name: Str, take words: List<Word>) -> Tape {
  claim every word in old words { has_word(result.tokens, word) }

  words.sort_by(word => word.start)
  Tape { name, tokens: with_pauses(words) }
}

fn with_pauses(words: [Word]) -> List<Token> {
  proved require every later in 0..words.size {
    every earlier in 0..later { words[earlier].start <= words[later].start }
  }

  claim is_in_order(result)
  claim was_really_heard(result)
  claim has_no_short_pause(result)
  claim every word in words { has_word(result, word) }

  var tokens = List<Token>(), heard_until: Millis = 0
  for index, word in words {
    invariant ends_a_word(heard_until, tokens)
    invariant every token in tokens {
      index > 0
        and token.start <= words[index - 1].start
        and token.end <= heard_until
        and (token.sound is not :pause or token.end <= words[index - 1].start)
    }

    if index > 0 and word.start - heard_until >= shortest_pause {
      tokens.push(Token { sound: :pause, start: heard_until, end: word.start, heard_until })
    }

    tokens.push(Token { sound: :word(word.text), start: word.start, end: word.end, heard_until })
    heard_until = max(heard_until, word.end)
  }

  tokens
}
