// `hello` and `refusal` are in transcript.tests.

const word_a = `{"word":"a","start":1,"end":2}`
const word_b = `{"word":"b","start":3.1,"end":4}`

// The words at the top are out of order.
const top_list = "\"words\":[" + word_b + "," + word_a + "],"

// Returns a file with b and a at the top, and a segment for each of these lists of entries.
fn with_both_lists(segments: [[Str]]) -> Text {
  written = segments.map(entries => "\{\"text\":\"a\",\"words\":[{entries.join(",")}]}")
  "\{{top_list}\"segments\":[{written.join(",")}]}"
}

fn with_wordless_segment(text: Str) -> Text {
  [
    `{"segments":[{"text":"a","words":[{"word":"a","start":1,"end":2}]},`,
    `{"start":2.1,"end":3,"text":"X","words":[]},`.replace("X", text),
    `{"text":"b","words":[{"word":"b","start":3.1,"end":4}]}]}`,
  ].join("")
}

// What a segment says, and how its own list of words is written.
type Listing = absent | null | empty | timed
data DrawnSegment { is_speech: Bool, listing: Listing }

fn json_object(text: Str, listing: Listing, words: [Word], rest: Str = "") -> Text {
  entries = words.map(word => {
    "\{\"word\": \"{word.text}\", \"start\": {word.start / 1000}, \"end\": {word.end / 1000}}"
  })

  list = match listing {
    :absent => ""
    :null => `, "words": null`
    :empty => `, "words": []`
    :timed => ", \"words\": [{entries.join(", ")}]"
  }

  "\{\"text\": \"{text}\"{list}{rest}}"
}

test "both of Whisper's layouts are read" {
  words = `{"words": [{"word": " Hello,", "start": 1.2399999999, "end": 62.5, "probability": 0.9}]}`
  expect parse(:json, words) == hello()
  expect parse(:json, `{"segments": [` + words + "," + words + "]}") == hello() + hello()
}

test "the segments are read if the list of words at the top is empty" {
  text = `{"words":[],"segments":[{"words":[{"word":"Hello","start":1,"end":2}]}]}`
  expect parse(:json, text) == [Word { text: "Hello", start: 1000, end: 2000 }]
}

test "a segment that has speech but no words is refused" {
  speech = each("secret", "1994", "(é)", "海", "٣")
  expect refusal(:json, with_wordless_segment(speech))
    == "segment 2 has speech but no word times: \"{speech}\""
}

test "a segment with no letter or digit is silence" {
  words = parse(:json, with_wordless_segment(each("", " ", "...", "♪ …")))
  expect tape.Tape.new("tape", words).tokens.map(token => (token.sound, Int(token.start)))
    == [(:word("a"), 1000), (:pause, 2000), (:word("b"), 3100)]
}

test "a file that has speech but no words is refused" {
  text = each(
    `{"text":"Hello","words":[]}`,
    `{"text":"Hello","segments":[]}`,
    `{"text":"Hello","words":[],"segments":[{"text":"","words":[]}]}`,
  )
  expect refusal(:json, text) == "its text has speech but no word times"
}

test "a silent tape has no words" {
  text = each(
    `{"text":"","segments":[]}`,
    `{"words":[]}`,
    `{"text":null,"words":[],"segments":null}`,
    `{"text":"...","words":[],"segments":[{"text":"..."}]}`,
  )
  expect parse(:json, text).is_empty()
}

test "JSON with no list of words isn't taken for a silent tape" {
  expect refusal(:json, each(`{}`, `[]`, `{"text":""}`, `{"segments":[{}]}`)) != "accepted"
}

test "the more that a file has at its top, the less it needs of its segments" {
  (segments, may_have_no_top, may_have_empty_top) = each(
    (`[{"words":[]}]`, true, true),
    ("null", false, true),
    (`[{}]`, false, true),
    (`[{"words":null}]`, false, true),
    ("7", false, false),
    ("[7]", false, false),
    (`[{"words":7}]`, false, false),
    (`[{"text":7,"words":[]}]`, false, false),
    (`[{"text":"Hello","words":[]}]`, false, false),
  )
  (top, is_accepted) = each(
    ("", may_have_no_top),
    (`"words":null,`, may_have_no_top),
    (`"words":[],`, may_have_empty_top),
    (top_list[..], true),
  )
  expect (refusal(:json, "\{{top}\"segments\":{segments}}") == "accepted") == is_accepted
}

test "a word that's timed in a segment but missing from the top is refused" {
  expect refusal(:json, with_both_lists([[word_a], [`{"word":" secret","start":2,"end":3}`]]))
    == `segment 2 has a word that the list at the top lacks: "secret"`
}

test "segments may repeat the words at the top, with other spellings or times" {
  entry = each(
    "",
    `{"word":"b","start":3.1,"end":4}`,
    `{"word":"Bee.","start":3,"end":4.1}`,
    `{"word":"b"}`,
    `{"word":"...","start":2,"end":3}`,
  )
  expect parse(:json, with_both_lists([[word_a], [entry]])).map(word => word.text) == ["b", "a"]
}

test "a segment's badly written word is refused, even with words at the top" {
  entry = each(
    `{"word":"secret","start":"2.1","end":"2.5"}`,
    `{"word":"secret","start":-0.01,"end":2.5}`,
    `{"word":"secret","start":2.5,"end":2.49}`,
    `{"word":"secret","start":2.1}`,
    `{"word":"secret","start":NaN,"end":NaN}`,
    `{"text":"secret","start":2.1,"end":2.5}`,
  )
  expect refusal(:json, with_both_lists([[word_a, entry, word_b]])).starts_with("segment 1")
}

test "a segment's word is passed over if it has no times, or a listed word covers its middle" {
  entry = each(
    `{"word":"secret"}`,
    `{"word":"secret","start":null,"end":null}`,
    `{"word":"secret","start":1.6,"end":2.4}`,
  )
  expect parse(:json, with_both_lists([[word_a, entry, word_b]])).map(word => word.text)
    == ["b", "a"]
}

// Each member of the entry is left out, or written in one of these ways. A word at the top is being
// spoken from 1 s to 2 s, so no entry is refused as unlisted.
test "a segment's entry is refused unless it's well written or has no time, however it's written" {
  times: List<Text> = [
    "",
    "null",
    "1.2",
    "1.8",
    "-1",
    "1e30",
    "NaN",
    "-Infinity",
    `"1.5"`,
    "true",
    "[]",
  ]
  spellings: List<Text> = ["", "null", `"secret"`, `"..."`, "7", "NaN"]
  for start in times {
    for end in times {
      for word in spellings {
        members = [("word", word), ("start", start), ("end", end)]
          .filter(((_, value)) => not value.is_empty())
          .map(((name, value)) => "\"{name}\": {value}")
        text = with_both_lists([[word_a, "\{{members.join(", ")}}", word_b]])
        is_untimed = start is "" | "null" and end is "" | "null"
        is_good = word.starts_with("\"")
          and start is "1.2" | "1.8"
          and end is "1.2" | "1.8"
          and start <= end
        outcome = refusal(:json, text)
        expect if is_untimed or is_good {
          outcome == "accepted"
        } else {
          outcome.starts_with("segment 1, word 2: ")
        }

        // With nothing at the top, an entry needs its times too.
        alone = refusal(:json, text.replace(top_list, ""))
        expect if is_good { alone == "accepted" } else { alone.starts_with("segment 1, word 2: ") }
      }
    }
  }
}

test "a JSON file is refused, or has all of its speech, wherever its words are listed" (
  segments: [DrawnSegment; 3],
  has_text: Bool,
) {
  top: Listing = each(:absent, :null, :empty, :timed)
  var spoken = List<Word>(), written = List<Text>()
  for index, segment in segments {
    word = Word { text: "word{index}", start: index * 2000, end: index * 2000 + 1000 }
    words: List<Word> = if segment.is_speech { [word] } else { [] }
    written.push(
      json_object(if segment.is_speech { word.text } else { "..." }, segment.listing, words)
    )
    spoken.append(words)
  }

  whole_text = if has_text { spoken.map(word => word.text).join(" ") } else { "" }
  has_segments = not has_text or each(true, false)
  rest = if has_segments { ", \"segments\": [{written.join(", ")}]" } else { "" }
  words = parse(:json, json_object(whole_text, top, spoken, rest)) catch _ {
    expect top is not :timed
    expect not has_segments or segments.any(segment => segment.listing is not :timed)
    return
  }

  expect words == spoken
}

test "with words in both places, a file is refused unless the top has them all, or none" (
  listed_at: [(Bool, Bool); 4],
) {
  var spoken = List<Word>(), at_top = List<Word>(), written = List<Text>()
  for index, (is_at_top, is_in_segment) in listed_at {
    word = Word { text: "word{index}", start: index * 1000, end: index * 1000 + 1000 }
    if is_at_top or is_in_segment { spoken.push(word) }
    if is_at_top { at_top.push(word) }
    if is_in_segment { written.push(json_object(word.text, :timed, [word])) }
  }

  text = json_object("", :timed, at_top, ", \"segments\": [{written.join(", ")}]")
  if at_top.is_empty() or at_top == spoken {
    expect parse(:json, text) == spoken
  } else {
    expect refusal(:json, text).starts_with("segment ")
  }
}

test "a score that Whisper wrote as NaN is passed over, but such a time is refused" {
  text = [
    `{"text": " Hello,", "segments": [{"id": 0, "seek": 0, "start": 1.24, "end": 62.5,`,
    `"text": " Hello,", "tokens": [50364, 2425, 11], "temperature": 0.0,`,
    `"avg_logprob": -Infinity, "compression_ratio": 0.43, "no_speech_prob": NaN, "words":`,
    `[{"word": " Hello,", "start": 1.24, "end": 62.5, "probability": NaN}]}], "language": "en"}`,
  ].join(" ")
  expect parse(:json, text) == hello()
  expect refusal(:json, text.replace("62.5", each("NaN", "Infinity"))).contains("words[0].end")
}

test "a word whose times are both NaN is reported only once the segments have no other mistake" {
  (nan, unlisted) = (`{"word":"a","start":NaN,"end":NaN}`, `{"word":"x","start":2,"end":3}`)
  expect refusal(:json, with_both_lists([[nan], [unlisted, `{"start":1}`]])).contains("top lacks")
  expect refusal(:json, with_both_lists([[nan]]))
    == `segment 1, word 1: "segments[0].words[0].start": is a string, so read it with text`
}
