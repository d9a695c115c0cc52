// Reads Whisper's JSON, which lists its words at the top, in its segments or in both:
//
//   {"text": …, "words": [ENTRY, …], "segments": [{"text": …, "words": [ENTRY, …]}, …]}
//
// A well-written ENTRY is {"word": " Hello", "start": 1.2, "end": 1.5}. Other members are ignored.
part of transcript

type Layout =
  // The top has words, and they're the tape's. The segments are only checked against them.
  | words_at_top
  // The top has an empty list. The tape's words are those of any segments that have a list.
  | empty_top
  // The top has no list. The tape's words are in the segments, and every one must have a list.
  | segments_only

// Returns the items of what should be the list of segments, or of a segment's entries.
fn Layout.items(self, list: json.Node) -> json.Items {
  match self {
    :words_at_top => list.as_list() else json.no_items
    :empty_top => if list.has_value() { list.items() } else { json.no_items }
    :segments_only => list.items()
  }
}

fn from_json(text: Str) -> List<Word> {
  document = json.parse(json.make_strict(text, :null))  // Whisper's scores can be NaN.
  file = document.root()
  if not file.at("words").has_value() { return words_in_segments(file, :segments_only) }

  words = words_at_top(file)
  if words.is_empty() { return words_in_segments(file, :empty_top) }

  refuse_unlisted_words(file, words)
  refuse_non_finite_times(text)
  words
}

fn words_at_top(file: json.Node) -> List<Word> {
  var words = List<Word>()
  for entry in file.at("words").items() {
    words.push(json_word(entry) catch BadTime(e) {
      fail Unreadable { reason: "word {words.size + 1}: {e.message}" }
    })
  }

  words
}

// Fails if a segment, or the whole file, has speech but no words.
fn words_in_segments(file: json.Node, layout: Layout) -> List<Word> {
  var words = List<Word>()
  for segment in segments_of(file, layout) {
    count = words.size
    segment.each_word((take word) => words.push(word))
    if words.size == count and speech_in(segment.node) is some(speech) {
      fail Unreadable {
        reason: "segment {segment.number} has speech but no word times: \"{speech}\"",
      }
    }
  }

  if words.is_empty() and speech_in(file) is not none {
    fail Unreadable { reason: "its text has speech but no word times" }
  }

  words
}

// A segment may spell or time a word differently, so long as one at the top covers its middle.
fn refuse_unlisted_words(file: json.Node, at_top: [Word]) {
  segments = segments_of(file, :words_at_top)
  if segments.is_empty() { return }  // This saves the sort.

  listed = at_top.sorted_by(word => word.start)
  for segment in segments {
    segment.each_word((take word) => {
      middle = (word.start + word.end) / 2
      begun = listed[..listed.partition_point(each => each.start <= middle)]
      is_listed = begun.find_last_where(each => each.end >= middle) is not none
      if not is_listed and prose.has_letter_or_digit(word.text) {
        mistake = "a word that the list at the top lacks: \"{word.text}\""
        fail Unreadable { reason: "segment {segment.number} has {mistake}" }
      }
    })
  }
}

// NaN and Infinity were read as null, so an entry with only such times was taken to have none, and
// passed over. When they're read as text, that entry is refused as badly written.
fn refuse_non_finite_times(text: Str) {
  if not text.contains("NaN") and not text.contains("Infinity") { return }

  document = json.parse(json.make_strict(text, :text))
  for segment in segments_of(document.root(), :words_at_top) {
    segment.each_word(_ => {})
  }
}

// `number` counts from 1, as messages do.
data Segment { number: Size, node: json.Node, layout: Layout }

fn segments_of(file: json.Node, layout: Layout) -> List<Segment> {
  var segments = List<Segment>()
  for node in layout.items(file.at("segments")) {
    segments.push(Segment { number: segments.size + 1, node, layout })
  }

  segments
}

// Fails at an entry that isn't well written, unless it has no times and the words are at the top.
fn Segment.each_word(self, visit: fn(take Word) fails Unreadable) {
  for index, entry in @layout.items(@node.at("words")).list() {
    if @layout is :words_at_top and is_untimed(entry) { continue }

    visit(json_word(entry) catch e {
      mistake = match e {
        BadTime(time) => "{time.message}"
        json.Error(shape) => "{shape}"
      }

      fail Unreadable { reason: "segment {@number}, word {index + 1}: {mistake}" }
    })
  }
}

fn is_untimed(entry: json.Node) -> Bool {
  not entry.at("start").has_value() and not entry.at("end").has_value()
}

fn json_word(entry: json.Node) -> Word {
  (start, end) = (entry.at("start").as_written(), entry.at("end").as_written())
  timed_word(entry.at("word").text(), start, end)
}

// Returns the text of a segment or a whole file, unless it's only something like "..." or "♪".
fn speech_in(parent: json.Node) -> Text? {
  text = try parent.at("text").opt_text()
  if prose.has_letter_or_digit(text) { prose.tidy(text) } else { none }
}
