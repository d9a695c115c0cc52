// Reads a transcript that has a start and an end for each word.
import csv
import json
import ./prose
import ./tape { Word }
import ./timecode { Millis }

pub type Format = csv | json

pub data Unreadable { reason: Text }

pub fn parse(format: Format, text: Str) -> List<Word> {
  match format {
    :csv => from_csv(text) catch csv.ParseError(e) { fail Unreadable { reason: "{e}" } }
    :json => from_json(text) catch json.Error(e) { fail Unreadable { reason: "{e}" } }
  }
}

fn from_csv(text: Str) -> List<Word> {
  separator = csv.guess_separator(text)
  var rows = csv.named_reader(text, separator), words = List<Word>()
  rows.rename_columns(name => name.trim().lower_ascii())
  start = column(rows, "start")
  end = column(rows, "end")
  word = column(rows, "word")
  while rows.next() {
    if has_swallowed_a_row(rows.row, separator) {
      fail Unreadable { reason: "line {rows.line}: a quotation mark isn't closed on its line" }
    }

    words.push(timed_word(rows.row[word], rows.row[start], rows.row[end]) catch e {
      fail Unreadable { reason: "line {rows.line}: {e.message}" }
    })
  }

  words
}

// To CSV, all that lies between two stray quotation marks is one cell, however many rows that is.
fn has_swallowed_a_row(row: [Text], separator: csv.Separator) -> Bool {
  row.any(cell => cell.has('\n') and cell.split(separator).count() >= row.size)
}

fn column(rows: csv.Reader, name: Str) -> Size {
  rows.names.find_where(each => each == name)
    else fail Unreadable { reason: "the first line must name the columns start, end and word" }
}

// Whisper puts its words at the top level, or else inside each segment.
fn from_json(text: Str) -> List<Word> {
  document = json.parse(json.make_strict(text, :null))  // Its scores can be NaN.
  var words = List<Word>()
  if document.at("words").has_value() { words = words_at_top(document.root()) }
  if words.is_empty() {
    words = words_in_segments(document.root())
  } else {
    check_segments(words, document.root())

    // A time that's NaN or infinite has just passed for null, which it isn't.
    if text.contains("NaN") or text.contains("Infinity") {
      check_segments(words, json.parse(json.make_strict(text, :text)).root())
    }
  }

  if words.is_empty() and speech_in(document.root()) is not none {
    fail Unreadable { reason: "its text has speech but no word times" }
  }

  words
}

fn words_in_segments(file: json.Node) -> List<Word> {
  // A file with a list at the top needn't have segments, nor a list in each.
  needs_lists = not file.at("words").has_value()
  if not needs_lists and not file.at("segments").has_value() { return [] }

  var words = List<Word>()
  for index, segment in file.at("segments").items().list() {
    count = words.size
    if needs_lists or segment.at("words").has_value() {
      for position, entry in segment.at("words").items().list() {
        words.push(segment_word(entry, index, position))
      }
    }

    if words.size == count and speech_in(segment) is some(speech) {
      fail Unreadable { reason: "segment {index + 1} has speech but no word times: \"{speech}\"" }
    }
  }

  words
}

// Segments may repeat the words at the top, but mustn't time one badly, or where the top has none.
fn check_segments(at_top: [Word], file: json.Node) {
  segments = file.at("segments").as_list() else return
  listed = at_top.sorted_by(word => word.start)
  for index, segment in segments.list() {
    entries = segment.at("words").as_list() else continue
    for position, entry in entries.list() {
      if not entry.at("start").has_value() and not entry.at("end").has_value() { continue }

      word = segment_word(entry, index, position)
      middle = (word.start + word.end) / 2
      begun = listed[..listed.partition_point(each => each.start <= middle)]
      is_listed = begun.find_last_where(each => each.end >= middle) is not none
      if not is_listed and prose.has_letter_or_digit(word.text) {
        fail Unreadable {
          reason: "segment {index + 1} has a word that the list at the top lacks: \"{word.text}\"",
        }
      }
    }
  }
}

// Returns the text of a segment or a whole file, unless it's only something like "..." or "♪".
fn speech_in(parent: json.Node) -> Text? {
  text = try parent.at("text").opt_text()
  if prose.has_letter_or_digit(text) { prose.tidy(text) } else { none }
}

fn words_at_top(file: json.Node) -> List<Word> {
  var words = List<Word>()
  for entry in file.at("words").items() {
    words.push(json_word(entry) catch BadTime(e) {
      fail Unreadable { reason: "word {words.size + 1}: {e.message}" }
    })
  }

  words
}

fn segment_word(entry: json.Node, segment: Size, position: Size) -> Word {
  json_word(entry) catch e {
    mistake = match e {
      BadTime(time) => "{time.message}"
      json.Error(shape) => "{shape}"
    }

    fail Unreadable { reason: "segment {segment + 1}, word {position + 1}: {mistake}" }
  }
}

fn json_word(entry: json.Node) -> Word {
  (start, end) = (entry.at("start").as_written(), entry.at("end").as_written())
  timed_word(entry.at("word").text(), start, end)
}

table BadTime | message: Str {
  not_a_time  | "a time must be written as 62.5 or 0:01:02.5"
  backward    | "the word ends before it starts"
}

fn timed_word(text: Str, start_text: Str, end_text: Str) -> Word {
  start = parse_time(start_text) else fail BadTime.not_a_time
  end = parse_time(end_text) else fail BadTime.not_a_time
  if end < start { fail BadTime.backward }
  Word { text: prose.tidy(text), start, end }
}

// Reads seconds, which may follow minutes and hours, to the nearest millisecond.
fn parse_time(text: Str) -> Millis? {
  if text.count(":") > 2 { return none }

  var seconds = 0.0, is_first = true
  for part in text.trim().split(':') {
    value = try part.to_float()
    if part.starts_with("-") or (value >= 60.0 and not is_first) { return none }
    seconds = seconds * 60.0 + value
    is_first = false
  }

  Millis.of(try (seconds * 1000.0).round().to_int())
}
