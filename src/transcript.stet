// Reads a transcript that has a start and an end for each word. This file reads CSV, and the times
// in either format.
part whisper_json

import csv
import json
import ./prose
import ./tape { Word }
import ./timecode { Millis }

pub type Format = csv | json

pub data Unreadable { reason: Text }

pub fn parse(format: Format, text: Str) -> List<Word> {
  match format {
    :csv => from_csv(text) catch csv.ParseError(e) { fail Unreadable { reason: "{e}" } }
    :json => from_json(text) catch json.Error(e) { fail Unreadable { reason: "{e}" } }
  }
}

fn from_csv(text: Str) -> List<Word> {
  separator = csv.guess_separator(text)
  var rows = csv.named_reader(text, separator), words = List<Word>()
  rows.rename_columns(name => name.trim().lower_ascii())
  start = column(rows, "start")
  end = column(rows, "end")
  word = column(rows, "word")
  while rows.next() {
    if has_swallowed_a_row(rows.row, separator) {
      fail Unreadable { reason: "line {rows.line}: a quotation mark isn't closed on its line" }
    }

    words.push(timed_word(rows.row[word], rows.row[start], rows.row[end]) catch e {
      fail Unreadable { reason: "line {rows.line}: {e.message}" }
    })
  }

  words
}

// To CSV, all that lies between two stray quotation marks is one cell, however many rows that is.
fn has_swallowed_a_row(row: [Text], separator: csv.Separator) -> Bool {
  row.any(cell => cell.has('\n') and cell.split(separator).count() >= row.size)
}

fn column(rows: csv.Reader, name: Str) -> Size {
  rows.names.find_where(each => each == name)
    else fail Unreadable { reason: "the first line must name the columns start, end and word" }
}

table BadTime | message: Str {
  not_a_time  | "a time must be written as 62.5 or 0:01:02.5"
  backward    | "the word ends before it starts"
}

fn timed_word(text: Str, start_text: Str, end_text: Str) -> Word {
  start = parse_time(start_text) else fail BadTime.not_a_time
  end = parse_time(end_text) else fail BadTime.not_a_time
  if end < start { fail BadTime.backward }
  Word { text: prose.tidy(text), start, end }
}

// Reads seconds, which may follow minutes and hours, to the nearest millisecond.
fn parse_time(text: Str) -> Millis? {
  if text.count(":") > 2 { return none }

  var seconds = 0.0, is_first = true
  for part in text.trim().split(':') {
    value = try part.to_float()
    if part.starts_with("-") or (value >= 60.0 and not is_first) { return none }
    seconds = seconds * 60.0 + value
    is_first = false
  }

  Millis.of(try (seconds * 1000.0).round().to_int())
}
