fn hello() -> List<Word> { [Word { text: "Hello,", start: 1240, end: 62_500 }] }

fn refusal(format: Format, text: Str) -> Text {
  _ = parse(format, text) catch e { return e.reason }
  "accepted"
}

// These are written as they stand, as by a script that doesn't know CSV's rules.
table Spelling | text: Str {
  plain        | "a"
  opening      | "\"a"
  closing      | "a\""
  quoted       | "\"a\""
  ditto        | "\""
}

test "CSV columns are found by name" {
  expect parse(:csv, "start,end,word\n1.24,62.5,\"Hello,\"\n") == hello()
  expect parse(:csv, "\u{feff}Word\tWho\tEnd\t Start\r\nHello,\tAnn\t0:01:02.5\t0:01.24\r\n")
    == hello()
  expect parse(:csv, "start,end,word\n").is_empty()
}

test "a time is read to the millisecond, however it's written" (time: Millis) {
  (seconds, fraction) = (time / 1000, (time % 1000).zero_pad(3))
  written = each(
    "{seconds}.{fraction}",
    "{seconds}.{fraction}4",
    "{seconds / 60}:{(seconds % 60).zero_pad(2)}.{fraction}",
    "{seconds / 3600}:{(seconds / 60 % 60).zero_pad(2)}:{(seconds % 60).zero_pad(2)}.{fraction}",
  )
  expected = [Word { text: "a", start: time, end: time }]
  expect parse(:csv, "start,end,word\n{written},{written},a\n") == expected
  if not written.contains(":") {
    expect parse(:json, `{"words": [{"word": "a", "start": T, "end": T}]}`.replace("T", written))
      == expected
  }
}

test "a time that's missing or impossible is refused" {
  expect parse_time(each("", "soon", "-1", "-0:01", "1:60", "1:2:3:4", "1e30", "nan", "inf"))
    is none
}

test "a refusal says where the mistake is" {
  expect refusal(:csv, "start,end,word\n1,2,a\n4,3,b\n") == "line 3: the word ends before it starts"
  expect refusal(:csv, "1,2,a\n") == "the first line must name the columns start, end and word"
  expect refusal(:csv, "start,end,word\n1,2\n").contains("line 2")
  expect refusal(:json, `{"segments": [{"text": "no word times"}]}`).contains("segments[0].words")
  expect refusal(:json, `{"words": [{"word": "1994"}]}`).contains("words[0].start")
  expect refusal(:json, `{"words": [{"word": "a", "start": 2, "end": 1}]}`)
    == "word 1: the word ends before it starts"
  expect refusal(:csv, "start,end,word\n1,soon,a\n").starts_with("line 2: a time must be")
}

test "speech in quotation marks isn't read as one word" {
  text = "start,end,word\n1,1.4,\"We\n1.5,1.9,um\n2,2.4,met.\"\n"
  expect refusal(:csv, text).starts_with("line 2: a quotation mark")
}

test "a cell that's properly quoted may have quotation marks, commas or a line break" {
  text = "start,end,word,note\n1.24,62.5,\"Hello,\n\",\"Ann, on the \"\"pier\"\"\nin June\"\n"
  expect parse(:csv, text) == hello()
}

test "a CSV is refused, or has a word at each line's times, wherever its quotation marks are" (
  spellings: [Spelling; 3],
) {
  (header, row) = each(
    ("start,end,word", "T,T,X"),
    ("word,start,end", "X,T,T"),
    ("start,end,word,who", "T,T,a,X"),
  )
  var text = "{header}\n"
  for second, spelling in spellings {
    text.add(row.replace("T", "{second}").replace("X", spelling.text) + "\n")
  }

  words = parse(:csv, text.replace(",", each(",", ";", "\t"))) catch _ {
    expect spellings.any(spelling => spelling is :opening | :closing | :ditto)
    return
  }

  expect words.map(word => Int(word.start)) == [0, 1000, 2000]
}

test "no text makes a reader panic" (format: Format, text: Text) {
  _ = refusal(format, text)
  _ = refusal(:csv, "start,end,word\n{text},{text},a")
}
