// Starting the program, and the folders that it refuses.
import server/scenarios { read_file, run_command, wait, write_file }
import ./machine { arguments, one_word, press, quit, start, with_tapes }

test "the transcripts are read, and other files aren't" with scenarios {
  with_tapes(() => {
    write_file("tapes/beach.mp4", "video")
    write_file("tapes/._beach.csv", "junk")
    app = start()
    press(app, "s\r", "1 beach 00:00:00:20-00:00:02:15")
    expect quit(app) == 0
  })
}

test "a folder with only hidden transcripts and other files has no tapes" with scenarios {
  with_tapes([("t/notes.txt", "shopping list"), ("t/.old.csv", one_word)], () => {
    ending = run_command("t film")
    expect ending.exit_code == 1
    expect ending.stderr == "papercut: there are no .csv or .json transcripts in t\n"
  })
}

test "a tape is named by all but its file's extension, which may be in capitals" with scenarios {
  with_tapes([("tapes/Old.Tape.CSV", one_word)], () => {
    press(start(), "\r", "1 Old.Tape 00:00:00:20-00:00:02:00")
  })
}

test "a transcript that can't be used is named" with scenarios {
  (file, text, message) = each(
    ("zoo.csv", "start,end,word\n2,1,a\n", "zoo.csv: line 2: the word ends before it starts"),
    ("beach.json", "", "the tape beach has two transcripts"),
    (
      "zoo.json",
      `{"segments":[{"text":" secret","words":[]}]}`,
      `zoo.json: segment 1 has speech but no word times: "secret"`,
    ),
    (
      "zoo.json",
      `{"words":[{"word":"a","start":1,"end":2}],"segments":[{"words":[{"start":2,"end":1,"word":"b"}]}]}`,
      "zoo.json: segment 1, word 1: the word ends before it starts",
    ),
  )
  with_tapes(() => {
    write_file("tapes/{file}", text)
    ending = run_command(arguments)
    expect ending.exit_code == 1 and ending.stderr == "papercut: {message}\n"
  })
}

test "words that are only in a transcript's segments can be cut" with scenarios {
  with_tapes(() => {
    text = `{"words":[],"segments":[{"words":[{"word":"Hello","start":1,"end":2}]}]}`
    write_file("tapes/attic.json", text)
    press(start(), "\r", "1 attic 00:00:00:20-00:00:02:00")
  })
}

test "speech with no word times is refused on a tape that the film uses" with scenarios {
  text = `{"segments":[{"words":[{"word":"a","start":1,"end":2}]},{"text":"...","words":[]}]}`
  with_tapes(() => {
    write_file("tapes/attic.json", text)
    app = start()
    press(app, "\r", "1 attic")
    expect quit(app) == 0

    saved = read_file("film/film.json")
    write_file("tapes/attic.json", text.replace("...", "secret"))
    ending = run_command(arguments)
    expect ending.exit_code == 1 and ending.stderr.contains("attic.json: segment 2 has speech")
    expect read_file("film/film.json") == saved
  })
}

test "files that can't be opened as a film are left alone" with scenarios {
  name = each("film/film.json", "film/cuts.txt", "film/film.edl")
  with_tapes(() => {
    write_file(name, "shopping list")
    expect start().wait_for_exit(10s) == 1 and read_file(name) == "shopping list"
    expect run_command("tapes tapes").stderr.contains("a folder of its own")
  })
}

test "a film can be open in only one window" with scenarios {
  with_tapes(() => {
    apps = [start(), start()]
    wait(1s)
    refused = apps.filter(app => app.exit_code() == 1)
    expect refused.size == 1 and refused[0].terminal_output().contains("already open")
  })
}

test "it says so if there's no terminal" with scenarios {
  with_tapes(() => {
    expect run_command(arguments).stderr.contains("can't use the terminal")
  })
}
