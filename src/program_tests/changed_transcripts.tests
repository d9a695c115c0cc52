// The warnings that a transcript has changed under an open window.
import server/scenarios { HostProcess, main_host, remove_file, wait, write_file }
import ../keyboard { ctrl_c, down, escape, left, up }
import ./machine { edit_and_wait, file_has, one_word, press, quit, screen, start, with_tapes }

const one_z = "start,end,word\n1,2,z\n"
const two_tapes: List<(Text, Text)> = [("tapes/one.csv", one_word), ("tapes/two.csv", one_z)]
const add_from_two = "o{down}\r\r"
const warning = "won't reopen"

const a_and_b = "start,end,word\n1,2,a\n3,4,b\n"
const as_json = `{"words":[{"word":"a","start":1,"end":2},{"word":"b","start":3,"end":4}]}`

// What becomes of a tape's transcript, and whether a film that uses it would still open.
table Fate     | csv: Str?                               | json: Str?     | fits: Bool {
  restored     | a_and_b                                 | none           | true
  respelled    | "start,end,word\n1,2,x\n3,4,y\n"        | none           | true
  converted    | none                                    | as_json        | true
  retimed      | "start,end,word\n0,2,a\n3,4,b\n"        | none           | false
  pause_filled | "start,end,word\n1,2,a\n2,3,x\n3,4,b\n" | none           | false
  garbled      | "start,end,word\n1,2,a\n4,3,b\n"        | none           | false
  doubled      | a_and_b                                 | `{"words":[]}` | false
  gone         | none                                    | none           | false
}

fn Fate.befall(self, tape: Str) {
  for (extension, text) in [("csv", @csv), ("json", @json)] {
    path = "tapes/{tape}.{extension}"
    if text is some(contents) { write_file(path, contents) } else { remove_file(path) }
  }
}

// A correction or a hold uses a tape too, and a starting timecode doesn't.
table Use   | keys: Str           | counts: Bool {
  nothing   | ""                  | false
  start     | "T01:00:00:00\r"    | false
  clip      | "\r"                | true
  corrected | "c!\r{escape}"      | true
  held      | "\r\t{left}H1\rd\t" | true
}

// Returns what was printed once the screen had closed.
fn last_words(app: HostProcess) -> Text {
  close_screen = "\x1b[?1049l"
  "{app.terminal_output().split_text(close_screen).last() else panic("there's always one part")}"
}

test "using a tape whose transcript has changed is warned of, until it's undone" with scenarios {
  with_tapes(two_tapes, () => {
    app = start()
    press(app, "\r", "1 one")
    if each(true, false) {
      write_file("tapes/two.csv", one_z.replace("1,", "1.1,"))
    } else {
      remove_file("tapes/two.csv")
    }

    edit_and_wait(app, "+-")
    expect not screen(app).contains(warning)

    edit_and_wait(app, add_from_two)
    expect screen(app).lines()[1].contains("The film won't reopen: the transcript of two")
    expect screen(app).contains("Undo your use of that tape, or put the old transcript back.")
    expect file_has("cuts.txt", "(60 frames, 2 clips")

    edit_and_wait(app, "u")
    expect not screen(app).contains(warning)
    expect quit(app) == 0 and not last_words(app).contains(warning)
    press(start(), "", "(30 frames")
  })
}

test "a transcript that changes after the last save is warned of at quitting" with scenarios {
  with_tapes(two_tapes, () => {
    app = start()
    press(app, "\r{add_from_two}", "2 two")
    wait(1s)
    write_file("tapes/two.csv", one_z.replace("1,", "1.1,"))
    (key, exit_code) = each(("q", 0), (ctrl_c, 130))
    app.type_text(key)
    expect app.wait_for_exit(10s) == exit_code
    expect last_words(app).contains("The film won't reopen: the transcript of two has changed.")
    expect last_words(app).contains("Undo your use of that tape, or put the old transcript back.")
  })
}

// A file that's put straight on the fake disk keeps its times, as on one with a coarse clock.
test "a change that keeps a transcript's size and times is warned of at quitting" with scenarios {
  with_tapes(two_tapes, () => {
    app = start()
    press(app, add_from_two, "1 two")
    wait(1s)
    main_host()
      .edit_disk(disk => disk.files["tapes/two.csv"] = copy one_z.replace("1,", "0,").bytes)
    expect quit(app) == 0 and last_words(app).contains("two has changed")
  })
}

test "a word that's only respelled is no cause for a warning" with scenarios {
  with_tapes(two_tapes, () => {
    app = start()
    press(app, "\r{add_from_two}", "2 two")
    write_file("tapes/two.csv", one_z.replace("z", "zed"))
    wait(1s)
    expect quit(app) == 0 and not app.terminal_output().contains("reopen")
    press(start(), "", "zed")
  })
}

test "the warning names the first tape in the film, and goes once the transcripts are back"
    with scenarios {
  with_tapes(two_tapes, () => {
    app = start()
    press(app, "{add_from_two}o{up}\r\r", "2 one")
    write_file("tapes/one.csv", "junk")
    remove_file("tapes/two.csv")
    press(app, "+", "the transcript of two has gone.")
    write_file("tapes/two.csv", one_z)
    press(app, "+", "the transcript of one can't be read.")
    write_file("tapes/one.csv", one_word)
    edit_and_wait(app, "+")
    expect not screen(app).contains(warning)
  })
}

test "a second transcript is warned of, before the loss of one that has only a correction"
    with scenarios {
  with_tapes(two_tapes, () => {
    app = start()
    press(app, "cx\r{escape}", "? all keys")
    press(app, add_from_two, "1 two")
    remove_file("tapes/one.csv")
    write_file("tapes/two.json", `{"words":[]}`)
    press(app, "+", "The film won't reopen: the transcript of two has a second one beside it.")
    expect screen(app).contains("Move the new one out of the folder, or rename it.")

    remove_file("tapes/two.json")
    press(app, "+", "The film won't reopen: the transcript of one has gone.")
  })
}

test "a failed save doesn't hide the warning" with scenarios {
  with_tapes(two_tapes, () => {
    app = start()
    press(app, "", "Running time")
    write_file("film/film.json", "another")
    remove_file("tapes/one.csv")
    press(app, "\r", warning)
    expect screen(app).contains("NOT SAVED")
    expect quit(app) == 1 and last_words(app).contains(each("can't save", warning))
  })
}

test "an unused transcript that would stop the program from starting is named at quitting"
    with scenarios {
  with_tapes(two_tapes, () => {
    app = start()
    press(app, "\r", "1 one")
    write_file("tapes/{each("two", "zoo")}.csv", "start,end,word\n2,1,z\n")
    edit_and_wait(app, "+")
    expect not screen(app).contains("won't")
    expect quit(app) == 0 and last_words(app).contains("papercut won't start again")
    expect last_words(app).contains("o.csv: line 2: the word ends before it starts")
  })
}

test "whatever becomes of the transcripts, the film reopens unless the user was told" (
  uses: [Use; 2],
  between_saves: [[Fate; 2]; 2],
  at_the_end: [Fate; 2],
) with scenarios {
  set_time_limit(120s)
  names = ["one", "two"]
  with_tapes(two_tapes, () => {
    for name in names { Fate.restored.befall(name) }
    app = start()
    press(app, "", "Running time")
    edit_and_wait(app, uses[0].keys)
    edit_and_wait(app, "o{down}\r{uses[1].keys}")

    for fates in between_saves {
      for index, fate in fates { fate.befall(names[index]) }
      edit_and_wait(app, "+")
      spoiled = [0, 1].filter(index => uses[index].counts and not fates[index].fits)
      shown = screen(app).lines().first_where(line => line.contains(warning))
      expect (shown is none) == spoiled.is_empty()
      if shown is some(line) {
        expect spoiled.any(index => line.contains("of {names[index]} "))
      }
    }

    for index, fate in at_the_end { fate.befall(names[index]) }
    expect quit(app) == 0 and file_has("film.json", `"padding_ms": 300`)
    expect last_words(app).contains(warning)
      == [0, 1].any(index => uses[index].counts and not at_the_end[index].fits)

    is_refused = start().wait_for_exit(2s) == 1
    expect last_words(app).contains("won't") == is_refused
  })
}
