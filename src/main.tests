import io
import sim
import server/scenarios {
  HostProcess, becomes_true, main_host, read_file, remove_file, run_command, wait, write_file,
}
import ./keyboard { alt, backspace, ctrl_c, ctrl_u, down, escape, home, left, right, up }
import ./program_tests/machine {
  arguments, edit_and_wait, file_has, one_word, press, quit, screen, start, with_tapes,
}

test "the transcripts are read, and other files aren't" with scenarios {
  with_tapes(() => {
    write_file("tapes/beach.mp4", "video")
    write_file("tapes/._beach.csv", "junk")
    app = start()
    press(app, "s\r", "1 beach 00:00:00:20-00:00:02:15")
    expect quit(app) == 0
  })
}

test "a transcript that can't be used is named" with scenarios {
  (file, text, message) = each(
    ("zoo.csv", "start,end,word\n2,1,a\n", "zoo.csv: line 2: the word ends before it starts"),
    ("beach.json", "", "the tape beach has two transcripts"),
    (
      "zoo.json",
      `{"segments":[{"text":" secret","words":[]}]}`,
      `zoo.json: segment 1 has speech but no word times: "secret"`,
    ),
    (
      "zoo.json",
      `{"words":[{"word":"a","start":1,"end":2}],"segments":[{"words":[{"start":2,"end":1,"word":"b"}]}]}`,
      "zoo.json: segment 1, word 1: the word ends before it starts",
    ),
  )
  with_tapes(() => {
    write_file("tapes/{file}", text)
    ending = run_command(arguments)
    expect ending.exit_code == 1 and ending.stderr == "papercut: {message}\n"
  })
}

test "words that are only in a transcript's segments can be cut" with scenarios {
  with_tapes(() => {
    text = `{"words":[],"segments":[{"words":[{"word":"Hello","start":1,"end":2}]}]}`
    write_file("tapes/attic.json", text)
    press(start(), "\r", "1 attic 00:00:00:20-00:00:02:00")
  })
}

test "speech with no word times is refused on a tape that the film uses" with scenarios {
  text = `{"segments":[{"words":[{"word":"a","start":1,"end":2}]},{"text":"...","words":[]}]}`
  with_tapes(() => {
    write_file("tapes/attic.json", text)
    app = start()
    press(app, "\r", "1 attic")
    expect quit(app) == 0

    saved = read_file("film/film.json")
    write_file("tapes/attic.json", text.replace("...", "secret"))
    ending = run_command(arguments)
    expect ending.exit_code == 1 and ending.stderr.contains("attic.json: segment 2 has speech")
    expect read_file("film/film.json") == saved
  })
}

test "Ctrl-C isn't a success" with scenarios {
  with_tapes(() => {
    app = start()
    press(app, "", "Running time")
    app.type_text(ctrl_c)
    expect app.wait_for_exit(10s) == 130
  })
}

test "it says so if there's no terminal" with scenarios {
  with_tapes(() => {
    expect run_command(arguments).stderr.contains("can't use the terminal")
  })
}

test "the last edit is saved however the program is told to stop" with scenarios {
  ending = each("q", ctrl_c, "terminate", "hang up")
  with_tapes(() => {
    app = start()
    press(app, "s\r", "1 clip")
    match ending {
      "terminate" => app.signal(:term)
      "hang up" => app.signal(:hup)
      else => app.type_text(ending)
    }

    expect app.wait_for_exit(10s) is not none
    expect file_has("cuts.txt", "beach  00:00:00:20 to 00:00:02:15  45 frames")
    expect file_has("film.edl", "00:00:00:20 00:00:02:15 00:00:00:00 00:00:01:20")
    press(start(), "", "(45 frames, 1 clip")
  })
}

test "each kind of change is on the disk within a second, and survives a kill" with scenarios {
  (keys, in_film, in_sheet) = each(
    ("\r", `"to": 3`, "65 frames, 1 clip"),
    ("tJune\r", "June", "1 title card"),
    ("c{ctrl_u}Hail.\r", "Hail.", "1 clip"),
    ("tJune\r\t{left}L1.5\r", `"seconds": 1.500`, "TITLE CARD  38 frames"),
    ("\t{left}H0.4\r", `"seconds": 0.400`, "50 frames"),
    ("T10:00:00:10\r", `"hours": 10`, "beach  10:00:01:05"),
    ("+", `"padding_ms": 250`, "49 frames"),
    ("F", `"29.97"`, "29.97 fps"),
    ("u", `"film": []`, "0 clips"),
  )
  with_tapes(() => {
    app = start()
    press(app, "s\r", "45 frames")
    wait(1s)
    expect file_has("cuts.txt", "45 frames") and not file_has("film.json", in_film)

    edit_and_wait(app, keys)
    app.signal(:kill)
    expect file_has("film.json", in_film) and file_has("cuts.txt", in_sheet)
  })
}

test "a starting timecode is saved as it was typed, even at a rate that lacks it" with scenarios {
  with_tapes(() => {
    write_file("tapes/beach.csv", one_word)
    app = start()
    press(app, "\rT00:01:00:00\r", "1 beach 00:01:00:20-")
    press(app, "Fo", "00:01:00;02")
    press(app, "\r", "1 beach 00:01:00;25-")
    expect quit(app) == 0
    press(start(), "F", "1 beach 00:01:00:24-")
  })
}

test "a starting timecode outlasts its transcript's absence" with scenarios {
  with_tapes(() => {
    write_file("tapes/attic.csv", one_word)
    first = start()
    press(first, "T02:00:00:00\r", "Tape: attic")
    expect quit(first) == 0

    main_host().edit_disk(disk => _ = disk.files.swap_remove("tapes/attic.csv"))
    second = start()
    press(second, "s\r", "1 beach")
    expect quit(second) == 0 and file_has("cuts.txt", "1 clip")

    write_file("tapes/attic.csv", one_word)
    press(start(), "o", "02:00:00:00")
  })
}

test "a hold in the middle of a clip is saved, and counts once the clip ends there" with scenarios {
  with_tapes(() => {
    write_file("tapes/beach.csv", "{one_word}5,6,b\n")
    app = start()
    press(app, "\r\r\r\t{home}H2\r", "a(+2s)")
    expect quit(app) == 0 and file_has("cuts.txt", "(130 frames, 1 clip")
    press(start(), "\t{home}{right}d", "(110 frames, 2 clips")
  })
}

test "typing without a break doesn't put off the save" with scenarios {
  with_tapes(() => {
    app = start()
    press(app, "", "Running time")
    for count in 1..=20 {
      app.type_text("tcard{count}\r")
      wait(100ms)
      if count > 7 { expect file_has("film.json", "\"card{count - 7}\"") }
    }
  })
}

test "Alt-Backspace in a correction doesn't delete a word from the film" with scenarios {
  with_tapes(() => {
    app = start()
    press(app, "s\r\t{left}c", "CORRECTING")
    edit_and_wait(app, alt(backspace))
    expect file_has("cuts.txt", "(45 frames, 1 clip")
  })
}

// Once a prompt has closed, the letters that were meant for it are commands.
test "no key that's pressed with Alt closes a prompt or changes the film" with scenarios {
  (opener, title) = each(
    ("c", "CORRECTING"),
    ("t", "TITLE CARD"),
    ("/", "FIND"),
    ("ta\r{left}L", "CARD LENGTH"),
    ("H", "HOLD"),
    ("T", "STARTING TIMECODE"),
  )
  with_tapes(() => {
    app = start()
    press(app, "s\r\t{left}{opener}", title)
    wait(1s)
    before = read_file("film/film.json")
    for key in 0x20..=0x7f {
      edit_and_wait(app, alt("{Char(u8(key))}"))
      expect screen(app).contains(title) and read_file("film/film.json") == before
    }
  })
}

test "a film can be open in only one window" with scenarios {
  with_tapes(() => {
    apps = [start(), start()]
    wait(1s)
    refused = apps.filter(app => app.exit_code() == 1)
    expect refused.size == 1 and refused[0].terminal_output().contains("already open")
  })
}

fn film_files() -> List<Text?> {
  ["film.json", "cuts.txt", "film.edl"].map(name => read_file("film/{name}"))
}

test "a window doesn't save over a film that has taken its film's place" with scenarios {
  with_tapes(() => {
    first = start()
    press(first, "tOld\r", "1 title card")
    wait(1s)
    main_host()
      .run_function(() => io.rename("film", "draft") catch _ { panic("it can be renamed") })

    second = start()
    press(second, "tNew\r", "1 title card")
    expect quit(second) == 0

    files = film_files()
    press(first, "+", "NOT SAVED: the film was replaced")
    expect quit(first) == 1 and film_files() == files and file_has("film.json", "New")
    expect first.terminal_output().contains(each(`"text": "Old"`, `"padding_ms": 250`))
  })
}

test "saving goes on once the window's own film.json is put back, or there's none" with scenarios {
  with_tapes(() => {
    app = start()
    press(app, "tOld\r", "1 title card")
    wait(1s)
    own = read_file("film/film.json") else panic("it was saved")
    write_file("film/film.json", own.replace("Old", "New"))

    files = film_files()
    press(app, "+", "NOT SAVED")
    wait(2s)
    expect film_files() == files

    write_file("film/film.json", own)
    expect becomes_true(1s, () => not screen(app).contains("NOT SAVED"))
    expect file_has("film.json", `"padding_ms": 250`)

    remove_file("film/film.json")
    app.type_text("+")
    expect becomes_true(1s, () => file_has("film.json", `"padding_ms": 300`))
    expect quit(app) == 0
  })
}

// What someone else may leave as film.json. A backup is any version that the window has had there.
type Meddling = nothing | backup(u8) | latest | retouched | emptied | junk | deleted

test "whatever is done to film.json, a window saves only over what it last read or wrote" (
  steps: [Meddling; 5],
) with scenarios {
  set_time_limit(120s)
  with_tapes(() => {
    var versions = List<Text>()
    if each(false, true) {
      earlier = start()
      press(earlier, "s\r", "1 clip")
      expect quit(earlier) == 0
      versions.push(read_file("film/film.json") else panic("it was saved"))
    }

    // The first step comes before the window's first save.
    app = start()
    press(app, "", "Running time")
    var is_saved = false
    for index, step in steps {
      match step {
        :nothing => {}
        :backup(age) => if not versions.is_empty() {
          write_file("film/film.json", versions[age % versions.size])
        }
        :latest => if versions.last() is some(own) { write_file("film/film.json", own) }
        :retouched => write_file("film/film.json", "{versions.last() else ""}\n")
        :emptied => write_file("film/film.json", "")
        :junk => write_file("film/film.json", "shopping list")
        :deleted => remove_file("film/film.json")
      }

      files = film_files()
      is_saved = files[0] is none or files[0] == versions.last()
      edit_and_wait(app, "tcard{index}\r")
      expect screen(app).contains("NOT SAVED: the film was replaced") == not is_saved
      if is_saved {
        expect file_has("film.json", "card{index}")
          and file_has("cuts.txt", "card{index}")
          and file_has("film.edl", "card{index}")
        versions.push(read_file("film/film.json") else panic("it was saved"))
      } else {
        expect film_files() == files
      }
    }

    files = film_files()
    expect quit(app) == if is_saved { 0 } else { 1 }
    expect film_files() == files
  })
}

// No disk can compare and rename in one step, so there's an instant that no check covers.
test "a film that's put in place during a save is kept, unless only the rename is left to do"
    with scenarios {
  set_time_limit(120s)
  with_tapes(() => {
    app = start()
    press(app, "", "Running time")
    for operation in 1..=60 {
      remove_file("film/film.json")
      edit_and_wait(app, "+")
      (_, was_drafted) = sim.pause_at_file_operation(
        operation,
        1m,
        () => edit_and_wait(app, "+"),
        _ => {
          write_file("film/film.json", "another")
          main_host().edit_disk(disk => disk.files.any((_, bytes) => bytes.contains("padding_ms")))
        },
      )

      if operation == 60 { expect was_drafted is none }  // So no operation was left out.
      if was_drafted == false { expect read_file("film/film.json") == "another" }
    }
  })
}

test "a signal in the middle of a save doesn't stop the last one" with scenarios {
  set_time_limit(120s)
  with_tapes(() => {
    app = start()
    press(app, "", "Running time")
    wait(1s)
    operation = each(1..=60)
    (_, sent) = sim.pause_at_file_operation(
      operation,
      1m,
      () => edit_and_wait(app, "s\r"),
      _ => app.signal(:term),
    )
    if operation == 60 { expect sent is none }
    if sent is not none {
      expect app.wait_for_exit(10s) is not none and not app.terminal_output().contains("can't save")
      expect file_has("cuts.txt", "1 clip") and file_has("film.edl", "001")
    }
  })
}

// A save can fail after film.json has taken its new contents.
test "wherever a save fails, the window doesn't take what it wrote for another film"
    with scenarios {
  set_time_limit(120s)
  with_tapes(() => {
    app = start()
    press(app, "", "Running time")
    wait(1s)
    passed = each(0..=20)
    main_host().edit_disk(disk => disk.failing_changes = [passed, passed])
    for _ in 0..4 {
      app.type_text("+")
      wait(500ms)
    }

    main_host().edit_disk(disk => disk.failing_changes = [])
    expect quit(app) == 0 and file_has("film.json", `"padding_ms": 400`)
  })
}

test "files that can't be opened as a film are left alone" with scenarios {
  name = each("film/film.json", "film/cuts.txt", "film/film.edl")
  with_tapes(() => {
    write_file(name, "shopping list")
    expect start().wait_for_exit(10s) == 1 and read_file(name) == "shopping list"
    expect run_command("tapes tapes").stderr.contains("a folder of its own")
  })
}

const one_z = "start,end,word\n1,2,z\n"
const two_tapes: List<(Text, Text)> = [("tapes/one.csv", one_word), ("tapes/two.csv", one_z)]
const add_from_two = "o{down}\r\r"
const warning = "won't reopen"

// Returns what was printed once the screen had closed.
fn last_words(app: HostProcess) -> Text {
  close_screen = "\x1b[?1049l"
  "{app.terminal_output().split_text(close_screen).last() else panic("there's always one part")}"
}

test "using a tape whose transcript has changed is warned of, until it's undone" with scenarios {
  with_tapes(two_tapes, () => {
    app = start()
    press(app, "\r", "1 one")
    if each(true, false) {
      write_file("tapes/two.csv", one_z.replace("1,", "1.1,"))
    } else {
      remove_file("tapes/two.csv")
    }

    edit_and_wait(app, "+-")
    expect not screen(app).contains(warning)

    edit_and_wait(app, add_from_two)
    expect screen(app).lines()[1].contains("The film won't reopen: the transcript of two")
    expect screen(app).contains("Undo your use of that tape, or put the old transcript back.")
    expect file_has("cuts.txt", "(60 frames, 2 clips")

    edit_and_wait(app, "u")
    expect not screen(app).contains(warning)
    expect quit(app) == 0 and not last_words(app).contains(warning)
    press(start(), "", "(30 frames")
  })
}

test "a transcript that changes after the last save is warned of at quitting" with scenarios {
  with_tapes(two_tapes, () => {
    app = start()
    press(app, "\r{add_from_two}", "2 two")
    wait(1s)
    write_file("tapes/two.csv", one_z.replace("1,", "1.1,"))
    (key, exit_code) = each(("q", 0), (ctrl_c, 130))
    app.type_text(key)
    expect app.wait_for_exit(10s) == exit_code
    expect last_words(app).contains("The film won't reopen: the transcript of two has changed.")
    expect last_words(app).contains("Undo your use of that tape, or put the old transcript back.")
  })
}

// A file that's put straight on the fake disk keeps its times, as on one with a coarse clock.
test "so is a change that leaves the file's size and times as they were" with scenarios {
  with_tapes(two_tapes, () => {
    app = start()
    press(app, add_from_two, "1 two")
    wait(1s)
    main_host()
      .edit_disk(disk => disk.files["tapes/two.csv"] = copy one_z.replace("1,", "0,").bytes)
    expect quit(app) == 0 and last_words(app).contains("two has changed")
  })
}

test "a word that's only respelled is no cause for a warning" with scenarios {
  with_tapes(two_tapes, () => {
    app = start()
    press(app, "\r{add_from_two}", "2 two")
    write_file("tapes/two.csv", one_z.replace("z", "zed"))
    wait(1s)
    expect quit(app) == 0 and not app.terminal_output().contains("reopen")
    press(start(), "", "zed")
  })
}

test "the warning names the first tape in the film, and goes once the transcripts are back"
    with scenarios {
  with_tapes(two_tapes, () => {
    app = start()
    press(app, "{add_from_two}o{up}\r\r", "2 one")
    write_file("tapes/one.csv", "junk")
    remove_file("tapes/two.csv")
    press(app, "+", "the transcript of two has gone.")
    write_file("tapes/two.csv", one_z)
    press(app, "+", "the transcript of one can't be read.")
    write_file("tapes/one.csv", one_word)
    edit_and_wait(app, "+")
    expect not screen(app).contains(warning)
  })
}

test "a failed save doesn't hide the warning" with scenarios {
  with_tapes(two_tapes, () => {
    app = start()
    press(app, "", "Running time")
    write_file("film/film.json", "another")
    remove_file("tapes/one.csv")
    press(app, "\r", warning)
    expect screen(app).contains("NOT SAVED")
    expect quit(app) == 1 and last_words(app).contains(each("can't save", warning))
  })
}

test "an unused transcript that would stop the program from starting is named at quitting"
    with scenarios {
  with_tapes(two_tapes, () => {
    app = start()
    press(app, "\r", "1 one")
    write_file("tapes/{each("two", "zoo")}.csv", "start,end,word\n2,1,z\n")
    edit_and_wait(app, "+")
    expect not screen(app).contains("won't")
    expect quit(app) == 0 and last_words(app).contains("papercut won't start again")
    expect last_words(app).contains("o.csv: line 2: the word ends before it starts")
  })
}

const a_and_b = "start,end,word\n1,2,a\n3,4,b\n"
const as_json = `{"words":[{"word":"a","start":1,"end":2},{"word":"b","start":3,"end":4}]}`

// What becomes of a tape's transcript, and whether a film that uses it would still open.
table Fate     | csv: Str?                               | json: Str?     | fits: Bool {
  restored     | a_and_b                                 | none           | true
  respelled    | "start,end,word\n1,2,x\n3,4,y\n"        | none           | true
  converted    | none                                    | as_json        | true
  retimed      | "start,end,word\n0,2,a\n3,4,b\n"        | none           | false
  pause_filled | "start,end,word\n1,2,a\n2,3,x\n3,4,b\n" | none           | false
  garbled      | "start,end,word\n1,2,a\n4,3,b\n"        | none           | false
  doubled      | a_and_b                                 | `{"words":[]}` | false
  gone         | none                                    | none           | false
}

fn Fate.befall(self, tape: Str) {
  for (extension, text) in [("csv", @csv), ("json", @json)] {
    path = "tapes/{tape}.{extension}"
    if text is some(contents) { write_file(path, contents) } else { remove_file(path) }
  }
}

// A correction or a hold uses a tape too, and a starting timecode doesn't.
table Use   | keys: Str           | counts: Bool {
  nothing   | ""                  | false
  start     | "T01:00:00:00\r"    | false
  clip      | "\r"                | true
  corrected | "c!\r{escape}"      | true
  held      | "\r\t{left}H1\rd\t" | true
}

test "whatever becomes of the transcripts, the film reopens unless the user was told" (
  uses: [Use; 2],
  between_saves: [[Fate; 2]; 2],
  at_the_end: [Fate; 2],
) with scenarios {
  set_time_limit(120s)
  names = ["one", "two"]
  with_tapes(two_tapes, () => {
    for name in names { Fate.restored.befall(name) }
    app = start()
    press(app, "", "Running time")
    edit_and_wait(app, uses[0].keys)
    edit_and_wait(app, "o{down}\r{uses[1].keys}")

    for fates in between_saves {
      for index, fate in fates { fate.befall(names[index]) }
      edit_and_wait(app, "+")
      spoiled = [0, 1].filter(index => uses[index].counts and not fates[index].fits)
      shown = screen(app).lines().first_where(line => line.contains(warning))
      expect (shown is none) == spoiled.is_empty()
      if shown is some(line) {
        expect spoiled.any(index => line.contains("of {names[index]} "))
      }
    }

    for index, fate in at_the_end { fate.befall(names[index]) }
    expect quit(app) == 0 and file_has("film.json", `"padding_ms": 300`)
    expect last_words(app).contains(warning)
      == [0, 1].any(index => uses[index].counts and not at_the_end[index].fits)

    is_refused = start().wait_for_exit(2s) == 1
    expect last_words(app).contains("won't") == is_refused
  })
}

test "a full disk is reported, and the save is tried again" with scenarios {
  with_tapes(() => {
    app = start()
    press(app, "", "Running time")
    main_host().edit_disk(disk => disk.free_bytes = 0)
    press(app, "s\r", "NOT SAVED")
    main_host().edit_disk(disk => disk.free_bytes = 1 << 20)
    expect becomes_true(
      5s,
      () => file_has("cuts.txt", "1 clip") and not screen(app).contains("NOT SAVED"),
    )

    main_host().edit_disk(disk => disk.free_bytes = 0)
    press(app, "\r", "NOT SAVED")
    expect quit(app) == 1 and app.terminal_output().contains(`"to": 3`)
  })
}

test "a timeline that can't be written is a failed save, and is tried again" with scenarios {
  with_tapes(() => {
    app = start()
    press(app, "", "Running time")
    main_host().edit_disk(disk => disk.folders["film/film.edl"] = true)
    press(app, "s\r", "NOT SAVED")
    expect file_has("film.json", `"to": 2`) and file_has("cuts.txt", "1 clip")
    if each(true, false) {
      expect quit(app) == 1 and app.terminal_output().contains(`"to": 2`)
    } else {
      main_host().edit_disk(disk => _ = disk.folders.swap_remove("film/film.edl"))
      expect becomes_true(
        5s,
        () => file_has("film.edl", "001") and not screen(app).contains("NOT SAVED"),
      )
    }
  })
}

test "the screen says why the timeline is empty for as long as it is, and the rest is saved"
    with scenarios {
  why = "film.edl is empty: clip 1 reaches 24 hours by the timecode of beach"
  with_tapes(() => {
    write_file("tapes/beach.csv", one_word)
    app = start()
    press(app, "\rT23:59:57:24\rT23:59:58:00\r\t", why)
    wait(1s)
    expect read_file("film/film.edl") == "TITLE: papercut\nFCM: NON-DROP FRAME\n"
    expect file_has("film.json", `"seconds": 58`)
      and file_has("cuts.txt", "23:59:58:20 to 24:00:00:00")

    edit_and_wait(app, "u")
    expect file_has("film.edl", "23:59:58:19 23:59:59:24") and not screen(app).contains("is empty")

    press(app, "r", why)
    expect quit(app) == 0
    press(start(), "", why)
  })
}

test "after a crash or a failing disk, the film is whole and the cuts match it" with scenarios {
  with_tapes(() => {
    first = start()
    press(first, "s\r", "45 frames")
    expect quit(first) == 0

    var exit_code: Int? = none
    simulate(() => {
      app = start()
      wait(1s)
      app.type_text("\r")
      exit_code = quit(app)
      if exit_code is none { app.signal(:kill) }
    })

    last = start()
    press(last, "", "Running time")
    has_edit = screen(last).contains("(65 frames")
    expect has_edit or (exit_code != 0 and screen(last).contains("(45 frames"))
    expect quit(last) == 0
      and file_has("cuts.txt", if has_edit { "(65 frames" } else { "(45 frames" })
    expect file_has("film.edl", if has_edit { "00:00:02:15\n" } else { "00:00:01:20\n" })
  })
}

// Either list with no film.json beside it would be refused as someone else's file.
test "a new film still opens after a crash or a failing disk in its first save" with scenarios {
  with_tapes(() => {
    simulate(() => {
      app = start()
      wait(1s)
      if quit(app) is none { app.signal(:kill) }
    })

    last = start()
    press(last, "", "(0 frames")
    expect quit(last) == 0 and file_has("cuts.txt", "(0 frames") and file_has("film.edl", "FCM")
  })
}
