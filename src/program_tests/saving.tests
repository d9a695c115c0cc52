// What's saved, and how soon, while the program runs and when it stops.
import server/scenarios { main_host, read_file, wait, write_file }
import ../keyboard { ctrl_c, ctrl_u, home, left, right }
import ./machine { edit_and_wait, file_has, one_word, press, quit, screen, start, with_tapes }

test "each kind of change is on the disk within a second, and survives a kill" with scenarios {
  (keys, in_film, in_sheet) = each(
    ("\r", `"to": 3`, "65 frames, 1 clip"),
    ("tJune\r", "June", "1 title card"),
    ("c{ctrl_u}Hail.\r", "Hail.", "1 clip"),
    ("tJune\r\t{left}L1.5\r", `"seconds": 1.500`, "TITLE CARD  38 frames"),
    ("\t{left}H0.4\r", `"seconds": 0.400`, "50 frames"),
    ("T10:00:00:10\r", `"hours": 10`, "beach  10:00:01:05"),
    ("+", `"padding_ms": 250`, "49 frames"),
    ("F", `"29.97"`, "29.97 fps"),
    ("u", `"film": []`, "0 clips"),
  )
  with_tapes(() => {
    app = start()
    press(app, "s\r", "45 frames")
    wait(1s)
    expect file_has("cuts.txt", "45 frames") and not file_has("film.json", in_film)

    edit_and_wait(app, keys)
    app.signal(:kill)
    expect file_has("film.json", in_film) and file_has("cuts.txt", in_sheet)
  })
}

test "typing without a break doesn't put off the save" with scenarios {
  with_tapes(() => {
    app = start()
    press(app, "", "Running time")
    for count in 1..=20 {
      app.type_text("tcard{count}\r")
      wait(100ms)
      if count > 7 { expect file_has("film.json", "\"card{count - 7}\"") }
    }
  })
}

test "the last edit is saved however the program is told to stop" with scenarios {
  ending = each("q", ctrl_c, "terminate", "hang up")
  with_tapes(() => {
    app = start()
    press(app, "s\r", "1 clip")
    match ending {
      "terminate" => app.signal(:term)
      "hang up" => app.signal(:hup)
      else => app.type_text(ending)
    }

    expect app.wait_for_exit(10s) is not none
    expect file_has("cuts.txt", "beach  00:00:00:20 to 00:00:02:15  45 frames")
    expect file_has("film.edl", "00:00:00:20 00:00:02:15 00:00:00:00 00:00:01:20")
    press(start(), "", "(45 frames, 1 clip")
  })
}

test "Ctrl-C isn't a success" with scenarios {
  with_tapes(() => {
    app = start()
    press(app, "", "Running time")
    app.type_text(ctrl_c)
    expect app.wait_for_exit(10s) == 130
  })
}

test "a starting timecode is saved as it was typed, even at a rate that lacks it" with scenarios {
  with_tapes(() => {
    write_file("tapes/beach.csv", one_word)
    app = start()
    press(app, "\rT00:01:00:00\r", "1 beach 00:01:00:20-")
    press(app, "Fo", "00:01:00;02")
    press(app, "\r", "1 beach 00:01:00;25-")
    expect quit(app) == 0
    press(start(), "F", "1 beach 00:01:00:24-")
  })
}

test "a starting timecode outlasts its transcript's absence" with scenarios {
  with_tapes(() => {
    write_file("tapes/attic.csv", one_word)
    first = start()
    press(first, "T02:00:00:00\r", "Tape: attic")
    expect quit(first) == 0

    main_host().edit_disk(disk => _ = disk.files.swap_remove("tapes/attic.csv"))
    second = start()
    press(second, "s\r", "1 beach")
    expect quit(second) == 0 and file_has("cuts.txt", "1 clip")

    write_file("tapes/attic.csv", one_word)
    press(start(), "o", "02:00:00:00")
  })
}

test "a hold in the middle of a clip is saved, and counts once the clip ends there" with scenarios {
  with_tapes(() => {
    write_file("tapes/beach.csv", "{one_word}5,6,b\n")
    app = start()
    press(app, "\r\r\r\t{home}H2\r", "a(+2s)")
    expect quit(app) == 0 and file_has("cuts.txt", "(130 frames, 1 clip")
    press(start(), "\t{home}{right}d", "(110 frames, 2 clips")
  })
}

test "the screen says why the timeline is empty for as long as it is, and the rest is saved"
    with scenarios {
  why = "film.edl is empty: clip 1 reaches 24 hours by the timecode of beach"
  with_tapes(() => {
    write_file("tapes/beach.csv", one_word)
    app = start()
    press(app, "\rT23:59:57:24\rT23:59:58:00\r\t", why)
    wait(1s)
    expect read_file("film/film.edl") == "TITLE: papercut\nFCM: NON-DROP FRAME\n"
    expect file_has("film.json", `"seconds": 58`)
      and file_has("cuts.txt", "23:59:58:20 to 24:00:00:00")

    edit_and_wait(app, "u")
    expect file_has("film.edl", "23:59:58:19 23:59:59:24") and not screen(app).contains("is empty")

    press(app, "r", why)
    expect quit(app) == 0
    press(start(), "", why)
  })
}
