// Saves that meet a full disk, a failing one, a signal or a crash.
import sim
import server/scenarios { becomes_true, main_host, wait }
import ./machine { edit_and_wait, file_has, press, quit, screen, start, with_tapes }

test "a full disk is reported, and the save is tried again" with scenarios {
  with_tapes(() => {
    app = start()
    press(app, "", "Running time")
    main_host().edit_disk(disk => disk.free_bytes = 0)
    press(app, "s\r", "NOT SAVED")
    main_host().edit_disk(disk => disk.free_bytes = 1 << 20)
    expect becomes_true(
      5s,
      () => file_has("cuts.txt", "1 clip") and not screen(app).contains("NOT SAVED"),
    )

    main_host().edit_disk(disk => disk.free_bytes = 0)
    press(app, "\r", "NOT SAVED")
    expect quit(app) == 1 and app.terminal_output().contains(`"to": 3`)
  })
}

test "a timeline that can't be written is a failed save, and is tried again" with scenarios {
  with_tapes(() => {
    app = start()
    press(app, "", "Running time")
    main_host().edit_disk(disk => disk.folders["film/film.edl"] = true)
    press(app, "s\r", "NOT SAVED")
    expect file_has("film.json", `"to": 2`) and file_has("cuts.txt", "1 clip")
    if each(true, false) {
      expect quit(app) == 1 and app.terminal_output().contains(`"to": 2`)
    } else {
      main_host().edit_disk(disk => _ = disk.folders.swap_remove("film/film.edl"))
      expect becomes_true(
        5s,
        () => file_has("film.edl", "001") and not screen(app).contains("NOT SAVED"),
      )
    }
  })
}

test "a signal in the middle of a save doesn't stop the last one" with scenarios {
  set_time_limit(120s)
  with_tapes(() => {
    app = start()
    press(app, "", "Running time")
    wait(1s)
    operation = each(1..=60)
    (_, sent) = sim.pause_at_file_operation(
      operation,
      1m,
      () => edit_and_wait(app, "s\r"),
      _ => app.signal(:term),
    )
    if operation == 60 { expect sent is none }
    if sent is not none {
      expect app.wait_for_exit(10s) is not none and not app.terminal_output().contains("can't save")
      expect file_has("cuts.txt", "1 clip") and file_has("film.edl", "001")
    }
  })
}

test "after a crash or a failing disk, the film is whole and the cuts match it" with scenarios {
  with_tapes(() => {
    first = start()
    press(first, "s\r", "45 frames")
    expect quit(first) == 0

    var exit_code: Int? = none
    simulate(() => {
      app = start()
      wait(1s)
      app.type_text("\r")
      exit_code = quit(app)
      if exit_code is none { app.signal(:kill) }
    })

    last = start()
    press(last, "", "Running time")
    has_edit = screen(last).contains("(65 frames")
    expect has_edit or (exit_code != 0 and screen(last).contains("(45 frames"))
    expect quit(last) == 0
      and file_has("cuts.txt", if has_edit { "(65 frames" } else { "(45 frames" })
    expect file_has("film.edl", if has_edit { "00:00:02:15\n" } else { "00:00:01:20\n" })
  })
}

// Either list with no film.json beside it would be refused as someone else's file.
test "a new film still opens after a crash or a failing disk in its first save" with scenarios {
  with_tapes(() => {
    simulate(() => {
      app = start()
      wait(1s)
      if quit(app) is none { app.signal(:kill) }
    })

    last = start()
    press(last, "", "(0 frames")
    expect quit(last) == 0 and file_has("cuts.txt", "(0 frames") and file_has("film.edl", "FCM")
  })
}
