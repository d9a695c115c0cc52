// A window never saves over a film that it didn't read or write.
import io
import sim
import server/scenarios { becomes_true, main_host, read_file, remove_file, wait, write_file }
import ./machine { edit_and_wait, file_has, press, quit, screen, start, with_tapes }

// What someone else may leave as film.json. A backup is any version that the window has had there.
type Meddling = nothing | backup(u8) | latest | retouched | emptied | junk | deleted

fn film_files() -> List<Text?> {
  ["film.json", "cuts.txt", "film.edl"].map(name => read_file("film/{name}"))
}

test "a window doesn't save over a film that has taken its film's place" with scenarios {
  with_tapes(() => {
    first = start()
    press(first, "tOld\r", "1 title card")
    wait(1s)
    main_host()
      .run_function(() => io.rename("film", "draft") catch _ { panic("it can be renamed") })

    second = start()
    press(second, "tNew\r", "1 title card")
    expect quit(second) == 0

    files = film_files()
    press(first, "+", "NOT SAVED: the film was replaced")
    expect quit(first) == 1 and film_files() == files and file_has("film.json", "New")
    expect first.terminal_output().contains(each(`"text": "Old"`, `"padding_ms": 250`))
  })
}

test "saving goes on once the window's own film.json is put back, or there's none" with scenarios {
  with_tapes(() => {
    app = start()
    press(app, "tOld\r", "1 title card")
    wait(1s)
    own = read_file("film/film.json") else panic("it was saved")
    write_file("film/film.json", own.replace("Old", "New"))

    files = film_files()
    press(app, "+", "NOT SAVED")
    wait(2s)
    expect film_files() == files

    write_file("film/film.json", own)
    expect becomes_true(1s, () => not screen(app).contains("NOT SAVED"))
    expect file_has("film.json", `"padding_ms": 250`)

    remove_file("film/film.json")
    app.type_text("+")
    expect becomes_true(1s, () => file_has("film.json", `"padding_ms": 300`))
    expect quit(app) == 0
  })
}

test "whatever is done to film.json, a window saves only over what it last read or wrote" (
  steps: [Meddling; 5],
) with scenarios {
  set_time_limit(120s)
  with_tapes(() => {
    var versions = List<Text>()
    if each(false, true) {
      earlier = start()
      press(earlier, "s\r", "1 clip")
      expect quit(earlier) == 0
      versions.push(read_file("film/film.json") else panic("it was saved"))
    }

    // The first step comes before the window's first save.
    app = start()
    press(app, "", "Running time")
    var is_saved = false
    for index, step in steps {
      match step {
        :nothing => {}
        :backup(age) => if not versions.is_empty() {
          write_file("film/film.json", versions[age % versions.size])
        }
        :latest => if versions.last() is some(own) { write_file("film/film.json", own) }
        :retouched => write_file("film/film.json", "{versions.last() else ""}\n")
        :emptied => write_file("film/film.json", "")
        :junk => write_file("film/film.json", "shopping list")
        :deleted => remove_file("film/film.json")
      }

      files = film_files()
      is_saved = files[0] is none or files[0] == versions.last()
      edit_and_wait(app, "tcard{index}\r")
      expect screen(app).contains("NOT SAVED: the film was replaced") == not is_saved
      if is_saved {
        expect file_has("film.json", "card{index}")
          and file_has("cuts.txt", "card{index}")
          and file_has("film.edl", "card{index}")
        versions.push(read_file("film/film.json") else panic("it was saved"))
      } else {
        expect film_files() == files
      }
    }

    files = film_files()
    expect quit(app) == if is_saved { 0 } else { 1 }
    expect film_files() == files
  })
}

// No disk can compare and rename in one step, so there's an instant that no check covers.
test "a film that's put in place during a save is kept, unless only the rename is left to do"
    with scenarios {
  set_time_limit(120s)
  with_tapes(() => {
    app = start()
    press(app, "", "Running time")
    for operation in 1..=60 {
      remove_file("film/film.json")
      edit_and_wait(app, "+")
      (_, was_drafted) = sim.pause_at_file_operation(
        operation,
        1m,
        () => edit_and_wait(app, "+"),
        _ => {
          write_file("film/film.json", "another")
          main_host().edit_disk(disk => disk.files.any((_, bytes) => bytes.contains("padding_ms")))
        },
      )

      if operation == 60 { expect was_drafted is none }  // So no operation was left out.
      if was_drafted == false { expect read_file("film/film.json") == "another" }
    }
  })
}

// A save can fail after film.json has taken its new contents.
test "wherever a save fails, the window doesn't take what it wrote for another film"
    with scenarios {
  set_time_limit(120s)
  with_tapes(() => {
    app = start()
    press(app, "", "Running time")
    wait(1s)
    passed = each(0..=20)
    main_host().edit_disk(disk => disk.failing_changes = [passed, passed])
    for _ in 0..4 {
      app.type_text("+")
      wait(500ms)
    }

    main_host().edit_disk(disk => disk.failing_changes = [])
    expect quit(app) == 0 and file_has("film.json", `"padding_ms": 400`)
  })
}
