// Alt and a key arrive as Esc and that key, so only the real terminal code can tell them apart.
import server/scenarios { read_file, wait }
import ../keyboard { alt, backspace, left }
import ./machine { edit_and_wait, file_has, press, screen, start, with_tapes }

test "Alt-Backspace in a correction doesn't delete a word from the film" with scenarios {
  with_tapes(() => {
    app = start()
    press(app, "s\r\t{left}c", "CORRECTING")
    edit_and_wait(app, alt(backspace))
    expect file_has("cuts.txt", "(45 frames, 1 clip")
  })
}

// Once a prompt has closed, the letters that were meant for it are commands.
test "no key that's pressed with Alt closes a prompt or changes the film" with scenarios {
  (opener, title) = each(
    ("c", "CORRECTING"),
    ("t", "TITLE CARD"),
    ("/", "FIND"),
    ("ta\r{left}L", "CARD LENGTH"),
    ("H", "HOLD"),
    ("T", "STARTING TIMECODE"),
  )
  with_tapes(() => {
    app = start()
    press(app, "s\r\t{left}{opener}", title)
    wait(1s)
    before = read_file("film/film.json")
    for key in 0x20..=0x7f {
      edit_and_wait(app, alt("{Char(u8(key))}"))
      expect screen(app).contains(title) and read_file("film/film.json") == before
    }
  })
}
