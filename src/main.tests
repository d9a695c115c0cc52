// These tests run the real main on a simulated machine.
import extra/tui
import server/scenarios { HostProcess, becomes_true, run_command, start_command, write_file }

const beach = "start,end,word\n1,1.4,We\n2,2.4,met.\n3,3.4,Rain.\n"
const arguments = "tapes"

fn with_tapes(scene: fn()) {
  scenarios.run(main, autostart: false, files: [("tapes/beach.csv", beach)], scene)
}

fn screen(app: HostProcess) -> Text {
  var pane = tui.Pane.new(80, 24, 0)
  _ = pane.push(app.terminal_output().bytes)
  pane.frame(0).text()
}

// Types the keys, and waits for the screen to show the text.
fn press(app: HostProcess, keys: Str, expected: Str) {
  app.type_text(keys)
  expect becomes_true(5s, () => screen(app).contains(expected))
}

fn start() -> HostProcess { start_command(arguments, has_terminal: true) }

fn quit(app: HostProcess) -> Int? {
  app.type_text("q")
  app.wait_for_exit(10s)
}

test "the transcripts are read, and other files aren't" with scenarios {
  with_tapes(() => {
    write_file("tapes/beach.mp4", "video")
    write_file("tapes/._beach.csv", "junk")
    app = start()
    press(app, "s\r", "1 beach 00:00:00:20-00:00:02:15")
    expect quit(app) == 0
  })
}

test "a transcript that can't be used is named" with scenarios {
  (file, text, message) = each(
    ("zoo.csv", "start,end,word\n2,1,a\n", "zoo.csv: line 2: the word ends before it starts"),
    ("beach.json", "", "the tape beach has two transcripts"),
  )
  with_tapes(() => {
    write_file("tapes/{file}", text)
    ending = run_command(arguments)
    expect ending.exit_code == 1 and ending.stderr == "papercut: {message}\n"
  })
}

test "Ctrl-C isn't a success" with scenarios {
  with_tapes(() => {
    app = start()
    press(app, "", "Running time")
    app.type_text("\x03")
    expect app.wait_for_exit(10s) == 130
  })
}

test "it says so if there's no terminal" with scenarios {
  with_tapes(() => {
    expect run_command(arguments).stderr.contains("can't use the terminal")
  })
}
