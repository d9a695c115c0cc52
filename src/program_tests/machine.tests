// The tests in this folder run the real main on a simulated machine, with these helpers.
import extra/tui
import server/scenarios { HostProcess, becomes_true, read_file, start_command, wait }
import ../main

pub const arguments = "tapes film"
pub const one_word = "start,end,word\n1,2,a\n"

const beach: List<(Text, Text)> = [
  ("tapes/beach.csv", "start,end,word\n1,1.4,We\n2,2.4,met.\n3,3.4,Rain.\n"),
]

// Each transcript is a path and its text.
pub fn with_tapes(transcripts: [(Text, Text)] = beach, scene: fn()) {
  files = transcripts.map(((path, text)) => (path[..], text.bytes))
  scenarios.run(main.main, autostart: false, files: files, scene)
}

pub fn start() -> HostProcess { start_command(arguments, has_terminal: true) }

pub fn screen(app: HostProcess) -> Text {
  var pane = tui.Pane.new(80, 24, 0)
  _ = pane.push(app.terminal_output().bytes)
  pane.frame(0).text()
}

// Types the keys, and waits for the screen to show the text.
pub fn press(app: HostProcess, keys: Str, expected: Str) {
  app.type_text(keys)
  expect becomes_true(5s, () => screen(app).contains(expected))
}

// Types the keys, and waits long enough for a save.
pub fn edit_and_wait(app: HostProcess, keys: Str) {
  app.type_text(keys)
  wait(1s)
}

// Returns the exit code.
pub fn quit(app: HostProcess) -> Int? {
  app.type_text("q")
  app.wait_for_exit(10s)
}

// `name` is a file in the film's folder.
pub fn file_has(name: Str, text: Str) -> Bool {
  read_file("film/{name}") is some(contents) and contents.contains(text)
}
