// The folder of transcripts.
part of storage

data Transcript { file_name: Text, tape: Text, format: Format }

fn read_tapes(folder: Path) -> List<Tape> {
  var tapes = List<Tape>()
  each_transcript(folder, file => {
    tapes.push(file.parse(io.read_text("{folder}/{file.file_name}")))
  })

  tapes
}

// Fails unless the folder has some tapes, and one transcript for each.
fn each_transcript<E>(folder: Path, visit: fn(Transcript) fails E) {
  var names = Set<Text>()
  for file in list_transcripts(folder) {
    if names.has(file.tape) {
      fail CantOpen { message: "the tape {file.tape} has two transcripts" }
    }

    names.add(file.tape)
    visit(file)
  }

  if names.is_empty() {
    fail CantOpen { message: "there are no .csv or .json transcripts in {folder.display()}" }
  }
}

// A tape is named after its transcript. Hidden files and other kinds of file are passed over.
fn list_transcripts(folder: Path) -> List<Transcript> {
  io.list_names(folder).filter_map(file_name => {
    (stem, extension) = file_name.cut_last('.')
    format = try Format.from_name((try extension).lower_ascii())
    if file_name.starts_with(".") { return none }
    Transcript { file_name, tape: prose.tidy(stem), format }
  })
}

fn Transcript.parse(self, text: Str) -> Tape {
  words = transcript.parse(@format, text) catch e {
    fail CantOpen { message: "{@file_name}: {e.reason}" }
  }

  Tape.new(@tape, words)
}
