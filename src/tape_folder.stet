// Lists and reads the folder of transcripts, which is never written.
part of storage

data Transcript { path: Path, file_name: Text, tape: Text, format: Format }

// What tells later whether a file has changed since it was read.
data Version { stamp: Stamp?, digest: Digest }

// A file with the same stamp is very likely the same. Unlike the time in a `Stat`, the time of the
// last change can't be put back by a copy.
data Stamp { stat: io.Stat, changed: FileTime }

// Returns the tapes, and the version of each transcript by its file's name.
fn read_tapes(tapes_path: Path) -> (List<Tape>, Map<Text, Version>) {
  var tapes = List<Tape>(), versions = Map<Text, Version>()
  each_transcript(tapes_path, file => {
    (text, version) = file.read()
    tapes.push(file.parse(text))
    versions[file.file_name] = version
  })

  (tapes, versions)
}

// Fails unless the folder has some tapes, and one transcript for each.
fn each_transcript(tapes_path: Path, visit: fn(Transcript) fails CantOpen | io.Error) {
  var names = Set<Text>()
  for file in list_transcripts(tapes_path) {
    if names.has(file.tape) {
      fail CantOpen { message: "the tape {file.tape} has two transcripts" }
    }

    names.add(file.tape)
    visit(file)
  }

  if names.is_empty() {
    fail CantOpen { message: "there are no .csv or .json transcripts in {tapes_path.display()}" }
  }
}

// A tape is named after its transcript. Hidden files and other kinds of file are passed over.
fn list_transcripts(tapes_path: Path) -> List<Transcript> {
  io.list_names(tapes_path).filter_map(file_name => {
    (stem, extension) = file_name.cut_last('.')
    format = try Format.from_name((try extension).lower_ascii())
    if file_name.starts_with(".") { return none }
    Transcript { path: "{tapes_path}/{file_name}", file_name, tape: prose.tidy(stem), format }
  })
}

fn Transcript.read(self) -> (Text, Version) {
  stamp = @stamp()  // This comes first, so that a change during the read is noticed the next time.
  text = io.read_text(@path)
  digest = sha256.sha256(text)
  (text, Version { stamp, digest })
}

fn Transcript.stamp(self) -> Stamp? {
  Stamp {
    stat: try io.stat(@path),
    changed: (try file_details.metadata(@path, follow: true)).changed,
  }
}

fn Transcript.parse(self, text: Str) -> Tape {
  words = transcript.parse(@format, text) catch e {
    fail CantOpen { message: "{@file_name}: {e.reason}" }
  }

  Tape.new(@tape, words)
}
