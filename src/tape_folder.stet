// The folder of transcripts, which may change while a window still has their old words.
part of storage

data Transcript { file_name: Text, tape: Text, format: Format }

// A transcript as it was last read. `fits` is whether it had the times of the window's own tape.
data Reading { stamp: Stamp?, digest: Digest, fits: Bool }

// A file with the same stamp is very likely the same. Unlike the time in a `Stat`, the time of the
// last change can't be put back by a copy.
data Stamp { stat: io.Stat, changed: FileTime }

fn read_tapes(folder: Path, edit seen: Seen) -> List<Tape> {
  var tapes = List<Tape>()
  each_transcript(folder, file => {
    path: Path = "{folder}/{file.file_name}"
    stamp = stamp_of(path)
    text = io.read_text(path)
    tapes.push(file.parse(text))
    seen.transcripts[file.file_name] = Reading { stamp, digest: sha256.sha256(text), fits: true }
  })

  tapes
}

// Fails unless the folder has some tapes, and one transcript for each.
fn each_transcript(folder: Path, visit: fn(Transcript) fails CantOpen | io.Error) {
  var names = Set<Text>()
  for file in list_transcripts(folder) {
    if names.has(file.tape) {
      fail CantOpen { message: "the tape {file.tape} has two transcripts" }
    }

    names.add(file.tape)
    visit(file)
  }

  if names.is_empty() {
    fail CantOpen { message: "there are no .csv or .json transcripts in {folder.display()}" }
  }
}

// A tape is named after its transcript. Hidden files and other kinds of file are passed over.
fn list_transcripts(folder: Path) -> List<Transcript> {
  io.list_names(folder).filter_map(file_name => {
    (stem, extension) = file_name.cut_last('.')
    format = try Format.from_name((try extension).lower_ascii())
    if file_name.starts_with(".") { return none }
    Transcript { file_name, tape: prose.tidy(stem), format }
  })
}

fn Transcript.parse(self, text: Str) -> Tape {
  words = transcript.parse(@format, text) catch e {
    fail CantOpen { message: "{@file_name}: {e.reason}" }
  }

  Tape.new(@tape, words)
}

table Trouble | state: Str                   | remedy: Str {
  changed     | "has changed"                | undo_or_restore
  unreadable  | "can't be read"              | undo_or_restore
  gone        | "has gone"                   | undo_or_restore
  doubled     | "has a second one beside it" | "Move the new one out of the folder, or rename it."
}

const undo_or_restore = "Undo your use of that tape, or put the old transcript back."

// Says so if the transcript of a tape that the film uses would stop it from reopening.
pub fn reopening_warning(folder: Path, film: Film, edit seen: Seen) -> Text? {
  files: List<Transcript>? = list_transcripts(folder) catch _ { none }
  for position in film_file.used_tapes(film) {
    name = film.tapes.value[position].name
    trouble = trouble_with(name, files, folder, film, edit seen) else continue
    return "The film won't reopen: the transcript of {name} {trouble.state}.\n{trouble.remedy}"
  }

  none
}

// This is the last chance to tell, so it trusts no stamp, and looks at the unused tapes too.
pub fn parting_warning(folder: Path, film: Film, edit seen: Seen) -> Text? {
  for _, edit reading in seen.transcripts { reading.stamp = none }
  if reopening_warning(folder, film, edit seen) is some(warning) { return warning }

  each_transcript(folder, file => _ = file.fits(folder, film, edit seen)) catch e {
    reason = match e {
      CantOpen(problem) => prose.tidy(problem.message)
      io.Error(problem) => "{problem}"
    }

    return "papercut won't start again until this is put right: {reason}"
  }

  none
}

// `files` is none if the folder can't be listed.
fn trouble_with(
  tape: Str,
  files: [Transcript]?,
  folder: Path,
  film: Film,
  edit seen: Seen,
) -> Trouble? {
  listed = files else return :unreadable
  match listed.filter(file => file.tape == tape)[..] {
    [] => :gone
    [file] => {
      fits = file.fits(folder, film, edit seen) catch _ { return :unreadable }
      if fits { none } else { :changed }
    }
    else => :doubled
  }
}

// Returns whether the file has the times of the window's tape of that name, and fails if it's
// unreadable. So that saving stays quick, it's read only if its stamp is new, and parsed only if
// its bytes are.
fn Transcript.fits(self, folder: Path, film: Film, edit seen: Seen) -> Bool {
  path: Path = "{folder}/{@file_name}"
  (stamp, last) = (stamp_of(path), seen.transcripts.get(@file_name))
  if stamp is some(now) {
    if last is some(reading) and reading.stamp == now { return reading.fits }

    // Reading a named pipe could freeze the window.
    if now.stat.kind is not :file { fail io.error(path, :not_file) }
  }

  text = io.read_text(path)
  digest = sha256.sha256(text)
  fits = if last is some(reading) and reading.digest == digest {
    reading.fits
  } else {
    found = @parse(text)
    film.tapes.value.any(own => own.name == @tape and film_file.can_stand_in(found, own))
  }

  seen.transcripts[@file_name] = Reading { stamp, digest, fits }
  fits
}

// Take this before reading the file, so that a change in between is noticed the next time.
fn stamp_of(path: Path) -> Stamp? {
  Stamp {
    stat: try io.stat(path),
    changed: (try file_details.metadata(path, follow: true)).changed,
  }
}
