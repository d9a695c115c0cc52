// A window keeps the words that it read at the start. This warns if the transcripts have since
// changed in a way that would stop the film from reopening.
part of storage

// The readings go by the name of the file.
pub type TapeWatch { tapes_path: Path, readings: Map<Text, Reading> }

// A transcript as it was last read. `fits` is whether it had the times of the window's own tape.
data Reading { version: Version, fits: Bool }

table Trouble | state: Str                   | remedy: Str {
  changed     | "has changed"                | undo_or_restore
  unreadable  | "can't be read"              | undo_or_restore
  gone        | "has gone"                   | undo_or_restore
  doubled     | "has a second one beside it" | "Move the new one out of the folder, or rename it."
}

const undo_or_restore = "Undo your use of that tape, or put the old transcript back."

// These are the versions that the window's tapes came from, so they all fit.
fn TapeWatch.new(tapes_path: Path, versions: Map<Text, Version>) -> TapeWatch {
  var readings = Map<Text, Reading>()
  for file_name, version in versions { readings[file_name] = Reading { version, fits: true } }
  TapeWatch { tapes_path, readings }
}

// Says so if the transcript of a tape that the film uses would stop it from reopening.
pub fn TapeWatch.reopening_warning(edit self, film: Film) -> Text? {
  files: List<Transcript>? = list_transcripts(@tapes_path) catch _ { none }
  for position in film_file.used_tapes(film) {
    name = film.tapes.value[position].name
    trouble = @find_trouble(name, files, film.tapes.value) else continue
    return "The film won't reopen: the transcript of {name} {trouble.state}.\n{trouble.remedy}"
  }

  none
}

// This is the last chance to tell, so it trusts no stamp, and looks at the unused tapes too.
pub fn TapeWatch.parting_warning(edit self, film: Film) -> Text? {
  for _, edit reading in @readings { reading.version.stamp = none }
  @reopening_warning(film) else @starting_warning(film.tapes.value)
}

// Goes through the folder as the next start will, and says so if that would fail.
fn TapeWatch.starting_warning(edit self, own_tapes: [Tape]) -> Text? {
  each_transcript(copy @tapes_path, file => @refresh(file, own_tapes)) catch e {
    reason = match e {
      CantOpen(problem) => prose.tidy(problem.message)
      io.Error(problem) => "{problem}"
    }

    return "papercut won't start again until this is put right: {reason}"
  }

  none
}

// `files` is none if the folder can't be listed.
fn TapeWatch.find_trouble(
  edit self,
  tape: Str,
  files: [Transcript]?,
  own_tapes: [Tape],
) -> Trouble? {
  listed = files else return :unreadable
  match listed.filter(file => file.tape == tape)[..] {
    [] => :gone
    [file] => {
      @refresh(file, own_tapes) catch _ { return :unreadable }
      reading = @readings.get(file.file_name) else panic("it has just been refreshed")
      if reading.fits { none } else { :changed }
    }
    else => :doubled
  }
}

// Brings the file's reading up to date, and fails if it's unreadable. So that saving stays quick,
// it's read only if its stamp is new, and parsed only if its bytes are.
fn TapeWatch.refresh(edit self, file: Transcript, own_tapes: [Tape]) {
  last = @readings.get(file.file_name)
  if file.stamp() is some(now) {
    if last is some(reading) and reading.version.stamp == now { return }

    // Reading a named pipe could freeze the window.
    if now.stat.kind is not :file { fail io.error(file.path, :not_file) }
  }

  (text, version) = file.read()
  fits = if last is some(reading) and reading.version.digest == version.digest {
    reading.fits
  } else {
    found = file.parse(text)
    own_tapes.any(own => own.name == file.tape and film_file.can_stand_in(found, own))
  }

  @readings[file.file_name] = Reading { version, fits }
}
