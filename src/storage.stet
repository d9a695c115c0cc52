// The files: a folder of transcripts, which is only read, and the film's own folder.
part tape_folder

import file_details
import io
import sha256
import system { FileTime }
import ./cut_sheet
import ./edl
import ./film { Film }
import ./film_file
import ./prose
import ./tape { Tape }
import ./transcript { Format }

pub data CantOpen { message: Text }

pub data Replaced {}

pub Replaced is Shown {
  fn text(self) -> LogLine {
    "the film was replaced by one that this window didn't read or write"
  }
}

type Digest = [u8; 32]

// What this window knows of the files.
pub type Seen {
  // What it last read or wrote as film.json, and what any failed save may have left there since.
  own_films: List<Digest> = [],
  // These go by the name of the file.
  transcripts: Map<Text, Reading> = Map(),
}

// Opens the film in this folder, or begins one. The lock keeps a second copy of the program out.
pub fn open(transcripts: Path, folder: Path) -> (Film, Seen, io.Lock) {
  var seen = Seen {}
  tapes = read_tapes(transcripts, edit seen)
  if io.is_same_file(transcripts, folder) {
    fail CantOpen { message: "the film needs a folder of its own, apart from the transcripts" }
  }

  io.make_folders(folder)
  lock = io.lock("{folder}/", 0s) catch io.Error { reason: :busy, .. } {
    fail CantOpen { message: "this film is already open in another window" }
  }

  film = read_film(folder, tapes, edit seen)
  (film, seen, lock)
}

// The film goes first, since both lists can be made again from it.
pub fn save(folder: Path, film: Film, edit seen: Seen) {
  replace_own_film(folder, film_file.encode(film), edit seen)
  io.save("{folder}/cuts.txt", cut_sheet.write(film))
  io.save("{folder}/film.edl", edl.write(film))
}

// The lock isn't enough, since it follows a folder that's renamed, and a copy ignores it.
fn replace_own_film(folder: Path, contents: [u8], edit seen: Seen) {
  written = sha256.sha256(contents)
  io.update("{folder}/film.json", wait: 0s, present => {
    if present is some(bytes) {
      found = sha256.sha256(bytes)
      if not seen.own_films.has(found) { fail Replaced {} }
      seen.own_films = [found]
    }

    seen.own_films.push_unique(written)
    copy contents
  })

  seen.own_films = [written]
}

fn read_film(folder: Path, take tapes: List<Tape>, edit seen: Seen) -> Film {
  contents = io.read("{folder}/film.json") catch io.Error { reason: :missing, .. } {
    for name in ["cuts.txt", "film.edl"] {
      if io.exists("{folder}/{name}") {
        fail CantOpen { message: "film.json is missing, and a new film would overwrite {name}" }
      }
    }

    return Film.new(tapes)
  }

  seen.own_films = [sha256.sha256(contents)]
  film_file.decode(contents, tapes) catch e {
    fail CantOpen { message: "can't open film.json: {e.reason}" }
  }
}
