// The files. tape_folder reads the transcripts, tape_watch notices when they change afterward, and
// film_folder has the film and its two lists.
part film_folder, tape_folder, tape_watch

import file_details
import io
import sha256
import system { FileTime }
import ./cut_sheet
import ./edl
import ./film { Film }
import ./film_file
import ./prose
import ./tape { Tape }
import ./transcript { Format }

pub data CantOpen { message: Text }

type Digest = [u8; 32]

// Opens the film, or begins one. The lock keeps a second copy of the program out.
pub fn open(tapes_path: Path, film_path: Path) -> (Film, FilmFolder, TapeWatch, io.Lock) {
  (tapes, versions) = read_tapes(tapes_path)
  if io.is_same_file(tapes_path, film_path) {
    fail CantOpen { message: "the film needs a folder of its own, apart from the transcripts" }
  }

  var film_folder = FilmFolder { path: film_path }
  lock = film_folder.lock()
  film = film_folder.read_film(tapes)
  (film, film_folder, TapeWatch.new(tapes_path, versions), lock)
}
