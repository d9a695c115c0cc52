// The film's own folder, which has film.json and the two lists that are made from it.
part of storage

pub type FilmFolder {
  pub readonly path: Path,
  // What this window last read or wrote as film.json, and what any failed save may have left since.
  own_films: List<Digest> = [],
}

pub data Replaced {}

pub Replaced is Shown {
  fn text(self) -> LogLine {
    "the film was replaced by one that this window didn't read or write"
  }
}

// Makes the folder if it's missing.
fn FilmFolder.lock(self) -> io.Lock {
  io.make_folders(@path)
  io.lock("{@path}/", 0s) catch io.Error { reason: :busy, .. } {
    fail CantOpen { message: "this film is already open in another window" }
  }
}

fn FilmFolder.read_film(edit self, take tapes: List<Tape>) -> Film {
  contents = io.read("{@path}/film.json") catch io.Error { reason: :missing, .. } {
    for name in ["cuts.txt", "film.edl"] {
      if io.exists("{@path}/{name}") {
        fail CantOpen { message: "film.json is missing, and a new film would overwrite {name}" }
      }
    }

    return Film.new(tapes)
  }

  @own_films = [sha256.sha256(contents)]
  film_file.decode(contents, tapes) catch e {
    fail CantOpen { message: "can't open film.json: {e.reason}" }
  }
}

// The film goes first, since both lists can be made again from it.
pub fn FilmFolder.save(edit self, film: Film) {
  @replace_own_film(film_file.encode(film))
  io.save("{@path}/cuts.txt", cut_sheet.write(film))
  io.save("{@path}/film.edl", edl.write(film))
}

// The lock isn't enough, since it follows a folder that's renamed, and a copy ignores it.
fn FilmFolder.replace_own_film(edit self, contents: [u8]) {
  written = sha256.sha256(contents)
  io.update("{@path}/film.json", wait: 0s, present => {
    if present is some(bytes) {
      found = sha256.sha256(bytes)
      if not @own_films.has(found) { fail Replaced {} }
      @own_films = [found]
    }

    @own_films.push_unique(written)
    copy contents
  })

  @own_films = [written]
}
