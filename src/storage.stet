// The files: a folder of transcripts, which is only read.
import io
import ./prose
import ./tape { Tape }
import ./transcript { Format }

pub data CantOpen { message: Text }

// A tape is named after its transcript. Hidden files and other kinds of file are passed over.
pub fn read_tapes(folder: Path) -> List<Tape> {
  var tapes = List<Tape>(), names = Set<Text>()
  for file_name in io.list_names(folder) {
    (stem, some(extension)) = file_name.cut_last('.') else continue
    format = Format.from_name(extension.lower_ascii()) else continue
    if file_name.starts_with(".") { continue }

    name = prose.tidy(stem)
    if names.has(name) {
      fail CantOpen { message: "the tape {name} has two transcripts" }
    }

    names.add(name)

    text = io.read_text("{folder}/{file_name}")
    words = transcript.parse(format, text) catch e {
      fail CantOpen { message: "{file_name}: {e.reason}" }
    }

    tapes.push(Tape.new(name, words))
  }

  if tapes.is_empty() {
    fail CantOpen { message: "there are no .csv or .json transcripts in {folder.display()}" }
  }

  tapes
}
