// Draws the tape's text and the film's, and handles the keys that depend on how they wrap.
import extra/term_ui as ui
import extra/tui { Frame, Run, Style }
import ./app { Mode }
import ./cut_sheet
import ./cuts { Cut }
import ./editor { Editor, Pane }
import ./film { Film }
import ./item { Item, passage }
import ./layout { Paragraph, Row }
import ./length { format_length }
import ./prose
import ./tape { Token }
import ./timecode

// A tape's paragraph ends at a long pause, or with the first sentence that ends after many words.
const paragraph_words = 50

const muted = Style { dim: true }

pub fn show(edit editor: Editor, mode: Mode) {
  settings = editor.film.settings
  film_title = "Film: {settings.rate.title} fps, padding {settings.padding} ms"
  ui.row(height: :fill, () => {
    show_pane(edit editor, :tape, "Tape: {editor.open_tape().name}", :weighted(2), mode)
    show_pane(edit editor, :film, film_title, :weighted(3), mode)
  })
}

fn show_pane(edit editor: Editor, pane: Pane, title: Str, width: ui.Length, mode: Mode) {
  accent: tui.Color = if mode is :correcting { :yellow } else { :cyan }
  border = if editor.focus == pane { Style { color: accent, bold: true } } else { muted }
  ui.panel(title, width: width, height: :fill, padding: (1, 0), border_style: border, () => {
    ui.with_size((columns, height) => {
      paragraphs = match pane {
        :tape => tape_paragraphs(editor, height)
        :film => film_paragraphs(editor, columns, height)
      }

      rows = layout.wrap(paragraphs, columns)
      ui.canvas((edit frame) => draw(edit frame, editor, pane, rows))

      // The cursor has to stay on a card or a word while a prompt is asking about it.
      if editor.focus == pane and mode is :editing | :correcting {
        vertical_keys(edit editor, rows, height)
      }
    })
  })
}

fn vertical_keys(edit editor: Editor, rows: [Row], height: Size) {
  moves: [(tui.Key, Int); 4] = [(:up, -1), (:down, 1), (:page_up, -height), (:page_down, height)]
  for (key, distance) in moves {
    if ui.is_pressed(key) {
      editor.move_to(layout.item_at_distance(rows, editor.cursor(editor.focus), distance))
    }
  }
}

// Returns the paragraphs that are worth laying out. Each takes at least two rows, so these reach a
// page in each direction.
fn nearby(current: Size, count: Size, height: Size) -> (Size, Size) {
  reach = height / 2 + 1
  (max(current - reach, 0), min(current + reach + 1, count))
}

fn tape_paragraphs(editor: Editor, height: Size) -> List<Paragraph> {
  tokens = editor.open_tape().tokens[..]
  if tokens.is_empty() {
    return [
      Paragraph {
        heading: [Run { text: "No words on this tape.", style: muted }],
        first: 0,
        texts: [],
      },
    ]
  }

  starts = paragraph_starts(tokens)
  current = starts.partition_point(start => start <= editor.cursor(:tape)) - 1
  (first, end) = nearby(current, starts.size, height)
  var paragraphs = List<Paragraph>()
  for index in first..end {
    (from, to) = (starts[index], starts.get(index + 1) else tokens.size)
    paragraphs.push(Paragraph {
      heading: [Run { text: timecode.clock(tokens[from].start), style: muted }],
      first: from,
      texts: passage(editor.tape_cursor.tape, from, to).map(item => editor.film.text_of(item)),
    })
  }

  paragraphs
}

fn paragraph_starts(tokens: [Token]) -> List<Size> {
  var starts: List<Size> = [0], length = 0
  for index, token in tokens[..tokens.size - 1] {
    length += 1
    is_last = match token.sound {
      :pause => token.is_long_pause() or length >= paragraph_words
      :word(text) => length >= paragraph_words and prose.ends_sentence(text)
    }

    // Some transcripts have no punctuation.
    if is_last or length >= 3 * paragraph_words {
      starts.push(index + 1)
      length = 0
    }
  }

  starts
}

// The film has a paragraph for each cut, and then a mark where the cursor can rest at its end.
fn film_paragraphs(editor: Editor, columns: Size, height: Size) -> List<Paragraph> {
  list = editor.film.cuts()
  current = list.partition_point(cut => cut.to <= editor.cursor(:film))
  (first, end) = nearby(current, list.size, height)
  var paragraphs = List<Paragraph>()
  for index in first..end {
    cut = list[index]
    texts = editor.film.items[cut.from..cut.to].map(item => text_with_hold(editor.film, item))
    paragraphs.push(Paragraph {
      heading: cut_heading(editor, index + 1, cut, columns),
      first: cut.from,
      texts,
    })

    :clip(clip) = cut.shot else continue
    for warning in cut_sheet.warnings(clip) {
      heading: List<Run> = [Run { text: "! {warning}", style: Style { color: :red } }]
      paragraphs.push(Paragraph { heading, first: cut.to, texts: [] })
    }
  }

  if end == list.size {
    mark = if list.is_empty() {
      "Nothing yet. On the tape, press s to select a sentence and Enter to add it here."
    } else {
      "(end)"
    }

    paragraphs.push(Paragraph { heading: [], first: editor.film.items.size, texts: [mark] })
  }

  paragraphs
}

fn text_with_hold(film: Film, item: Item) -> Text {
  var text = film.text_of(item)
  if item is :footage(place) and film.hold(place) is some(held) {
    text.add("(+{format_length(held)}s)")
  }

  text
}

fn cut_heading(editor: Editor, number: Size, cut: Cut, columns: Size) -> List<Run> {
  rate = editor.film.settings.rate
  clip = match cut.shot {
    :clip(played) => played
    :card(card) => return [
      Run { text: "{number} title card", style: Style { color: :magenta } },
      Run {
        text: " {card.length_text()} ({cut_sheet.in_frames(card.frame_count(rate))})",
        style: muted,
      },
    ]
  }

  // The times matter more than the end of a long name.
  start = editor.film.timecode_on(clip.tape, clip.frames.start)
  stop = editor.film.timecode_on(clip.tape, clip.frames.stop)
  times = " {start}-{stop}"
  name = "{number} {editor.film.tapes.value[clip.tape].name}"
  [
    Run { text: tui.truncate(name, max(columns - times.size, 8)), style: Style { color: :cyan } },
    Run { text: times, style: muted },
  ]
}

fn draw(edit frame: Frame, editor: Editor, pane: Pane, rows: [Row]) {
  used = if pane is :tape { used_tokens(editor) } else { List<Bool>() }
  top = layout.top_row(rows, editor.cursor(pane), frame.rows)
  for line, row in rows[top..].first_items(frame.rows) {
    match row {
      :heading(runs) => {
        frame.put(0, line, "", muted)
        for run in runs { frame.append(run.text, run.style) }
      }
      :spans(spans) => for span in spans {
        style = item_style(editor, pane, span.item, pane is :tape and used[span.item])
        frame.put(span.column, line, span.text, style)
        if style.reverse and is_selected(editor, pane, span.item + 1) { frame.append(" ", style) }
      }
    }
  }
}

// Says of each token on the open tape whether it's in the film.
fn used_tokens(editor: Editor) -> List<Bool> {
  var used = List.filled(editor.item_count(:tape), false)
  for item in editor.film.items {
    if item is :footage(place) and place.tape == editor.tape_cursor.tape {
      used[place.token] = true
    }
  }

  used
}

fn item_style(editor: Editor, pane: Pane, index: Size, is_used: Bool) -> Style {
  base = match editor.item(pane, index) {
    none => muted
    some(:card(_)) => Style { color: :magenta, bold: true }
    some(:footage(place)) => Style {
      color: if is_used { :green } else { :usual },
      dim: editor.film.token(place).sound is :pause,
      italic: editor.film.corrections.has(place),
    }
  }

  Style {
    ..base,
    reverse: is_selected(editor, pane, index),
    underline: index == editor.cursor(pane),
  }
}

fn is_selected(editor: Editor, pane: Pane, index: Size) -> Bool {
  (from, to) = editor.selection()
  editor.focus == pane and (from <= index < to or index == editor.cursor(pane))
}
