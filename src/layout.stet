// Wraps paragraphs of items into rows, and finds the item that's above or below another.
import extra/tui

// `texts` are the items from position `first` on.
pub data Paragraph { heading: List<tui.Run>, first: Size, texts: List<Text> }

// An item on a row, or one line of an item that's wider than the row.
pub data Span { item: Size, column: Size, text: Text }

pub type Row = heading(List<tui.Run>) | spans(List<Span>)

pub fn wrap(paragraphs: [Paragraph], columns: Size) -> List<Row> {
  var rows = List<Row>()
  for paragraph in paragraphs {
    rows.push(:heading(paragraph.heading))
    var spans = List<Span>(), column: Size = 0
    for offset, text in paragraph.texts {
      for line_number, line in split_to_fit(text, columns) {
        width = tui.display_width(line)
        if not spans.is_empty() and (line_number > 0 or column + width > columns) {
          rows.push(:spans(replace(edit spans, [])))
          column = 0
        }

        spans.push(Span { item: paragraph.first + offset, column, text: line })
        column += width + 1
      }
    }

    if not spans.is_empty() { rows.push(:spans(spans)) }
  }

  rows
}

fn split_to_fit(text: Str, columns: Size) -> List<Text> {
  if tui.display_width(text) <= columns { return [text] }
  tui.wrap([tui.Run { text }], columns).map(runs => runs.map(run => run.text).join(""))
}

fn Row.column_of(self, item: Size) -> Size? {
  :spans(spans) = self else return none
  spans.first_where(span => span.item == item)?.column
}

pub fn row_of(rows: [Row], item: Size) -> Size? {
  rows.find_where(row => row.column_of(item) is not none)
}

// Returns the item that's nearest this one's column, about `distance` rows down, or up if that's
// negative. It stops at the first or last row.
pub fn item_at_distance(rows: [Row], item: Size, distance: Int) -> Size {
  start = row_of(rows, item) else return item
  column = rows[start].column_of(item) else panic("the item is on its own row")
  var found = item, row = start + distance.sign()
  while 0 <= row < rows.size and row != start {
    if rows[row] is :spans(spans)
        and spans.min_by(span => (span.column - column).abs()) is some(nearest) {
      found = nearest.item
    }

    if found != item and (row - start).abs() >= distance.abs() { break }
    row += distance.sign()
  }

  found
}

// Returns the first row to show, so that the item is in the middle where there's text to allow it.
pub fn top_row(rows: [Row], item: Size, height: Size) -> Size {
  row = row_of(rows, item) else return 0
  max(min(row - height / 2, rows.size - height), 0)
}
