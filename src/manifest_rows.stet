// Finds a manifest's header and the rows under it, and refuses a row that isn't just one sample's.
import csv
import ./headers {
  Column, as_heading, is_a_header, limited_reader, separators, starts_with_any_header,
}
import ./manifest { Problem }
import ./spellings { has_line_break, looks_empty }
import ./unplaced_format

// A manifest that's being read, a row at a time.
pub type Rows {
  reader: csv.Reader,
  separator: csv.Separator,
  header: Header,
  // The file from line `rest_line` onward. Only `text_from_row` uses these two.
  rest: Str,
  rest_line: Int = 1,
}

data Header { size: Size, id_at: Size, group_at: Size }

// Reads the header. Call `next` for each row under it.
pub fn Rows.new(text: Str) -> Rows {
  separator = separator_of(text)
  var reader = limited_reader(text, separator)
  header = read_header(edit reader)
  rows = Rows { reader, separator, header, rest: text }
  rows.refuse_swallowed_row()
  rows
}

// Moves to the next row that has anything in it, and returns whether there was one.
pub fn Rows.next(edit self) -> Bool {
  has_row = next_row(edit @reader, labels_at: [@header.id_at, @header.group_at]) catch cause {
    // A header with another separator needn't be good CSV with this one.
    if starts_with_any_header(@text_from_row()) { fail Problem.second_header(@number()) }
    fail cause
  }

  if not has_row { return false }
  if @is_second_header() { fail Problem.second_header(@number()) }
  if @reader.row.size != @header.size {
    fail csv.ParseError { line: @reader.line, kind: :wrong_cell_count }
  }

  true
}

// The number that a spreadsheet shows beside the row.
pub fn Rows.number(self) -> Int { @reader.row_number }

// Returns those two of the row's cells, unless it may have taken in another row's.
pub fn Rows.id_and_group(self) -> (Str, Str) {
  @refuse_swallowed_row()
  (@reader.row[@header.id_at], @reader.row[@header.group_at])
}

// A second header may have any separator. But an unplaced list puts no quotes around a bar, and
// sample_id|group|x may be the id of a sample that was left out. So a row that could be a list's
// is only read with the file's own separator.
fn Rows.is_second_header(edit self) -> Bool {
  if unplaced_format.could_be_row(@reader.row) {
    is_a_header(@reader.row)
  } else {
    starts_with_any_header(@text_from_row())
  }
}

// The file from the start of the row onward. The reader only tells the number of that line, so this
// goes on counting lines from where it last stopped.
fn Rows.text_from_row(edit self) -> Str {
  while @rest_line < @reader.line {
    @rest = @rest.cut('\n').1 else panic("the reader has seen that line")
    @rest_line += 1
  }

  @rest
}

// To CSV, all that's between two stray quotes, such as ditto marks, is one cell. That differs from
// a note of several lines in that more than one of the lines has enough separators to be a whole
// row.
fn Rows.refuse_swallowed_row(self) {
  cells = @reader.row
  if not cells.any(cell => cell.has('\n')) { return }

  mark = "{Char(@separator)}"
  if cells.join(mark).split('\n').filter(line => line.count(mark) >= cells.size - 1).size > 1 {
    fail Problem.swallowed_row(@number())
  }
}

// The separator is whichever one gives a header that can be used. Failing that, a guess is good
// enough to say what's wrong with the file.
fn separator_of(text: Str) -> csv.Separator {
  for separator in separators {
    var reader = limited_reader(text, separator)
    _ = read_header(edit reader) catch _ { continue }
    return separator
  }

  csv.guess_separator(text)
}

fn read_header(edit reader: csv.Reader) -> Header {
  if not next_row(edit reader) { fail Problem.missing_column(:sample_id) }

  names = reader.row.map(cell => as_heading(cell))
  if Column.all.any(column => names.count(name => name == column.name) > 1) {
    fail csv.ParseError { line: reader.line, kind: :duplicate_column }
  }

  Header {
    size: names.size,
    id_at: position_of(names, :sample_id),
    group_at: position_of(names, :group),
  }
}

fn position_of(names: [Text], column: Column) -> Size {
  names.find_where(name => name == column.name) else fail Problem.missing_column(column)
}

// Reads the next row that has anything in it, and returns whether there was one. In the columns at
// `labels_at`, even a line break counts.
fn next_row(edit reader: csv.Reader, labels_at: [Size] = []) -> Bool {
  while reader.next() {
    if not reader.row.all(cell => looks_empty(cell)) { return true }
    if labels_at.any(at => reader.row.get(at) is some(cell) and has_line_break(cell)) {
      return true
    }
  }

  false
}
