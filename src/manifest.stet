// Reads a manifest: a CSV file with a row for each sample.
import csv
import error
import unicode
import ./spellings { is_unseen, key_of, looks_empty, read_the_same, visible }
import ./unplaced_format

pub const max_samples = 20_000
const max_columns = 1_000
const max_label_bytes = 200
const separators: [csv.Separator; 4] = [',', ';', '\t', '|']

// Samples are in the same group exactly when their `group` is the same text.
pub data Sample { id: Text, group: Text }

pub type Column = sample_id | group

// A row's number is the one that a spreadsheet shows beside it.
pub type Problem =
  | not_utf8
  | bad_csv(csv.ParseError)
  | missing_column(Column)
  | bad_cell(row: Int, column: Column, fault: CellFault)
  | swallowed_row(row: Int)
  | second_header(row: Int)
  | repeated_id(row: Int, first_row: Int)
  | case_clash(Spelling, first: Spelling)
  | no_samples
  | too_many_samples

pub type CellFault = line_break | empty | too_long | unprintable

// A group's name, as one row has it.
pub data Spelling { text: Text, row: Int }

// This is safe to log, since it has nothing from the manifest's cells.
pub fn Problem.sentence(self) -> error.Sentence {
  match self {
    :not_utf8 => "isn't UTF-8 text, so save it as CSV UTF-8"
    :bad_csv(cause) => "line {cause.line}: {cause.kind.message()}"
    :missing_column(column) => "has no {column} column"
    :bad_cell(row, column, :line_break) => "row {row}: {column} has a line break"
    :bad_cell(row, column, :empty) => "row {row}: {column} is empty"
    :bad_cell(row, column, :too_long) => "row {row}: {column} is over {max_label_bytes} bytes"
    :bad_cell(row, column, :unprintable) => "row {row}: {column} has a control character"
    :swallowed_row(row) => "row {row}: a quote takes in what looks like another row"
    :second_header(row) => "row {row}: it's a second header"
    :repeated_id(row, first_row) => "row {row}: sample_id is the same as in row {first_row}"
    :case_clash(this, first) => "row {this.row}: group has other capitals in row {first.row}"
    :no_samples => "has no samples"
    :too_many_samples => "has more than {max_samples} samples"
  }
}

// What the technician is told, which may quote their cells.
pub fn Problem.message(self) -> Text {
  :case_clash(this, first) = self else return "{@sentence()}"
  "row {this.row}: group \"{this.text}\" is spelled \"{first.text}\" in row {first.row}"
}

pub spec fn have_distinct_ids(samples: [Sample]) -> Bool {
  samples.all_distinct(sample => sample.id)
}

pub spec fn count_in_group(samples: [Sample], group: Text) -> Int {
  samples.count(sample => sample.group == group)
}

// Returns the samples in the manifest's order, each with an id of its own. One bad row refuses the
// whole file, since skipping it would lose a sample.
pub fn read_samples(file: [u8]) -> List<Sample> {
  claim if succeeds { 1 <= result.size <= 20_000 and have_distinct_ids(result) }

  // A plate compares groups exactly, so two spellings of one group must not get past here.
  claim if succeeds {
    every one in result {
      every other in result {
        if key_of(one.group) == key_of(other.group) { one.group == other.group }
      }
    }
  }

  // Whatever else `key_of` does, it has to ignore invisible characters, case and how an accent was
  // typed.
  claim if succeeds {
    every one in result {
      every other in result {
        if unicode.name_key(visible(one.group)) == unicode.name_key(visible(other.group)) {
          one.group == other.group
        }
      }
    }
  }

  text = file.utf8() else fail Problem.not_utf8
  samples = read_rows(text) catch csv.ParseError(cause) { fail Problem.bad_csv(cause) }
  if samples.is_empty() { fail Problem.no_samples }
  samples
}

fn read_rows(text: Str) -> List<Sample> {
  separator = separator_of(text)
  var reader = csv.reader(text, separator)
  header = read_header(edit reader)
  if swallows_a_row(reader.row, separator) { fail Problem.swallowed_row(reader.row_number) }

  var samples = List<Sample>()
  var row_by_id = Map<Text, Int>()
  var first_spellings = Map<Text, Spelling>()
  var lines = Lines { rest: text }
  while next_sample_row(edit reader, header, edit lines) {
    invariant samples.size <= max_samples and have_distinct_ids(samples)
    invariant every sample in samples { row_by_id.has(sample.id) }
    invariant every key, spelling in first_spellings {
      key_of(spelling.text) returns _ and key_of(spelling.text) == key
    }

    invariant every sample in samples {
      key_of(sample.group) returns _
        and first_spellings.get(key_of(sample.group))?.text == sample.group
    }

    if reader.row.size != header.size {
      fail csv.ParseError { line: reader.line, kind: :wrong_cell_count }
    }

    if samples.size == max_samples { fail Problem.too_many_samples }

    row = reader.row_number
    if swallows_a_row(reader.row, separator) { fail Problem.swallowed_row(row) }

    id = read_label(reader.row[header.id_at], row, :sample_id)
    if row_by_id.get(id) is some(first_row) { fail Problem.repeated_id(row, first_row) }
    row_by_id[id] = row

    // A group is shown by its first spelling, so that has to read as this row's does. If only
    // their case differs, they may be one group, as WT and wt are, or two, as AA and Aa are.
    typed = Spelling { text: read_label(reader.row[header.group_at], row, :group), row }
    first = first_spellings.get_or_insert(key_of(typed.text), typed)
    if not read_the_same(typed.text, first.text) { fail Problem.case_clash(typed, first) }
    samples.push(Sample { id, group: first.text })
  }

  samples
}

// The separator is whichever one gives a header that can be used. Failing that, a guess is good
// enough to say what's wrong with the file.
fn separator_of(text: Str) -> csv.Separator {
  for separator in separators {
    var reader = csv.reader(text, separator)
    _ = read_header(edit reader) catch _ { continue }
    return separator
  }

  csv.guess_separator(text)
}

data Header { size: Size, id_at: Size, group_at: Size }

fn read_header(edit reader: csv.Reader) -> Header {
  reader.max_cells = max_columns
  if not next_row(edit reader) { fail Problem.missing_column(:sample_id) }

  names = reader.row.map(cell => as_heading(cell))
  if Column.all.any(column => names.count(name => name == column.name) > 1) {
    fail csv.ParseError { line: reader.line, kind: :duplicate_column }
  }

  Header {
    size: names.size,
    id_at: position_of(names, :sample_id),
    group_at: position_of(names, :group),
  }
}

fn as_heading(cell: Str) -> Text { key_of(cell).replace(" ", "_") }

// The text from one line of the file onward.
data Lines { rest: Str, number: Int = 1 }

fn Lines.skip_to(edit self, number: Int) {
  while @number < number {
    @rest = @rest.cut('\n').1 else panic("the reader has seen that line")
    @number += 1
  }
}

// Works like `next_row`, but refuses a second header. That may have another separator, so it's
// looked for in the file's text, even where that isn't good CSV with this one.
fn next_sample_row(edit reader: csv.Reader, header: Header, edit lines: Lines) -> Bool {
  has_row = next_row(edit reader, labels_at: [header.id_at, header.group_at]) catch cause {
    lines.skip_to(reader.line)
    if starts_with_header(lines.rest) { fail Problem.second_header(reader.row_number) }
    fail cause
  }

  if not has_row { return false }

  // The unplaced list puts no quotes around a bar, so only its cells count: sample_id|group|x may
  // be the id of one that was left out.
  lines.skip_to(reader.line)
  is_listed = unplaced_format.could_be_row(reader.row)
  is_header = if is_listed { is_a_header(reader.row) } else { starts_with_header(lines.rest) }
  if is_header { fail Problem.second_header(reader.row_number) }
  true
}

// Whether the first row would be a header under any of the separators.
fn starts_with_header(text: Str) -> Bool {
  separators.any(separator => {
    var reader = csv.reader(text, separator)
    reader.max_cells = max_columns
    (reader.next() catch _ { false }) and is_a_header(reader.row)
  })
}

// When two manifests are joined, the second may have its columns in another order.
fn is_a_header(cells: [Text]) -> Bool {
  Column.all.all(column => cells.any(cell => is_heading_of(cell, column)))
}

// A long note is ruled out first, since its key could take more memory than a request has.
fn is_heading_of(cell: Str, column: Column) -> Bool {
  var seen = 0
  for c in cell.chars {
    if not is_unseen(c) { seen += 1 }
    if seen > column.name.size { return false }
  }

  cell.size >= column.name.size and as_heading(cell) == column.name
}

// Reads the next row that has anything in it, and returns whether there was one. In the columns at
// `labels_at`, even a line break counts.
fn next_row(edit reader: csv.Reader, labels_at: [Size] = []) -> Bool {
  while reader.next() {
    if not reader.row.all(cell => looks_empty(cell)) { return true }
    if labels_at.any(at => reader.row.get(at) is some(cell) and has_line_break(cell)) {
      return true
    }
  }

  false
}

// To CSV, all that's between two stray quotes, such as ditto marks, is one cell. That differs from
// a note of several lines in that more than one of the lines has enough separators to be a whole
// row.
fn swallows_a_row(cells: [Text], separator: csv.Separator) -> Bool {
  if not cells.any(cell => cell.has('\n')) { return false }

  mark = "{Char(separator)}"
  cells.join(mark).split('\n').filter(line => line.count(mark) >= cells.size - 1).size > 1
}

fn position_of(names: [Text], column: Column) -> Size {
  names.find_where(name => name == column.name) else fail Problem.missing_column(column)
}

fn read_label(cell: Str, row: Int, column: Column) -> Text {
  // Trimming would hide a line break at either end, which may be all that shows a stray quote.
  if has_line_break(cell) { fail Problem.bad_cell(row, column, :line_break) }

  label = unplaced_format.unmarked(unicode.trim(cell))
  if fault_in(label) is some(fault) { fail Problem.bad_cell(row, column, fault) }
  label
}

// These are the characters that always end a line in Unicode.
fn has_line_break(cell: Str) -> Bool {
  cell.chars.any(c => c is '\n' | '\u{b}' | '\u{c}' | '\r' | '\u{85}' | '\u{2028}' | '\u{2029}')
}

fn fault_in(label: Str) -> CellFault? {
  if looks_empty(label) { return :empty }
  if label.size > max_label_bytes { return :too_long }
  if label.chars.any(c => c.is_unsafe_to_print()) { return :unprintable }
  none
}
