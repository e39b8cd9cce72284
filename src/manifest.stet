// Reads a manifest, which is a CSV file with a row for each sample. manifest_rows.stet finds the
// rows, and this module turns each into a sample.
import csv
import error
import unicode
import ./headers { Column }
import ./manifest_rows { Rows }
import ./spellings { has_line_break, key_of, looks_empty, read_the_same, visible }
import ./unplaced_format

pub const max_samples = 20_000
const max_label_bytes = 200

// Samples are in the same group exactly when their `group` is the same text.
pub data Sample { id: Text, group: Text }

// A row's number is the one that a spreadsheet shows beside it.
pub type Problem =
  | not_utf8
  | bad_csv(csv.ParseError)
  | missing_column(Column)
  | bad_cell(row: Int, column: Column, fault: CellFault)
  | swallowed_row(row: Int)
  | second_header(row: Int)
  | repeated_id(row: Int, first_row: Int)
  | case_clash(Spelling, first: Spelling)
  | no_samples
  | too_many_samples

pub type CellFault = line_break | empty | too_long | unprintable

// A group's name, as one row has it.
pub data Spelling { text: Text, row: Int }

// This is safe to log, since it has nothing from the manifest's cells.
pub fn Problem.sentence(self) -> error.Sentence {
  match self {
    :not_utf8 => "isn't UTF-8 text, so save it as CSV UTF-8"
    :bad_csv(cause) => "line {cause.line}: {cause.kind.message()}"
    :missing_column(column) => "has no {column} column"
    :bad_cell(row, column, :line_break) => "row {row}: {column} has a line break"
    :bad_cell(row, column, :empty) => "row {row}: {column} is empty"
    :bad_cell(row, column, :too_long) => "row {row}: {column} is over {max_label_bytes} bytes"
    :bad_cell(row, column, :unprintable) => "row {row}: {column} has a control character"
    :swallowed_row(row) => "row {row}: a quote takes in what looks like another row"
    :second_header(row) => "row {row}: it's a second header"
    :repeated_id(row, first_row) => "row {row}: sample_id is the same as in row {first_row}"
    :case_clash(this, first) => "row {this.row}: group has other capitals in row {first.row}"
    :no_samples => "has no samples"
    :too_many_samples => "has more than {max_samples} samples"
  }
}

// What the technician is told, which may quote their cells.
pub fn Problem.message(self) -> Text {
  :case_clash(this, first) = self else return "{@sentence()}"
  "row {this.row}: group \"{this.text}\" is spelled \"{first.text}\" in row {first.row}"
}

pub spec fn have_distinct_ids(samples: [Sample]) -> Bool {
  samples.all_distinct(sample => sample.id)
}

pub spec fn count_in_group(samples: [Sample], group: Text) -> Int {
  samples.count(sample => sample.group == group)
}

// Returns the samples in the manifest's order, each with an id of its own. One bad row refuses the
// whole file, since skipping it would lose a sample.
pub fn read_samples(file: [u8]) -> List<Sample> {
  claim if succeeds { 1 <= result.size <= 20_000 and have_distinct_ids(result) }

  // A plate compares groups exactly, so two spellings of one group must not get past here.
  claim if succeeds {
    every one in result {
      every other in result {
        if key_of(one.group) == key_of(other.group) { one.group == other.group }
      }
    }
  }

  // Whatever else `key_of` does, it has to ignore invisible characters, case and how an accent was
  // typed.
  claim if succeeds {
    every one in result {
      every other in result {
        if unicode.name_key(visible(one.group)) == unicode.name_key(visible(other.group)) {
          one.group == other.group
        }
      }
    }
  }

  text = file.utf8() else fail Problem.not_utf8
  samples = read_rows(text) catch csv.ParseError(cause) { fail Problem.bad_csv(cause) }
  if samples.is_empty() { fail Problem.no_samples }
  samples
}

fn read_rows(text: Str) -> List<Sample> {
  var rows = Rows(text), samples = List<Sample>()
  var row_by_id = Map<Text, Int>(), first_spellings = Map<Text, Spelling>()
  while rows.next() {
    invariant samples.size <= max_samples and have_distinct_ids(samples)
    invariant every sample in samples { row_by_id.has(sample.id) }
    invariant every key, spelling in first_spellings {
      key_of(spelling.text) returns _ and key_of(spelling.text) == key
    }

    invariant every sample in samples {
      key_of(sample.group) returns _
        and first_spellings.get(key_of(sample.group))?.text == sample.group
    }

    if samples.size == max_samples { fail Problem.too_many_samples }

    (row, (id_cell, group_cell)) = (rows.number(), rows.id_and_group())
    id = read_label(id_cell, row, :sample_id)
    if row_by_id.get(id) is some(first_row) { fail Problem.repeated_id(row, first_row) }
    row_by_id[id] = row

    // A group is shown by its first spelling, so that has to read as this row's does. If only
    // their case differs, they may be one group, as WT and wt are, or two, as AA and Aa are.
    typed = Spelling { text: read_label(group_cell, row, :group), row }
    first = first_spellings.get_or_insert(key_of(typed.text), typed)
    if not read_the_same(typed.text, first.text) { fail Problem.case_clash(typed, first) }
    samples.push(Sample { id, group: first.text })
  }

  samples
}

fn read_label(cell: Str, row: Int, column: Column) -> Text {
  // Trimming would hide a line break at either end, which may be all that shows a stray quote.
  if has_line_break(cell) { fail Problem.bad_cell(row, column, :line_break) }

  label = unplaced_format.unmarked(unicode.trim(cell))
  if fault_in(label) is some(fault) { fail Problem.bad_cell(row, column, fault) }
  label
}

fn fault_in(label: Str) -> CellFault? {
  if looks_empty(label) { return :empty }
  if label.size > max_label_bytes { return :too_long }
  if label.chars.any(c => c.is_unsafe_to_print()) { return :unprintable }
  none
}
