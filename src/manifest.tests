import random
import ./headers { is_a_header }
import ./helpers { as_listed, as_typed, awkward_labels, list_of, manifest_of }

// Shows each sample as id:group, or else what the technician is told.
fn outcome(file: [u8]) -> Text {
  samples = read_samples(file) catch problem { return problem.message() }
  samples.map(sample => "{sample.id}:{sample.group}").join(" ")
}

const header = "sample_id,group\n"

test "a manifest is read as spreadsheets save it" {
  expect outcome("sample_id,group\nS1,a\nS2,b") == "S1:a S2:b"
  expect outcome("\u{feff}Sample ID; Group \r\n S1 ;a,b\r\n;\r\n\r\nS2;c\r\n") == "S1:a,b S2:c"
  expect outcome("group\tvolume\tsample_id\n+LPS\t50\t007\n") == "007:+LPS"
  expect outcome("{header}\"S,\"\"1\",a\n") == `S,"1:a`
}

test "an empty row is ignored, wherever it is and however many cells it has" {
  expect outcome("{header}S1,a\n  \nS2,b\n,,\n") == "S1:a S2:b"
  expect outcome(";\r\n \r\nsample_id;group\r\nS1;a\r\n") == "S1:a"
  expect outcome(",\n{header}S1,a\n \nS1,b") == "row 5: sample_id is the same as in row 3"
}

test "other columns may share a heading" {
  expect outcome("sample_id,group,mass,unit,volume,Unit\nS1,a,5,mg,2,ml") == "S1:a"
}

test "another column's punctuation isn't taken for the separator" {
  expect outcome("sample_id;group;name (last, first, middle, title)\nS1;a;Doe, J, K, Dr") == "S1:a"
  expect outcome("sample_id,group,1|2|3|4\nS1,a,y|n|n|y") == "S1:a"
}

test "groups that differ only in outer spaces or how an accent was typed are one group" {
  expect outcome("{header}1,Donor A\n2, Donor A\u{a0}\n3,Donor B")
    == "1:Donor A 2:Donor A 3:Donor B"
  expect outcome("{header}1,Ren\u{e9}\n2,Rene\u{301}\n3,Rene") == "1:Ren\u{e9} 2:Ren\u{e9} 3:Rene"
}

test "groups that would be one but for their case are refused" {
  (first, second) = each(
    ("Donor A", "donor a"),
    ("Ren\u{e9}", "RENE\u{301}"),
    ("10 \u{b5}M", "10 \u{39c}M"),
    ("Stra\u{df}e", "STRASSE"),
    ("Stra\u{df}e", "Strasse"),
    ("\u{fb01}x", "fix"),
  )
  manifest =
    manifest_of([Sample { id: "1", group: first }, Sample { id: "2", group: " {second}\u{a0}" }])
  expect outcome("\n{manifest}") == "row 4: group \"{second}\" is spelled \"{first}\" in row 3"
}

test "a dash doesn't hide a clash of capitals, stand for a space or join two ids" {
  expect outcome("{header}1,IL-6\n2,il\u{2013}6")
    == "row 3: group \"il\u{2013}6\" is spelled \"IL-6\" in row 2"
  expect outcome("{header}1,IL-6\n2,IL 6\n3,IL6") == "1:IL-6 2:IL 6 3:IL6"
  expect outcome("{header}S-1,a\nS\u{2013}1,a") == "S-1:a S\u{2013}1:a"
}

test "a bad row is refused by its number" {
  expect outcome("{header}S1,a\n\nS2,b\n S1,c") == "row 5: sample_id is the same as in row 2"
  expect outcome("{header}S1, ") == "row 2: group is empty"
  expect outcome("{header},a") == "row 2: sample_id is empty"
  expect outcome("{header}S1,\u{200b}") == "row 2: group is empty"
  expect outcome("{header}\u{feff} \u{200b},a") == "row 2: sample_id is empty"
  expect outcome("{header}\"S\n1\",a") == "row 2: sample_id has a line break"
  expect outcome("{header}S\t1,a") == "row 2: sample_id has a control character"
  expect outcome("{header}S1,{"g".repeat(200)}") == "S1:{"g".repeat(200)}"
  expect outcome("{header}S1,{"g".repeat(201)}") == "row 2: group is over 200 bytes"
  expect outcome("{header}S1,\"a") == "line 2: a quote isn't closed"
  expect read_samples("{header}S1,a\nS2,b,c") fails :bad_csv(csv.ParseError { line: 3, .. })
  expect read_samples("{header}S1,a\nS2") fails :bad_csv(csv.ParseError { line: 3, .. })
}

test "a stray quote can't swallow the rows after it" {
  swallows = "a quote takes in what looks like another row"
  expect outcome("{header}S1,donor 1\nS2,\"\nS3,\"\nS4,donor 2\n") == "row 3: {swallows}"
  expect outcome("sample_id\tgroup\tnote\nS1\ta\t\"cold\nS2\tb\t\nS3\tc\t5\"\n")
    == "row 2: {swallows}"
  expect outcome("sample_id,group,\"size\nS1,a,5\"\nS2,b,6\n") == "row 1: {swallows}"
}

test "another column's heading or cell may have several lines" {
  expect outcome("sample_id,group,\"volume\n(ml)\"\nS1,a,\"thawed\r\nspun, split\"\n") == "S1:a"
  expect outcome("note,sample_id,group\n\"thawed, spun\nsplit\",S1,a\n,S2,b") == "S1:a S2:b"
}

test "a second header isn't taken for a sample" {
  refusal = "row 3: it's a second header"
  expect outcome("{header}S1,a\n{header}S2,b\n") == refusal
  expect outcome("\u{feff}{header}S1,a\n\u{feff}Group,Sample ID\nb,S2\n") == refusal
  expect outcome("box,group,sample_id\n1,a,S1\ngroup,sample_id,rack\nb,S2,2\n") == refusal
  expect outcome("{header}sample_id,a\nS2,group\n") == "sample_id:a S2:group"
}

test "the unplaced list's marks are taken off, and no other apostrophe is" {
  expect outcome("{header}'-S1,a\n''-S2,a\n'=1+1,a\n-5,a\n'x,a\n5'UTR,a")
    == "-S1:a '-S2:a =1+1:a -5:a 'x:a 5'UTR:a"
  expect outcome("{header} '-S1 ,'+/-\nS2,+/-\nS3,a;'=b") == "-S1:+/- S2:+/- S3:a;=b"
  expect outcome("{header}'-S1,a\n-S1,b") == "row 3: sample_id is the same as in row 2"

  // The list would write 007, -5 and true as they are, and would mark both signs of the last.
  for id in ["'007", "'-5", "'true", "' =1", "'-a;=b"] {
    expect outcome("{header}{id},a") == "{id}:a"
  }
}

test "a mark doesn't count toward the 200 bytes" {
  longest = "-{"x".repeat(199)}"
  expect outcome("{header}'{longest},'{longest}") == "{longest}:{longest}"
  expect outcome("{header}'{longest}x,a") == "row 2: sample_id is over 200 bytes"
}

// Every label of up to four of the characters that bear on how the unplaced list writes a cell.
fn short_labels() -> List<Text> {
  var labels: List<Text> = [""]
  for _ in 0..4 {
    labels = [Text("")] + labels.flat_map(label => `'-=+5x,;|" `.char_list().map(c => "{label}{c}"))
  }

  labels.filter(label => not label.is_empty() and label == label.trim())
}

test "an unplaced list is read as just the samples that were left out" {
  samples = short_labels().map(label => Sample { id: label, group: label })
  for batch in samples.chunks(10) { expect read_samples(list_of(batch)) == batch }
}

test "an unplaced list gives back any id and group" (labels: List<(Text, Text)>, signs: List<u8>) {
  starts = ["", "'", "''", "-", "'-", "=", "'=", "@", "+", "'0", "\u{ff1d}", "\u{feff}"]
  for at, (id, group) in labels + awkward_labels.map(label => (label, label)) {
    start = starts[(signs.get(at) else 0) % starts.size]
    sample = Sample { id: unicode.trim("{start}{id}"), group: unicode.trim("{start}{group}") }
    if [sample.id, sample.group].any(it => fault_in(it) is not none or has_line_break(it)) {
      continue
    }

    if not is_a_header([sample.id, sample.group]) {
      expect read_samples(list_of([sample])) == [sample]
    }
  }
}

test "a cell is read as other text only if the unplaced list writes that text so" {
  for cell in short_labels() {
    sample = read_samples(manifest_of([Sample { id: cell, group: cell }]))[0]
    expect sample.group == sample.id and (sample.id == cell or as_listed(sample.id) == cell)
  }
}

test "a file that isn't a manifest is refused" {
  expect outcome("") == "has no sample_id column"
  expect outcome("sample_id,donor\nS1,a") == "has no group column"
  expect outcome(header) == "has no samples"
  expect read_samples([0xff, 0xfe, 's', 0]) fails :not_utf8
  expect read_samples("sample_id,group,Group\nS1,a,b") fails :bad_csv(_)
}

test "a manifest has at most 1,000 columns" {
  others = ",".repeat(998)
  expect outcome("sample_id,group{others}\nS1,a{others}") == "S1:a"
  expect read_samples("sample_id,group,{others}\nS1,a,{others}") fails :bad_csv(csv.ParseError {
    line: 1,
    kind: :too_many_cells,
  })
}

test "a manifest has at most 20,000 samples" {
  var text: Text = header
  for number in 0..20_000 { text.add("S{number},a\n") }
  expect read_samples(text).size == 20_000
  expect outcome("{text}last,a\n") == "has more than 20000 samples"
}

test "every row that's written is read back, whatever punctuation it has" (labels: List<Text>) {
  var sheet = csv.Writer.for_programs(','), written = List<Sample>()
  sheet.write_row(["sample_id", "group"])
  for number, label in labels + [`;"|,`] {
    if fault_in("<{label}>000") is not none { continue }
    written.push(Sample { id: "<{label}>{number}", group: "{number};\"{number}" })
    sheet.write_row([as_typed("<{label}>{number}"), "{number};\"{number}"])
  }

  expect read_samples(sheet.take_text()) == written
}

// A first cell with a line of three parts can't be told from a row that begins with a stray quote.
fn holds_a_row(first_cell: Str, separator: csv.Separator) -> Bool {
  (lines, last_line) = first_cell.cut_last('\n')
  last_line is not none and lines.split('\n').any(line => line.split(separator).count() >= 3)
}

test "a manifest is read whatever its separator, its empty rows and its other columns" (
  rows: List<(u8, Text)>,
  heading: Text,
) {
  separator: csv.Separator = each(',', ';', '\t', '|')
  var sheet = csv.Writer.for_programs(separator), written = List<Sample>()
  var problems = List<Problem>(), row = 1
  sheet.write_row(["<{heading}>", "group", "sample_id"])
  if holds_a_row(heading, separator) { problems.push(:swallowed_row(row)) }
  for number, (choice, note) in rows + [(0, ",;\t|")] {
    label = awkward_labels[choice % (awkward_labels.size - 1)]  // The last is too long to add to.
    if choice % 3 == 1 {
      sheet.write_row(List.filled(choice % 4 + 1, Text(" ")))
      row += 1
    }

    written.push(Sample { id: "{label}:{number}", group: label })
    sheet.write_row([note, as_typed(label), as_typed("{label}:{number}")])
    row += 1
    if holds_a_row(note, separator) { problems.push(:swallowed_row(row)) }
    if label == "sample_id" and key_of(note) == "group" { problems.push(:second_header(row)) }
  }

  if problems.first() is some(problem) {
    expect outcome(sheet.take_text()) == problem.message()
  } else {
    expect read_samples(sheet.take_text()) == written
  }
}

// What a person, or a program that doesn't quote, might put in a cell.
type Typing = plain | ditto | opens_quote | closes_quote | in_quotes

fn Typing.applied_to(self, word: Str) -> Text {
  match self {
    :plain => word
    :ditto => `"`
    :opens_quote => "\"{word}"
    :closes_quote => "{word}\""
    :in_quotes => "\"{word}\""
  }
}

test "each line that's typed is a sample, or else the manifest is refused" (column: List<Typing>) {
  separator = each(",", ";", "\t", "|")
  typed_at = each(0..4)
  lines = List.filled_by(column.size + 1, line => {
    var cells: List<Text> = if line == 0 {
      ["box", "sample_id", "group", "note"]
    } else {
      ["b", "S{line}", "g", "n"]
    }

    if column.get(line) is some(typing) { cells[typed_at] = typing.applied_to(cells[typed_at]) }
    cells.join(separator)
  })

  samples = read_samples(lines.join("\n")) catch _ {
    expect column.is_empty() or column.any(typing => typing is not :plain | :in_quotes)
    return
  }

  expect samples == List.filled_by(column.size, at => Sample { id: "S{at + 1}", group: "g" })
}

// Every way of typing two rows, where a row may also leave off its note.
test "no quote in an id or a group can lose a sample or make one up" {
  separator = each(",", ";", "\t", "|")
  (id_at, group_at) = each((0, 1), (1, 0))
  typed_at = each(id_at, group_at)
  rows = List.filled_by(2, _ => (each(Typing.all), each(2, 3)))

  var headings: List<Text> = ["", "", "note"]
  (headings[id_at], headings[group_at]) = ("sample_id", "group")
  var text = headings.join(separator)
  for at, (typing, cell_count) in rows {
    var cells: List<Text> = ["", "", "thawed"]
    (cells[id_at], cells[group_at]) = ("S{at}", "g")
    cells[typed_at] = typing.applied_to(cells[typed_at])
    text.add("\n{cells[..cell_count].join(separator)}")
  }

  if rows.all(((typing, cell_count)) => typing is :plain | :in_quotes and cell_count == 3) {
    expect outcome(text) == "S0:g S1:g"
  } else {
    expect read_samples(text) fails _
  }
}

const line_breaks: List<Text> = [
  "\n",
  "\r\n",
  "\r",
  "\u{b}",
  "\u{c}",
  "\u{85}",
  "\u{2028}",
  "\u{2029}",
]

test "an id or a group is on one line, whatever is around it" {
  (line_break, padding) = (each(line_breaks), each("", " ", "\t", "\u{a0}"))
  (before, after) = each(("", "ab"), ("a", "b"), ("ab", ""), ("", ""))
  cell = "\"{padding}{before}{line_break}{after}{padding}\""
  expect outcome("{header}S1,a\n{cell},b") == "row 3: sample_id has a line break"
  expect outcome("{header}S1,a\nS2,{cell}") == "row 3: group has a line break"

  // That goes for a row that has nothing else in it too.
  expect outcome("{header}S1,a\n{cell},") == "row 3: sample_id has a line break"
  expect outcome("{header}S1,a\n,{cell}") == "row 3: sample_id is empty"

  // Spaces are still trimmed, and other columns may have line breaks.
  expect outcome("sample_id,group,note\n{padding}S1{padding},{padding}a{padding},{cell}") == "S1:a"
}

// How a name may come out when it's typed, or pasted from a page or a document.
const gaps = [" ", "  ", "\u{a0}", "\u{202f}", "\u{3000}", " \u{200b} "]
const dashes = "-\u{2010}\u{2011}\u{2012}\u{2013}\u{2014}\u{2015}\u{2212}".char_list()
const unseen = ["", "\u{200b}", "\u{feff}", "\u{ad}", "\u{2060}", "\u{200d}", "\u{fe0f}"]

table twin_of(letter: Char) -> Str? {
  '\u{e9}' => "e\u{301}"
  '\u{c9}' => "E\u{301}"
  '\u{b5}' => "\u{3bc}"
  else     => none
}

fn pasted(words: [Text], edit rng: random.Rng) -> Text {
  var text = Text("")
  for word in words {
    if not text.is_empty() or rng.below(2) == 0 { text.add(gaps[rng.below(gaps.size)]) }
    for letter in word.chars {
      if twin_of(letter) is some(twin) and rng.below(2) == 0 {
        text.add(twin)
      } else if letter == '-' {
        text.push_char(dashes[rng.below(dashes.size)])
      } else {
        text.push_char(letter)
      }

      text.add(unseen[rng.below(unseen.size)])
    }
  }

  text
}

fn pasted_in_any_case(words: [Str], edit rng: random.Rng) -> Text {
  cased = words.map(word => {
    word.char_list()
      .map(c => "{if rng.below(2) == 0 { c } else { unicode.upper_char(c) }}")
      .join("")
  })

  pasted(cased, edit rng)
}

table Word | usual: Str  | other_case: Str {
  donor    | "donor"     | "Donor"
  genotype | "AA"        | "Aa"
  rene     | "Ren\u{e9}" | "REN\u{c9}"
  cytokine | "IL-6"      | "il-6"
  mutant   | "-/-a"      | "-/-A"
  unit     | "\u{b5}M"   | "\u{b5}m"
}

type Name = List<Word> where 1 <= it.size <= 3

// A manifest with a sample for each group, whose id is its row.
fn with_groups(groups: [Text]) -> Text {
  "{header}{List.filled_by(groups.size, at => "{at + 2},{groups[at]}\n").join("")}"
}

test "samples are in one group just when their groups read the same" (
  names: List<Name>,
  seed: u64,
) {
  var rng = random.new(seed)
  meant = names + names + [[:donor]]
  typed = meant.map(name => pasted(name.map(word => Text(word.usual)), edit rng))
  groups = read_samples(with_groups(typed)).map(sample => copy sample.group)
  expect groups.map(group => groups.find(group)) == meant.map(name => meant.find(name))
}

test "each sample keeps its own row's capitals, or else the first clash is reported" (
  names: List<Name>,
  seed: u64,
) {
  var rng = random.new(seed)
  meant = names + names + [[:donor]]
  cased = meant.map(name => {
    name.map(word => Text(if rng.below(4) == 0 { word.other_case } else { word.usual }))
  })

  typed = cased.map(words => pasted(words, edit rng))
  got = outcome(with_groups(typed))
  var expected = List<Text>()
  for at, name in meant {
    first = meant.find(name) else panic("it's in the list")
    (spelling, first_spelling) = (unicode.trim(typed[at]), unicode.trim(typed[first]))
    if cased[at] != cased[first] {
      expect got
        == "row {at + 2}: group \"{spelling}\" is spelled \"{first_spelling}\" in row {first + 2}"
      return
    }

    expected.push("{at + 2}:{first_spelling}")
  }

  expect got == expected.join(" ")
}

test "no letter of any alphabet is shown in place of its other case" {
  for pair in unicode.case_pairs().chunks(2) {
    letters = pair.map(code => "{Char.of(u32(code)) else panic("it's a character")}")
    (one, other) = (letters[0], letters[1])

    // The Kelvin sign, for one, is just another way to type a K.
    if unicode.nfc(one) == unicode.nfc(other) or pair.sorted() == [0xb5, 0x3bc] {
      expect outcome(with_groups(letters)) == "2:{one} 3:{one}"
    } else {
      expect outcome(with_groups(letters))
        == "row 3: group \"{other}\" is spelled \"{one}\" in row 2"
    }
  }
}

// These blocks have the dashes, and the characters that are most like them.
test "each dash is one character with every other, and with nothing else" {
  dash = each(dashes)
  (first, last) = each((0x21, 0x17f), (0x2000, 0x22ff), (0x2e00, 0x2e5f), (0xfe30, 0xff6f))
  for code in first..=last {
    other = Char.of(u32(code)) else panic("it's a character")
    if other.is_unsafe_to_print() { continue }
    samples = read_samples(manifest_of([
      Sample { id: "1", group: "IL{dash}6" },
      Sample { id: "2", group: "IL{other}6" },
    ]))

    expect samples[1].group == if dashes.has(other) { "IL{dash}6" } else { "IL{other}6" }
  }
}

test "an invisible character doesn't part an accent from its letter" {
  // The last two have several marks, whose order and case folding an invisible character can upset.
  (whole, letter, accent) = each(
    ("\u{e9}", "e", "\u{301}"),
    ("\u{d55c}", "\u{d558}", "\u{11ab}"),
    ("\u{1ec7}", "\u{ea}", "\u{323}"),
    ("\u{1fb4}", "\u{1fb3}", "\u{301}"),
  )
  parted = "{letter}{each(unseen)}{accent}"
  expect outcome(with_groups([whole, parted, letter])) == "2:{whole} 3:{whole} 4:{letter}"
  expect outcome(with_groups([parted, whole])) == "2:{parted} 3:{parted}"
}

expect read_samples(with_groups(["\u{c9}", "e\u{200b}\u{301}"])) fails :case_clash(_, _)

test "a heading or an empty row is known by how it reads" (seed: u64) {
  var rng = random.new(seed)
  id = pasted_in_any_case(["sample", "id"], edit rng)
  group = pasted_in_any_case(["group"], edit rng)
  expect outcome("{id},{group}\n{each(gaps)}{each(unseen)}\nS1,a") == "S1:a"
}

const marks = [",", ";", "\t", "|"]

// A manifest of one sample, with its headings spelled and its columns ordered at random. One column
// has `extra` in both its heading and its cell, and the cells may be in quotes.
fn exported(sample: Sample, separator: Str, extra: Str, edit rng: random.Rng) -> Text {
  var columns: List<(Text, Text)> = [
    (pasted_in_any_case(["sample", "id"], edit rng), sample.id),
    (pasted_in_any_case(["group"], edit rng), sample.group),
    ("box", "box {sample.id}"),
    ("rack{extra}", "rack {sample.id}{extra}"),
  ]

  rng.shuffle(edit columns)
  quote = if extra.contains(separator) or extra.has('\n') or rng.below(3) == 0 { `"` } else { "" }
  headings = columns.map(column => "{quote}{column.0}{quote}").join(separator)
  cells = columns.map(column => "{quote}{column.1}{quote}").join(separator)
  "\u{feff}{headings}\r\n{cells}\r\n"
}

test "two manifests that are read apart are refused when joined" (seed: u64) {
  var rng = random.new(seed)
  (one, other) = (Sample { id: "S1", group: "a" }, Sample { id: "S2", group: "b" })
  for first_mark in marks {
    for second_mark in marks {
      // With three of the first's separators, the second's lines have as many cells as it does.
      for extra in ["", " x{first_mark}".repeat(3) + "x", "\n(cold)"] {
        first = exported(one, first_mark, ["", "\n(cold)"][rng.below(2)], edit rng)
        second = exported(other, second_mark, extra, edit rng)
        blank_lines = rng.below(3)
        expect read_samples(first) == [one] and read_samples(second) == [other]
        expect outcome("{first}{"\r\n".repeat(blank_lines)}{second}")
          == "row {3 + blank_lines}: it's a second header"
      }
    }
  }
}

// Every way of writing these words on a line, with a separator between each two.
test "a row is a second header just when one of the separators would make it a header" {
  words = each(["sample_id", "group", "x", "y"], ["x", "Group", "y", "Sample ID"])
  (own, between) = (each(marks), List.filled_by(3, _ => each(marks)))
  line = words[0] + List.filled_by(3, at => "{between[at]}{words[at + 1]}").join("")
  is_header = marks.any(mark => {
    cells = line.split_text(mark).list()
    cells.any(cell => cell is "sample_id" | "Sample ID")
      and cells.any(cell => cell is "group" | "Group")
  })

  for columns in ["sample_id{own}group", "sample_id{own}group{own}note"] {
    expect (outcome("{columns}\n{line}") == "row 2: it's a second header") == is_header
  }
}

test "a header's words may be in a cell that's in quotes, and so in the unplaced list" {
  mark = each(",", ";", "|")
  samples = [
    Sample { id: "sample_id{mark}group{mark}x", group: "a" },
    Sample { id: "x{mark}sample_id{mark}y", group: "x{mark}group{mark}y" },
  ]

  expect read_samples(manifest_of(samples)) == samples
  expect read_samples(list_of(samples)) == samples
}

type Heading = sample_id | group | unit | note | untitled

test "a header is good just when it has one sample_id and one group" (
  others: List<Heading>,
  seed: u64,
) {
  var rng = random.new(seed), headings = others + [:sample_id, :group]
  rng.shuffle(edit headings)
  names = headings.map(heading => if heading is :untitled { "" } else { heading.name })
  text = "{names.join(",")}\n{names.map(name => "the {name}").join(",")}"
  if others.any(heading => heading is :sample_id | :group) {
    expect outcome(text) == "line 1: two columns have the same name"
  } else {
    expect outcome(text) == "the sample_id:the group"
  }
}
