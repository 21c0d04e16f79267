// Reads a CSV file a line at a time, so that one faulty line doesn't spoil the others.
import csv
import unicode

// `cells` are trimmed, and are in the order in which their columns were asked for.
pub data Row { line: Size, cells: List<Text> }

pub data Fault { line: Size, reason: Text }

pub data Sheet { rows: List<Row> = [], faults: List<Fault> = [] }

// Another kind of file, which has all of the columns that were asked for among its own.
pub data Lookalike { name: Str, columns: [Str] }

// How to tell a line that was meant as a header, but that nothing may be read by. A broken header
// has `least_names` of the columns' names or more, but not all. A lookalike's has all of its own.
pub data HeaderRules { least_names: Size, lookalike: Lookalike }

data Format { columns: [Str], optional: [Str], rules: HeaderRules? }

// The kinds of line. Files that are joined end to end each bring a header, and may order their
// columns differently.
type Line =
  | blank
  | unreadable(reason: Text)
  | good_header(Header, positions: List<Size?>)
  | bad_header(Barrier, reason: Text)
  | record(cells: List<Text>)

// What later lines are compared with.
data Header { letters: [u8], cell_count: Size }

// A bad header. Nothing is read from there to the next good one.
type Barrier =
  // It names a column twice, or it's the first header and lacks one.
  | faulty(Header)
  | broken(line: Size)
  | lookalike(name: Str, line: Size)

// What the headers so far mean for the lines below them.
type Section = open(Header, positions: List<Size?>) | barred(Barrier)

pub fn Row.fault(self, reason: Str) -> Fault { Fault { line: @line, reason } }

pub fn Fault.describe(self) -> Text { "line {@line}: {@reason}" }

// Finds each row's columns by the names in the header above it. Fails only if the first header is
// unusable.
//
// The cells of the `optional` columns come last, and are empty below a header that lacks them.
pub fn read(
  bytes: [u8],
  columns: [Str],
  rules: HeaderRules? = none,
  optional: [Str] = [],
) -> Sheet {
  format = Format { columns, optional, rules }
  var sheet = Sheet {}, section: Section? = none
  for index, text in bytes.split('\n').list() {
    line = index + 1
    match format.classify(text, line, is_first: section is none) {
      :blank => {}
      :unreadable(reason) => sheet.reject(line, reason, section)
      :good_header(header, positions) => section = :open(header, positions)
      :bad_header(barrier, reason) => {
        sheet.reject(line, reason, section)
        if section is some(above) and barrier.replaces(above, text) { section = :barred(barrier) }
      }
      :record(cells) => sheet.add(line, cells, section else never)
    }
  }

  sheet
}

// The first line that isn't blank is taken for a header, however few names it has.
fn Format.classify(self, text: [u8], line: Size, is_first: Bool) -> Line {
  claim if is_first { result is not :record(_) }

  cells = read_cells(text) catch reason { return :unreadable("{reason.message()}") }
  if cells.all(cell => cell.is_empty()) { return :blank }

  if @rules?.lookalike is some(other) and other.columns.all(column => has_column(cells, column)) {
    return :bad_header(:lookalike(other.name, line), "it's {other.name}'s header")
  }

  names = @columns.count(column => has_column(cells, column))
  if is_first or names == @columns.size {
    header = Header { letters: letters(text), cell_count: cells.size }
    positions = find_columns(cells, @columns, @optional, line) catch fault {
      return :bad_header(:faulty(header), fault.reason)
    }

    return :good_header(header, positions)
  }

  if @rules is some(rules) and names >= rules.least_names {
    lacking = @columns.filter(column => not has_column(cells, column))
    return :bad_header(:broken(line), no_column(lacking.join(" or "), line).reason)
  }

  :record(cells)
}

// Whether this bad header, whose line is `text`, starts a section of its own.
fn Barrier.replaces(self, above: Section, text: [u8]) -> Bool {
  match self {
    // If no header is in force, the reasons go on naming the line that caused that.
    :faulty(_) => above.header() is not none
    // If it only repeats the header in force after a lost line break, the order is still known.
    :broken(_) => not (above.header() is some(header) and letters(text).ends_with(header.letters))
    :lookalike(_, _) => true
  }
}

// The header in force. There's none below a broken header or a lookalike's.
fn Section.header(self) -> Header? {
  match self {
    :open(header, _) | :barred(:faulty(header)) => header
    :barred(:broken(_) | :lookalike(_, _)) => none
  }
}

fn Sheet.add(edit self, line: Size, cells: [Text], section: Section) {
  if section.header() is some(header) and cells.size != header.cell_count {
    counts = "{cells.size.with_noun("cell", "cells")}, and the header has {header.cell_count}"
    return @faults.push(section.fault(line, "it has {counts}"))
  }

  match section {
    :open(_, positions) => {
      wanted = positions.map(position => Text(if position is some(at) { cells[at] } else { "" }))
      @rows.push(Row { line, cells: wanted })
    }
    :barred(barrier) => @faults.push(section.fault(line, reason_below(barrier)))
  }
}

table reason_below(barrier: Barrier) -> Str {
  :faulty(_)       => "the header above it is faulty"
  :broken(_)       => "its columns are unknown"
  :lookalike(_, _) => "it can't be used"
}

// With no section yet, the line is the first header, and the whole file is unusable.
fn Sheet.reject(edit self, line: Size, reason: Str, section: Section?) {
  above = section else fail Fault { line, reason }
  @faults.push(above.fault(line, reason))
}

fn Section.fault(self, line: Size, reason: Str) -> Fault {
  cause: Text = match self {
    :open(_, _) | :barred(:faulty(_)) => ""
    :barred(:broken(above)) => ", below the broken header on line {above}"
    :barred(:lookalike(name, above)) => ", below {name}'s header on line {above}"
  }

  Fault { line, reason: "{reason}{cause}" }
}

// A line without the marks that an export may put around it.
fn letters(line: [u8]) -> [u8] {
  unmarked = line.strip_prefix("\u{feff}") else line
  unmarked.strip_suffix("\r") else unmarked
}

// Each line gets a new reader, or else one stray quote could swallow all the lines after it.
fn read_cells(line: [u8]) -> List<Text> {
  var reader = csv.line_reader(',')
  match reader.add_line(line.trim_end()) {
    :row => return reader.row.map(cell => Text(unicode.trim(cell)))
    :invalid(reason) => fail reason
    :need_input => if reader.end() is :invalid(reason) { fail reason }
  }

  []
}

fn find_columns(header: [Text], columns: [Str], optional: [Str], line: Size) -> List<Size?> {
  var positions = List<Size?>()
  for column in columns {
    positions.push(find_column(header, column, line) else fail no_column(column, line))
  }

  positions + optional.map(column => find_column(header, column, line))
}

fn find_column(header: [Text], column: Str, line: Size) -> Size? {
  if header.count(cell => is_name_of(cell, column)) > 1 {
    fail Fault { line, reason: "the header has two columns called {column}" }
  }

  header.find_where(cell => is_name_of(cell, column))
}

fn no_column(name: Str, line: Size) -> Fault {
  Fault { line, reason: "the header has no column called {name}" }
}

fn has_column(cells: [Text], column: Str) -> Bool { cells.any(cell => is_name_of(cell, column)) }

fn is_name_of(cell: Str, column: Str) -> Bool { cell.equals_no_case_ascii(column) }
